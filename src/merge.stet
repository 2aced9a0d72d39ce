// Takes others' changes into the plan.
part of others

// Returns the plan with each change by others that isn't a conflict. It's built afresh, since
// removing antennas one by one would renumber every link each time.
pub fn take_in(base: Field, field: Field, plan: Plan) -> Plan {
  claim every name: Text { is_outcome(base, field, plan, name, named(result, name)) }
  claim every a: Text, b: Text {
    are_linked(result, a, b) == (are_two(result, a, b) and is_link_wanted(base, field, plan, a, b))
  }

  mine = index(plan)
  var draft = merged_antennas(base, field, mine)
  draft.copy_links(plan)
  draft.link_newcomers(field, mine)
  draft.relink(link_changes(base, field, mine))
  draft.plan
}

spec fn is_taken(base: Field, field: Field, plan: Plan, name: Text, kind: Kind) -> Bool {
  is_change(base, field, plan, Change { antenna: name, kind })
}

// Whether `after` is the antenna with just those changes made to it that aren't conflicts.
spec fn is_outcome(base: Field, field: Field, plan: Plan, name: Text, after: Antenna?) -> Bool {
  theirs = in_field(field, name)
  match named(plan, name) {
    none => after == if is_taken(base, field, plan, name, :added) { theirs } else { none }
    some(mine) => match after {
      none => is_taken(base, field, plan, name, :removed)
      some(kept) => not is_taken(base, field, plan, name, :removed) and every value: Value {
        if is_taken(base, field, plan, name, :value(value)) {
          theirs is some(now) and is_same(value, kept, now)
        } else {
          is_same(value, kept, mine)
        }
      }
    }
  }
}

// Whether two antennas that the plan ends up with are to be linked.
spec fn is_link_wanted(base: Field, field: Field, plan: Plan, a: Text, b: Text) -> Bool {
  if plan.find(a) is none or plan.find(b) is none {
    has_link(field, a, b)
  } else if are_linked(plan, a, b) {
    not is_taken(base, field, plan, a, :link_dropped(b))
      and not is_taken(base, field, plan, b, :link_dropped(a))
  } else {
    is_taken(base, field, plan, a, :link_added(b)) or is_taken(base, field, plan, b, :link_added(a))
  }
}

spec fn are_two(plan: Plan, a: Str, b: Str) -> Bool {
  a != b and plan.find(a) is not none and plan.find(b) is not none
}

// The harm that taking changes in must never do: lose an edit of the planner's.
pub proof fn edits_are_kept(
  base: Field,
  field: Field,
  plan: Plan,
  name: Text,
  other: Text,
  value: Value,
) {
  spec after = take_in(base, field, plan)
  claim match (in_field(base, name), named(plan, name)) {
    (none, none) => true
    (some(_), none) => named(after, name) is none
    (none, some(mine)) => named(after, name) == mine
    (some(was), some(mine)) =>
      is_same(value, mine, was) or named(after, name) is some(kept) and is_same(value, kept, mine)
  }

  // That includes a link that the planner added or dropped, unless one of its ends comes or goes.
  claim if are_two(plan, name, other)
      and are_two(after, name, other)
      and are_linked(plan, name, other) != has_link(base, name, other) {
    are_linked(after, name, other) == are_linked(plan, name, other)
  }
}

// Once field.csv is the base, it has no change by others, whatever the plan.
pub proof fn none_is_left(field: Field, plan: Plan, change: Change) {
  claim not find(field, field, plan).has(change)
}

// The antennas that the plan ends up with, as yet without links.
fn merged_antennas(base: Field, field: Field, mine: Indexed) -> Draft {
  proved require mine.is_complete()
  claim every name: Text {
    is_outcome(base, field, mine.plan, name, named(result.plan, name))
  }

  claim every a: Text, b: Text { not are_linked(result.plan, a, b) }

  var draft = Draft {}
  for at, antenna in mine.plan.antennas {
    invariant every a: Text, b: Text { not are_linked(draft.plan, a, b) }
    invariant every other: Text {
      if mine.plan.find(other) is some(row) and row < at {
        is_outcome(base, field, mine.plan, other, named(draft.plan, other))
      } else {
        named(draft.plan, other) is none
      }
    }

    name = antenna.name
    if merged(base.get(name), field.get(name), antenna.value) is some(kept) { draft.add(kept) }
  }

  for at, antenna in field.antennas {
    invariant every a: Text, b: Text { not are_linked(draft.plan, a, b) }
    invariant every other: Text {
      if mine.plan.find(other) is none and field.find(other) is some(row) and row >= at {
        named(draft.plan, other) is none
      } else {
        is_outcome(base, field, mine.plan, other, named(draft.plan, other))
      }
    }

    if base.find(antenna.name) is none and not mine.rows.has(antenna.name) {
      draft.add(antenna.value)
    }
  }

  draft
}

// What becomes of one of the plan's antennas, or none if it goes.
fn merged(was: read Antenna?, theirs: read Antenna?, mine: Antenna) -> Antenna? {
  before = was else return mine
  now = theirs else return if mine == before { none } else { mine }
  placed = if differ(:position, mine, before) { mine } else { now }
  Antenna {
    name: mine.name,
    east: placed.east,
    north: placed.north,
    code: if differ(:code, mine, before) { mine.code } else { now.code },
    phases: if differ(:phases, mine, before) { mine.phases } else { now.phases },
  }
}

// A plan that's being put together by its antennas' names.
type Draft { plan: Plan = Plan.new(), rows: Map<Text, Row> = Map() }
  claim every name: Text { @rows.get(name) == @plan.find(name) }

fn Draft.add(edit self, take antenna: Antenna) {
  proved require named(@plan, antenna.name) is none
  claim every name: Text {
    named(@plan, name) == if name == antenna.name { antenna } else { named(old @plan, name) }
  }

  claim every a: Text, b: Text { are_linked(@plan, a, b) == are_linked(old @plan, a, b) }

  @rows[antenna.name] = @plan.size()
  @plan.add(antenna)
}

// Does nothing unless the draft has both antennas.
fn Draft.set_link(edit self, one: Str, other: Str, is_linked: Bool) {
  claim identical(@plan.antennas, (old @plan).antennas)
  claim every x: Text, y: Text {
    are_linked(@plan, x, y)
      == if x == one and y == other or x == other and y == one {
        is_linked and are_two(@plan, x, y)
      } else {
        are_linked(old @plan, x, y)
      }
  }

  a = @rows.get(one) else return
  b = @rows.get(other) else return
  if a == b { return }
  if is_linked { @plan.link(a, b) } else { @plan.unlink(a, b) }
}

fn Draft.copy_links(edit self, from: Plan) {
  claim identical(@plan.antennas, (old @plan).antennas)
  claim every a: Text, b: Text {
    are_linked(@plan, a, b)
      == (are_linked(old @plan, a, b) or are_two(@plan, a, b) and are_linked(from, a, b))
  }

  for row, antenna in from.antennas {
    invariant every a: Text, b: Text {
      are_linked(@plan, a, b)
        == (are_linked(old @plan, a, b)
          or are_two(@plan, a, b)
            and from.find(a) is some(x)
            and from.find(b) is some(y)
            and from.are_neighbors(x, y)
            and min(x, y) < row)
    }

    later = from.neighbors[row].value.filter(other => other > row)
    @link_all(antenna.name, later.map(other => from.antennas[other].name[..]))
  }
}

// Gives the antennas that aren't in the old plan their links in the field.
fn Draft.link_newcomers(edit self, field: Field, mine: Indexed) {
  proved require mine.is_complete()
  claim identical(@plan.antennas, (old @plan).antennas)
  claim every a: Text, b: Text {
    are_linked(@plan, a, b)
      == (are_linked(old @plan, a, b)
        or are_two(@plan, a, b) and not are_two(mine.plan, a, b) and has_link(field, a, b))
  }

  for at, antenna in field.antennas {
    invariant identical(@plan.antennas, (old @plan).antennas)
    invariant every a: Text, b: Text {
      are_linked(@plan, a, b)
        == (are_linked(old @plan, a, b)
          or are_two(@plan, a, b)
            and not are_two(mine.plan, a, b)
            and (field.lists(a, b) and field.find(a) is some(x) and x < at
              or field.lists(b, a) and field.find(b) is some(y) and y < at))
    }

    is_new = not mine.rows.has(antenna.name)
    listed = field.listed(antenna.name).map(other => other[..])
    @link_all(antenna.name, listed.filter(other => is_new or not mine.rows.has(other)))
  }
}

fn Draft.link_all(edit self, name: Str, others: [Str]) {
  claim identical(@plan.antennas, (old @plan).antennas)
  claim every a: Text, b: Text {
    are_linked(@plan, a, b)
      == (are_linked(old @plan, a, b)
        or are_two(@plan, a, b) and (a == name and others.has(b) or b == name and others.has(a)))
  }

  for at, other in others {
    invariant identical(@plan.antennas, (old @plan).antennas)
    invariant every a: Text, b: Text {
      are_linked(@plan, a, b)
        == (are_linked(old @plan, a, b)
          or are_two(@plan, a, b)
            and (a == name and others[..at].has(b) or b == name and others[..at].has(a)))
    }

    @set_link(name, other, true)
  }
}

// Adds the links that others added, and then drops those that they dropped.
fn Draft.relink(edit self, changes: [Change]) {
  claim identical(@plan.antennas, (old @plan).antennas)
  claim every a: Text, b: Text {
    are_linked(@plan, a, b)
      == ((are_linked(old @plan, a, b) or are_two(@plan, a, b) and adds(changes, a, b))
        and not drops(changes, a, b))
  }

  for at, change in changes {
    invariant identical(@plan.antennas, (old @plan).antennas)
    invariant every a: Text, b: Text {
      are_linked(@plan, a, b)
        == (are_linked(old @plan, a, b) or are_two(@plan, a, b) and adds(changes[..at], a, b))
    }

    if change.kind is :link_added(other) { @set_link(change.antenna, other, true) }
  }

  spec linked = @plan
  for at, change in changes {
    invariant identical(@plan.antennas, (old @plan).antennas)
    invariant every a: Text, b: Text {
      are_linked(@plan, a, b) == (are_linked(linked, a, b) and not drops(changes[..at], a, b))
    }

    if change.kind is :link_dropped(other) { @set_link(change.antenna, other, false) }
  }
}

spec fn adds(changes: [Change], a: Text, b: Text) -> Bool {
  any change in changes { change.kind is :link_added(_) and is_between(change, a, b) }
}

spec fn drops(changes: [Change], a: Text, b: Text) -> Bool {
  any change in changes { change.kind is :link_dropped(_) and is_between(change, a, b) }
}

spec fn is_between(change: Change, one: Str, other: Str) -> Bool {
  match change.kind {
    :link_added(end) | :link_dropped(end) =>
      change.antenna == one and end == other or change.antenna == other and end == one
    else => false
  }
}
