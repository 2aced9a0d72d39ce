// What other people have changed in the field since the base, the table that the plan was made
// from. Whatever differs between the base and the plan is the planner's own edit.
part merge

import ./by_name { Indexed, are_linked, in_field, index, named }
import ./field { Field }
import ./plan { Antenna, Plan, Row }

// East and north are one value.
pub type Value = position | code | phases

pub type Kind =
  | added
  | removed
  // An antenna that the planner removed has other values, or new links, or both.
  | altered_what_i_removed(new_links: Ends)
  | value(Value)
  | link_added(Text)
  | link_dropped(Text)

// A link's `antenna` is the end that's higher in the plan. In a conflict, the planner's side stays.
pub data Change { antenna: Text, kind: Kind, is_conflict: Bool = false }

// The antennas at the far ends of some links.
pub type Ends = Frozen<Set<Text>>

spec fn is_same(value: Value, one: Antenna, other: Antenna) -> Bool {
  (value is not :position or one.east == other.east and one.north == other.north)
    and (value is not :code or one.code == other.code)
    and (value is not :phases or one.phases == other.phases)
}

spec fn has_link(table: Field, one: Text, other: Text) -> Bool {
  table.lists(one, other) or table.lists(other, one)
}

// The field links an antenna that the planner removed to another of its own, and the base doesn't.
pub spec fn is_new_link(base: Field, field: Field, plan: Plan, removed: Text, other: Text) -> Bool {
  base.find(removed) is not none
    and plan.find(removed) is none
    and field.find(removed) is not none
    and field.find(other) is not none
    and other != removed
    and has_link(field, removed, other)
    and not has_link(base, removed, other)
}

// The planner removed the antenna, and the field gives it other values or new links.
spec fn is_removed_but_altered(base: Field, field: Field, plan: Plan, name: Text) -> Bool {
  in_field(base, name) is some(was)
    and in_field(field, name) is some(theirs)
    and named(plan, name) is none
    and (theirs != was or any other: Text { is_new_link(base, field, plan, name, other) })
}

// Whether others have made this change, and it's a conflict just if it says so.
pub spec fn is_change(base: Field, field: Field, plan: Plan, change: Change) -> Bool {
  is_own_change(base, field, plan, change) or is_link_change(base, field, plan, change)
}

// A change to the antenna itself, and not to a link between two of the plan's.
spec fn is_own_change(base: Field, field: Field, plan: Plan, change: Change) -> Bool {
  name = change.antenna
  if change.kind is :altered_what_i_removed(ends) {
    is_removed_but_altered(base, field, plan, name) and change.is_conflict and every other: Text {
      ends.value.has(other) == is_new_link(base, field, plan, name, other)
    }
  } else {
    is_row_change(in_field(base, name), in_field(field, name), named(plan, name), change)
  }
}

// A change that can be told from the antenna's own three rows.
spec fn is_row_change(was: Antenna?, theirs: Antenna?, mine: Antenna?, change: Change) -> Bool {
  match change.kind {
    :added => was is none and theirs is not none and mine is none and not change.is_conflict
    :removed => was is not none
      and theirs is none
      and mine is not none
      and change.is_conflict == (mine != was)
    :value(value) => theirs is some(now)
      and mine is some(planned)
      and not is_same(value, now, planned)
      and match was {
        none => change.is_conflict
        some(before) =>
          not is_same(value, now, before) and change.is_conflict != is_same(value, planned, before)
      }
    :altered_what_i_removed(_) | :link_added(_) | :link_dropped(_) => false
  }
}

spec fn is_link_change(base: Field, field: Field, plan: Plan, change: Change) -> Bool {
  name = change.antenna
  not change.is_conflict and match change.kind {
    :link_added(other) => is_common_pair(field, plan, name, other)
      and has_link(field, name, other)
      and not has_link(base, name, other)
      and not are_linked(plan, name, other)
    :link_dropped(other) => is_common_pair(field, plan, name, other)
      and not has_link(field, name, other)
      and has_link(base, name, other)
      and are_linked(plan, name, other)
    else => false
  }
}

// The field and the plan have both antennas, and the first is higher in the plan.
spec fn is_common_pair(field: Field, plan: Plan, first: Text, second: Text) -> Bool {
  field.find(first) is not none
    and field.find(second) is not none
    and plan.find(first) is some(a)
    and plan.find(second) is some(b)
    and a < b
}

// Returns the changes by others, conflicts first.
pub fn find(base: Field, field: Field, plan: Plan) -> List<Change> {
  claim every change: Change { result.has(change) == is_change(base, field, plan, change) }
  claim result.all_distinct(change => change)
  claim every at in 1..result.size { result[at - 1].is_conflict or not result[at].is_conflict }

  // This follows from the first claim, but a proof can't build the set of links that it would need.
  claim every name: Text {
    if is_removed_but_altered(base, field, plan, name) {
      any change in result { change.antenna == name }
    }
  }

  mine = index(plan)
  found = antenna_changes(base, field, mine) + link_changes(base, field, mine)
  found.sorted_by(change => not change.is_conflict)
}

// The harm that finding changes must never do: miss something new in the field that the plan lacks.
// A save would then make it part of the base, and having the crews undo it would pass for an edit.
pub proof fn nothing_new_is_missed(
  base: Field,
  field: Field,
  plan: Plan,
  name: Text,
  other: Text,
  value: Value,
) {
  spec found = find(base, field, plan)
  claim if found.is_empty() and in_field(field, name) is some(now) {
    in_field(base, name) is some(was) and is_same(value, now, was)
      or named(plan, name) is some(mine) and is_same(value, now, mine)
  }

  claim if found.is_empty()
      and name != other
      and field.find(name) is not none
      and field.find(other) is not none
      and has_link(field, name, other) {
    has_link(base, name, other) or are_linked(plan, name, other)
  }

  if not found.is_empty() { return }
  prove not is_change(base, field, plan, Change { antenna: name, kind: :value(value) })
  prove not is_change(base, field, plan, Change {
    antenna: name,
    kind: :value(value),
    is_conflict: true,
  })

  prove not is_change(base, field, plan, Change { antenna: name, kind: :added })
  prove not is_change(base, field, plan, Change { antenna: other, kind: :added })
  prove not is_change(base, field, plan, Change { antenna: name, kind: :link_added(other) })
  prove not is_change(base, field, plan, Change { antenna: other, kind: :link_added(name) })
}

fn antenna_changes(base: Field, field: Field, mine: Indexed) -> List<Change> {
  proved require mine.is_complete()
  claim every change: Change {
    result.has(change) == is_own_change(base, field, mine.plan, change)
  }

  claim result.all_distinct(change => change)
  claim every name: Text {
    if is_removed_but_altered(base, field, mine.plan, name) {
      any change in result { change.antenna == name }
    }
  }

  var found = List<Change>()
  for at, antenna in mine.plan.antennas {
    invariant every change: Change {
      found.has(change)
        == (is_own_change(base, field, mine.plan, change)
          and mine.plan.find(change.antenna) is some(row)
          and row < at)
    }

    invariant found.all_distinct(change => change)

    found += to_planned(base.get(antenna.name), field.get(antenna.name), antenna.value)
  }

  var links = new_links(base, field, mine)
  for at, antenna in field.antennas {
    invariant every change: Change {
      found.has(change)
        == (is_own_change(base, field, mine.plan, change)
          and (mine.plan.find(change.antenna) is not none
            or field.find(change.antenna) is some(row) and row < at))
    }

    invariant found.all_distinct(change => change)

    invariant every name: Text {
      if is_removed_but_altered(base, field, mine.plan, name)
          and field.find(name) is some(row)
          and row < at {
        any change in found { change.antenna == name }
      }
    }

    invariant every name: Text, other: Text {
      if field.find(name) is some(row) and row >= at {
        has_end(links, name, other) == is_new_link(base, field, mine.plan, name, other)
      }
    }

    if mine.rows.has(antenna.name) { continue }
    ends = take_ends(edit links, antenna.name)
    if to_unplanned(base.get(antenna.name), antenna.value, ends) is some(change) {
      found.push(change)
    }
  }

  found
}

fn to_planned(was: read Antenna?, theirs: read Antenna?, mine: Antenna) -> List<Change> {
  claim every change: Change {
    result.has(change) == (change.antenna == mine.name and is_row_change(was, theirs, mine, change))
  }

  claim result.all_distinct(change => change)

  now = theirs else {
    before = was else return []
    return [Change { antenna: mine.name, kind: :removed, is_conflict: mine != before }]
  }

  Value.all
    .filter(value => differ(value, now, mine) and is_edited(value, was, now))
    .map(value => Change {
      antenna: mine.name,
      kind: :value(value),
      is_conflict: is_edited(value, was, mine),
    })
}

fn to_unplanned(was: read Antenna?, theirs: Antenna, new_links: Ends) -> Change? {
  before = was else return Change { antenna: theirs.name, kind: :added }
  if theirs == before and new_links.value.is_empty() { return none }
  Change { antenna: theirs.name, kind: :altered_what_i_removed(new_links), is_conflict: true }
}

// For each antenna that the planner removed, those that others have linked to it.
type NewLinks = Map<Text, Set<Text>>

spec fn has_end(links: NewLinks, removed: Text, other: Text) -> Bool {
  links.get(removed) is some(ends) and ends.has(other)
}

// Moves an antenna's set out of `links`, since there can be millions of names to copy.
fn take_ends(edit links: NewLinks, removed: Str) -> Ends {
  claim every other: Text {
    result.value.has(other) == has_end(old links, removed, other)
  }

  claim every name: Text, other: Text {
    name == removed or has_end(links, name, other) == has_end(old links, name, other)
  }

  Frozen.of(links.swap_remove(removed) else Set())
}

// A link that was dropped isn't among them, since that can be the crews' work on the list.
fn new_links(base: Field, field: Field, mine: Indexed) -> NewLinks {
  proved require mine.is_complete()
  claim every removed: Text, other: Text {
    has_end(result, removed, other) == is_new_link(base, field, mine.plan, removed, other)
  }

  var links: NewLinks = Map()
  for at, antenna in field.antennas {
    invariant every removed: Text, other: Text {
      has_end(links, removed, other)
        == (is_new_link(base, field, mine.plan, removed, other)
          and (field.lists(removed, other) and field.find(removed) is some(x) and x < at
            or field.lists(other, removed) and field.find(other) is some(y) and y < at))
    }

    listed = field.listed(antenna.name)
    if listed == base.listed(antenna.name) { continue }
    spec earlier = links
    for place, name in listed {
      invariant every removed: Text, other: Text {
        has_end(links, removed, other)
          == (has_end(earlier, removed, other)
            or is_new_link(base, field, mine.plan, removed, other)
              and (removed == antenna.name and listed[..place].has(other)
                or other == antenna.name and listed[..place].has(removed)))
      }

      add_if_new(edit links, base, field, mine, antenna.name, name)
      add_if_new(edit links, base, field, mine, name, antenna.name)
    }
  }

  links
}

fn add_if_new(edit links: NewLinks, base: Field, field: Field, mine: Indexed, name: Str, end: Str) {
  proved require mine.is_complete() and has_link(field, name, end)
  claim every removed: Text, other: Text {
    has_end(links, removed, other)
      == (has_end(old links, removed, other)
        or removed == name and other == end and is_new_link(base, field, mine.plan, removed, other))
  }

  if mine.rows.has(name) or base.find(name) is none { return }
  if name == end or field.find(name) is none or field.find(end) is none { return }
  if not base.are_neighbors(name, end) { links.get_or_insert(name, Set()).add(end) }
}

pub fn differ(value: Value, one: Antenna, other: Antenna) -> Bool {
  match value {
    :position => (one.east, one.north) != (other.east, other.north)
    :code => one.code != other.code
    :phases => one.phases != other.phases
  }
}

// Each value of an antenna that the base lacks counts as edited.
fn is_edited(value: Value, was: read Antenna?, now: Antenna) -> Bool {
  differ(value, was else return true, now)
}

// A change to a link, in a form that a Set can hold. `first` is the end that's higher in the plan.
data ChangedLink { first: Text, second: Text, is_added: Bool }

fn ChangedLink.change(self) -> Change {
  Change {
    antenna: @first,
    kind: if @is_added { :link_added(@second) } else { :link_dropped(@second) },
  }
}

spec fn ChangedLink.is_between(self, one: Str, other: Str) -> Bool {
  @first == one and @second == other or @first == other and @second == one
}

fn link_changes(base: Field, field: Field, mine: Indexed) -> List<Change> {
  proved require mine.is_complete()
  claim every change: Change {
    result.has(change) == is_link_change(base, field, mine.plan, change)
  }

  claim result.all_distinct(change => change)

  links = changed_links(base, field, mine)
  prove every change: Change {
    if is_link_change(base, field, mine.plan, change) {
      change.kind is :link_added(second) | :link_dropped(second) and links.has(ChangedLink {
        first: change.antenna,
        second,
        is_added: change.kind is :link_added(_),
      })
    }
  }

  links.map(link => link.change())
}

// A link can only have changed if one of its ends lists something else now, which few do.
fn changed_links(base: Field, field: Field, mine: Indexed) -> Set<ChangedLink> {
  proved require mine.is_complete()
  claim every link: ChangedLink {
    result.has(link) == is_link_change(base, field, mine.plan, link.change())
  }

  var found = Set<ChangedLink>()
  for at, antenna in mine.plan.antennas {
    invariant every link in found { is_link_change(base, field, mine.plan, link.change()) }
    invariant every link: ChangedLink, one: Text, other: Text {
      if is_link_change(base, field, mine.plan, link.change())
          and link.is_between(one, other)
          and base.lists(one, other) != field.lists(one, other)
          and mine.plan.find(one) is some(row)
          and row < at {
        found.has(link)
      }
    }

    (had, has) = (base.listed(antenna.name), field.listed(antenna.name))
    if had == has { continue }
    names = had + has
    spec earlier = found
    for place, other in names {
      invariant every link: ChangedLink {
        found.has(link)
          == (earlier.has(link)
            or is_link_change(base, field, mine.plan, link.change())
              and any done in names[..place] { link.is_between(antenna.name, done) })
      }

      if changed_link(base, field, mine, antenna.name, other) is some(link) { found.add(link) }
    }
  }

  found
}

fn changed_link(base: Field, field: Field, mine: Indexed, one: Str, other: Str) -> ChangedLink? {
  proved require mine.is_complete()
  claim every link: ChangedLink {
    (result == link)
      == (is_link_change(base, field, mine.plan, link.change()) and link.is_between(one, other))
  }

  is_linked = field.are_neighbors(one, other)
  if is_linked == base.are_neighbors(one, other) { return none }
  if field.find(one) is none or field.find(other) is none { return none }
  (a, b) = (try mine.rows.get(one), try mine.rows.get(other))
  if a == b or is_linked == mine.plan.are_neighbors(a, b) { return none }
  (first, second) = if a < b { (one, other) } else { (other, one) }
  ChangedLink { first, second, is_added: is_linked }
}
