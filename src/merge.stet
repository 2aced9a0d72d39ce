// Takes others' changes into the plan.
part of others

// Returns the plan with each change by others that isn't a conflict. It's built afresh, since
// removing antennas one by one would renumber every link each time.
pub fn take_in(base: Field, field: Field, plan: Plan) -> Plan {
  mine = index(plan)
  var draft = Draft {}
  for antenna in plan.antennas {
    name = antenna.name
    if merged(base.get(name), field.get(name), antenna.value) is some(kept) { draft.add(kept) }
  }

  var new_names = Set<Str>()
  for antenna in field.antennas {
    if base.find(antenna.name) is none and not mine.rows.has(antenna.name) {
      draft.add(antenna.value)
      new_names.add(antenna.name)
    }
  }

  for row, antenna in plan.antennas {
    for other in plan.neighbors[row].value {
      if other > row {
        draft.set_link(antenna.name, plan.antennas[other].name, true)
      }
    }
  }

  for antenna in field.antennas {
    is_new = new_names.has(antenna.name)
    for other in field.listed(antenna.name) {
      if is_new or new_names.has(other) { draft.set_link(antenna.name, other, true) }
    }
  }

  for change in link_changes(base, field, mine) {
    if change.kind is :link_added(other) { draft.set_link(change.antenna, other, true) }
    if change.kind is :link_dropped(other) { draft.set_link(change.antenna, other, false) }
  }

  draft.plan
}

// What becomes of one of the plan's antennas, or none if it goes.
fn merged(was: read Antenna?, theirs: read Antenna?, mine: Antenna) -> Antenna? {
  before = was else return mine
  now = theirs else return if mine == before { none } else { mine }
  placed = if differ(:position, mine, before) { mine } else { now }
  Antenna {
    name: mine.name,
    east: placed.east,
    north: placed.north,
    code: if differ(:code, mine, before) { mine.code } else { now.code },
    phases: if differ(:phases, mine, before) { mine.phases } else { now.phases },
  }
}

// A plan that's being put together by its antennas' names.
type Draft { plan: Plan = Plan.new(), rows: Map<Text, Row> = Map() }

fn Draft.add(edit self, take antenna: Antenna) {
  @rows[antenna.name] = @plan.size()
  @plan.add(antenna)
}

// Does nothing unless the draft has both antennas.
fn Draft.set_link(edit self, one: Str, other: Str, is_linked: Bool) {
  a = @rows.get(one) else return
  b = @rows.get(other) else return
  if a == b { return }
  if is_linked { @plan.link(a, b) } else { @plan.unlink(a, b) }
}
