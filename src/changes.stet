// The change list: what the crews have to do to turn the field's table into the plan.
import csv
import ./plan { Antenna, Phase, Plan, Row }
import ./sheet

pub table Action | title: Str {
  remove         | "remove"
  install        | "install"
  move           | "move"
  set_code       | "set code"
  set_phases     | "set phases"
  drop_neighbor  | "drop neighbor"
  add_neighbor   | "add neighbor"
}

// A job at one antenna, which has to be done before `phase` begins. `from` or `to` is empty where
// there's nothing to give.
pub data Change { phase: Phase, antenna: Text, action: Action, from: Text = "", to: Text = "" }

// A table in which antennas can be looked up by name, which is how two tables are matched.
type Indexed { plan: read Plan, rows: Map<Str, Row> }

fn index(plan: Plan) -> Indexed {
  var rows = Map<Str, Row>()
  for row, antenna in plan.antennas { rows[antenna.name] = row }
  Indexed { plan, rows }
}

fn Indexed.neighbor_names(self, name: Str) -> Set<Str> {
  row = @rows.get(name) else return Set()
  Set.of(@plan.neighbors[row].value.sorted().map(other => @plan.antennas[other].name[..]))
}

// Returns the changes by phase. Within one, removals come first, and then each antenna's jobs
// together, in the table's order.
pub fn between(field: Plan, plan: Plan) -> List<Change> {
  (before, after) = (index(field), index(plan))
  var changes = List<Change>()
  for antenna in field.antennas {
    if not after.rows.has(antenna.name) {
      changes.push(Change { ..job(antenna.value, :remove), from: position(antenna.value) })
    }
  }

  for antenna in plan.antennas {
    changes += if before.rows.get(antenna.name) is some(row) {
      alterations(field.antennas[row].value, antenna.value)
    } else {
      installation(antenna.value)
    }

    changes += link_changes(before, after, antenna.value)
  }

  changes.sorted_by(change => change.phase)
}

// Most jobs are due when the antenna first operates.
fn job(antenna: Antenna, action: Action) -> Change {
  Change { phase: antenna.phases[0], antenna: antenna.name, action }
}

fn installation(antenna: Antenna) -> List<Change> {
  [
    Change { ..job(antenna, :install), to: position(antenna) },
    Change { ..job(antenna, :set_code), to: code(antenna) },
    Change { ..job(antenna, :set_phases), to: phases(antenna) },
  ]
}

fn alterations(before: Antenna, after: Antenna) -> List<Change> {
  var changes = List<Change>()
  if (before.east, before.north) != (after.east, after.north) {
    changes.push(Change { ..job(after, :move), from: position(before), to: position(after) })
  }

  if before.code != after.code {
    changes.push(Change { ..job(after, :set_code), from: code(before), to: code(after) })
  }

  // This is due at the first phase that differs, which may be one in which it now has to be off.
  differing = (before.phases + after.phases).filter(
    phase => before.phases.has(phase) != after.phases.has(phase)
  )
  if differing.min() is some(phase) {
    changes.push(Change {
      ..job(after, :set_phases),
      phase,
      from: phases(before),
      to: phases(after),
    })
  }

  changes
}

// A link is set up at both of its ends, so each end gets a job.
fn link_changes(before: Indexed, after: Indexed, antenna: Antenna) -> List<Change> {
  (had, wanted) = (before.neighbor_names(antenna.name), after.neighbor_names(antenna.name))
  var changes = List<Change>()
  for name in had {
    if not wanted.has(name) {
      changes.push(Change { ..job(antenna, :drop_neighbor), from: name })
    }
  }

  for name in wanted {
    if had.has(name) { continue }

    // The later of the two may not be installed until its own first phase.
    phase = max(antenna.phases[0], after.plan.antennas[after.rows[name]].phases[0])
    changes.push(Change { ..job(antenna, :add_neighbor), phase, to: name })
  }

  changes
}

fn position(antenna: Antenna) -> Text { "E {antenna.east} N {antenna.north}" }

fn code(antenna: Antenna) -> Text {
  if antenna.code is some(code) { "{code}" } else { "none" }
}

fn phases(antenna: Antenna) -> Text { sheet.phases_text(antenna.phases) }

pub fn to_csv(changes: [Change]) -> Text {
  var out = csv.Writer.for_people(',', line_ending: :lf)
  out.write_row(["before_phase", "antenna", "action", "from", "to"])
  for change in changes {
    out.write_row(["{change.phase}", change.antenna, change.action.title, change.from, change.to])
  }

  sheet.marked(out.take_text())
}
