// The change list: what the crews have to do to turn the field's table into the plan.
part crews

import csv
import ./by_name { Indexed, are_linked, in_field, index, named }
import ./field { Field }
import ./plan { Antenna, Phase, Plan, max_phase }
import ./sheet

pub table Action | title: Str {
  remove         | "remove"
  install        | "install"
  move           | "move"
  set_code       | "set code"
  set_phases     | "set phases"
  drop_neighbor  | "drop neighbor"
  add_neighbor   | "add neighbor"
}

// A job at one antenna, which has to be done before `phase` begins. `from` or `to` is empty where
// there's nothing to give.
pub data Change { phase: Phase, antenna: Text, action: Action, from: Text = "", to: Text = "" }

// Whether the job is one that the crews need, with the right values and the right phase.
spec fn is_needed(field: Field, plan: Plan, change: Change) -> Bool {
  match (in_field(field, change.antenna), named(plan, change.antenna)) {
    (none, none) => false
    (some(before), none) => is_removal(before, change)
    (none, some(after)) =>
      is_installation(after, change) or is_link_change(field, plan, after, change)
    (some(before), some(after)) =>
      is_alteration(before, after, change) or is_link_change(field, plan, after, change)
  }
}

spec fn is_removal(antenna: Antenna, change: Change) -> Bool {
  change.action is :remove
    and change.phase == antenna.phases[0]
    and change.from == position(antenna)
    and change.to == ""
}

spec fn is_installation(antenna: Antenna, change: Change) -> Bool {
  change.phase == antenna.phases[0] and change.from == "" and match change.action {
    :install => change.to == position(antenna)
    :set_code => change.to == code(antenna)
    :set_phases => change.to == phases(antenna)
    else => false
  }
}

spec fn is_alteration(before: Antenna, after: Antenna, change: Change) -> Bool {
  match change.action {
    :move => (before.east != after.east or before.north != after.north)
      and change.phase == after.phases[0]
      and change.from == position(before)
      and change.to == position(after)
    :set_code => before.code != after.code
      and change.phase == after.phases[0]
      and change.from == code(before)
      and change.to == code(after)
    :set_phases => is_first_difference(before, after, change.phase)
      and change.from == phases(before)
      and change.to == phases(after)
    else => false
  }
}

spec fn is_first_difference(before: Antenna, after: Antenna, phase: Phase) -> Bool {
  before.phases.has(phase) != after.phases.has(phase) and every earlier: Phase {
    if earlier < phase { before.phases.has(earlier) == after.phases.has(earlier) }
  }
}

spec fn is_link_change(field: Field, plan: Plan, antenna: Antenna, change: Change) -> Bool {
  match change.action {
    :drop_neighbor => field.lists(antenna.name, change.from)
      and not are_linked(plan, antenna.name, change.from)
      and change.phase == antenna.phases[0]
      and change.to == ""
    :add_neighbor => are_linked(plan, antenna.name, change.to)
      and not field.lists(antenna.name, change.to)
      and named(plan, change.to) is some(other)
      and change.phase == max(antenna.phases[0], other.phases[0])
      and change.from == ""
    else => false
  }
}

spec fn installs_come_first(changes: [Change]) -> Bool {
  every at, change in changes {
    if change.action is :install {
      every earlier in 0..at { changes[earlier].antenna != change.antenna }
    }
  }
}

// Returns the changes by phase. Within one, removals come first, and then each antenna's jobs
// together, in the table's order.
pub fn between(field: Field, plan: Plan) -> List<Change> {
  claim every change: Change { result.has(change) == is_needed(field, plan, change) }
  claim result.all_distinct(change => change)
  claim every at in 1..result.size { result[at - 1].phase <= result[at].phase }

  // No job at a new antenna comes before its installation.
  claim installs_come_first(result)

  after = index(plan)
  var changes = List<Change>()
  for at, antenna in field.antennas {
    invariant every change: Change {
      changes.has(change)
        == (is_needed(field, plan, change)
          and plan.find(change.antenna) is none
          and field.find(change.antenna) is some(row)
          and row < at)
    }

    invariant changes.all_distinct(change => change)

    if not after.rows.has(antenna.name) {
      changes.push(Change { ..job(antenna.value, :remove), from: position(antenna.value) })
    }
  }

  for at, antenna in plan.antennas {
    invariant every change: Change {
      changes.has(change)
        == (is_needed(field, plan, change)
          and if plan.find(change.antenna) is some(row) { row < at })
    }

    invariant changes.all_distinct(change => change)

    invariant installs_come_first(changes)

    changes += if field.find(antenna.name) is some(row) {
      alterations(field.antennas[row].value, antenna.value)
    } else {
      installation(antenna.value)
    }

    changes += link_changes(field, after, antenna.value)
  }

  prove every install in changes {
    every change in changes {
      if install.action is :install and install.antenna == change.antenna {
        install.phase <= change.phase
      }
    }
  }

  changes.sorted_by(change => change.phase)
}

// Most jobs are due when the antenna first operates.
fn job(antenna: Antenna, action: Action) -> Change {
  Change { phase: antenna.phases[0], antenna: antenna.name, action }
}

fn installation(antenna: Antenna) -> List<Change> {
  claim every change: Change {
    result.has(change) == (change.antenna == antenna.name and is_installation(antenna, change))
  }

  claim result.all_distinct(change => change)

  claim installs_come_first(result)

  [
    Change { ..job(antenna, :install), to: position(antenna) },
    Change { ..job(antenna, :set_code), to: code(antenna) },
    Change { ..job(antenna, :set_phases), to: phases(antenna) },
  ]
}

fn alterations(before: Antenna, after: Antenna) -> List<Change> {
  claim every change: Change {
    result.has(change) == (change.antenna == after.name and is_alteration(before, after, change))
  }

  claim result.all_distinct(change => change)

  var changes = List<Change>()
  if (before.east, before.north) != (after.east, after.north) {
    changes.push(Change { ..job(after, :move), from: position(before), to: position(after) })
  }

  if before.code != after.code {
    changes.push(Change { ..job(after, :set_code), from: code(before), to: code(after) })
  }

  // This is due at the first phase that differs, which may be one in which it now has to be off.
  differing = (before.phases + after.phases).filter(
    phase => before.phases.has(phase) != after.phases.has(phase)
  )
  if differing.min() is some(phase) {
    changes.push(Change {
      ..job(after, :set_phases),
      phase,
      from: phases(before),
      to: phases(after),
    })
  }

  changes
}

// A link is set up at both of its ends, so each end that differs from the plan gets a job.
fn link_changes(field: Field, after: Indexed, antenna: Antenna) -> List<Change> {
  proved require after.is_complete()
  claim every change: Change {
    result.has(change)
      == (change.antenna == antenna.name and is_link_change(field, after.plan, antenna, change))
  }

  claim result.all_distinct(change => change)

  (had, wanted) = (field.neighbor_names(antenna.name), after.neighbor_names(antenna.name))
  var changes = List<Change>()
  for name in had {
    invariant every change: Change {
      changes.has(change)
        == (change.antenna == antenna.name
          and change.action is :drop_neighbor
          and not _rest.has(change.from)
          and is_link_change(field, after.plan, antenna, change))
    }

    if not wanted.has(name) {
      changes.push(Change { ..job(antenna, :drop_neighbor), from: name })
    }
  }

  for name in wanted {
    invariant every change: Change {
      changes.has(change)
        == (change.antenna == antenna.name
          and (change.action is :drop_neighbor or not _rest.has(change.to))
          and is_link_change(field, after.plan, antenna, change))
    }

    if had.has(name) { continue }

    // The later of the two may not be installed until its own first phase.
    phase = max(antenna.phases[0], after.plan.antennas[after.rows[name]].phases[0])
    changes.push(Change { ..job(antenna, :add_neighbor), phase, to: name })
  }

  changes
}

pub fn position(antenna: Antenna) -> Text { "E {antenna.east} N {antenna.north}" }

pub fn code(antenna: Antenna) -> Text {
  if antenna.code is some(code) { "{code}" } else { "none" }
}

pub fn phases(antenna: Antenna) -> Text { sheet.phases_text(antenna.phases) }

// The names of the antennas that the crews are to take down.
pub fn removed(changes: [Change]) -> List<Text> {
  claim every name: Text {
    result.has(name)
      == any change in changes { change.action is :remove and change.antenna == name }
  }

  changes.filter(change => change.action is :remove).map(change => copy change.antenna)
}

pub proof fn removes_what_the_plan_lacks(field: Field, plan: Plan, name: Text) {
  spec jobs = between(field, plan)
  claim removed(jobs).has(name) == (field.find(name) is not none and plan.find(name) is none)

  prove if in_field(field, name) is some(had) and plan.find(name) is none {
    jobs.has(Change { ..job(had, :remove), from: position(had) })
  }
}

pub fn to_csv(changes: [Change]) -> Text {
  var out = csv.Writer.for_people(',', line_ending: :lf)
  out.write_row(["before_phase", "antenna", "action", "from", "to"])
  for change in changes {
    out.write_row(["{change.phase}", change.antenna, change.action.title, change.from, change.to])
  }

  sheet.marked(out.take_text())
}
