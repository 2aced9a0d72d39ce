// The harm that the change list must never do: leave a phase to begin with something on the air
// that isn't in the plan. This follows crews who do each job at the last moment that the list
// allows.
part of changes

// The latest of some kinds of job that the crews have done at an antenna when `phase` begins.
spec fn last_done(jobs: [Change], phase: Phase, name: Str, actions: [Action]) -> Change? {
  jobs.last_where(done => done.phase <= phase and done.antenna == name and actions.has(done.action))
}

// Whether an antenna lists another as its neighbor when `phase` begins.
spec fn lists_neighbor(field: Field, jobs: [Change], phase: Phase, name: Str, other: Str) -> Bool {
  latest = jobs.last_where(
    done => done.phase <= phase
      and done.antenna == name
      and (done.action is :add_neighbor and done.to == other
        or done.action is :drop_neighbor and done.from == other)
  )
  if latest is some(done) { done.action is :add_neighbor } else { field.lists(name, other) }
}

// An antenna has to be ready in each of its phases, and everything has to be once all jobs are due.
spec fn must_be_ready(antenna: Antenna, phase: Phase) -> Bool {
  antenna.phases.has(phase) or phase == max_phase
}

// A planned antenna stands where the plan has it, and has the plan's code.
pub proof fn antennas_are_ready_in_time(field: Field, plan: Plan, name: Text, phase: Phase) {
  spec jobs = between(field, plan)
  claim if named(plan, name) is some(wanted) and must_be_ready(wanted, phase) {
    match last_done(jobs, phase, name, [:remove, :install, :move]) {
      some(done) => done.action is not :remove and done.to == position(wanted)
      none =>
        in_field(field, name) is some(had) and had.east == wanted.east and had.north == wanted.north
    }
  }

  claim if named(plan, name) is some(wanted) and must_be_ready(wanted, phase) {
    match last_done(jobs, phase, name, [:set_code]) {
      some(done) => done.to == code(wanted)
      none => in_field(field, name) is some(had) and had.code == wanted.code
    }
  }

  if named(plan, name) is some(wanted) {
    if in_field(field, name) is some(had) {
      prove every change in alterations(had, wanted) { jobs.has(change) }
      prove if had.east != wanted.east or had.north != wanted.north {
        jobs.has(Change { ..job(wanted, :move), from: position(had), to: position(wanted) })
      }

      prove if had.code != wanted.code {
        jobs.has(Change { ..job(wanted, :set_code), from: code(had), to: code(wanted) })
      }
    } else {
      prove jobs.has(Change { ..job(wanted, :install), to: position(wanted) })
      prove jobs.has(Change { ..job(wanted, :set_code), to: code(wanted) })
    }
  }
}

// An antenna is on the air in just the plan's phases, and one that the plan lacks is gone in time.
pub proof fn just_the_plan_is_on_the_air(field: Field, plan: Plan, name: Text, phase: Phase) {
  spec jobs = between(field, plan)
  claim if named(plan, name) is some(wanted) {
    match last_done(jobs, phase, name, [:set_phases]) {
      some(done) => done.to == phases(wanted)
      none => every begun: Phase {
        if begun <= phase {
          wanted.phases.has(begun) == (in_field(field, name) is some(had) and had.phases.has(begun))
        }
      }
    }
  }

  claim if named(plan, name) is none {
    match last_done(jobs, phase, name, [:remove, :install]) {
      some(done) => done.action is :remove
      none => not (in_field(field, name) is some(had) and must_be_ready(had, phase))
    }
  }

  match (in_field(field, name), named(plan, name)) {
    (none, none) => {}
    (some(had), none) => prove jobs.has(Change { ..job(had, :remove), from: position(had) })
    (none, some(wanted)) => {
      prove jobs.has(Change { ..job(wanted, :set_phases), to: phases(wanted) })
    }
    (some(had), some(wanted)) => {
      prove if first_difference(had, wanted, phase) is some(first) {
        jobs.has(Change {
          ..job(wanted, :set_phases),
          phase: first,
          from: phases(had),
          to: phases(wanted),
        })
      }
    }
  }
}

// The first phase, up to `last`, in which just one of the two operates.
spec fn first_difference(had: Antenna, wanted: Antenna, last: Phase) -> Phase? {
  claim match result {
    some(first) => first <= last and is_first_difference(had, wanted, first)
    none => every phase: Phase {
      if phase <= last { had.phases.has(phase) == wanted.phases.has(phase) }
    }
  }

  if last > 1 and first_difference(had, wanted, last - 1) is some(first) { return first }
  if had.phases.has(last) != wanted.phases.has(last) { last } else { none }
}

// A planned antenna lists no neighbor that the plan doesn't give it, and lists each that operates.
pub proof fn links_are_ready_in_time(
  field: Field,
  plan: Plan,
  name: Text,
  other: Text,
  phase: Phase,
) {
  spec jobs = between(field, plan)
  claim if named(plan, name) is some(wanted) and must_be_ready(wanted, phase) {
    if not are_linked(plan, name, other) {
      not lists_neighbor(field, jobs, phase, name, other)
    } else if named(plan, other) is some(neighbor) and must_be_ready(neighbor, phase) {
      lists_neighbor(field, jobs, phase, name, other)
    }
  }

  if named(plan, name) is some(wanted) {
    prove if field.lists(name, other) and not are_linked(plan, name, other) {
      jobs.has(Change { ..job(wanted, :drop_neighbor), from: other })
    }

    prove if are_linked(plan, name, other)
        and not field.lists(name, other)
        and named(plan, other) is some(neighbor) {
      jobs.has(Change {
        ..job(wanted, :add_neighbor),
        phase: max(wanted.phases[0], neighbor.phases[0]),
        to: other,
      })
    }
  }
}
