// The harm that the change list must never do: leave a phase to begin with something on the air
// that isn't in the plan. This follows crews who do each job at the last moment that the list
// allows.
part of changes

import ./others { Change }

// The latest of some kinds of job that the crews have done at an antenna when `phase` begins.
spec fn last_done(jobs: [Job], phase: Phase, name: Str, actions: [Action]) -> Job? {
  jobs.last_where(done => done.phase <= phase and done.antenna == name and actions.has(done.action))
}

// Whether an antenna lists another as its neighbor when `phase` begins.
spec fn lists_neighbor(field: Field, jobs: [Job], phase: Phase, name: Str, other: Str) -> Bool {
  latest = jobs.last_where(
    done => done.phase <= phase
      and done.antenna == name
      and (done.action is :add_neighbor and done.to == other
        or done.action is :drop_neighbor and done.from == other)
  )
  if latest is some(done) { done.action is :add_neighbor } else { field.lists(name, other) }
}

// An antenna has to be ready in each of its phases, and everything has to be once all jobs are due.
spec fn must_be_ready(antenna: Antenna, phase: Phase) -> Bool {
  antenna.phases.has(phase) or phase == max_phase
}

// A planned antenna stands where the plan has it, and has the plan's code.
pub proof fn antennas_are_ready_in_time(field: Field, plan: Plan, name: Text, phase: Phase) {
  spec jobs = between(field, plan)
  claim if named(plan, name) is some(wanted) and must_be_ready(wanted, phase) {
    match last_done(jobs, phase, name, [:remove, :install, :move]) {
      some(done) => done.action is not :remove and done.to == position(wanted)
      none =>
        in_field(field, name) is some(had) and had.east == wanted.east and had.north == wanted.north
    }
  }

  claim if named(plan, name) is some(wanted) and must_be_ready(wanted, phase) {
    match last_done(jobs, phase, name, [:set_code]) {
      some(done) => done.to == code(wanted)
      none => in_field(field, name) is some(had) and had.code == wanted.code
    }
  }

  jobs_done(field, plan, phase, name)
}

// An antenna is on the air in just the plan's phases, and one that the plan lacks is gone in time.
pub proof fn just_the_plan_is_on_the_air(field: Field, plan: Plan, name: Text, phase: Phase) {
  spec jobs = between(field, plan)
  claim if named(plan, name) is some(wanted) {
    match last_done(jobs, phase, name, [:set_phases]) {
      some(done) => done.to == phases(wanted)
      none => every begun: Phase {
        if begun <= phase {
          wanted.phases.has(begun) == (in_field(field, name) is some(had) and had.phases.has(begun))
        }
      }
    }
  }

  claim if named(plan, name) is none {
    match last_done(jobs, phase, name, [:remove, :install]) {
      some(done) => done.action is :remove
      none => not (in_field(field, name) is some(had) and must_be_ready(had, phase))
    }
  }

  jobs_done(field, plan, phase, name)
}

// The first phase, up to `last`, in which just one of the two operates.
spec fn first_difference(had: Antenna, wanted: Antenna, last: Phase) -> Phase? {
  claim match result {
    some(first) => first <= last and is_first_difference(had, wanted, first)
    none => every phase: Phase {
      if phase <= last { had.phases.has(phase) == wanted.phases.has(phase) }
    }
  }

  if last > 1 and first_difference(had, wanted, last - 1) is some(first) { return first }
  if had.phases.has(last) != wanted.phases.has(last) { last } else { none }
}

// A planned antenna lists no neighbor that the plan doesn't give it, and lists each that operates.
pub proof fn links_are_ready_in_time(
  field: Field,
  plan: Plan,
  name: Text,
  other: Text,
  phase: Phase,
) {
  spec jobs = between(field, plan)
  claim if named(plan, name) is some(wanted) and must_be_ready(wanted, phase) {
    if not are_linked(plan, name, other) {
      not lists_neighbor(field, jobs, phase, name, other)
    } else if named(plan, other) is some(neighbor) and must_be_ready(neighbor, phase) {
      lists_neighbor(field, jobs, phase, name, other)
    }
  }

  links_listed(field, plan, phase, name, other)
}

// Whether `now` has the antenna as the crews have left it when `phase` begins. Each part of it is
// the plan's once its job is done, as shown above, and until then it's the field's.
spec fn is_as_left(
  field: Field,
  plan: Plan,
  jobs: [Job],
  phase: Phase,
  now: Field,
  name: Str,
) -> Bool {
  (had, wanted) = (in_field(field, name), named(plan, name))
  placed = if is_done(jobs, phase, name, [:remove, :install, :move]) { wanted } else { had }
  coded = if is_done(jobs, phase, name, [:set_code]) { wanted } else { had }
  timed = if is_done(jobs, phase, name, [:set_phases]) { wanted } else { had }
  match in_field(now, name) {
    none => placed is none
    some(antenna) => antenna.east == placed?.east
      and antenna.north == placed?.north
      and coded is some(a)
      and antenna.code == a.code
      and timed is some(b)
      and antenna.phases == b.phases
      and every other: Text {
        now.lists(name, other) == lists_neighbor(field, jobs, phase, name, other)
      }
  }
}

spec fn is_done(jobs: [Job], phase: Phase, name: Str, actions: [Action]) -> Bool {
  last_done(jobs, phase, name, actions) is not none
}

// From the table that the crews have after some phase's jobs, the list has just those that were
// left, each due when it was.
pub proof fn just_the_rest_is_listed(field: Field, plan: Plan, phase: Phase, now: Field, job: Job) {
  spec jobs = between(field, plan)
  claim if is_as_left(field, plan, jobs, phase, now, job.antenna) {
    between(now, plan).has(job) == (jobs.has(job) and job.phase > phase)
  }

  name = job.antenna
  jobs_done(field, plan, phase, name)
  links_listed(field, plan, phase, name, job.from)
  links_listed(field, plan, phase, name, job.to)
  prove if is_as_left(field, plan, jobs, phase, now, name) {
    is_needed(now, plan, job) == (is_needed(field, plan, job) and job.phase > phase)
  }
}

// The crews' own work, up to any phase, is never taken for someone else's.
pub proof fn crews_are_not_others(
  base: Field,
  plan: Plan,
  phase: Phase,
  now: Field,
  change: Change,
) {
  spec jobs = between(base, plan)
  spec far_end = if change.kind is :link_added(end) | :link_dropped(end) {
    end
  } else {
    change.antenna
  }

  // Any antenna could be linked to one that the planner removed.
  claim if is_as_left(base, plan, jobs, phase, now, change.antenna)
      and is_as_left(base, plan, jobs, phase, now, far_end)
      and (change.kind is not :altered_what_i_removed(_)
        or every name: Text { is_as_left(base, plan, jobs, phase, now, name) }) {
    not others.is_change(base, now, plan, change)
  }

  links_listed(base, plan, phase, change.antenna, far_end)
  links_listed(base, plan, phase, far_end, change.antenna)
  prove every other: Text {
    if is_as_left(base, plan, jobs, phase, now, change.antenna)
        and is_as_left(base, plan, jobs, phase, now, other) {
      not others.is_new_link(base, now, plan, change.antenna, other)
    }
  } by {
    links_listed(base, plan, phase, other, change.antenna)
  }
}

// Which of an antenna's jobs are done when `phase` begins, apart from those for its neighbors.
proof fn jobs_done(field: Field, plan: Plan, phase: Phase, name: Text) {
  spec jobs = between(field, plan)
  spec tables = (in_field(field, name), named(plan, name))
  claim is_done(jobs, phase, name, [:remove, :install, :move]) == match tables {
    (none, none) => false
    (some(only), none) | (none, some(only)) => only.phases[0] <= phase
    (some(had), some(wanted)) =>
      (had.east != wanted.east or had.north != wanted.north) and wanted.phases[0] <= phase
  }

  claim is_done(jobs, phase, name, [:set_code]) == match tables {
    (_, none) => false
    (none, some(wanted)) => wanted.phases[0] <= phase
    (some(had), some(wanted)) => had.code != wanted.code and wanted.phases[0] <= phase
  }

  claim is_done(jobs, phase, name, [:set_phases]) == match tables {
    (_, none) => false
    (none, some(wanted)) => wanted.phases[0] <= phase
    (some(had), some(wanted)) => first_difference(had, wanted, phase) is not none
  }

  match tables {
    (none, none) => {}
    (some(had), none) => prove jobs.has(Job { ..bare_job(had, :remove), from: position(had) })
    (none, some(wanted)) => {
      prove jobs.has(Job { ..bare_job(wanted, :install), to: position(wanted) })
      prove jobs.has(Job { ..bare_job(wanted, :set_code), to: code(wanted) })
      prove jobs.has(Job { ..bare_job(wanted, :set_phases), to: phases(wanted) })
    }
    (some(had), some(wanted)) => {
      prove if had.east != wanted.east or had.north != wanted.north {
        jobs.has(Job { ..bare_job(wanted, :move), from: position(had), to: position(wanted) })
      }

      prove if had.code != wanted.code {
        jobs.has(Job { ..bare_job(wanted, :set_code), from: code(had), to: code(wanted) })
      }

      prove if first_difference(had, wanted, phase) is some(first) {
        jobs.has(Job {
          ..bare_job(wanted, :set_phases),
          phase: first,
          from: phases(had),
          to: phases(wanted),
        })
      }
    }
  }
}

// Whether a planned antenna lists another when `phase` begins.
proof fn links_listed(field: Field, plan: Plan, phase: Phase, name: Text, other: Text) {
  spec jobs = between(field, plan)
  claim if named(plan, name) is some(wanted) {
    lists_neighbor(field, jobs, phase, name, other)
      == if are_linked(plan, name, other) {
        field.lists(name, other)
          or named(plan, other) is some(neighbor)
            and max(wanted.phases[0], neighbor.phases[0]) <= phase
      } else {
        field.lists(name, other) and wanted.phases[0] > phase
      }
  }

  if named(plan, name) is some(wanted) {
    prove if field.lists(name, other) and not are_linked(plan, name, other) {
      jobs.has(Job { ..bare_job(wanted, :drop_neighbor), from: other })
    }

    prove if are_linked(plan, name, other)
        and not field.lists(name, other)
        and named(plan, other) is some(neighbor) {
      jobs.has(Job {
        ..bare_job(wanted, :add_neighbor),
        phase: max(wanted.phases[0], neighbor.phases[0]),
        to: other,
      })
    }
  }
}
