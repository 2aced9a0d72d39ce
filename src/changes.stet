// The change list: what the crews have to do to turn the field's table into the plan.
part crews

import csv
import ./by_name { Indexed, are_linked, in_field, index, named }
import ./field { Field }
import ./plan { Antenna, Phase, Plan, max_phase }
import ./sheet

pub table Action | title: Str {
  remove         | "remove"
  install        | "install"
  move           | "move"
  set_code       | "set code"
  set_phases     | "set phases"
  drop_neighbor  | "drop neighbor"
  add_neighbor   | "add neighbor"
}

// A job at one antenna, which has to be done before `phase` begins. `from` or `to` is empty where
// there's nothing to give.
pub data Job { phase: Phase, antenna: Text, action: Action, from: Text = "", to: Text = "" }

// Whether the job is one that the crews need, with the right values and the right phase.
spec fn is_needed(field: Field, plan: Plan, job: Job) -> Bool {
  match (in_field(field, job.antenna), named(plan, job.antenna)) {
    (none, none) => false
    (some(before), none) => is_removal(before, job)
    (none, some(after)) => is_installation(after, job) or is_neighbor_job(field, plan, after, job)
    (some(before), some(after)) =>
      is_alteration(before, after, job) or is_neighbor_job(field, plan, after, job)
  }
}

spec fn is_removal(antenna: Antenna, job: Job) -> Bool {
  job.action is :remove
    and job.phase == antenna.phases[0]
    and job.from == position(antenna)
    and job.to == ""
}

spec fn is_installation(antenna: Antenna, job: Job) -> Bool {
  job.phase == antenna.phases[0] and job.from == "" and match job.action {
    :install => job.to == position(antenna)
    :set_code => job.to == code(antenna)
    :set_phases => job.to == phases(antenna)
    else => false
  }
}

spec fn is_alteration(before: Antenna, after: Antenna, job: Job) -> Bool {
  match job.action {
    :move => (before.east != after.east or before.north != after.north)
      and job.phase == after.phases[0]
      and job.from == position(before)
      and job.to == position(after)
    :set_code => before.code != after.code
      and job.phase == after.phases[0]
      and job.from == code(before)
      and job.to == code(after)
    :set_phases => is_first_difference(before, after, job.phase)
      and job.from == phases(before)
      and job.to == phases(after)
    else => false
  }
}

spec fn is_first_difference(before: Antenna, after: Antenna, phase: Phase) -> Bool {
  before.phases.has(phase) != after.phases.has(phase) and every earlier: Phase {
    if earlier < phase { before.phases.has(earlier) == after.phases.has(earlier) }
  }
}

spec fn is_neighbor_job(field: Field, plan: Plan, antenna: Antenna, job: Job) -> Bool {
  match job.action {
    :drop_neighbor => field.lists(antenna.name, job.from)
      and not are_linked(plan, antenna.name, job.from)
      and job.phase == antenna.phases[0]
      and job.to == ""
    :add_neighbor => are_linked(plan, antenna.name, job.to)
      and not field.lists(antenna.name, job.to)
      and named(plan, job.to) is some(other)
      and job.phase == max(antenna.phases[0], other.phases[0])
      and job.from == ""
    else => false
  }
}

spec fn installs_come_first(jobs: [Job]) -> Bool {
  every at, job in jobs {
    if job.action is :install {
      every earlier in 0..at { jobs[earlier].antenna != job.antenna }
    }
  }
}

// Returns the jobs by phase. Within one, removals come first, and then each antenna's jobs
// together, in the table's order.
pub fn between(field: Field, plan: Plan) -> List<Job> {
  claim every job: Job { result.has(job) == is_needed(field, plan, job) }
  claim result.all_distinct(job => job)
  claim every at in 1..result.size { result[at - 1].phase <= result[at].phase }

  // No job at a new antenna comes before its installation.
  claim installs_come_first(result)

  after = index(plan)
  var jobs = List<Job>()
  for at, antenna in field.antennas {
    invariant every job: Job {
      jobs.has(job)
        == (is_needed(field, plan, job)
          and plan.find(job.antenna) is none
          and field.find(job.antenna) is some(row)
          and row < at)
    }

    invariant jobs.all_distinct(job => job)

    if not after.rows.has(antenna.name) {
      jobs.push(Job { ..bare_job(antenna.value, :remove), from: position(antenna.value) })
    }
  }

  for at, antenna in plan.antennas {
    invariant every job: Job {
      jobs.has(job)
        == (is_needed(field, plan, job) and if plan.find(job.antenna) is some(row) { row < at })
    }

    invariant jobs.all_distinct(job => job)

    invariant installs_come_first(jobs)

    jobs += if field.find(antenna.name) is some(row) {
      alterations(field.antennas[row].value, antenna.value)
    } else {
      installation(antenna.value)
    }

    jobs += neighbor_jobs(field, after, antenna.value)
  }

  prove every install in jobs {
    every job in jobs {
      if install.action is :install and install.antenna == job.antenna {
        install.phase <= job.phase
      }
    }
  }

  jobs.sorted_by(job => job.phase)
}

// A job that has no values yet. Most are due when the antenna first operates.
fn bare_job(antenna: Antenna, action: Action) -> Job {
  Job { phase: antenna.phases[0], antenna: antenna.name, action }
}

fn installation(antenna: Antenna) -> List<Job> {
  claim every job: Job {
    result.has(job) == (job.antenna == antenna.name and is_installation(antenna, job))
  }

  claim result.all_distinct(job => job)

  claim installs_come_first(result)

  [
    Job { ..bare_job(antenna, :install), to: position(antenna) },
    Job { ..bare_job(antenna, :set_code), to: code(antenna) },
    Job { ..bare_job(antenna, :set_phases), to: phases(antenna) },
  ]
}

fn alterations(before: Antenna, after: Antenna) -> List<Job> {
  claim every job: Job {
    result.has(job) == (job.antenna == after.name and is_alteration(before, after, job))
  }

  claim result.all_distinct(job => job)

  var jobs = List<Job>()
  if (before.east, before.north) != (after.east, after.north) {
    jobs.push(Job { ..bare_job(after, :move), from: position(before), to: position(after) })
  }

  if before.code != after.code {
    jobs.push(Job { ..bare_job(after, :set_code), from: code(before), to: code(after) })
  }

  // This is due at the first phase that differs, which may be one in which it now has to be off.
  differing = (before.phases + after.phases).filter(
    phase => before.phases.has(phase) != after.phases.has(phase)
  )
  if differing.min() is some(phase) {
    jobs.push(Job {
      ..bare_job(after, :set_phases),
      phase,
      from: phases(before),
      to: phases(after),
    })
  }

  jobs
}

// A link is set up at both of its ends, so each end that differs from the plan gets a job.
fn neighbor_jobs(field: Field, after: Indexed, antenna: Antenna) -> List<Job> {
  proved require after.is_complete()
  claim every job: Job {
    result.has(job)
      == (job.antenna == antenna.name and is_neighbor_job(field, after.plan, antenna, job))
  }

  claim result.all_distinct(job => job)

  (had, wanted) = (field.neighbor_names(antenna.name), after.neighbor_names(antenna.name))
  var jobs = List<Job>()
  for name in had {
    invariant every job: Job {
      jobs.has(job)
        == (job.antenna == antenna.name
          and job.action is :drop_neighbor
          and not _rest.has(job.from)
          and is_neighbor_job(field, after.plan, antenna, job))
    }

    if not wanted.has(name) {
      jobs.push(Job { ..bare_job(antenna, :drop_neighbor), from: name })
    }
  }

  for name in wanted {
    invariant every job: Job {
      jobs.has(job)
        == (job.antenna == antenna.name
          and (job.action is :drop_neighbor or not _rest.has(job.to))
          and is_neighbor_job(field, after.plan, antenna, job))
    }

    if had.has(name) { continue }

    // The later of the two may not be installed until its own first phase.
    phase = max(antenna.phases[0], after.plan.antennas[after.rows[name]].phases[0])
    jobs.push(Job { ..bare_job(antenna, :add_neighbor), phase, to: name })
  }

  jobs
}

pub fn position(antenna: Antenna) -> Text { "E {antenna.east} N {antenna.north}" }

pub fn code(antenna: Antenna) -> Text {
  if antenna.code is some(code) { "{code}" } else { "none" }
}

pub fn phases(antenna: Antenna) -> Text { sheet.phases_text(antenna.phases) }

// The names of the antennas that the crews are to take down.
pub fn removed(jobs: [Job]) -> List<Text> {
  claim every name: Text {
    result.has(name) == any job in jobs { job.action is :remove and job.antenna == name }
  }

  jobs.filter(job => job.action is :remove).map(job => copy job.antenna)
}

pub proof fn removes_what_the_plan_lacks(field: Field, plan: Plan, name: Text) {
  spec jobs = between(field, plan)
  claim removed(jobs).has(name) == (field.find(name) is not none and plan.find(name) is none)

  prove if in_field(field, name) is some(had) and plan.find(name) is none {
    jobs.has(Job { ..bare_job(had, :remove), from: position(had) })
  }
}

pub fn to_csv(jobs: [Job]) -> Text {
  var out = csv.Writer.for_people(',', line_ending: :lf)
  out.write_row(["before_phase", "antenna", "action", "from", "to"])
  for job in jobs {
    out.write_row(["{job.phase}", job.antenna, job.action.title, job.from, job.to])
  }

  sheet.marked(out.take_text())
}
