import io
import system { FakeDisk }
import ./folder
import ./samples {
  DrawnPlan, Rollout, as_built, build, field_of, header, name_of, phases_of, plan_of,
}

with Fs, Disk, FileInfo, FileControl = FakeDisk.new()

test "the list gives each job, by phase" {
  field = as_built(plan_of("A,0,0,1,1-3,B Old\nB,5,5,2,2-3,\nOld,9,9,3,1,\n"))
  plan = plan_of("A,0,0,4,1-2,B New\nB,5,6,2,2-3,\nNew,9,9,,3,\n")
  expect to_csv(between(field, plan)) == """
    before_phase,antenna,action,from,to
    1,Old,remove,E 9 N 9,
    1,A,set code,1,4
    1,A,drop neighbor,Old,
    2,B,move,E 5 N 5,E 5 N 6
    3,A,set phases,1 2 3,1 2
    3,A,add neighbor,,New
    3,New,install,,E 9 N 9
    3,New,set code,,none
    3,New,set phases,,3
    3,New,add neighbor,,A

    """
}

test "the order of rows and of neighbors is no change" {
  field = as_built(plan_of("A,0,0,1,1,B C\nB,0,0,2,1,\nC,0,0,3,1,\n"))
  expect between(field, plan_of("C,0,0,3,1,A\nB,0,0,2,1,A\nA,0,0,1,1,\n")).is_empty()
}

test "neighbors are dropped in the order of the field's rows, each once" {
  field = field_of("A,0,0,1,1,Gone B C B Gone\nC,0,0,3,1,\nB,0,0,2,1,\n")
  plan = plan_of("A,0,0,1,1,\nB,0,0,2,1,\nC,0,0,3,1,\n")
  expect between(field, plan).map(job => job.from[..]) == ["C", "B", "Gone"]
}

test "a neighbor that's listed before it's installed needn't be added again" {
  field = field_of("A,0,0,1,1,New\n")
  jobs = between(field, plan_of("A,0,0,1,1,New\nNew,0,0,2,2,\n"))
  expect jobs.map(job => job.antenna[..]) == ["New", "New", "New", "New"]
}

test "a change of phases is due before the first that differs, however late" {
  last = each(2..=99)
  (had, wanted) = each((last, last - 1), (last - 1, last))
  jobs = between(as_built(plan_of("A,0,0,1,1-{had},\n")), plan_of("A,0,0,1,1-{wanted},\n"))
  expect jobs.map(job => (Int(job.phase), job.action)) == [(last, Action.set_phases)]
}

test "late jobs are in the order of their phases' numbers" {
  field = as_built(plan_of("A,0,0,1,10 99,B\nB,0,0,2,9,\nOld,0,0,3,98-99,\nC,0,0,4,99,\n"))
  plan = plan_of("A,0,0,5,10 50,C\nB,1,0,2,9,\nC,0,0,4,99,\n")
  expect to_csv(between(field, plan)) == """
    before_phase,antenna,action,from,to
    9,B,move,E 0 N 0,E 1 N 0
    9,B,drop neighbor,A,
    10,A,set code,1,5
    10,A,drop neighbor,B,
    50,A,set phases,10 99,10 50
    98,Old,remove,E 0 N 0,
    99,A,add neighbor,,C
    99,C,add neighbor,,A

    """
}

test "the crews' file keeps signs, the ends of ranges and odd names" {
  field = as_built(plan_of("Mühle,-100000000,-1,0,1,\n"))
  plan = plan_of("Mühle,100000000,1,65535,1,\nmühle,-1,-2,0,99,\n")

  // The writer quotes a row in which a spreadsheet might take a minus sign for a formula.
  expect to_csv(between(field, plan)) == """
    \u{feff}before_phase,antenna,action,from,to
    "1","Mühle","move","E -100000000 N -1","E 100000000 N 1"
    1,Mühle,set code,0,65535
    "99","mühle","install","","E -1 N -2"
    99,mühle,set code,,0
    99,mühle,set phases,,99

    """
}

// An antenna as a crew finds it.
data Mast { position: Text, code: Text = "", phases: Text = "", neighbors: Set<Text> = Set() }

fn masts_of(plan: Plan) -> Map<Text, Mast> {
  var masts = Map<Text, Mast>()
  for row, antenna in plan.antennas {
    masts[antenna.name] = Mast {
      position: "E {antenna.east} N {antenna.north}",
      code: if antenna.code is some(number) { "{number}" } else { "none" },
      phases: antenna.phases.map(phase => "{phase}").join(" "),
      neighbors: Set.of(plan.neighbors[row].value.map(other => copy plan.antennas[other].name)),
    }
  }

  masts
}

// Each job has to find what it says is there, and has to change something.
fn carry_out(edit masts: Map<Text, Mast>, job: Job) {
  expect job.from != job.to
  match job.action {
    :remove => expect masts.swap_remove(job.antenna)?.position == job.from
    :install => expect masts.put(job.antenna, Mast { position: job.to }) is none
    :move => expect replace(edit masts[job.antenna].position, job.to) == job.from
    :set_code => expect replace(edit masts[job.antenna].code, job.to) == job.from
    :set_phases => expect replace(edit masts[job.antenna].phases, job.to) == job.from
    :drop_neighbor => expect masts[job.antenna].neighbors.swap_remove(job.from)
    :add_neighbor => expect masts[job.antenna].neighbors.add(job.to)
  }
}

// The part of the network that operates in a phase.
fn on_air(masts: Map<Text, Mast>, phase: Int) -> Map<Text, Mast> {
  operating = masts.filter((_, mast) => mast.phases.words().has("{phase}"))
  Map.of_pairs(operating.map((name, mast) => {
    (
      copy name,
      Mast { ..mast, phases: "", neighbors: mast.neighbors.filter(other => operating.has(other)) },
    )
  }))
}

fn expect_plan_in_time(take masts: Map<Text, Mast>, jobs: [Job], plan: Plan, rollout: Rollout) {
  expect jobs.map(job => job.phase).is_sorted()
  for phase in phases_of(rollout) {
    for job in jobs.filter(job => job.phase == phase) { carry_out(edit masts, job) }
    expect on_air(masts, phase) == on_air(masts_of(plan), phase)
  }

  expect masts == masts_of(plan)
}

test "crews who follow the list have the plan on the air in each phase" (
  first: DrawnPlan,
  second: DrawnPlan,
  removed: u8,
  rollout: Rollout,
) {
  field = build(first, rollout)
  var plan = build(second, rollout)
  plan.remove(Int(removed) % plan.size())
  jobs = between(as_built(field), plan)
  expect_plan_in_time(masts_of(field), jobs, plan, rollout)
}

// Each antenna lists the names in its own `links`, whether or not they list it back or exist.
fn untidy_masts(drawn: DrawnPlan, rollout: Rollout) -> Map<Text, Mast> {
  var masts = masts_of(build(drawn, rollout))
  for row, antenna in drawn {
    edit listed = masts[name_of(row)].neighbors
    listed = Set()
    for other in 0..8 {
      if other != row and ((antenna.links >> other) & 1) == 1 { listed.add(name_of(other)) }
    }
  }

  masts
}

fn text_of(masts: Map<Text, Mast>) -> Text {
  var text: Text = header
  for name, mast in masts {
    position = mast.position.trim_prefix("E ").replace(" N ", ",")
    code = mast.code.trim_prefix("none")
    text.add("{name},{position},{code},{mast.phases},{mast.neighbors.keys().join(" ")}\n")
  }

  text
}

// Opens a folder whose field.csv has just what the masts have, and returns its change list.
fn jobs_for(masts: Map<Text, Mast>, plan: Plan) -> List<Job> {
  io.make_folders("town")
  io.save("town/field.csv", text_of(masts))
  io.save("town/plan.csv", sheet.write(plan))
  (project, _) = folder.open("town")
  between(project.field, project.plan)
}

test "crews end up with the plan, whatever the field's antennas list" (
  first: DrawnPlan,
  second: DrawnPlan,
  removed: u8,
  rollout: Rollout,
) {
  masts = untidy_masts(first, rollout)
  var plan = build(second, rollout)
  plan.remove(Int(removed) % plan.size())
  expect_plan_in_time(masts, jobs_for(masts, plan), plan, rollout)
}

test "after each phase, the list has just the jobs that are left" (
  first: DrawnPlan,
  second: DrawnPlan,
  removed: u8,
  rollout: Rollout,
) {
  var masts = each(masts_of(build(first, rollout)), untidy_masts(first, rollout))
  var plan = build(second, rollout)
  plan.remove(Int(removed) % plan.size())
  jobs = jobs_for(masts, plan)
  for phase in phases_of(rollout) {
    for job in jobs.filter(job => job.phase == phase) { carry_out(edit masts, job) }
    (left, listed) = (jobs.filter(job => job.phase > phase), jobs_for(masts, plan))
    expect listed.size == left.size and Set.of(listed) == Set.of(left)
  }
}

test "the crews' own work is no change by others, after any phase" (
  first: DrawnPlan,
  second: DrawnPlan,
  removed: u8,
  rollout: Rollout,
) {
  var masts = each(masts_of(build(first, rollout)), untidy_masts(first, rollout))
  var plan = build(second, rollout)
  plan.remove(Int(removed) % plan.size())
  base = sheet.read_field(text_of(masts))
  jobs = between(base, plan)
  for phase in phases_of(rollout) {
    for job in jobs.filter(job => job.phase == phase) { carry_out(edit masts, job) }
    expect others.find(base, sheet.read_field(text_of(masts)), plan).is_empty()
  }
}
