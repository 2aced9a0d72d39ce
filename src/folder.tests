import file_details
import system { FakeDisk }
import ./samples { Few, header }

with Fs, Disk, FileInfo, FileControl = FakeDisk.new()

fn put(name: Str, text: Str) {
  io.make_folders("town")
  io.save("town/{name}", text)
}

test "an empty folder is an empty project, with the usual pool" {
  io.make_folders("town")
  (project, _) = open("town")
  expect project.plan.size() == 0 and numbers.format(project.pool) == "0-503"
}

test "the plan is the field's table until there's a saved one" {
  put("field.csv", "{header}A,0,0,1,1,\n")
  put("pool.txt", "7, 1-3\n")
  expect open("town").0.plan.antennas[0].code == 1 and open("town").0.pool == [1, 2, 3, 7]
  put("plan.csv", "{header}A,0,0,2,1,\n")
  (project, _) = open("town")
  expect project.plan.antennas[0].code == 2 and project.field.antennas[0].code == 1
}

test "only field.csv may have other columns" {
  wider = "name,east,north,code,phases,neighbors,mast\nA,0,0,1,1,,tall\n"
  put("field.csv", wider)
  expect open("town").0.plan.size() == 1
  put("plan.csv", wider)
  expect open("town") fails Unusable {
    message: "plan.csv, line 1: The column \"mast\" would be lost on saving.",
  }
}

test "the pool may begin with a byte-order mark" {
  put("pool.txt", "\u{feff}65535 0\r\n")
  expect open("town").0.pool == [0, 65_535]
}

test "a mistake names its file" {
  expect open("town") fails Unusable { message: "town isn't a folder" }
  put("pool.txt", each("", "3-1", "65536"))
  expect open("town") fails Unusable {
    message: "pool.txt: Give one or more codes from 0 to 65535, as in 0-11 20.",
  }

  put("plan.csv", "{header}A,0,0,1,1,B\n")
  expect open("town") fails Unusable { message: "plan.csv, line 2: There's no antenna called B." }
}

test "field.csv may name an antenna that's gone, but no other mistake gets by" {
  put("plan.csv", "{header}A,0,0,1,1,\n")
  (rows, mistake) = each(
    ("A,0,0,1,1,Gone A\n", "line 2: An antenna can't be its own neighbor."),
    ("A,0,0,1,1,Gone\nA,0,0,1,1,\n", "line 3: There's already an antenna called A."),
    ("A,0,0,1,1,B\u{a0}C\n", "line 2: There's no antenna called B\u{a0}C."),
  )
  put("field.csv", "{header}{rows}")
  expect open("town") fails Unusable { message: "field.csv, {mistake}" }
}

test "without plan.csv, a missing antenna is a mistake like any other in field.csv" {
  put("field.csv", "{header}A,0,0,1,1,Gone\nB,0,0,2,1,B\n")
  expect open("town") fails Unusable {
    message: "field.csv, line 2: There's no antenna called Gone.",
  }
}

// What a planner's program holds between opening the folder and saving in it.
type Planner { project: Project, on_disk: Frozen<OnDisk> }

fn Planner.new() -> Planner {
  (project, opened) = open("town")
  Planner { project, on_disk: Frozen.of(opened) }
}

// Opens a folder that has just a field.csv, in which A has code 1.
fn Planner.with_one_antenna() -> Planner {
  put("field.csv", "{header}A,0,0,1,1,\n")
  Planner.new()
}

// The plan that was opened, with this code for its first antenna.
fn Planner.recoded(self, code: Code) -> Plan { @project.plan.with_code(0, code) }

fn Planner.save(edit self, plan: Plan) -> Saved {
  save("town", edit @on_disk, plan, @project.field)
}

// For a save that a test has set up to fail. Returns whether it worked, and ignores why it didn't.
fn Planner.try_to_save(edit self, plan: Plan) -> Bool {
  (@save(plan) catch _ { none }) is not none
}

test "saving writes the plan and the change list, and leaves the field's table" {
  var planner = Planner.with_one_antenna()
  expect planner.save(planner.project.plan).jobs == 0
  expect planner.save(planner.recoded(2)).jobs == 1
  expect io.read_text("town/field.csv") == "{header}A,0,0,1,1,\n"
  expect io.read_text("town/plan.csv") == "{header}A,0,0,2,1,\n"
  expect io.read_text("town/changes.csv").ends_with("to\n1,A,set code,1,2\n")
  expect not open("town").0.is_list_stale

  // The crews have done the job.
  put("field.csv", "{header}A,0,0,2,1,\n")
  expect open("town").0.is_list_stale
}

test "a plan that begins with a byte-order mark can be saved again" {
  put("plan.csv", "\u{feff}{header}Mühle,0,0,1,1,\n")
  var planner = Planner.new()
  expect planner.save(planner.project.plan).jobs == 3
}

test "after a power cut the plan is whole, and a list that doesn't match it is noticed" {
  var planner = Planner.with_one_antenna()
  _ = planner.save(planner.project.plan)

  Disk.power_loss_after = each(0..40)
  is_saved = planner.try_to_save(planner.recoded(2))
  Disk.restart(each(0..10))

  (found, _) = open("town")
  has_new_plan = found.plan == planner.recoded(2)
  has_new_list = io.read_text("town/changes.csv").contains("set code")
  expect has_new_plan or found.plan == planner.project.plan
  expect found.is_list_stale == (has_new_plan != has_new_list)
  if is_saved { expect has_new_plan and has_new_list }
}

test "a save works the second time, wherever the disk failed the first" {
  var planner = Planner.with_one_antenna()

  Disk.failing_changes = [each(0..40)]
  _ = planner.try_to_save(planner.recoded(2))
  Disk.failing_changes = []

  latest = planner.recoded(each(2, 3))
  expect planner.save(latest).jobs == 1
  (found, _) = open("town")
  expect found.plan == latest and not found.is_list_stale
}

test "a save doesn't write over another of the files by way of a link" {
  files = [
    ("field.csv", "{header}A,0,0,1,1,\n"),
    ("pool.txt", "1-9"),
    ("plan.csv", "{header}A,0,0,1,1,\n"),
    ("changes.csv", "an old list"),
    ("base.csv", "{header}A,0,0,1,1,\n"),
  ]
  for (name, text) in files { put(name, text) }
  var planner = Planner.new()

  // One of the two is a file that a save writes.
  (link, target) = (each(0..5), each(0..5))
  if link == target or max(link, target) < 2 { return }
  io.remove("town/{files[link].0}")
  file_details.make_symlink_below(io.Folder.open_to_edit("town"), files[link].0, files[target].0)

  expect not planner.try_to_save(planner.recoded(2))

  // A link from changes.csv is only met once the plan has been written.
  expected = if (link, target) == (3, 2) { "{header}A,0,0,2,1,\n" } else { files[target].1 }
  expect io.read_text("town/{files[target].0}") == expected
}

test "plan.csv may be a link to a file of its own" {
  put("spring.csv", "{header}A,0,0,1,1,\n")
  file_details.make_symlink("spring.csv", "town/plan.csv")
  var planner = Planner.new()
  _ = planner.save(planner.recoded(2))
  expect io.read_text("town/spring.csv") == "{header}A,0,0,2,1,\n"
}

test "a save gives up on another that's stuck, and works once that has ended" {
  var planner = Planner.with_one_antenna()
  stuck = io.lock("town/")
  expect planner.save(planner.recoded(2)) fails io.Error { reason: :busy, .. }

  _ = take stuck
  expect planner.save(planner.recoded(2)).jobs == 1
}

test "a disk without locks can be saved on" {
  var planner = Planner.with_one_antenna()
  Disk.has_flock = false
  expect planner.save(planner.recoded(2)).jobs == 1
}

test "a save works again after the disk went away in the middle of one" {
  var planner = Planner.with_one_antenna()

  go_away_after(each(0..=120))
  _ = planner.try_to_save(planner.recoded(2))
  Disk.failing_calls = []

  expect planner.save(planner.recoded(3)).jobs == 1
}

// Every later call fails, as when a network drive is lost.
fn go_away_after(calls: Int) { Disk.failing_calls = [calls] + List.filled(100, 0) }

// `calls` is how many of a save's calls work before the disk goes away.
type Calls = Int where 0 <= it <= 120
data Attempt { code: Few, calls: Calls }

test "after any failed saves, one is refused just if someone else has written" (
  attempts: List<Attempt>,
  has_other_written: Bool,
) {
  var planner = Planner.with_one_antenna()
  for attempt in attempts.first_items(8) {
    go_away_after(attempt.calls)
    _ = planner.try_to_save(planner.recoded(attempt.code))
    Disk.failing_calls = []
  }

  if has_other_written {
    put("plan.csv", "{header}A,0,0,9,1,\n")
    expect planner.save(planner.recoded(2)) fails io.Error { reason: :changed, .. }
  } else {
    expect planner.save(planner.recoded(2)).jobs == 1
  }

  expect open("town").0.plan.antennas[0].code == if has_other_written { 9 } else { 2 }
}

test "the base is kept while others have changes, even if field.csv then has a mistake" {
  var planner = Planner.with_one_antenna()
  theirs = "{header}A,5,0,1,1,\n"
  put("field.csv", each(theirs, "shopping list"))
  _ = planner.try_to_save(planner.recoded(2))

  put("field.csv", theirs)
  (found, _) = open("town")
  expect found.plan == planner.recoded(2)
  expect found.base == planner.project.field and found.changes_by_others == 1
}

test "a missing field.csv is kept as an empty base" {
  io.make_folders("town")
  var planner = Planner.new()
  _ = planner.save(planner.project.plan)
  put("field.csv", "{header}A,0,0,1,1,\n")
  expect open("town").0.changes_by_others == 1
}

test "a mistake in base.csv only matters while there's a plan.csv" {
  put("base.csv", "shopping list")
  expect open("town").0.base is none
  put("plan.csv", header)
  expect open("town") fails Unusable { message: "base.csv, line 1: There's no column called name." }
}

// Others keep moving A. Each of these tables is a plan, and the base that it was made from.
fn moved(east: Few) -> Text { "{header}A,{east},0,1,1,\n" }

// The field has moved on again, so a save keeps the base that it's given.
fn start_moves() -> Frozen<OnDisk> {
  put("field.csv", "{header}A,99,0,1,1,\n")
  put("plan.csv", moved(0))
  put("base.csv", moved(0))
  Planner.new().on_disk
}

// Returns whether the save worked.
fn save_moved(edit on_disk: Frozen<OnDisk>, east: Few) -> Bool {
  (plan, base) = (sheet.read(moved(east), :refuse), sheet.read_field(moved(east)))
  (save("town", edit on_disk, plan, base) catch _ { none }) is not none
}

// Returns where the plan has A, which mustn't look like the planner's edit.
fn east_with_its_base() -> Int {
  (found, _) = open("town")
  expect found.base?.antennas.get(0)?.east == found.plan.antennas[0].east
  found.plan.antennas[0].east
}

fn edit_by_hand() {
  text = io.read_text("town/plan.csv")
  put("plan.csv", "{text}B{text.size},0,0,2,1,\n")
}

test "after a power cut the plan has its own base, even once it's edited by hand" {
  var on_disk = start_moves()
  changes = each(0..=40)
  Disk.power_loss_after = changes
  is_saved = save_moved(edit on_disk, 1)
  Disk.restart(each(0..10))

  east = east_with_its_base()
  if changes == 40 { expect is_saved }
  if is_saved { expect east == 1 }
  edit_by_hand()
  expect east_with_its_base() == east
}

type Trouble = one_failure | lost_disk | power_cut
data Move { east: Few, calls: Calls, trouble: Trouble, seed: u8, is_edited: Bool }

test "however many saves fail or are cut short, the plan has its own base" (moves: List<Move>) {
  var on_disk = start_moves()
  for move in moves.first_items(8) {
    match move.trouble {
      :one_failure => Disk.failing_calls = [move.calls]
      :lost_disk => go_away_after(move.calls)
      :power_cut => Disk.power_loss_after = move.calls / 4
    }

    is_saved = save_moved(edit on_disk, move.east)
    (Disk.failing_calls, Disk.power_loss_after) = ([], -1)
    if move.trouble is :power_cut { Disk.restart(Int(move.seed)) }
    if move.is_edited { edit_by_hand() }
    if move.is_edited or move.trouble is :power_cut { on_disk = Planner.new().on_disk }
    east = east_with_its_base()
    if is_saved { expect east == move.east }
  }

  expect save_moved(edit on_disk, 1) and east_with_its_base() == 1
  expect not io.list_names("town").any(name => name.contains("-draft-"))
}

test "a plan.csv that's read-only isn't replaced, with or without a new base" {
  var on_disk = start_moves()
  file_details.chmod("town/plan.csv", 0o444)
  expect not save_moved(edit on_disk, each(0, 1)) and east_with_its_base() == 0
}

test "plan.csv keeps its mode, and stays a link, with or without a new base" {
  var on_disk = start_moves()
  io.rename("town/plan.csv", "town/spring.csv")
  file_details.chmod("town/spring.csv", 0o660)
  file_details.make_symlink(each("spring.csv", "/here/town/spring.csv"), "town/plan.csv")
  east = each(0, 1)
  expect save_moved(edit on_disk, east) and io.read_text("town/spring.csv") == moved(east)
  expect io.is_same_file("town/plan.csv", "town/spring.csv")
  expect file_details.metadata("town/spring.csv", true)?.mode == 0o660
}

test "plan.csv may be a link to a file that isn't there yet" {
  put("field.csv", moved(0))
  file_details.make_symlink("spring.csv", "town/plan.csv")
  var planner = Planner.new()
  folder = each<Path>("town", "town/", "/here/town")
  _ = save(folder, edit planner.on_disk, planner.project.plan, planner.project.field)
  expect io.read_text("town/spring.csv") == moved(0)
}

test "a link to base.csv is refused even if the save itself makes that file" {
  put("field.csv", moved(0))
  name = each("plan.csv", "changes.csv")
  file_details.make_symlink("base.csv", "town/{name}")
  var on_disk = Planner.new().on_disk
  expect not save_moved(edit on_disk, 1)
  expect io.read_text("town/plan.csv") == moved(1)
}
