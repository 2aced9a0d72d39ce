// A project's folder, and the files in it.
part paired

import file_changes { Snapshot }
import file_details
import io
import ./changes
import ./field { Field }
import ./numbers
import ./others
import ./plan { Code, Plan, Pool, max_code }
import ./sheet

// LTE's physical cell identities.
const usual_pool = "0-503"

// How long a save waits for another planner's, whose program may have been suspended.
const time_for_a_save = 10s

// `field` is the table that the crews have now.
pub data Project {
  field: Field,
  // The table that the plan was made from, or none if that's `field`.
  base: Field? = none,
  changes_by_others: Size = 0,
  plan: Plan,
  pool: Pool,
  is_list_stale: Bool = false,
  // The names of the files that `set_aside` has left.
  set_aside: List<Text> = [],
}

pub data Unusable { message: Text }

// What plan.csv holds, unless someone else has changed it. A write that fails may still have taken
// effect, so after one there are two possibilities.
pub type OnDisk = List<Snapshot>

// Each file may be missing. The plan starts as a copy of the field's table, which starts empty.
pub fn open(folder: Path) -> (Project, OnDisk) {
  if io.stat(folder)?.kind != :folder {
    fail Unusable { message: "{folder.display()} isn't a folder" }
  }

  field_text = read_if_there(folder, "field.csv")
  saved = read_if_there(folder, "plan.csv")

  // To become the plan, field.csv has to pass as one, or a misspelled neighbor could hide a clash.
  copied = if saved is none { parse_plan("field.csv", field_text, :ignore) } else { none }
  field = parse_field("field.csv", field_text)
  plan = parse_plan("plan.csv", saved, :refuse) else copied else Plan.new()
  kept = if saved is none { none } else { read_base(folder, field) }
  changes_by_others = if kept is some(base) { others.find(base, field, plan).size } else { 0 }
  project = Project {
    field,
    base: if changes_by_others > 0 { kept } else { none },
    changes_by_others,
    plan,
    pool: read_pool(folder),
    is_list_stale: is_list_stale(folder, field, plan),
    set_aside: io.list_names(folder)
      .filter(name => name.starts_with("unsaved-") and name.ends_with(".csv")),
  }

  (project, [Snapshot { bytes: saved.map(text => copy text.bytes) }])
}

pub fn read_field(folder: Path) -> Field {
  parse_field("field.csv", read_if_there(folder, "field.csv"))
}

// Returns none if no base is kept, or it's a copy of `field`.
fn read_base(folder: Path, field: Field) -> Field? {
  text = try kept_base(folder)
  if text == field.text { none } else { parse_field("base.csv", text) }
}

fn parse_field(name: Str, text: Text?) -> Field {
  sheet.read_field(text else sheet.write(Plan.new())) catch e { fail mistake_in(name, e) }
}

fn parse_plan(name: Str, text: Text?, other_columns: sheet.OtherColumns) -> Plan? {
  sheet.read(try text, other_columns) catch e { fail mistake_in(name, e) }
}

fn mistake_in(name: Str, mistake: sheet.Mistake) -> Unusable {
  Unusable { message: "{name}, line {mistake.line}: {mistake.message}" }
}

// It's stale if a table was changed by hand, or if a save was cut short between its two files.
fn is_list_stale(folder: Path, field: Field, plan: Plan) -> Bool {
  list = changes.between(field, plan)
  written = io.read("{folder}/changes.csv") catch io.Error { reason: :missing, .. } {
    return not list.is_empty()
  }

  written != changes.to_csv(list).bytes
}

fn read_pool(folder: Path) -> Pool {
  text = read_if_there(folder, "pool.txt") else usual_pool
  if numbers.parse(text.trim_prefix("\u{feff}"), 0, max_code) is some(codes)
      and not codes.is_empty() {
    return codes.map(code => Code(code))
  }

  fail Unusable { message: "pool.txt: Give one or more codes from 0 to {max_code}, as in 0-11 20." }
}

fn read_if_there(folder: Path, name: Str) -> Text? {
  io.read_text("{folder}/{name}") catch io.Error { reason: :missing, .. } { return none }
}

// The table that the written list starts from, how many jobs it has, and the antennas that it
// removes, in its order. If that table has no changes by others, it was kept as the base.
pub data Saved { field: Field, jobs: Size, removed: List<Text>, changes_by_others: Size = 0 }

// Writes plan.csv and base.csv, and then changes.csv. Fails with `changed`, and writes nothing, if
// someone else has changed plan.csv.
pub fn save(folder: Path, edit on_disk: Frozen<OnDisk>, plan: Plan, base: Field) -> Saved {
  claim never uses files except [
    files.read,
    take_turn,
    settle,
    Snapshot.replace_if_unchanged,
    replace_with_base,
    io.save,
  ]

  // plan.csv is only replaced if it still holds what this program last read or wrote.
  claim before Snapshot.replace_if_unchanged(seen, _, written, _) {
    (old on_disk).value.has(seen) and written == sheet.write(plan).bytes
  }

  claim before replace_with_base(_, seen, written, _) {
    (old on_disk).value.has(seen) and written == sheet.write(plan).bytes
  }

  // The list is only written once its plan has been, and a save only succeeds with both.
  claim before io.save(_, _, _) {
    Snapshot.replace_if_unchanged returned _ or replace_with_base returned _
  }

  claim if succeeds { io.save returned _ }

  // The list starts from the table that the crews have now, and not from one that was read earlier.
  claim before io.save(_, written, _) {
    any read_field(_) returned now { written == changes.to_csv(changes.between(now, plan)).bytes }
  }

  // It reports just the antennas that the crews have now and the plan lacks.
  claim if succeeds {
    any read_field(_) returned now {
      every name: Text {
        result.removed.has(name) == (now.find(name) is not none and plan.find(name) is none)
      }
    }
  }

  // It counts others' changes in that table, which only becomes the base if it has none.
  claim if succeeds {
    any read_field(_) returned now {
      result.changes_by_others == others.find(base, now, plan).size
    }
  }

  claim before write_plan(_, _, _, kept) {
    kept == base
      or any read_field(_) returned now { kept == now and others.find(base, now, plan).is_empty() }
  }

  _turn = take_turn(folder)
  field = read_field(folder) catch e {
    // A mistake in field.csv mustn't keep the planner's work off the disk.
    write_plan(folder, edit on_disk, plan, base)
    fail e
  }

  changes_by_others = others.find(base, field, plan).size
  write_plan(folder, edit on_disk, plan, if changes_by_others > 0 { base } else { field })
  list = changes.between(field, plan)
  check_apart(folder, "changes.csv", ["field.csv", "pool.txt", "plan.csv", "base.csv"])
  io.save("{folder}/changes.csv", changes.to_csv(list))
  removed = changes.removed(list)
  prove every name: Text {
    removed.has(name) == (field.find(name) is not none and plan.find(name) is none)
  } by {
    changes.removes_what_the_plan_lacks(field, plan, name)
  }

  Saved { field, jobs: list.size, removed, changes_by_others }
}

fn write_plan(folder: Path, edit on_disk: Frozen<OnDisk>, plan: Plan, base: Field) {
  check_apart(folder, "plan.csv", ["field.csv", "pool.txt"])
  check_apart(folder, "base.csv", ["field.csv", "pool.txt", "plan.csv", "changes.csv"])
  bytes = sheet.write(plan).into_bytes()
  path: Path = "{folder}/plan.csv"
  found = file_changes.snapshot(path)
  if not on_disk.value.has(found) { fail io.error(path, :changed) }
  settle(folder)
  is_base_kept = file_changes.snapshot("{folder}/base.csv") == Snapshot { bytes: base.text.bytes }
  on_disk = Frozen.of([found, Snapshot { bytes }])
  if is_base_kept {
    found.replace_if_unchanged(path, bytes)
  } else {
    replace_with_base(folder, found, bytes, base.text)
  }

  on_disk = Frozen.of([Snapshot { bytes }])
}

// Planners take turns, so that the two files are from one save. Some disks have no locks.
fn take_turn(folder: Path) -> io.Lock? {
  claim never uses files except [io.Folder.open_to_edit, io.Folder.lock]

  opened = io.Folder.open_to_edit(folder)
  opened.lock(wait: time_for_a_save) catch io.Error { reason: :unsupported, .. } { none }
}

// A save follows links, and one of those mustn't lead it to another of the project's files.
fn check_apart(folder: Path, written: Str, names: [Str]) {
  for other in names {
    if io.is_same_file("{folder}/{written}", "{folder}/{other}") {
      fail Unusable { message: "{written} and {other} are one file. Make the link a copy." }
    }
  }
}

// Keeps a plan that isn't going into plan.csv in a new file, and returns that file's name.
pub fn set_aside(folder: Path, plan: Plan) -> Text {
  claim never uses files except [io.save_new]
  claim if succeeds {
    any io.save_new(_, written, _) returned _ { written == sheet.write(plan).bytes }
  }

  text = sheet.write(plan)
  var number = 0
  loop {
    number += 1
    name = "unsaved-{number}.csv"
    io.save_new("{folder}/{name}", text) catch io.Error { reason: :exists, .. } { continue }
    return name
  }
}
