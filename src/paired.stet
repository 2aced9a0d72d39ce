// Replaces plan.csv and base.csv as one. With the wrong base, a plan that has or lacks others'
// changes would pass for the planner's own edits.
//
// A draft of each file is written, the plan's first, and then they're renamed in the same order.
// So a base's draft belongs to plan.csv just if the plan's draft is gone. That's told from names
// and not from contents, so that it still holds once plan.csv has been edited by hand.
part of folder

// A draft's name goes on with a number for its save, since on some disks saves can't take turns.
const plan_draft = ".plan-draft-"
const base_draft = ".base-draft-"

// Like `Snapshot.replace_if_unchanged` on plan.csv, but base.csv is replaced with it.
fn replace_with_base(folder: Path, seen: Snapshot, plan: [u8], base: Str) {
  claim never uses files except [files.read, io.open_to_write, io.stage, io.rename]

  // Nothing is replaced until both drafts are whole, or if plan.csv has changed.
  claim before io.rename(_, _, _) {
    (any io.stage(_, written, _, _) returned _ { written == plan })
      and (any io.stage(_, written, _, _) returned _ { written == base.bytes })
      and last file_changes.snapshot returned found
      and found == seen
  }

  claim if succeeds { io.rename.calls.size == 2 }

  path: Path = "{folder}/plan.csv"
  target = plan_file(folder)

  // A rename would replace even a file that's read-only.
  if seen.bytes is not none { _ = io.open_to_write(path, create: false) }

  number = Random.below(Int.max_value())
  (plan_name, base_name) = ("{plan_draft}{number}", "{base_draft}{number}")
  io.stage(path, plan, at: "{folder}/{plan_name}")
  io.stage("{folder}/base.csv", base.bytes, at: "{folder}/{base_name}")
  if file_changes.snapshot(path) != seen { fail io.error(path, :changed) }
  io.rename("{folder}/{plan_name}", target)
  check_apart(folder, "base.csv", ["plan.csv"])  // A link that led nowhere may lead there now.
  io.rename("{folder}/{base_name}", "{folder}/base.csv")
}

// Where plan.csv leads, since a rename would replace a link itself. That file may be missing.
fn plan_file(folder: Path) -> Path {
  path: Path = "{folder}/plan.csv"
  if io.stat_no_follow(path)?.kind != :link { return path }
  to = if io.stat(path) is not none {
    io.real_path(path)
  } else {
    file_details.link_target(path).utf8_lossy()
  }

  file_details.resolve_inside(folder, to.trim_prefix("{io.real_path(folder)}/"), :follow)
}

// The draft that holds the base, if a save stopped between its two renames.
fn base_in_waiting(names: [Text]) -> Text? {
  copy names.first_where(
    name => name.strip_prefix(base_draft) is some(number) and not names.has("{plan_draft}{number}")
  )
}

// The text of the base that belongs to plan.csv, if one is kept.
fn kept_base(folder: Path) -> Text? {
  waiting = base_in_waiting(io.list_names(folder))
  (if waiting is some(name) { read_if_there(folder, name) } else { none })
    else read_if_there(folder, "base.csv")
}

// Finishes a save that got as far as plan.csv, and clears away the drafts of one that didn't.
fn settle(folder: Path) {
  claim never uses files except [files.read, io.sync_parent, io.rename, io.remove]

  names = io.list_names(folder)
  waiting = base_in_waiting(names)
  if waiting is some(name) {
    // That save may not have made its first rename durable.
    io.sync_parent("{folder}/plan.csv")
    io.rename("{folder}/{name}", "{folder}/base.csv")
  }

  // The base's draft goes first, since alone it would count.
  for prefix in [base_draft, plan_draft] {
    for name in names {
      if name.starts_with(prefix) and name != waiting { io.remove("{folder}/{name}") }
    }
  }
}
