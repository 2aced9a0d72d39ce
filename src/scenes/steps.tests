// What the scenes share. A scene runs the real main on a simulated machine, in the folder town.
import extra/tui
import server/scenarios { HostProcess, becomes_true, read_file, start_command, write_file }
import ../samples { header }

// The files.

// What field.csv has until a scene replaces it. Mill and Dock clash.
pub const town = "{header}Mill,0,0,1,1,Dock\nDock,600,0,1,1,Mill\n"

// The same table, with this code for Mill.
pub fn town_with(code: Int) -> Text { town.replace("Mill,0,0,1", "Mill,0,0,{code}") }

pub fn put_field(rows: Str) { write_file("town/field.csv", "{header}{rows}") }

pub fn put_plan(rows: Str) { write_file("town/plan.csv", "{header}{rows}") }

pub fn expect_plan(rows: Str) { expect read_file("town/plan.csv") == "{header}{rows}" }

pub fn expect_jobs(jobs: Str) {
  expect read_file("town/changes.csv") == "before_phase,antenna,action,from,to\n{jobs}"
}

// More than a save makes.
pub const file_operations = 75

// Starting and quitting.

// Starts the program on the folder as it is, and waits for its first screen.
pub fn start() -> HostProcess {
  program = start_command("town", has_terminal: true)
  press(program, "", "Dock")
  program
}

// Starts the program on a field.csv with these rows.
pub fn start_on(rows: Str) -> HostProcess {
  put_field(rows)
  program = start_command("town", has_terminal: true)
  press(program, "", "Clashes of")
  program
}

// Types keys that end the program by the planner's own choice.
pub fn quit(program: HostProcess, keys: Str = "q") {
  program.type_text(keys)
  expect program.wait_for_exit(5s) == 0
}

// The screen.

pub const stale = "changes.csv doesn't match the plan. Press s to write it."
pub const no_changes = "field.csv has no changes by others."
pub const one_change = "field.csv has 1 change by others. Press m."

const screen_rows = 24

pub fn screen(program: HostProcess) -> Text {
  var pane = tui.Pane.new(80, screen_rows, 0)
  _ = pane.push(program.terminal_output().bytes)
  pane.frame(0).text()
}

// Types the keys, and waits for the screen to show the text.
pub fn press(program: HostProcess, keys: Str, expected: Str) {
  program.type_text(keys)
  expect becomes_true(5s, () => screen(program).contains(expected))
}

// Whether a row of the screen's table has just these cells.
pub fn shows_row(program: HostProcess, cells: Str) -> Bool {
  screen(program).lines().any(line => line.replace("│", "").words().list().join(" ") == cells)
}

// The message between the panels and the line of keys, however it wraps, and even under a box.
pub fn notice(program: HostProcess) -> Text {
  above_keys = screen(program).lines().first_items(screen_rows - 1).join("\n")
  below_panels = above_keys.split_text("╯").list().last() else ""
  below_panels.words().list().join(" ")
}

// Types the keys, and waits for just this notice.
pub fn expect_notice(program: HostProcess, keys: Str, expected: Str) {
  program.type_text(keys)
  _ = becomes_true(5s, () => notice(program) == expected)
  expect notice(program) == expected
}

// Types the edits and s, waits for the save to end, and returns whether it worked. The notice
// that's showing mustn't be an earlier save's.
pub fn try_to_save(program: HostProcess, edits: Str = "") -> Bool {
  program.type_text("{edits}s")
  var message = "", output_size = 0
  expect becomes_true(1m, () => {
    // Drawing the screen is slow, so that's only done when there's more output.
    size = program.terminal_output().size
    if size > output_size { (message, output_size) = (notice(program), size) }
    message.starts_with("Saved,") or message.starts_with("Not saved:")
  })

  message.starts_with("Saved,")
}
