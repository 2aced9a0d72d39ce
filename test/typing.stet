// Types into the built program, PROGRAM, on a terminal of its own.
import exec
import net
import settings
import tasks
import extra/tui

// The first line of the tables that scripts give it.
pub const header = "name,east,north,code,phases,neighbors\n"

// Starts it on a folder, and returns it with its terminal.
pub fn start(folder: Path) -> (exec.Child, net.ConnId) {
  program = settings.program("PROGRAM") else panic("PROGRAM isn't set")
  options = exec.Start {
    input: :terminal,
    output: :terminal,
    rows: 24,
    columns: 80,
    input_permit: exec.any_input(),
  }

  :started(child) =
    exec.start("{program} {exec.any_argument(folder)}", options) else panic("it didn't start")
  terminal = Exec.stream(child, :input) else panic("it has no terminal")
  (child, terminal)
}

// Types the keys, and plays the output on `screen`, a terminal emulator, until that shows `text`.
pub fn press(terminal: net.Conn, edit screen: tui.Pane, keys: Str, text: Str) {
  start = Clock.monotonic()
  terminal.add(keys.bytes)
  while not screen.frame(0).text().contains(text) {
    output = tasks.limit_waits(60s, () => terminal.next()) catch _ { none }
    _ = screen.push(output else panic("it didn't show {text}, but {screen.frame(0).text()}"))
  }

  Console.print("{(Clock.monotonic() - start).ms()} ms until: {text}")
}
