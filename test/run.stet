// Runs each command of the built program on a network as large as a country's, with the largest
// pool.
import exec
import io
import net
import tasks
import extra/tui
import ./typing { header, press }

const columns = 250
const rows = 200

fn name(column: Int, row: Int) -> Text { "S{column}-{row}" }

// Codes repeat every five, which is just out of reach, apart from the last antenna's, which is its
// western neighbor's.
fn nearly_planned(column: Int, row: Int) -> Text {
  is_last = row == rows - 1 and column == columns - 1
  code = (if is_last { column - 1 } else { column }) % 5 + row % 5 * 5
  "{code},{if is_last { 5 } else { 1 }}-5"
}

// 50,000 antennas on a grid, each with up to 24 neighbors.
fn network(code_and_phases: fn(Int, Int) -> Text) -> Text {
  var text: Text = header
  for row in 0..rows {
    for column in 0..columns {
      text.add("{name(column, row)},{column * 500},{row * 500},{code_and_phases(column, row)},")
      for y in max(row - 2, 0)..min(row + 3, rows) {
        for x in max(column - 2, 0)..min(column + 3, columns) {
          if (x, y) != (column, row) { text.add(" {name(x, y)}") }
        }
      }

      text.add("\n")
    }
  }

  text
}

// Runs the program on a table, and quits once `sitting` has saved.
fn with_table<E>(field: Str, sitting: fn(net.Conn, edit tui.Pane) fails E) {
  io.save("field.csv", field)
  io.save("pool.txt", "0-65535")
  io.remove("plan.csv")
  (child, terminal) = typing.start(".")
  var screen = tui.Pane.new(80, 24, 0)
  sitting(terminal, edit screen)
  terminal.add("q".bytes)

  // Read to the end, since it can't end while the terminal's buffer is full.
  while tasks.limit_waits(10s, () => terminal.next()) is not none {}
  if not exec.wait_for_end(child) is :exited(0) { panic("it didn't end cleanly") }
}

fn use_each_command(terminal: net.Conn, edit screen: tui.Pane) {
  // The pair clashes once as neighbors, and at each of the 7 neighbors that they have in common.
  press(terminal, edit screen, "", "4: none  5: 8")
  press(terminal, edit screen, "\x1b[B", "Clashes of S1-0")
  press(terminal, edit screen, "n", "Clashes of S247-197")
  press(terminal, edit screen, "/249-199\r", "Phase 5: neighbor S248-199 has 23 too")
  press(terminal, edit screen, "7", "as typed")
  press(terminal, edit screen, "7\r", "5: none")
  press(terminal, edit screen, "u", "5: 8")
  press(terminal, edit screen, "f\r", "now has code 25")
  press(terminal, edit screen, "n", "no clash in any phase")
  press(terminal, edit screen, "aNew\r", "Clashes of New")
  press(terminal, edit screen, "x", "Removed New")
  press(terminal, edit screen, "c", "Change list: 1 job")
  press(terminal, edit screen, "\x1bs", "Saved, with 1 job")
  if not io.read_text("changes.csv").ends_with("to\n5,S249-199,set code,23,25\n") {
    panic("the change list is wrong")
  }
}

// The crews have taken down a corner antenna that its 8 neighbors still list, and put up another.
fn follow_the_field(terminal: net.Conn, edit screen: tui.Pane) {
  press(terminal, edit screen, "", "Clashes of S0-0")
  press(terminal, edit screen, "x", "Removed S0-0")
  io.save("field.csv", io.read_text("field.csv").replace("\nS0-0,", "\nStray,"))
  press(
    terminal,
    edit screen,
    "s",
    "9 jobs in changes.csv. field.csv has changed. field.csv has 1 change",
  )
  if not screen.frame(0).text().contains("The list removes") { panic("there's no warning") }
  if io.read_text("changes.csv").count("drop neighbor,S0-0,") != 8 {
    panic("the change list is wrong")
  }

  // The stray antenna has the corner's 8 links, which only it lists.
  press(terminal, edit screen, "m", "Stray: added")
  press(terminal, edit screen, "\r", "Took in 1 change.")
  press(terminal, edit screen, "s", "Saved, with 16 jobs")
}

// Others change every code and the last phases, then replace every antenna, then drop every link.
fn take_in_everything(terminal: net.Conn, edit screen: tui.Pane) {
  press(terminal, edit screen, "", "Clashes of S0-0")
  recoded = network((column, row) => "{100 + column % 5 + row % 5 * 5},1-5")
  renamed = recoded.replace("S", "T")
  unlinked = renamed.lines().map(line => line.cut(' ').0).join("\n")
  for (field, count) in [(recoded, "50,001"), (renamed, "100,000"), (unlinked, "593,268")] {
    io.save("field.csv", field)
    press(terminal, edit screen, "m", "{count} changes by others")
    press(terminal, edit screen, "\r", "Took in {count} changes.")
    press(terminal, edit screen, "s", "Saved, with 0 jobs")
  }
}

// Every antenna still has the placeholder 0, in every phase, so this is the most that can clash.
fn start_planning(terminal: net.Conn, edit screen: tui.Pane) {
  press(terminal, edit screen, "", "Clashes of S0-0")
  press(terminal, edit screen, "/S125-100\r", "Clashes of S125-100")
  press(terminal, edit screen, "f\r", "now has code 1")
  press(terminal, edit screen, "s", "Clashes remain in phases 1-99.")
  io.save("field.csv", io.read_text("field.csv").replace("\nS0-0,0,0,0,", "\nS0-0,0,0,2,"))
  press(terminal, edit screen, "m", "S0-0: code 0 → 2")
  press(terminal, edit screen, "\r", "Took in 1 change.")
  press(terminal, edit screen, "s", "Saved, with 1 job")
}

// Every fifth column has no code. No two of the rest share one, so there are many to compare.
fn partly_planned(column: Int, row: Int) -> Text {
  code = if column % 5 == 0 { "" } else { "{row * columns + column}" }
  "{code},{1 + (column * 7 + row * 13) % 99}-99"
}

// g has to take seconds and not minutes, and `press` gives up after one.
fn give_missing_codes(terminal: net.Conn, edit screen: tui.Pane) {
  press(terminal, edit screen, "", "Clashes of S0-0")
  press(terminal, edit screen, "g", "Coded 10,000 antennas.")
  press(terminal, edit screen, "n", "no clash in any phase")
  press(terminal, edit screen, "s", "Saved, with 10,000 jobs")
}

fn main() {
  with_table(network(nearly_planned), use_each_command)
  with_table(network(nearly_planned), follow_the_field)
  with_table(network(nearly_planned), take_in_everything)
  with_table(network((_, _) => "0,1-99"), start_planning)
  with_table(network(partly_planned), give_missing_codes)
}
