// Stops the built program while it has unsaved work, on tables so large that it's busy for a while.
import exec
import io
import net
import tasks
import extra/tui
import ./typing { header, press }

const antennas = 50_000

fn table_of(row: fn(Int) -> Text) -> Text { header + List.filled_by(antennas, row).join("") }

// Opens a new folder with this field.csv, and gives S0 code 7.
fn start_editing(folder: Path, field: Str) -> (exec.Child, net.ConnId) {
  io.make_folders(folder)
  io.save("{folder}/field.csv", field)
  (child, terminal) = typing.start(folder)
  var screen = tui.Pane.new(80, 24, 0)
  press(terminal, edit screen, "", "Clashes of S0")
  press(terminal, edit screen, "7\r", "(unsaved)")
  (child, terminal)
}

// Waits for the program to end by itself, and returns the one file that it has left.
fn set_aside(folder: Path, child: exec.Child) -> Text {
  if tasks.limit_waits(5m, () => exec.wait_for_end(child)) is :timed_out { panic("it didn't end") }
  left = io.list_names(folder).filter(name => name != "field.csv" and name != "pool.txt")
  if left != ["unsaved-1.csv"] { panic("it left {left} in {folder.display()}") }
  io.read_text("{folder}/unsaved-1.csv")
}

type Stop = terminate | hang_up | close_terminal

fn send(child: exec.Child, terminal: net.Conn, stop: Stop) {
  match stop {
    :terminate => _ = Exec.signal(child, :term, false)
    :hang_up => _ = Exec.signal(child, :hup, false)
    :close_terminal => Net.close(terminal)
  }
}

// With no codes and the largest pool, g takes several seconds.
fn stop_during_g(stop: Stop) {
  folder: Path = "./{stop.name}_during_g"
  io.make_folders(folder)
  io.save("{folder}/pool.txt", "0-65535")
  field = table_of(at => "S{at},{at % 250 * 500},{at / 250 * 500},,1,\n")
  (child, terminal) = start_editing(folder, field)
  terminal.add("g".bytes)
  _ = tasks.sleep(500ms)
  send(child, terminal, stop)

  kept = set_aside(folder, child)
  if not kept.starts_with("{header}S0,0,0,7,1,\n") or kept.count("\n") != antennas + 1 {
    panic("the plan isn't whole")
  }

  missing = kept.count(",,")
  if missing != 0 and missing != antennas - 1 { panic("{missing} codes are missing") }
}

// With 48 neighbors each, the plan takes a moment to write.
fn crowded_table() -> Text {
  table_of(at => {
    code = if at % 5 == 0 { "" } else { "{at % 504}" }
    near = List
      .filled_by(49, step => at - 24 + step)
      .filter(other => other != at and 0 <= other < antennas)
    "S{at},{at * 100},0,{code},1,{near.map(other => "S{other}").join(" ")}\n"
  })
}

fn edited(field: Str) -> Text { field.replace("\nS0,0,0,,", "\nS0,0,0,7,") }

fn stop_after_ctrl_c<E>(folder: Path, field: Str, again: fn(exec.Child, net.Conn) fails E) {
  (child, terminal) = start_editing(folder, field)
  terminal.add("\x03".bytes)
  again(child, terminal)
  if set_aside(folder, child) != edited(field) { panic("the plan isn't whole") }
}

// Presses Ctrl-C 30 times a second until the program ends, and returns what it has printed.
fn hold_ctrl_c(terminal: net.Conn) -> Text {
  var output = List<u8>()
  tasks.cancel_when(
    () => while tasks.limit_waits(60s, () => terminal.next()) is some(piece) {
      output.extend(piece)
    },
    () => while tasks.sleep(33ms) is :woke {
      terminal.add("\x03".bytes) catch _ {}
    },
  )

  output.utf8_lossy().replace("\r", "")
}

// A terminal can drop what's waiting to be shown when Ctrl-C is pressed.
fn hold_ctrl_c_while_it_prints(field: Str) {
  (_child, terminal) = start_editing("removed", field)
  io.remove_tree("removed")
  if hold_ctrl_c(terminal).count(edited(field)) != 1 { panic("the printed plan isn't whole") }
}

fn main() {
  _ = tasks.map(Stop.all, stop => stop_during_g(stop))

  field = crowded_table()
  stop_after_ctrl_c("twice", field, (_, terminal) => {
    _ = tasks.sleep(100ms)
    terminal.add("\x03".bytes)
  })

  stop_after_ctrl_c("held", field, (_, terminal) => _ = hold_ctrl_c(terminal))
  for stop in Stop.all {
    stop_after_ctrl_c("./then_{stop.name}", field, (child, terminal) => {
      _ = tasks.sleep(50ms)
      send(child, terminal, stop)
    })
  }

  hold_ctrl_c_while_it_prints(field)
}
