// Stops the built program while it has unsaved work, on tables so large that it's busy for a while.
import exec
import io
import net
import tasks
import extra/tui
import ./typing { press }

const header = "name,east,north,code,phases,neighbors\n"
const antennas = 50_000

fn table_of(row: fn(Int) -> Text) -> Text { header + List.filled_by(antennas, row).join("") }

// Gives S0 code 7, lets `stop` loose on the program, and returns what that set aside.
fn stopped<E>(folder: Path, field: Str, stop: fn(exec.Child, net.Conn) fails E) -> Text {
  io.save("{folder}/field.csv", field)
  given = io.list_names(folder)
  (child, terminal) = typing.start(folder)
  var screen = tui.Pane.new(80, 24, 0)
  press(terminal, edit screen, "", "Clashes of S0")
  press(terminal, edit screen, "7\r", "(unsaved)")
  stop(child, terminal)
  if tasks.limit_waits(5m, () => exec.wait_for_end(child)) is :timed_out { panic("it didn't end") }
  left = io.list_names(folder).filter(name => not given.has(name))
  if left != ["unsaved-1.csv"] { panic("it left {left} in {folder.display()}") }
  io.read_text("{folder}/unsaved-1.csv")
}

type Stop = terminate | hang_up | close_terminal

fn send(child: exec.Child, terminal: net.Conn, stop: Stop) {
  match stop {
    :terminate => _ = Exec.signal(child, :term, false)
    :hang_up => _ = Exec.signal(child, :hup, false)
    :close_terminal => Net.close(terminal)
  }
}

// With no codes and the largest pool, g takes several seconds.
fn stop_during_g(stop: Stop) {
  folder: Path = "./{stop.name}_during_g"
  io.make_folders(folder)
  io.save("{folder}/pool.txt", "0-65535")
  field = table_of(at => "S{at},{at % 250 * 500},{at / 250 * 500},,1,\n")
  kept = stopped(folder, field, (child, terminal) => {
    terminal.add("g".bytes)
    _ = tasks.sleep(500ms)
    send(child, terminal, stop)
  })

  if not kept.starts_with("{header}S0,0,0,7,1,\n") or kept.count("\n") != antennas + 1 {
    panic("the plan isn't whole")
  }

  missing = kept.count(",,")
  if missing != 0 and missing != antennas - 1 { panic("{missing} codes are missing") }
}

fn main() { _ = tasks.map(Stop.all, stop => stop_during_g(stop)) }
