// Stops the built program while it has unsaved work, on tables so large that it's busy for a while.
import exec
import io
import net
import tasks
import extra/tui
import ./typing { press }

const header = "name,east,north,code,phases,neighbors\n"
const antennas = 50_000

fn table_of(row: fn(Int) -> Text) -> Text { header + List.filled_by(antennas, row).join("") }

// Gives S0 code 7, lets `stop` loose on the program, and returns what that set aside.
fn stopped<E>(field: Str, stop: fn(exec.Child, net.Conn) fails E) -> Text {
  io.save("field.csv", field)
  io.remove("unsaved-1.csv")
  given = io.list_names(".")
  (child, terminal) = typing.start()
  var screen = tui.Pane.new(80, 24, 0)
  press(terminal, edit screen, "", "Clashes of S0")
  press(terminal, edit screen, "7\r", "(unsaved)")
  stop(child, terminal)
  if tasks.limit_waits(90s, () => exec.wait_for_end(child)) is :timed_out { panic("it didn't end") }
  left = io.list_names(".").filter(name => not given.has(name))
  if left != ["unsaved-1.csv"] { panic("it left {left}") }
  io.read_text("unsaved-1.csv")
}

// With no codes and the largest pool, g takes several seconds.
fn stop_during_g(stop: fn(exec.Child, net.Conn)) {
  io.save("pool.txt", "0-65535")
  field = table_of(at => "S{at},{at % 250 * 500},{at / 250 * 500},,1,\n")
  kept = stopped(field, (child, terminal) => {
    terminal.add("g".bytes)
    _ = tasks.sleep(500ms)
    stop(child, terminal)
  })

  if not kept.starts_with("{header}S0,0,0,7,1,\n") or kept.count("\n") != antennas + 1 {
    panic("the plan isn't whole")
  }

  missing = kept.count(",,")
  if missing != 0 and missing != antennas - 1 { panic("{missing} codes are missing") }
}

fn main() {
  stop_during_g((child, _) => _ = Exec.signal(child, :term, false))
  stop_during_g((child, _) => _ = Exec.signal(child, :hup, false))
  stop_during_g((_, terminal) => Net.close(terminal))
}
