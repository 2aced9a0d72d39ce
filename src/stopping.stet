// Stopping the program without losing work.
//
// While the screen is open, each stop ends the view once the present key is done:
// - Ctrl-C is a key, which the view gets.
// - SIGTERM, SIGHUP and SIGQUIT go to `full_screen`. A closed terminal counts as SIGHUP.
// - SIGINT goes to `until_interrupt`, since `full_screen` would end the program at a second one.
//
// Then the screen closes, and `sitting` has `rescue` set unsaved work aside. From there on, Ctrl-C
// is a SIGINT, and `run_until_stopped` drops all four signals, so none can cut the rescue short.
//
// The functions below are in the order in which they wrap each other. The innermost one that names
// a signal gets it.
part of main

import screen_io { ScreenIo }
import sockets
import tasks
import terminal
import unix { SignalKind, Terminal }
import ./sheet

// How long the program has to finish after a signal such as SIGTERM. Work is only set aside once
// the present key is done, and a limit would lose it whenever that took longer.
const time_to_stop = forever

// Lets the planner work until they quit or the program is stopped, and returns the exit code.
fn run_until_stopped(path: Path, edit state: State) -> u8 {
  // The screen goes back to this mode when it closes. In the usual one, Ctrl-C would make the
  // terminal drop part of a plan that's being printed. If there's no terminal, the screen says so.
  _ = Terminal.set_input_mode(:no_echo)
  sockets.ignore_signals([:int, :term, :hup, :quit], () => sitting(path, edit state))
}

// Opens the screen, and does what's left to do once it has closed.
fn sitting(path: Path, edit state: State) -> u8 {
  // Only the planner's own choice to quit ends the program without a rescue.
  claim after run_on_screen(_, _) returned (:interrupted, _) { rescue called }
  claim after run_on_screen(_, _) failed _ { rescue called }

  (ending, received) = run_on_screen(path, edit state) catch e {
    rescue(path, state.app)
    return io.report(1, "codeplan: can't use the terminal: {e}")
  }

  match ending {
    // A save on the way out leaves no time to read its warning on the screen.
    :quit => if state.app.notice is some(:warning(message)) { Console.print(message) }
    :interrupted => rescue(path, state.app)
  }

  // If a signal stopped the program, it exits by that signal once main has returned. This can start
  // a time limit, so it comes after the rescue.
  if received is some(signal) { Signals.exit_with_signal(signal) }
  if ending is :quit { 0 } else { 130 }  // as a shell reports Ctrl-C
}

// Takes over the terminal, runs the view until it ends, and then puts the terminal back. Also
// returns the signal that stopped it, if one did.
fn run_on_screen(path: Path, edit state: State) -> (ui.Ending, SignalKind?) {
  ((ending, interrupt), other_signal) = terminal.full_screen(time_to_stop, screen => {
    until_interrupt(() => with ScreenIo = screen.io() { run_view(path, edit state) })
  })

  (ending, other_signal else interrupt)
}

// Cancels `run` at a SIGINT.
fn until_interrupt(run: fn() -> ui.Ending) -> (ui.Ending, SignalKind?) {
  // Receiving a signal doesn't keep it from `full_screen`, so it has to be ignored here as well.
  sockets.ignore_signals([:int], () => {
    sockets.receive_signals([:int], signals => tasks.race(run, () => signals.next()))
  })
}

// For when the program has to stop without asking. The planner didn't choose to save, so plan.csv
// stays as it is.
fn rescue(path: Path, app: App) {
  claim app.is_saved() or folder.set_aside returned _ or Console.print called
  claim before folder.set_aside(_, plan) { plan == app.plan() }

  if app.is_saved() { return }
  name = folder.set_aside(path, app.plan()) catch e {
    Console.print(sheet.write(app.plan()))
    return Log.line("codeplan: can't keep the unsaved plan, so it's printed above: {e}")
  }

  Log.line("codeplan: the unsaved plan is in {name}")
}
