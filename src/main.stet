// codeplan FOLDER
//
// Opens a project's table of antenna codes on the terminal.
import cli
import io
import screen_io { ScreenIo }
import sockets
import system
import tasks
import terminal
import unix { SignalKind, Terminal }
import extra/term_ui as ui
import ./app { App }
import ./field as fields
import ./folder { OnDisk }
import ./plan { Plan }
import ./sheet
import ./view

// Plans the identity codes of a radio network's antennas.
data Options {
  folder: cli.File,  // has field.csv and pool.txt, and gets plan.csv and changes.csv
}

Options is cli.Cli { folder as "FOLDER" }

// How long the program has to finish after a signal such as SIGTERM. Work is only set aside once
// the present key is done, and a limit would lose it whenever that took longer.
const time_to_stop = forever

type State { app: App, on_disk: Frozen<OnDisk> }

// Nothing else writes a file, or counts the plan as saved.
claim never uses files except [files.read, folder.save, folder.set_aside]
claim never uses App.saved except [save]

fn save(path: Path, edit on_disk: Frozen<OnDisk>, edit app: App) {
  // The plan counts as saved just if it was this plan that was written, and nothing failed.
  claim before folder.save(_, _, plan, base) {
    plan == (old app).plan() and base == (old app).base()
  }

  claim app.is_saved() == folder.save returned _
  claim after folder.save(_, _, _, _) failed _ { App.not_saved called }

  saved = folder.save(path, edit on_disk, app.plan(), app.base()) catch e {
    return app.not_saved(match e {
      folder.Unusable(problem) => problem.message
      io.Error(problem) if problem.reason is :changed => give_way(path, app.plan())
      io.Error(problem) => problem.unquoted()
    })
  }

  app.saved(saved)
}

// Sets the plan aside after someone else's save, and says how that went.
fn give_way(path: Path, plan: Plan) -> Text {
  name = folder.set_aside(path, plan) catch e { return e.unquoted() }
  "someone else changed plan.csv. Yours is in {name}."
}

// Returns none, with a warning, if field.csv can't be used.
fn read_field(path: Path, edit app: App) -> fields.Field? {
  folder.read_field(path) catch e {
    app.warn(match e {
      folder.Unusable(problem) => problem.message
      io.Error(problem) => problem.unquoted()
    })

    return none
  }
}

// For when the program has to stop without asking. The planner didn't choose to save, so plan.csv
// stays as it is.
fn rescue(path: Path, app: App) {
  claim app.is_saved() or folder.set_aside returned _ or Console.print called
  claim before folder.set_aside(_, plan) { plan == app.plan() }

  if app.is_saved() { return }
  name = folder.set_aside(path, app.plan()) catch e {
    Console.print(sheet.write(app.plan()))
    return Log.line("codeplan: can't keep the unsaved plan, so it's printed above: {e}")
  }

  Log.line("codeplan: the unsaved plan is in {name}")
}

// Cancels `run` at a SIGINT. It's kept from `full_screen`, which would end the program at a second.
fn until_interrupt(run: fn() -> ui.Ending) -> (ui.Ending, SignalKind?) {
  sockets.ignore_signals([:int], () => {
    sockets.receive_signals([:int], signals => tasks.race(run, () => signals.next()))
  })
}

// Takes over the terminal, runs the view until it ends, and then puts the terminal back. Also
// returns the signal that stopped it, if one did.
fn run_on_screen(path: Path, edit state: State) -> (ui.Ending, SignalKind?) {
  ((ending, interrupt), other_signal) = terminal.full_screen(time_to_stop, screen => {
    until_interrupt(() => with ScreenIo = screen.io() {
      options = ui.Options { theme: view.theme, uses_alt: false }
      ui.run(edit state, options, (edit draft, edit provider) => with ui.View = edit provider {
        view.show(
          edit draft.app,
          save: (edit app) => save(path, edit draft.on_disk, edit app),
          read_field: (edit app) => read_field(path, edit app),
        )
      })
    })
  })

  (ending, other_signal else interrupt)
}

// Lets the planner work until they quit or the program is stopped, and returns the exit code.
fn sitting(path: Path, edit state: State) -> u8 {
  // Only the planner's own choice to quit ends the program without a rescue.
  claim after run_on_screen(_, _) returned (:interrupted, _) { rescue called }
  claim after run_on_screen(_, _) failed _ { rescue called }

  (ending, received) = run_on_screen(path, edit state) catch e {
    rescue(path, state.app)
    return io.report(1, "codeplan: can't use the terminal: {e}")
  }

  match ending {
    // A save on the way out leaves no time to read its warning on the screen.
    :quit => if state.app.notice is some(:warning(message)) { Console.print(message) }
    :interrupted => rescue(path, state.app)
  }

  // If a signal stopped the program, it exits by that signal once main has returned. This can start
  // a time limit, so it comes after the rescue.
  if received is some(signal) { Signals.exit_with_signal(signal) }
  if ending is :quit { 0 } else { 130 }  // as a shell reports Ctrl-C
}

fn main() -> u8 {
  claim never uses run_on_screen except [sitting]

  options = cli.read<Options>("codeplan") catch e { return cli.report(e) }
  path = options.folder.path()
  (project, opened) = folder.open(path) catch e {
    return match e {
      folder.Unusable(problem) => io.report(1, "codeplan: {system.unquoted_line(problem.message)}")
      io.Error(problem) => io.report(1, "codeplan: {problem}")
    }
  }

  var state = State { app: App.new(project), on_disk: Frozen.of(opened) }

  // The screen goes back to this mode when it closes. In the usual one, Ctrl-C would make the
  // terminal drop part of a plan that's being printed. If there's no terminal, the screen says so.
  _ = Terminal.set_input_mode(:no_echo)

  // The screen still gets these while it's open, but after that they can't cut a rescue short.
  sockets.ignore_signals([:int, :term, :hup, :quit], () => sitting(path, edit state))
}
