// codeplan FOLDER
//
// Opens a project's table of antenna codes on the terminal.
import cli
import io
import screen_io { ScreenIo }
import system
import terminal
import extra/term_ui as ui
import ./app { App }
import ./folder
import ./view

// Plans the identity codes of a radio network's antennas.
data Options {
  folder: cli.File,  // has field.csv and pool.txt, and gets plan.csv and changes.csv
}

Options is cli.Cli { folder as "FOLDER" }

// How long the program has to finish after a signal such as SIGTERM.
const time_to_stop = 5s

// Takes over the terminal, runs the view until it ends, and then puts the terminal back.
fn run_on_screen(edit app: App) -> ui.Ending {
  (ending, received) = terminal.full_screen(time_to_stop, screen => with ScreenIo = screen.io() {
    options = ui.Options { theme: view.theme, uses_alt: false }
    ui.run(edit app, options, (edit draft, edit provider) => with ui.View = edit provider {
      view.show(edit draft)
    })
  })

  // If a signal stopped the program, it exits by that signal once main has returned.
  if received is some(signal) { Signals.exit_with_signal(signal) }
  ending
}

fn main() -> u8 {
  options = cli.read<Options>("codeplan") catch e { return cli.report(e) }
  project = folder.open(options.folder.path()) catch e {
    return match e {
      folder.Unusable(problem) => io.report(1, "codeplan: {system.unquoted_line(problem.message)}")
      io.Error(problem) => io.report(1, "codeplan: {problem}")
    }
  }

  var app = App.new(project)
  ending = run_on_screen(edit app) catch e {
    return io.report(1, "codeplan: can't use the terminal: {e}")
  }

  match ending {
    :quit => 0
    :interrupted => 130  // as a shell reports Ctrl-C
  }
}
