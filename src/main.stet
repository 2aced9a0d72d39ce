// codeplan FOLDER
//
// Opens a project's table of antenna codes on the terminal.
part saving, stopping

import cli
import io
import system
import extra/term_ui as ui
import ./app { App }
import ./folder { OnDisk }
import ./view

// Plans the identity codes of a radio network's antennas.
data Options {
  folder: cli.File,  // has field.csv and pool.txt, and gets plan.csv and changes.csv
}

Options is cli.Cli { folder as "FOLDER" }

type State { app: App, on_disk: Frozen<OnDisk> }

// Nothing else writes a file, or counts the plan as saved.
claim never uses files except [files.read, folder.save, folder.set_aside]
claim never uses App.saved except [save]

// Shows the view until it ends.
fn run_view(path: Path, edit state: State) -> ui.Ending {
  options = ui.Options { theme: view.theme, uses_alt: false }
  ui.run(edit state, options, (edit draft, edit provider) => with ui.View = edit provider {
    view.show(
      edit draft.app,
      save: (edit app) => save(path, edit draft.on_disk, edit app),
      read_field: (edit app) => read_field(path, edit app),
    )
  })
}

fn main() -> u8 {
  claim never uses run_on_screen except [sitting]

  options = cli.read<Options>("codeplan") catch e { return cli.report(e) }
  path = options.folder.path()
  (project, opened) = folder.open(path) catch e {
    return match e {
      folder.Unusable(problem) => io.report(1, "codeplan: {system.unquoted_line(problem.message)}")
      io.Error(problem) => io.report(1, "codeplan: {problem}")
    }
  }

  var state = State { app: App.new(project), on_disk: Frozen.of(opened) }
  run_until_stopped(path, edit state)
}
