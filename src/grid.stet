// Draws the table of antennas, and the line of phases above it.
import extra/term_ui as ui
import extra/tui { Run, Style }
import ./app { App }
import ./cells { Column }
import ./numbers
import ./plan { Row }

pub const good = Style { color: :green }
pub const bad = Style { color: :red }
pub const doubtful = Style { color: :yellow }
pub const faint = Style { dim: true }

// The first column isn't a cell. It lists the phases in which the antenna has a part in a clash.
const headings = [
  ui.TableColumn { title: "Clash in", width: :fixed(8) },
  ui.TableColumn { title: Column.name.title, width: :at_most(24) },
  ui.TableColumn { title: Column.east.title, width: :fit, align: :right },
  ui.TableColumn { title: Column.north.title, width: :fit, align: :right },
  ui.TableColumn { title: Column.code.title, width: :fixed(5), align: :right },
  ui.TableColumn { title: Column.phases.title, width: :at_most(12) },
  ui.TableColumn { title: Column.neighbors.title },
]

// How many phases stay in sight before the chosen one, when the line is too long for the screen.
const earlier_phases = 3

pub fn phase_line(app: App) {
  chosen = app.counts().find_where(((phase, _)) => app.phase == phase) else 0
  ui.with_size(height: :fixed(1), (columns, _) => {
    // The last count fits even if the space after it doesn't.
    does_fit = phase_runs(app, 0).sum(run => run.text.size) - 1 <= columns
    skipped = if does_fit { 0 } else { max(chosen - earlier_phases, 0) }
    ui.styled_text(phase_runs(app, skipped), wraps: false)
  })
}

fn phase_runs(app: App, skipped: Size) -> List<Run> {
  var runs = List<Run>()
  runs.push(Run { text: " Clashes by phase " })
  if skipped > 0 { runs.push(Run { text: "…" }) }
  for (phase, count) in app.counts()[skipped..] {
    style = Style { ..if count == 0 { good } else { bad }, reverse: app.phase == phase }
    runs.push(Run { text: " {phase}: {count_text(count)} ", style })
  }

  runs
}

fn count_text(count: Int) -> Text {
  if count == 0 { "none" } else { count.with_commas() }
}

// Returns the row that's selected after any key or click.
pub fn antennas(app: App) -> Row {
  ui.table_list("table", headings, app.plan().size(), app.row, (row, at) => {
    if Column.all.get(at - 1) is some(column) { cell(app, row, column) } else { status(app, row) }
  })
}

fn is_off(app: App, row: Row) -> Bool {
  not app.plan().antennas[row].phases.any(phase => app.is_in_view(phase))
}

fn status(app: App, row: Row) {
  if is_off(app, row) { return ui.label("(off)", style: faint) }
  ui.label(numbers.format(app.troubled_phases(row)), style: bad)
}

fn cell(app: App, row: Row, column: Column) {
  text = cells.text(app.plan(), row, column)
  is_in_pool = app.plan().antennas[row].code is some(code) and app.pool.value.has(code)
  style = if column is :code and not is_in_pool { doubtful } else { Style {} }
  ui.label(
    if text.is_empty() { "-" } else { text },
    style: Style {
      ..style,
      dim: is_off(app, row),
      reverse: row == app.row and column == app.column,
    },
    align: headings[Int(column) + 1].align,
  )
}
