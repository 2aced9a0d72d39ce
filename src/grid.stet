// Draws the table of antennas, and the line of phases above it.
import extra/term_ui as ui
import extra/tui { Run, Style }
import ./app { App }
import ./cells { Column }
import ./clashes
import ./numbers
import ./plan { Plan, Row }

pub const good = Style { color: :green }
pub const bad = Style { color: :red }
pub const doubtful = Style { color: :yellow }
pub const faint = Style { dim: true }

// The first column isn't a cell. It lists the phases in which the antenna has a part in a clash.
const headings = [
  ui.TableColumn { title: "Clash in", width: :fixed(8) },
  ui.TableColumn { title: Column.name.title, width: :at_most(24) },
  ui.TableColumn { title: Column.east.title, width: :fit, align: :right },
  ui.TableColumn { title: Column.north.title, width: :fit, align: :right },
  ui.TableColumn { title: Column.code.title, width: :fixed(5), align: :right },
  ui.TableColumn { title: Column.phases.title, width: :at_most(12) },
  ui.TableColumn { title: Column.neighbors.title },
]

pub fn phase_line(app: App) {
  var runs = [Run { text: " Clashes by phase " }] + List<Run>()
  for (phase, count) in app.current.counts {
    runs.push(Run {
      text: " {phase}: {if count == 0 { "none" } else { "{count}" }} ",
      style: if count == 0 { good } else { bad },
    })
  }

  ui.styled_text(runs, wraps: false)
}

// Returns the row that's selected after any key or click.
pub fn antennas(app: App, plan: Plan) -> Row {
  ui.table_list("table", headings, plan.size(), app.row, (row, at) => {
    if Column.all.get(at - 1) is some(column) {
      cell(app, plan, row, column)
    } else {
      trouble(plan, row)
    }
  })
}

fn trouble(plan: Plan, row: Row) {
  troubled = clashes.by_phase(plan, row).filter(entry => not entry.clashes.is_empty())
  ui.label(numbers.format(troubled.map(entry => Int(entry.phase))), style: bad)
}

fn cell(app: App, plan: Plan, row: Row, column: Column) {
  text = cells.text(plan, row, column)
  is_in_pool = plan.antennas[row].code is some(code) and app.pool.value.has(code)
  style = if column is :code and not is_in_pool { doubtful } else { Style {} }
  ui.label(
    if text.is_empty() { "-" } else { text },
    style: Style { ..style, reverse: row == app.row and column == app.column },
    align: headings[Int(column) + 1].align,
  )
}
