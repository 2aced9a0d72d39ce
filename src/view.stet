// Lays out the screen, and says what each key does.
import extra/term_ui as ui
import extra/tui { Style }
import ./app { App }
import ./details
import ./grid
import ./plan { Plan }
import ./reuse

// The selected row is only bold, so that the selected cell stands out in it.
pub const theme = ui.Theme {
  selection: Style { bold: true },
  inactive_selection: Style { bold: true },
}

pub fn show(edit app: App) {
  grid.phase_line(app)
  ui.panel("Antennas", height: :fill, () => {
    app.row = grid.antennas(app, app.current.plan)
    if ui.is_pressed(:left) { app.move_column(-1) }
    if ui.is_pressed(:right) { app.move_column(1) }
  })

  shown = copy app.current
  if app.row < shown.plan.size() { detail_panels(edit app, shown.plan) }
  if ui.is_pressed(:char('q'), help: "quit") { ui.quit() }
  ui.key_help()
}

fn detail_panels(edit app: App, plan: Plan) {
  name = plan.antennas[app.row].name
  free = reuse.suggestions(plan, app.row, app.pool.value)
  ui.row(height: :percent(36), () => {
    ui.panel("Clashes of {name}", width: :fill, () => details.clash_list(plan, app.row))
    ui.panel("Free codes: {free.size} of {app.pool.value.size}", width: :percent(38), () => {
      selected = if ui.has_focus("codes") { app.choice } else { 0 }
      app.choice = details.code_list(plan, app.row, free, selected)
    })
  })
}
