// Lays out the screen, and says what each key does.
import extra/term_ui as ui
import extra/tui { Style }
import ./app { App }
import ./grid

// The selected row is only bold, so that the selected cell stands out in it.
pub const theme = ui.Theme {
  selection: Style { bold: true },
  inactive_selection: Style { bold: true },
}

pub fn show(edit app: App) {
  grid.phase_line(app)
  ui.panel("Antennas", height: :fill, () => {
    app.row = grid.antennas(app, app.current.plan)
    if ui.is_pressed(:left) { app.move_column(-1) }
    if ui.is_pressed(:right) { app.move_column(1) }
  })

  if ui.is_pressed(:char('q'), help: "quit") { ui.quit() }
  ui.key_help()
}
