// Lays out the screen, and says what each key does.
import extra/term_ui as ui
import extra/tui { Style }
import ./app { App, Prompt }
import ./details
import ./dialogs
import ./field { Field }
import ./grid
import ./plan { Plan }
import ./reuse

// The selected row is only bold, so that the selected cell stands out in it.
pub const theme = ui.Theme {
  selection: Style { bold: true },
  inactive_selection: Style { bold: true },
}

// `save` writes the files, and tells the app how that went. `read_field` returns the table that
// the crews have now, or warns and returns none.
pub fn show(edit app: App, save: fn(edit App), read_field: fn(edit App) -> Field?) {
  // A notice lasts until the next key.
  ui.intercept_keys(_ => {
    app.notice = none
    false
  })

  grid.phase_line(app)
  title = if app.phase is some(phase) { "Antennas in phase {phase}" } else { "Antennas" }
  ui.panel(
    if app.is_saved() { title } else { "{title} (unsaved)" },
    height: :fill,
    () => table_panel(edit app),
  )
  if app.has_selection() { detail_panels(edit app) }
  notice_line(app)
  if app.prompt is some(prompt) {
    prompt_line(edit app, prompt, read_field)
  } else {
    commands(edit app, save, read_field)
  }

  dialogs.show(edit app, save)
}

fn table_panel(edit app: App) {
  if not app.has_selection() { ui.label("There are no antennas yet. Press a to add one.") }
  row = grid.antennas(app)
  if app.prompt is not none or not app.has_selection() { return }
  app.row = row
  if ui.is_pressed(:left) { app.move_column(-1) }
  if ui.is_pressed(:right) { app.move_column(1) }
  if ui.is_pressed(:enter, help: "edit") { app.edit_cell() }
  if ui.is_pressed(:backspace) or ui.is_pressed(:delete) { app.edit_cell(typed_over: "") }
  for digit in "0123456789".chars {
    if ui.is_pressed(:char(digit)) { app.edit_cell(typed_over: "{digit}") }
  }
}

// While a cell is being typed, the panels show what entering it would do.
fn detail_panels(edit app: App) {
  if app.prompt is :cell and (app.preview() catch _ { none }) is some(plan) {
    return panels_for(edit app, plan, ", as typed")
  }

  shown = copy app.history.current
  panels_for(edit app, shown.plan, "")
}

fn panels_for(edit app: App, plan: Plan, qualifier: Str) {
  name = plan.antennas[app.row].name
  free = reuse.suggestions(plan, app.row, app.pool.value)
  ui.row(height: :percent(36), () => {
    ui.panel("Clashes of {name}{qualifier}", width: :fill, () => details.clash_list(plan, app.row))
    ui.panel("Free codes: {free.size} of {app.pool.value.size}", width: :percent(38), () => {
      // Keys such as n select another antenna while this list keeps the focus.
      is_another = ui.has_changed("choosing for", name)
      selected = if ui.has_focus("codes") and not is_another { app.choice } else { 0 }
      app.choice = details.code_list(plan, app.row, free, selected)
      if not free.is_empty() and app.prompt is none and ui.is_pressed(:enter, help: "take") {
        app.take_code(free[app.choice].code)
        ui.focus("table")
      }
    })
  })

  if app.prompt is none
      and not ui.has_focus("codes")
      and ui.is_pressed(:char('f'), help: "free codes") {
    if free.is_empty() { app.warn("No code is free for {name}.") } else { ui.focus("codes") }
  }
}

fn notice_line(app: App) {
  match app.notice {
    none => ui.label("")
    some(:info(message)) => ui.text(message, style: grid.good)
    some(:warning(message)) => ui.text(message, style: grid.doubtful)
  }
}

fn commands(edit app: App, save: fn(edit App), read_field: fn(edit App) -> Field?) {
  claim before ui.quit() { last App.is_saved returned true }

  if not ui.has_focus("table") and ui.is_pressed(:escape, help: "back") { ui.focus("table") }
  if ui.is_pressed(:char('n'), help: "next clash") { app.next_clash() }
  if ui.is_pressed(:char('g')) { app.give_missing_codes() }
  if ui.is_pressed(:char(']')) { app.next_phase() }
  if ui.is_pressed(:char('[')) { app.previous_phase() }
  if ui.is_pressed(:char('/')) { app.ask(:search) }
  if ui.is_pressed(:char('a')) { app.ask(:new_name) }
  if app.has_selection() and ui.is_pressed(:char('x')) { app.remove() }
  if ui.is_pressed(:char('u')) { app.undo() }
  if ui.is_pressed(:char('r')) { app.redo() }
  if ui.is_pressed(:char('c'), help: "changes") and read_field(edit app) is some(field) {
    app.show_changes(field)
  }

  if ui.is_pressed(:char('m')) and read_field(edit app) is some(field) { app.show_others(field) }
  if ui.is_pressed(:char('s'), help: "save") { save(edit app) }
  if ui.is_pressed(:char('?'), help: "keys") { app.dialog = :keys }
  if ui.is_pressed(:char('q'), help: "quit") {
    if app.is_saved() { ui.quit() } else { app.dialog = :unsaved_work }
  }

  ui.key_help()
}

// The input keeps the focus, even after Tab or a click, until it's entered or canceled.
fn prompt_line(edit app: App, prompt: Prompt, read_field: fn(edit App) -> Field?) {
  title = match prompt {
    :cell => copy app.column.title
    :new_name => "Name of the new antenna"
    :search => "Find"
  }

  ui.row(() => {
    ui.label("{title}: ", style: Style { bold: true }, width: :fit)
    if ui.text_input("typed", edit app.typed) {
      // Only an antenna that the crews don't have yet can be renamed.
      is_renaming = prompt is :cell and app.column is :name
      if not is_renaming {
        app.enter()
      } else if read_field(edit app) is some(field) {
        app.rename(field)
      }
    }

    ui.label(" Enter accept  Esc cancel", style: grid.faint, width: :fit)
  })

  if ui.is_pressed(:escape) { app.cancel() }
  if app.prompt is none {
    ui.focus("table")
  } else if not ui.has_focus("typed") {
    ui.focus("typed")
  }
}
