// The boxes that open over the table.
import extra/term_ui as ui
import extra/tui { Style }
import ./app { App }
import ./changes { Job }
import ./grid
import ./others { Change, Value }
import ./plan { Antenna }

const keys: List<(Text, Text)> = [
  ("Arrows", "select a cell (also Page Up, Page Down, Home, End)"),
  ("Enter", "edit it; a digit or Backspace types over it"),
  ("f", "choose among the free codes; * marks the present one"),
  ("g", "give each antenna without a code its best free one"),
  ("Tab", "move between the panels, to scroll them"),
  ("n", "go to the next antenna with a clash"),
  ("[ ]", "narrow the table to an earlier or later phase"),
  ("/", "find an antenna by name"),
  ("a x", "add an antenna at the selected site, remove one"),
  ("u r", "undo, redo"),
  ("c", "show the crews' change list"),
  ("m", "take in what others have changed in field.csv"),
  ("s", "save the plan and the change list"),
  ("q", "quit"),
]

pub fn show(edit app: App, save: fn(edit App)) {
  dialog = (copy app.dialog) else return
  match dialog {
    :keys => key_list(edit app)
    :unsaved_work => unsaved_work(edit app, save)
    :change_list(list) => change_list(edit app, list.value)
    :changes_by_others(list) => changes_by_others(edit app, list.value)
  }
}

fn key_list(edit app: App) {
  ui.dialog("keys", "Keys", width: :fixed(66), () => {
    for (key, meaning) in keys { ui.label("{key.pad_end(8)}{meaning}") }
    ui.label("A yellow code is missing, or outside the pool.", style: grid.doubtful)
    close_key(edit app)
  })
}

fn unsaved_work(edit app: App, save: fn(edit App)) {
  ui.dialog("unsaved", "Save before quitting?", width: :fixed(60), () => {
    if ui.is_pressed(:char('s'), help: "save and quit") {
      app.dialog = none
      save(edit app)
      if app.is_saved() { ui.quit() }
    }

    if ui.is_pressed(:char('d'), help: "discard and quit") { ui.quit() }
    close_key(edit app)
  })
}

fn change_list(edit app: App, list: [Job]) {
  title = "Change list: {list.size.with_noun("job", "jobs")}"
  ui.dialog("changes", title, width: :percent(90), height: :percent(80), () => {
    if app.loose_ends() is some(warning) { ui.text(warning, style: grid.doubtful) }
    if list.is_empty() { ui.text("The plan is the same as the field's table.") }
    ui.scroll_list("jobs", list.size, at => {
      job = list[at]
      if at == 0 or list[at - 1].phase != job.phase {
        ui.label("Before phase {job.phase}", style: Style { bold: true })
      }

      ui.text("  {job.antenna}: {job.action.title} {values(job)}")
    })

    close_key(edit app)
  })
}

fn values(job: Job) -> Text {
  [job.from[..], job.to[..]].filter(value => not value.is_empty()).join(" → ")
}

fn changes_by_others(edit app: App, list: [Change]) {
  title = "{list.size.with_noun("change")} by others"
  ui.dialog("others", title, width: :percent(90), height: :percent(80), () => {
    ui.scroll_list("found", list.size, at => {
      change = list[at]
      if at == 0 or list[at - 1].is_conflict != change.is_conflict {
        heading = if change.is_conflict { "Conflicts, in which yours stays" } else { "To take in" }
        ui.label(heading, style: Style { bold: true })
      }

      ui.text("  {change.antenna}: {describe(app, change)}")
    })

    if ui.is_pressed(:enter, help: "take in") {
      app.dialog = none
      app.take_in(list)
    }

    close_key(edit app)
  })
}

fn describe(app: App, change: Change) -> Text {
  name = change.antenna
  (was, theirs) = (app.base().get(name), app.field.latest.value.get(name))
  mine = app.plan().antennas.first_where(antenna => antenna.name == name)?.value
  match (change.kind, was, theirs, mine) {
    (:link_added(other), _, _, _) => "link to {other} added"
    (:link_dropped(other), _, _, _) => "link to {other} dropped"
    (:added, _, some(now), _) => "added with {listed(Value.all, now)}"
    (:removed, some(before), _, some(planned)) => {
      edits = differing(before, planned)
      yours = if edits.is_empty() { "" } else { "; yours has {listed(edits, planned)}" }
      "removed, had {listed(Value.all, before)}{yours}"
    }
    (:altered_what_i_removed(ends), some(before), some(now), _) => {
      steps = differing(before, now).map(value => step(value, before, now))
      parts = steps + ends.value.map(other => "link to {other} added")
      "{parts.join(", ")}; you removed it"
    }
    (:value(value), _, some(now), some(planned)) => {
      yours = if change.is_conflict { "; yours is {value_text(value, planned)}" } else { "" }
      "{step(value, was, now)}{yours}"
    }
    else => panic("the tables don't change while the box is open")
  }
}

fn differing(one: Antenna, other: Antenna) -> List<Value> {
  Value.all.filter(value => others.differ(value, one, other))
}

fn listed(values: [Value], antenna: Antenna) -> Text {
  values.map(value => "{value.name} {value_text(value, antenna)}").join(", ")
}

fn step(value: Value, was: read Antenna?, now: Antenna) -> Text {
  from = if was is some(before) { value_text(value, before) } else { "(new antenna)" }
  "{value.name} {from} → {value_text(value, now)}"
}

fn value_text(value: Value, antenna: Antenna) -> Text {
  match value {
    :position => changes.position(antenna)
    :code => changes.code(antenna)
    :phases => changes.phases(antenna)
  }
}

fn close_key(edit app: App) {
  if ui.is_pressed(:escape, help: "close") { app.dialog = none }
  ui.key_help()
}
