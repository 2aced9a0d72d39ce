// Draws what there is to know of one antenna: its clashes, and the codes that are free for it.
import extra/term_ui as ui
import extra/tui { Style }
import ./clashes { Clash }
import ./grid { bad, good }
import ./numbers
import ./plan { Plan, Row }
import ./reuse { Suggestion }

// `clash` is none on the one line of phases that have no clash.
data Line { phases: Text, clash: Clash? }

pub fn clash_list(plan: Plan, row: Row) {
  lines = clash_lines(plan, row)
  if ui.has_changed("antenna", plan.antennas[row].name) { ui.scroll_to("clashes", 0) }
  ui.scroll_list("clashes", lines.size, at => {
    line = lines[at]
    if line.clash is some(clash) {
      ui.text("{line.phases}: {describe(plan, row, clash)}", style: bad)
    } else {
      ui.text("{line.phases}: no clash", style: good)
    }
  })
}

// Successive phases with the same clashes share their lines.
fn clash_lines(plan: Plan, row: Row) -> List<Line> {
  var lines = List<Line>()
  entries = clashes.by_phase(plan, row)
  for alike in entries.chunks_by(entry => entry.clashes) {
    noun = if alike.size == 1 { "Phase" } else { "Phases" }
    phases = "{noun} {numbers.format(alike.map(entry => Int(entry.phase)))}"
    if alike[0].clashes.is_empty() { lines.push(Line { phases, clash: none }) }
    for clash in alike[0].clashes { lines.push(Line { phases, clash }) }
  }

  lines
}

fn describe(plan: Plan, row: Row, clash: Clash) -> Text {
  code = plan.antennas[clash.first].code else panic("antennas without a code don't clash")
  other = plan.antennas[if clash.first == row { clash.second } else { clash.first }].name
  match clash.via {
    none => "neighbor {other} has {code} too"
    some(via) if via == row =>
      "confused by {other} and {plan.antennas[clash.second].name}, both {code}"
    some(via) => "{other} has {code} too, which confuses {plan.antennas[via].name}"
  }
}

// Returns the position that's selected after any key or click.
pub fn code_list(plan: Plan, row: Row, free: [Suggestion], selected: Size) -> Size {
  if free.is_empty() {
    ui.text("No code is free. Each one in the pool would clash in some phase.", style: bad)
    return 0
  }

  has_focus = ui.has_focus("codes")
  ui.list("codes", free.size, selected, at => {
    suggestion = free[at]
    mark = if plan.antennas[row].code == suggestion.code { "*" } else { " " }
    ui.label(
      "{"{mark}{suggestion.code}".pad_start(6)} {reuse_text(plan, suggestion)}",
      style: Style { reverse: has_focus and at == selected },
    )
  })
}

fn reuse_text(plan: Plan, suggestion: Suggestion) -> Text {
  nearest = suggestion.nearest else return "  unused"
  "{distance_text(nearest.meters).pad_start(8)} {plan.antennas[nearest.row].name}"
}

fn distance_text(meters: Size) -> Text {
  if meters < 1000 { "{meters} m" } else { "{meters / 1000}.{meters / 100 % 10} km" }
}

expect [0, 999, 1000, 12_399].map(distance_text) == ["0 m", "999 m", "1.0 km", "12.3 km"]
