// Draws what there is to know of one antenna: its clashes, and the codes that are free for it.
import extra/term_ui as ui
import extra/tui { Style }
import ./clashes { Clash, PhaseClashes, involves, is_clash }
import ./grid { bad, good }
import ./numbers
import ./plan { Phase, Plan, Row }
import ./reuse { Suggestion }

// `clash` is none on the one line of phases that have no clash.
data Line { phases: List<Phase>, clash: Clash? }

pub fn clash_list(plan: Plan, row: Row) {
  lines = clash_lines(plan, row)
  if ui.has_changed("antenna", plan.antennas[row].name) { ui.scroll_to("clashes", 0) }
  ui.scroll_list("clashes", lines.size, at => {
    line = lines[at]
    noun = if line.phases.size == 1 { "Phase" } else { "Phases" }
    heading = "{noun} {numbers.format(line.phases)}"
    if line.clash is some(clash) {
      ui.text("{heading}: {describe(plan, row, clash)}", style: bad)
    } else {
      ui.text("{heading}: no clash", style: good)
    }
  })
}

// Successive phases with the same clashes share their lines.
fn clash_lines(plan: Plan, row: Row) -> List<Line> {
  require row < plan.size()

  // Each of the antenna's clashes has a line for each phase in which it happens, and for no other.
  claim every clash: Clash, phase: Phase {
    is_shown(result, clash, phase) == (involves(clash, row) and is_clash(plan, clash, phase))
  }

  // A phase is only said to have no clash if that's so.
  claim every clash: Clash, phase: Phase {
    if is_shown(result, none, phase) { not (involves(clash, row) and is_clash(plan, clash, phase)) }
  }

  entries = clashes.by_phase(plan, row)
  proof runs_are_alike(entries)
  runs = entries.chunks_by(entry => entry.clashes)
  var lines = List<Line>()
  for at, alike in runs {
    invariant every clash: Clash?, phase: Phase {
      is_shown(lines, clash, phase) == any run in runs[..at] { is_listed(run, clash, phase) }
    }

    lines += shared_lines(alike)
  }

  prove every clash: Clash?, phase: Phase {
    is_shown(lines, clash, phase) == is_listed(entries, clash, phase)
  }

  lines
}

spec fn is_shown(lines: [Line], clash: Clash?, phase: Phase) -> Bool {
  any line in lines { line.clash == clash and line.phases.has(phase) }
}

spec fn is_listed(entries: [PhaseClashes], clash: Clash?, phase: Phase) -> Bool {
  any entry in entries {
    entry.phase == phase
      and if clash is some(found) { entry.clashes.has(found) } else { entry.clashes.size == 0 }
  }
}

fn shared_lines(alike: [PhaseClashes]) -> List<Line> {
  proved require alike.size > 0 and every entry in alike { entry.clashes == alike[0].clashes }
  claim every clash: Clash?, phase: Phase {
    is_shown(result, clash, phase) == is_listed(alike, clash, phase)
  }

  phases = alike.map(entry => entry.phase)
  if alike[0].clashes.is_empty() { return [Line { phases, clash: none }] }
  alike[0].clashes.map(clash => Line { phases, clash })
}

proof fn runs_are_alike(entries: [PhaseClashes]) {
  spec runs = entries.chunks_by(entry => entry.clashes)
  claim every entry in entries {
    any run in runs { run.has(entry) }
  }

  claim every run in runs {
    every entry in run { entries.has(entry) and entry.clashes == run[0].clashes }
  }
}

fn describe(plan: Plan, row: Row, clash: Clash) -> Text {
  code = plan.antennas[clash.first].code else panic("antennas without a code don't clash")
  other = plan.antennas[if clash.first == row { clash.second } else { clash.first }].name
  match clash.via {
    none => "neighbor {other} has {code} too"
    some(via) if via == row =>
      "confused by {other} and {plan.antennas[clash.second].name}, both {code}"
    some(via) => "{other} has {code} too, which confuses {plan.antennas[via].name}"
  }
}

// Returns the position that's selected after any key or click.
pub fn code_list(plan: Plan, row: Row, free: [Suggestion], selected: Size) -> Size {
  if free.is_empty() {
    ui.text("No code is free. Each one in the pool would clash in some phase.", style: bad)
    return 0
  }

  has_focus = ui.has_focus("codes")
  ui.list("codes", free.size, selected, at => {
    suggestion = free[at]
    mark = if plan.antennas[row].code == suggestion.code { "*" } else { " " }
    ui.label(
      "{"{mark}{suggestion.code}".pad_start(6)} {reuse_text(plan, suggestion)}",
      style: Style { reverse: has_focus and at == selected },
    )
  })
}

fn reuse_text(plan: Plan, suggestion: Suggestion) -> Text {
  nearest = suggestion.nearest else return "  unused"
  "{distance_text(nearest.meters).pad_start(8)} {plan.antennas[nearest.row].name}"
}

fn distance_text(meters: Size) -> Text {
  if meters < 1000 { "{meters} m" } else { "{meters / 1000}.{meters / 100 % 10} km" }
}

expect [0, 999, 1000, 12_399].map(distance_text) == ["0 m", "999 m", "1.0 km", "12.3 km"]
