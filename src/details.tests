import ./samples { DrawnPlan, Rollout, build, line_of }

// The lines of an antenna's panel of clashes, on a screen that's tall enough for them all.
fn panel(plan: Plan, row: Row) -> List<Text> {
  var session = ui.Session.new((60, 220))
  frame = session.render((edit provider) => with ui.View = edit provider { clash_list(plan, row) })
  frame.text().lines().filter(line => not line.is_blank()).map(line => copy line.trim())
}

test "neighbors that also confuse a third have a line for each clash" {
  plan = line_of([(1, [1]), (1, [1]), (2, [1])], [(0, 1), (0, 2), (1, 2)])
  expect panel(plan, 0)
    == ["Phase 1: neighbor B has 1 too", "Phase 1: B has 1 too, which confuses C"]
  expect panel(plan, 2) == ["Phase 1: confused by A and B, both 1"]
}

test "phases share their lines only while the clashes stay the same" {
  plan = line_of([(1, [1, 2, 4, 5, 99]), (1, [1, 2, 3, 4, 99])], [(0, 1)])
  expect panel(plan, 0)
    == ["Phases 1-2 4: neighbor B has 1 too", "Phase 5: no clash", "Phase 99: neighbor B has 1 too"]
}

// What the panel should say of one phase, from trying every pair of antennas and every third one.
fn slow_sentences(plan: Plan, row: Row, phase: Int) -> List<Text> {
  operating = List
    .filled_by(plan.size(), other => Row(other))
    .filter(other => plan.antennas[other].phases.any(own => own == phase))
  names = plan.antennas.map(antenna => copy antenna.name)
  var sentences = List<Text>()
  for a in operating {
    code = plan.antennas[a].code else continue
    for b in operating.filter(b => b != a and plan.antennas[b].code == code) {
      if a == row and plan.are_neighbors(a, b) {
        sentences.push("neighbor {names[b]} has {code} too")
      }

      for c in operating.filter(c => plan.are_neighbors(c, a) and plan.are_neighbors(c, b)) {
        if a == row {
          sentences.push("{names[b]} has {code} too, which confuses {names[c]}")
        }

        if c == row and a < b {
          sentences.push("confused by {names[a]} and {names[b]}, both {code}")
        }
      }
    }
  }

  if sentences.is_empty() { ["no clash"] } else { sentences }
}

test "the panel has each clash once, in just the phases in which it happens" (
  drawn: DrawnPlan,
  rollout: Rollout,
  pick: u8,
) {
  plan = build(drawn, rollout)
  row = Int(pick) % plan.size()
  var shown = List<(Int, Text)>(), expected = List<(Int, Text)>()
  for line in panel(plan, row) {
    (heading, sentence) = line.cut_text(": ")
    for phase in (numbers.parse(heading.cut(' ').1 else "", 1, 99) else panic("{line}")) {
      shown.push((phase, sentence else ""))
    }
  }

  for phase in plan.antennas[row].phases {
    for sentence in slow_sentences(plan, row, phase) { expected.push((phase, sentence)) }
  }

  expect shown.sorted() == expected.sorted()
}
