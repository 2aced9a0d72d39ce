import ./plan { Antenna }
import ./samples { DrawnPlan, Few, Gap, Rollout, build, line_of }

fn troubled_phases(plan: Plan, row: Row) -> List<Phase> {
  by_phase(plan, row).filter(entry => not entry.clashes.is_empty()).map(entry => entry.phase)
}

test "neighbors with one code clash only while both operate" {
  plan = line_of([(5, [1, 2]), (5, [2, 3])], [(0, 1)])
  expect by_phase(plan, 1) == [
    PhaseClashes { phase: 2, clashes: [Clash { first: 0, second: 1 }] },
    PhaseClashes { phase: 3, clashes: [] },
  ]
  expect count_by_phase(plan) == [(1, 0), (2, 1), (3, 0)]
}

test "two antennas with one code confuse a common neighbor while it operates" {
  plan = line_of([(5, [1, 2, 3]), (6, [2, 3]), (5, [1, 2])], [(0, 1), (1, 2)])
  row = each(0..3)
  expect troubled_phases(plan, row) == [2]
  expect by_phase(plan, row).flat_map(entry => entry.clashes)
    == [Clash { first: 0, second: 2, via: 1 }]
}

test "a code can be used again three links away" {
  plan = line_of([(5, [1]), (6, [1]), (7, [1]), (5, [1])], [(0, 1), (1, 2), (2, 3)])
  expect count_by_phase(plan) == [(1, 0)]
}

test "antennas without codes don't clash, but can be confused" {
  expect count_by_phase(line_of([(none, [1]), (none, [1])], [(0, 1)])) == [(1, 0)]
  expect troubled_phases(line_of([(0, [1]), (none, [1]), (0, [1])], [(0, 1), (1, 2)]), 1) == [1]
}

// Tries every pair of antennas, and every third one.
fn slow_count(plan: Plan, phase: Phase) -> Int {
  var operating = List<Row>(), count = 0
  for row, antenna in plan.antennas {
    if antenna.phases.has(phase) { operating.push(row) }
  }

  for a in operating {
    for b in operating {
      code = plan.antennas[a].code
      if a >= b or code is none or code != plan.antennas[b].code { continue }
      if plan.are_neighbors(a, b) { count += 1 }
      count += operating.count(c => plan.are_neighbors(c, a) and plan.are_neighbors(c, b))
    }
  }

  count
}

test "each clash is counted once" (drawn: DrawnPlan, rollout: Rollout) {
  plan = build(drawn, rollout)
  phases = Set.of(plan.antennas.flat_map(antenna => antenna.phases)).keys().sorted()
  expect count_by_phase(plan) == phases.map(phase => (phase, slow_count(plan, phase)))
}

type Edit = recode(Few?) | rephase(Few, Few) | relink(u8) | add(Few) | remove

// Returns the row that the edit was about. An edit's phases are counted from `start`.
fn apply(edit plan: Plan, change: Edit, row: Row, start: Gap) -> Row {
  match change {
    :recode(code) => plan = plan.with_code(row, code)
    :rephase(first, more) => {
      plan.set(row, Antenna {
        ..plan.antennas[row].value,
        phases: List.filled_by(more + 1, at => Phase(Int(start) + first + at)),
      })
    }
    :relink(bits) => {
      rows = List.filled_by(min(plan.size(), 8), other => Row(other))
      plan.set_neighbors(row, rows.filter(other => other != row and ((bits >> other) & 1) == 1))
    }
    :add(phase) => {
      name = "{plan.antennas.map(antenna => copy antenna.name).max() else ""}+"  // It's unused.
      plan.add(Antenna { name, phases: [Int(start) + phase] })
      return plan.size() - 1
    }
    :remove => plan.remove(row)
  }

  row
}

test "the counts stay right from edit to edit" (
  drawn: DrawnPlan,
  start: Gap,
  edits: List<(Edit, u8)>,
) {
  var plan = build(drawn, [start, 1, 1]), counts = count_by_phase(plan)
  for (change, pick) in edits {
    if plan.size() == 0 { return }
    before = copy plan
    row = apply(edit plan, change, Int(pick) % plan.size(), start)
    counts = recount(counts, before, plan, row)
    expect counts == count_by_phase(plan)
  }
}
