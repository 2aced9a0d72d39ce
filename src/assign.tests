import ./clashes
import ./plan { Code }
import ./samples { DrawnPlan, Rollout, build, line_of }

fn codes(plan: Plan) -> List<Code?> { plan.antennas.map(antenna => antenna.code) }

test "a code that has just been given isn't free for a neighbor, or for a neighbor's neighbor" {
  plan = line_of([(none, [1]), (none, [1]), (none, [1]), (none, [1])], [(0, 1), (1, 2), (2, 3)])
  outcome = missing_codes(plan, [1, 2, 3], none)
  expect codes(outcome.plan) == [1, 2, 3, 1] and outcome.coded == 4 and outcome.left.is_empty()
}

test "a code that has just been given counts as a reuse" {
  plan = line_of([(none, [1]), (none, [1]), (none, [1]), (none, [1])], [])
  expect codes(missing_codes(plan, [1, 2], none).plan) == [1, 2, 1, 2]
}

test "an antenna that's left doesn't hold up those below it" {
  plan = line_of([(1, [1]), (none, [1]), (none, [1]), (none, [1])], [(0, 1), (0, 3)])
  outcome = missing_codes(plan, [1], none)
  expect codes(outcome.plan) == [1, none, 1, none] and outcome.coded == 1 and outcome.left == [1, 3]
}

test "in one phase, the others' antennas aren't coded or left, but their codes are avoided" {
  plan = line_of([(none, [1, 2]), (1, [1]), (none, [1])], [(0, 1), (1, 2)])
  outcome = missing_codes(plan, [1, 2], 2)
  expect codes(outcome.plan) == [2, 1, none] and outcome.coded == 1 and outcome.left.is_empty()
}

test "only missing codes change, with no new clash, and none is free for those that are left" (
  drawn: DrawnPlan,
  rollout: Rollout,
) {
  before = build(drawn, rollout)
  pool: Pool = [0, 1, 2]
  Outcome { plan, coded, left } = missing_codes(before, pool, none)
  expect clashes.count_by_phase(plan) == clashes.count_by_phase(before)
  expect coded + left.size == codes(before).count(code => code is none)

  var cleared = copy plan
  for row, antenna in before.antennas {
    expect left.has(row) == (plan.antennas[row].code is none)
    if left.has(row) { expect reuse.suggestions(plan, row, pool).is_empty() }
    if antenna.code is none { cleared = cleared.with_code(row, none) }
  }

  expect cleared == before
}
