import random
import ./clashes
import ./plan { max_meters }
import ./samples { DrawnPlan, Rollout, build, line_of, phases_of }

fn codes(plan: Plan) -> List<Code?> { plan.antennas.map(antenna => antenna.code) }

test "a code that has just been given isn't free for a neighbor, or for a neighbor's neighbor" {
  plan = line_of([(none, [1]), (none, [1]), (none, [1]), (none, [1])], [(0, 1), (1, 2), (2, 3)])
  outcome = missing_codes(plan, [1, 2, 3], none)
  expect codes(outcome.plan) == [1, 2, 3, 1] and outcome.coded == 4 and outcome.left.is_empty()
}

test "a code that has just been given counts as a reuse" {
  plan = line_of([(none, [1]), (none, [1]), (none, [1]), (none, [1])], [])
  expect codes(missing_codes(plan, [1, 2], none).plan) == [1, 2, 1, 2]
}

test "an antenna that's left doesn't hold up those below it" {
  plan = line_of([(1, [1]), (none, [1]), (none, [1]), (none, [1])], [(0, 1), (0, 3)])
  outcome = missing_codes(plan, [1], none)
  expect codes(outcome.plan) == [1, none, 1, none] and outcome.coded == 1 and outcome.left == [1, 3]
}

test "in one phase, the others' antennas aren't coded or left, but their codes are avoided" {
  plan = line_of([(none, [1, 2]), (1, [1]), (none, [1])], [(0, 1), (1, 2)])
  outcome = missing_codes(plan, [1, 2], 2)
  expect codes(outcome.plan) == [2, 1, none] and outcome.coded == 1 and outcome.left.is_empty()
}

test "only missing codes change, with no new clash, and none is free for those that are left" (
  drawn: DrawnPlan,
  rollout: Rollout,
) {
  before = build(drawn, rollout)
  pool: Pool = [0, 1, 2]
  Outcome { plan, coded, left } = missing_codes(before, pool, none)
  expect clashes.count_by_phase(plan) == clashes.count_by_phase(before)
  expect coded + left.size == codes(before).count(code => code is none)

  var cleared = copy plan
  for row, antenna in before.antennas {
    expect left.has(row) == (plan.antennas[row].code is none)
    if left.has(row) { expect reuse.suggestions(plan, row, pool).is_empty() }
    if antenna.code is none { cleared = cleared.with_code(row, none) }
  }

  expect cleared == before
}

// What the planner did before there was g: press f on each antenna, and take the first code.
fn by_hand(before: Plan, pool: Pool, phase: Phase?) -> Outcome {
  var outcome = Outcome { plan: before }
  for row, antenna in before.antennas {
    if antenna.code is not none { continue }
    if phase is some(only) and not antenna.phases.has(only) { continue }
    if reuse.suggestions(outcome.plan, row, pool).first() is some(best) {
      outcome.plan = outcome.plan.with_code(row, best.code)
      outcome.coded += 1
    } else {
      outcome.left.push(row)
    }
  }

  outcome
}

// The antennas stand within a few meters, so distances often tie only once they're rounded down.
fn crowded_town(seed: u64, phases: [Phase]) -> Plan {
  var rng = random.new(seed), plan = Plan.new()
  for row in 0..30 {
    first = rng.below(phases.size)
    plan.add(Antenna {
      name: "N{row}",
      east: rng.below(20) - 10,
      north: rng.below(20) - 10,
      code: if rng.below(2) == 0 { none } else { rng.below(8) },
      phases: copy phases[first..=first + rng.below(phases.size - first)],
    })

    for other in 0..row {
      if rng.below(10) == 0 { plan.link(row, other) }
    }
  }

  plan
}

test "it gives the codes that f would, one antenna after another" (
  seed: u64,
  rollout: Rollout,
  pool_bits: u8,
  view: u8,
) {
  phases = phases_of(rollout)
  plan = crowded_town(seed, phases)
  pool: Pool = List.filled_by(8, at => Code(at)).filter(code => ((pool_bits >> code) & 1) == 1)
  phase = phases.get(view % 4)
  expect missing_codes(plan, pool, phase) == by_hand(plan, pool, phase)
}

test "reuses tie if they're within the same meter, and reach across the whole grid" {
  (east, north, best) = each((100, 14, 0), (100, 15, max_code), (max_meters, max_meters, max_code))
  var plan = Plan.new()
  plan.add(Antenna { name: "A" })
  plan.add(Antenna { name: "B", east: -100, code: 0 })
  plan.add(Antenna { name: "C", east, north, code: max_code })
  expect missing_codes(plan, [0, max_code], none).plan.antennas[0].code == best
}
