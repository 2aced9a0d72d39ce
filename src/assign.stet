// Gives the antennas that have no code their best free ones.
part best

import bitset { BitSet }
import ./clashes { Clash, is_clash, operates }
import ./numbers { is_rising }
import ./plan { Antenna, Code, Meters, Phase, Plan, Pool, Row, max_code }
import ./reuse { distance, is_free, is_reuse }

// `coded` counts the codes that were given. `left` has the antennas for which none is free, in the
// table's order.
pub data Outcome { plan: Plan, coded: Size = 0, left: List<Row> = [] }

// The plans differ in nothing but the codes of antennas that had none.
pub spec fn only_adds_codes(before: Plan, after: Plan) -> Bool {
  after.neighbors == before.neighbors
    and after.antennas.size == before.antennas.size
    and every row, was in before.antennas {
      after.antennas[row].value
        == Antenna { ..was.value, code: was.code else after.antennas[row].code }
    }
}

// The antenna has no code, and is in view.
pub spec fn is_wanted(plan: Plan, row: Row, phase: Phase?) -> Bool {
  row < plan.antennas.size
    and plan.antennas[row].code is none
    and if phase is some(only) { operates(plan, row, only) }
}

// The antenna has no code, and none is free for it.
pub spec fn is_stuck(plan: Plan, row: Row, pool: Pool) -> Bool {
  row < plan.antennas.size
    and plan.antennas[row].code is none
    and every code in pool { not is_free(plan, row, code) }
}

// `then` is like `after` above the row, and like `before` from there on.
pub spec fn is_done_above(before: Plan, after: Plan, row: Row, then: Plan) -> Bool {
  then.neighbors == before.neighbors
    and then.antennas.size == before.antennas.size == after.antennas.size
    and every at, antenna in then.antennas {
      antenna == if at < row { after.antennas[at] } else { before.antennas[at] }
    }
}

spec fn uncoded(plan: Plan) -> Int { plan.antennas.count(antenna => antenna.code is none) }

// Goes down the table, so each antenna's codes are ranked with those that were given above it.
// With a `phase`, it only does the antennas that operate then.
pub fn missing_codes(before: Plan, pool: Pool, phase: Phase?) -> Outcome {
  claim only_adds_codes(before, result.plan)
  claim every row in 0..before.size() {
    if is_wanted(before, row, phase) {
      if result.plan.antennas[row].code is some(code) {
        pool.has(code) and is_free(result.plan, row, code)
      } else {
        result.left.has(row)
      }
    } else {
      result.plan.antennas[row] == before.antennas[row]
    }
  }

  // Each gets the code that f would put first, once those above it have theirs.
  claim every row: Row, then: Plan {
    if is_wanted(before, row, phase) and is_done_above(before, result.plan, row, then) {
      result.plan.antennas[row].code == reuse.suggestions(then, row, pool).first()?.code
    }
  }

  claim result.coded == uncoded(before) - uncoded(result.plan)
  claim (result.coded == 0) == (result.plan == before)
  claim is_rising(result.left) and every row in result.left {
    is_wanted(before, row, phase) and is_stuck(result.plan, row, pool)
  }

  var plan = copy before, coded: Size = 0, left = List<Row>()
  var users = users_by_code(before)
  for row, antenna in before.antennas {
    invariant only_adds_codes(before, plan) and lists_users(plan, users)
    invariant every other in 0..before.size() {
      if other < row and is_wanted(before, other, phase) {
        if plan.antennas[other].code is some(code) {
          pool.has(code) and is_free(plan, other, code)
        } else {
          left.has(other)
        }
      } else {
        plan.antennas[other] == before.antennas[other]
      }
    }

    invariant every other: Row, then: Plan {
      if other < row
          and is_wanted(before, other, phase)
          and is_done_above(before, plan, other, then) {
        plan.antennas[other].code == reuse.suggestions(then, other, pool).first()?.code
      }
    }

    // `coded` counts just the codes that the plan has gained.
    invariant coded == uncoded(before) - uncoded(plan) and (coded == 0) == (plan == before)
    invariant is_rising(left) and every other in left {
      other < row and is_wanted(before, other, phase) and is_stuck(plan, other, pool)
    }

    if not needs_code(antenna.value, phase) { continue }
    if best_code(plan, users, row, pool) is some(code) {
      proof earlier_rows_stand(plan, row, code)
      plan = plan.with_code(row, code)
      users[code].push(user_at(plan, row))
      coded += 1
    } else {
      left.push(row)
    }
  }

  Outcome { plan, coded, left }
}

// Giving a code frees none for an antenna that was left, and spoils none that was given before.
proof fn earlier_rows_stand(plan: Plan, row: Row, given: Code) {
  require row < plan.size() and plan.antennas[row].code is none and is_free(plan, row, given)

  spec after = plan.with_code(row, given)
  claim every other in 0..plan.size() {
    every code: Code {
      if not is_free(plan, other, code) { not is_free(after, other, code) }
    }
  }

  claim every other in 0..plan.size() {
    if after.antennas[other].code is some(code) and is_free(plan, other, code) {
      is_free(after, other, code)
    }
  }
}

// The harm that giving codes must never do. It starts no clash in any phase, and hides none.
pub proof fn clashes_stay(before: Plan, pool: Pool, view: Phase?, clash: Clash, phase: Phase) {
  claim is_clash(missing_codes(before, pool, view).plan, clash, phase)
    == is_clash(before, clash, phase)
}

fn needs_code(antenna: Antenna, phase: Phase?) -> Bool {
  antenna.code is none and (if phase is some(only) { antenna.phases.has(only) } else { true })
}
