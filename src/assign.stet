// Gives the antennas that have no code their best free ones.
import bitset { BitSet }
import ./clashes { Clash, is_clash, operates }
import ./numbers { is_rising }
import ./plan { Antenna, Code, Meters, Phase, Plan, Pool, Row, max_code }
import ./reuse { is_free }

// `coded` counts the codes that were given. `left` has the antennas for which none is free, in the
// table's order.
pub data Outcome { plan: Plan, coded: Size = 0, left: List<Row> = [] }

// The plans differ in nothing but the codes of antennas that had none.
pub spec fn only_adds_codes(before: Plan, after: Plan) -> Bool {
  after.neighbors == before.neighbors
    and after.antennas.size == before.antennas.size
    and every row, was in before.antennas {
      after.antennas[row].value
        == Antenna { ..was.value, code: was.code else after.antennas[row].code }
    }
}

// The antenna has no code, and is in view.
pub spec fn is_wanted(plan: Plan, row: Row, phase: Phase?) -> Bool {
  row < plan.antennas.size
    and plan.antennas[row].code is none
    and if phase is some(only) { operates(plan, row, only) }
}

// The antenna has no code, and none is free for it.
pub spec fn is_stuck(plan: Plan, row: Row, pool: Pool) -> Bool {
  row < plan.antennas.size
    and plan.antennas[row].code is none
    and every code in pool { not is_free(plan, row, code) }
}

spec fn uncoded(plan: Plan) -> Int { plan.antennas.count(antenna => antenna.code is none) }

// Goes down the table, so each antenna's codes are ranked with those that were given above it.
// With a `phase`, it only does the antennas that operate then.
pub fn missing_codes(before: Plan, pool: Pool, phase: Phase?) -> Outcome {
  claim only_adds_codes(before, result.plan)
  claim every row in 0..before.size() {
    if is_wanted(before, row, phase) {
      if result.plan.antennas[row].code is some(code) {
        pool.has(code) and is_free(result.plan, row, code)
      } else {
        result.left.has(row)
      }
    } else {
      result.plan.antennas[row] == before.antennas[row]
    }
  }

  claim result.coded == uncoded(before) - uncoded(result.plan)
  claim (result.coded == 0) == (result.plan == before)
  claim is_rising(result.left) and every row in result.left {
    is_wanted(before, row, phase) and is_stuck(result.plan, row, pool)
  }

  var plan = copy before, coded: Size = 0, left = List<Row>()
  var users = users_by_code(before)
  for row, antenna in before.antennas {
    invariant only_adds_codes(before, plan)
    invariant every other in 0..before.size() {
      if other < row and is_wanted(before, other, phase) {
        if plan.antennas[other].code is some(code) {
          pool.has(code) and is_free(plan, other, code)
        } else {
          left.has(other)
        }
      } else {
        plan.antennas[other] == before.antennas[other]
      }
    }

    invariant coded == uncoded(before) - uncoded(plan) and (coded == 0) == (plan == before)
    invariant is_rising(left) and every other in left {
      other < row and is_wanted(before, other, phase) and is_stuck(plan, other, pool)
    }

    if not needs_code(antenna.value, phase) { continue }
    if best_code(plan, users, row, pool) is some(code) {
      proof earlier_rows_stand(plan, row, code)
      plan = plan.with_code(row, code)
      users[code].push(user_at(plan, row))
      coded += 1
    } else {
      left.push(row)
    }
  }

  Outcome { plan, coded, left }
}

// Giving a code frees none for an antenna that was left, and spoils none that was given before.
proof fn earlier_rows_stand(plan: Plan, row: Row, given: Code) {
  require row < plan.size() and plan.antennas[row].code is none and is_free(plan, row, given)

  spec after = plan.with_code(row, given)
  claim every other in 0..plan.size() {
    every code: Code {
      if not is_free(plan, other, code) { not is_free(after, other, code) }
    }
  }

  claim every other in 0..plan.size() {
    if after.antennas[other].code is some(code) and is_free(plan, other, code) {
      is_free(after, other, code)
    }
  }
}

// The harm that giving codes must never do. It starts no clash in any phase, and hides none.
pub proof fn clashes_stay(before: Plan, pool: Pool, view: Phase?, clash: Clash, phase: Phase) {
  claim is_clash(missing_codes(before, pool, view).plan, clash, phase)
    == is_clash(before, clash, phase)
}

fn needs_code(antenna: Antenna, phase: Phase?) -> Bool {
  antenna.code is none and (if phase is some(only) { antenna.phases.has(only) } else { true })
}

// What ranking needs to know of an antenna, in a form that's quick to compare.
data User { east: Meters, north: Meters, phases: BitSet }

fn user_at(plan: Plan, row: Row) -> User {
  antenna = plan.antennas[row].value
  phases = BitSet.of(antenna.phases.map(phase => Size(phase)))
  User { east: antenna.east, north: antenna.north, phases }
}

fn users_by_code(plan: Plan) -> List<List<User>> {
  var users = List.filled(max_code + 1, List<User>())
  for row, antenna in plan.antennas {
    if antenna.code is some(code) { users[code].push(user_at(plan, row)) }
  }

  users
}

// The code that `reuse.suggestions` puts first. Ranking them all for each of thousands of antennas
// can take minutes, so this drops a code as soon as it finds a reuse that's too near to win.
fn best_code(plan: Plan, users: [List<User>], row: Row, pool: Pool) -> Code? {
  require row < plan.size()
  claim if result is some(code) {
    pool.has(code) and is_free(plan, row, code)
  } else {
    every code in pool { not is_free(plan, row, code) }
  }

  taken = reuse.taken_codes(plan, row)
  here = user_at(plan, row)
  var best: Code? = none, to_beat = 0
  for at, code in pool {
    invariant if best is some(found) {
      pool.has(found) and is_free(plan, row, found)
    } else {
      to_beat == 0 and every done in pool[..at] { not is_free(plan, row, done) }
    }

    is_too_near = users[code].any(
      user => squared_distance(here, user) < to_beat * to_beat and here.phases.has_any(user.phases)
    )
    if is_too_near or taken.has(code) { continue }

    reuses = users[code].filter_map(user => if here.phases.has_any(user.phases) {
      squared_distance(here, user)
    } else {
      none
    })

    nearest = reuses.min() else return code
    (best, to_beat) = (code, nearest.isqrt() + 1)
  }

  best
}

fn squared_distance(one: User, other: User) -> Int {
  (east, north) = (one.east - other.east, one.north - other.north)
  east * east + north * north
}
