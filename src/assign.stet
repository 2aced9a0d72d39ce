// Gives the antennas that have no code their best free ones.
import bitset { BitSet }
import ./plan { Antenna, Code, Meters, Phase, Plan, Pool, Row, max_code }
import ./reuse

// `coded` counts the codes that were given. `left` has the antennas for which none is free, in the
// table's order.
pub data Outcome { plan: Plan, coded: Size = 0, left: List<Row> = [] }

// Goes down the table, so each antenna's codes are ranked with those that were given above it.
// With a `phase`, it only does the antennas that operate then.
pub fn missing_codes(before: Plan, pool: Pool, phase: Phase?) -> Outcome {
  var plan = copy before, coded: Size = 0, left = List<Row>()
  var users = users_by_code(before)
  for row, antenna in before.antennas {
    if not needs_code(antenna.value, phase) { continue }
    if best_code(plan, users, row, pool) is some(code) {
      plan = plan.with_code(row, code)
      users[code].push(user_at(plan, row))
      coded += 1
    } else {
      left.push(row)
    }
  }

  Outcome { plan, coded, left }
}

fn needs_code(antenna: Antenna, phase: Phase?) -> Bool {
  antenna.code is none and (if phase is some(only) { antenna.phases.has(only) } else { true })
}

// What ranking needs to know of an antenna, in a form that's quick to compare.
data User { east: Meters, north: Meters, phases: BitSet }

fn user_at(plan: Plan, row: Row) -> User {
  antenna = plan.antennas[row].value
  phases = BitSet.of(antenna.phases.map(phase => Size(phase)))
  User { east: antenna.east, north: antenna.north, phases }
}

fn users_by_code(plan: Plan) -> List<List<User>> {
  var users = List.filled(max_code + 1, List<User>())
  for row, antenna in plan.antennas {
    if antenna.code is some(code) { users[code].push(user_at(plan, row)) }
  }

  users
}

// The code that `reuse.suggestions` puts first. Ranking them all for each of thousands of antennas
// can take minutes, so this drops a code as soon as it finds a reuse that's too near to win.
fn best_code(plan: Plan, users: [List<User>], row: Row, pool: Pool) -> Code? {
  taken = reuse.taken_codes(plan, row)
  here = user_at(plan, row)
  var best: Code? = none, to_beat = 0
  for code in pool {
    is_too_near = users[code].any(
      user => squared_distance(here, user) < to_beat * to_beat and here.phases.has_any(user.phases)
    )
    if is_too_near or taken.has(code) { continue }

    reuses = users[code].filter_map(user => if here.phases.has_any(user.phases) {
      squared_distance(here, user)
    } else {
      none
    })

    nearest = reuses.min() else return code
    (best, to_beat) = (code, nearest.isqrt() + 1)
  }

  best
}

fn squared_distance(one: User, other: User) -> Int {
  (east, north) = (one.east - other.east, one.north - other.north)
  east * east + north * north
}
