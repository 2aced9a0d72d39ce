// Gives the antennas that have no code their best free ones.
import ./plan { Antenna, Phase, Plan, Pool, Row }
import ./reuse

// `coded` counts the codes that were given. `left` has the antennas for which none is free, in the
// table's order.
pub data Outcome { plan: Plan, coded: Size = 0, left: List<Row> = [] }

// Goes down the table, so each antenna's codes are ranked with those that were given above it.
// With a `phase`, it only does the antennas that operate then.
pub fn missing_codes(before: Plan, pool: Pool, phase: Phase?) -> Outcome {
  var plan = copy before, coded: Size = 0, left = List<Row>()
  for row, antenna in before.antennas {
    if not needs_code(antenna.value, phase) { continue }
    if reuse.suggestions(plan, row, pool).first() is some(best) {
      plan = plan.with_code(row, best.code)
      coded += 1
    } else {
      left.push(row)
    }
  }

  Outcome { plan, coded, left }
}

fn needs_code(antenna: Antenna, phase: Phase?) -> Bool {
  antenna.code is none and (if phase is some(only) { antenna.phases.has(only) } else { true })
}
