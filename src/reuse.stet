// Finds the codes that are free for an antenna, and ranks them by reuse distance.
import ./clashes { Clash, is_clash, is_holder, operates }
import ./plan { Antenna, Code, Phase, Plan, Pool, Row }

// The nearest antenna that already has a code, and how far away it is.
pub data Reuse { row: Row, meters: Size }

// `nearest` is none if no antenna uses the code while this one operates.
pub data Suggestion { code: Code, nearest: Reuse? }

// Whether `other` is too close to share a code with `row`: in some phase they both operate, and are
// neighbors or have a common neighbor that operates too.
pub spec fn is_rival(plan: Plan, row: Row, other: Row) -> Bool {
  other != row and any phase in plan.antennas[row].phases {
    operates(plan, other, phase)
      and (plan.are_neighbors(row, other) or any via in plan.neighbors[row].value {
        operates(plan, via, phase) and plan.are_neighbors(via, other)
      })
  }
}

pub spec fn is_free(plan: Plan, row: Row, code: Code) -> Bool {
  every other in 0..plan.antennas.size {
    if is_rival(plan, row, other) { plan.antennas[other].code != code }
  }
}

// Whether `other` uses the code in a phase in which `row` operates.
pub spec fn is_reuse(plan: Plan, row: Row, other: Row, code: Code) -> Bool {
  other != row
    and other < plan.antennas.size
    and plan.antennas[other].code == code
    and any phase in plan.antennas[row].phases { operates(plan, other, phase) }
}

pub spec fn is_nearest(plan: Plan, row: Row, code: Code, nearest: Reuse?) -> Bool {
  (if nearest is some(reuse) {
    is_reuse(plan, row, reuse.row, code)
      and reuse.meters == distance(plan.antennas[row].value, plan.antennas[reuse.row].value)
  })
    and every other in 0..plan.antennas.size {
      if is_reuse(plan, row, other, code) {
        nearest is some(reuse)
          and reuse.meters <= distance(plan.antennas[row].value, plan.antennas[other].value)
      }
    }
}

// Returns the free codes of the pool, the farthest reuse first. The antenna's own code is among
// them if it's free.
pub fn suggestions(plan: Plan, row: Row, pool: Pool) -> List<Suggestion> {
  require row < plan.size()
  claim every code: Code {
    result.any(suggestion => suggestion.code == code)
      == (pool.has(code) and is_free(plan, row, code))
  }

  claim every suggestion in result { is_nearest(plan, row, suggestion.code, suggestion.nearest) }
  claim every at in 1..result.size {
    if result[at - 1].nearest is some(better) {
      result[at].nearest is some(worse) and worse.meters <= better.meters
    }
  }

  // Codes that tie come from the lowest, and no code comes twice.
  claim every at in 1..result.size {
    if result[at - 1].nearest?.meters == result[at].nearest?.meters {
      result[at - 1].code < result[at].code
    }
  }

  claim result.all_distinct(suggestion => suggestion.code)

  taken = taken_codes(plan, row)
  nearest = nearest_reuses(plan, row)
  var free = pool
    .filter(code => not taken.has(code))
    .map(code => Suggestion { code, nearest: nearest.get(code) })
  free.sort_by_int(suggestion => if suggestion.nearest is some(reuse) {
    -reuse.meters
  } else {
    Int.min_value()
  })

  free
}

// The harm that a suggestion must never do. After it's taken, the antenna clashes with nothing in
// any phase, and there's no clash anywhere that wasn't there before.
pub proof fn a_free_code_is_harmless(plan: Plan, row: Row, code: Code, clash: Clash, phase: Phase) {
  require row < plan.size() and is_free(plan, row, code)
  claim if is_clash(plan.with_code(row, code), clash, phase) {
    not is_holder(clash, row) and is_clash(plan, clash, phase)
  }
}

pub fn taken_codes(plan: Plan, row: Row) -> Set<Code> {
  require row < plan.size()
  claim every code: Code { result.has(code) == not is_free(plan, row, code) }

  Set.of(rivals(plan, row).filter_map(other => plan.antennas[other].code))
}

// An antenna appears once for each way in which it's reached.
fn rivals(plan: Plan, row: Row) -> List<Row> {
  require row < plan.size()
  claim every other: Row { result.has(other) == is_rival(plan, row, other) }

  neighbors = plan.neighbors[row].value
  var found = List<Row>()
  for at, via in neighbors {
    invariant every other: Row {
      found.has(other) == any done in neighbors[..at] { is_rival_through(plan, row, done, other) }
    }

    found += rivals_through(plan, row, via)
  }

  found
}

spec fn is_rival_through(plan: Plan, row: Row, via: Row, other: Row) -> Bool {
  other != row
    and (other == via or plan.are_neighbors(via, other))
    and any phase in plan.antennas[row].phases {
      operates(plan, via, phase) and operates(plan, other, phase)
    }
}

// The rivals among the neighbor `via` and its own neighbors.
fn rivals_through(plan: Plan, row: Row, via: Row) -> List<Row> {
  require row < plan.size() and via < plan.size()
  claim every other: Row { result.has(other) == is_rival_through(plan, row, via, other) }

  shared = plan.antennas[row].phases.filter(phase => plan.antennas[via].phases.has(phase))
  (plan.neighbors[via].value + [via]).filter(
    other => other != row and operates_in_any(plan.antennas[other].value, shared)
  )
}

fn operates_in_any(antenna: Antenna, phases: [Phase]) -> Bool {
  phases.any(phase => antenna.phases.has(phase))
}

fn nearest_reuses(plan: Plan, row: Row) -> Map<Code, Reuse> {
  require row < plan.size()
  claim every code: Code { is_nearest(plan, row, code, result.get(code)) }

  antenna = plan.antennas[row].value
  var nearest = Map<Code, Reuse>()
  for other in 0..plan.size() {
    invariant every code, reuse in nearest {
      is_reuse(plan, row, reuse.row, code)
        and reuse.meters == distance(antenna, plan.antennas[reuse.row].value)
    }

    invariant every code: Code {
      every done in 0..other {
        if is_reuse(plan, row, done, code) {
          nearest.get(code) is some(reuse)
            and reuse.meters <= distance(antenna, plan.antennas[done].value)
        }
      }
    }

    user = plan.antennas[other].value
    code = user.code else continue
    if other == row or not operates_in_any(user, antenna.phases) { continue }
    meters = distance(antenna, user)
    if nearest.get(code) is some(best) and best.meters <= meters { continue }
    nearest[code] = Reuse { row: other, meters }
  }

  nearest
}

// The length of the straight line between them, in whole meters, rounded down.
pub fn distance(one: Antenna, other: Antenna) -> Size {
  spec squared = (one.east - other.east) * (one.east - other.east)
    + (one.north - other.north) * (one.north - other.north)
  claim result * result <= squared < (result + 1) * (result + 1)

  (east, north) = (one.east - other.east, one.north - other.north)
  (east * east + north * north).isqrt()
}
