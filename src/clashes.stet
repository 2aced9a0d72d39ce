// Finds the clashes that an antenna has a part in, phase by phase.
import ./plan { Phase, Phases, Plan, Row, max_phase }

// Two antennas with one code, of which `first` is higher in the table. They're neighbors, or else
// they confuse their common neighbor `via`. A pair that does both has a clash for each.
pub data Clash { first: Row, second: Row, via: Row? = none }

pub data PhaseClashes { phase: Phase, clashes: List<Clash> }

pub spec fn operates(plan: Plan, row: Row, phase: Phase) -> Bool {
  row < plan.antennas.size and plan.antennas[row].phases.has(phase)
}

// The two have one code, and are linked as the clash says.
pub spec fn is_shared_code(plan: Plan, clash: Clash) -> Bool {
  clash.first < clash.second < plan.antennas.size
    and plan.antennas[clash.first].code is not none
    and plan.antennas[clash.first].code == plan.antennas[clash.second].code
    and match clash.via {
      none => plan.are_neighbors(clash.first, clash.second)
      some(via) => plan.are_neighbors(clash.first, via) and plan.are_neighbors(clash.second, via)
    }
}

pub spec fn is_clash(plan: Plan, clash: Clash, phase: Phase) -> Bool {
  is_shared_code(plan, clash)
    and operates(plan, clash.first, phase)
    and operates(plan, clash.second, phase)
    and if clash.via is some(via) { operates(plan, via, phase) }
}

pub spec fn is_holder(clash: Clash, row: Row) -> Bool { clash.first == row or clash.second == row }

pub spec fn involves(clash: Clash, row: Row) -> Bool { is_holder(clash, row) or clash.via == row }

// Returns an entry for each phase in which the antenna operates.
pub fn by_phase(plan: Plan, row: Row) -> List<PhaseClashes> {
  require row < plan.size()
  claim result.map(entry => entry.phase) == plan.antennas[row].phases
  claim every entry in result {
    every clash: Clash {
      entry.clashes.has(clash) == (involves(clash, row) and is_clash(plan, clash, entry.phase))
    }
  }

  // No clash is listed twice.
  claim every entry in result { entry.clashes.all_distinct(clash => clash) }

  // Few antennas share a code, so it's quicker to walk the links once than once for each phase.
  candidates = ignoring_phases(plan, row)
  plan.antennas[row].phases.map(phase => PhaseClashes {
    phase,
    clashes: candidates.filter(clash => all_operate(plan, clash, phase)),
  })
}

// The phases in which the antenna has a part in a clash. This is quicker than listing those.
pub fn phases_with_clashes(plan: Plan, row: Row) -> List<Phase> {
  require row < plan.size()
  claim every phase: Phase {
    result.has(phase) == any clash: Clash { involves(clash, row) and is_clash(plan, clash, phase) }
  }

  candidates = ignoring_phases(plan, row)
  plan.antennas[row].phases.filter(
    phase => candidates.any(clash => all_operate(plan, clash, phase))
  )
}

fn all_operate(plan: Plan, clash: Clash, phase: Phase) -> Bool {
  plan.antennas[clash.first].phases.has(phase)
    and plan.antennas[clash.second].phases.has(phase)
    and (if clash.via is some(via) { plan.antennas[via].phases.has(phase) } else { true })
}

// The clashes that the antenna would have a part in if everything operated at once.
fn ignoring_phases(plan: Plan, row: Row) -> List<Clash> {
  require row < plan.size()
  claim every clash: Clash {
    result.has(clash) == (involves(clash, row) and is_shared_code(plan, clash))
  }

  claim result.all_distinct(clash => clash)

  with_neighbors(plan, row) + across_neighbors(plan, row) + among_neighbors(plan, row)
}

fn with_neighbors(plan: Plan, row: Row) -> List<Clash> {
  require row < plan.size()
  claim every clash: Clash {
    result.has(clash)
      == (clash.via is none and is_holder(clash, row) and is_shared_code(plan, clash))
  }

  claim result.all_distinct(clash => clash)

  pairs(plan, row, plan.neighbors[row].value, none)
}

fn across_neighbors(plan: Plan, row: Row) -> List<Clash> {
  require row < plan.size()
  claim every clash: Clash {
    result.has(clash)
      == (clash.via is not none and is_holder(clash, row) and is_shared_code(plan, clash))
  }

  claim result.all_distinct(clash => clash)

  neighbors = plan.neighbors[row].value
  var found = List<Clash>()
  for at, via in neighbors {
    invariant every clash: Clash {
      found.has(clash)
        == (clash.via is some(done)
          and neighbors[..at].has(done)
          and is_holder(clash, row)
          and is_shared_code(plan, clash))
    }

    invariant found.all_distinct(clash => clash)

    found += pairs(plan, row, plan.neighbors[via].value, via)
  }

  found
}

fn among_neighbors(plan: Plan, row: Row) -> List<Clash> {
  require row < plan.size()
  claim every clash: Clash {
    result.has(clash) == (clash.via == row and is_shared_code(plan, clash))
  }

  claim result.all_distinct(clash => clash)

  neighbors = plan.neighbors[row].value
  var found = List<Clash>()
  for at, first in neighbors {
    invariant every clash: Clash {
      found.has(clash)
        == (neighbors[..at].has(clash.first) and clash.via == row and is_shared_code(plan, clash))
    }

    invariant found.all_distinct(clash => clash)

    found += pairs(plan, first, neighbors, row).filter(clash => clash.first == first)
  }

  found
}

// Pairs `row` with each other antenna among `rows` that has its code.
fn pairs(plan: Plan, row: Row, rows: [Row], via: Row?) -> List<Clash> {
  proved require row < plan.size() and every other in rows { other < plan.size() }
  claim every clash: Clash {
    result.has(clash)
      == (clash.via == via
        and clash.first < clash.second
        and (clash.first == row and rows.has(clash.second)
          or clash.second == row and rows.has(clash.first))
        and plan.antennas[clash.first].code is not none
        and plan.antennas[clash.first].code == plan.antennas[clash.second].code)
  }

  claim if rows.all_distinct(other => other) { result.all_distinct(clash => clash) }

  code = plan.antennas[row].code else return []
  rows
    .filter(other => other != row and plan.antennas[other].code == code)
    .map(other => Clash { first: min(row, other), second: max(row, other), via })
}

// Counts the clashes of each phase in which anything operates, from the earliest.
pub fn count_by_phase(plan: Plan) -> List<(Phase, Int)> {
  // There can be millions of clashes, but few sets of phases, so they're counted by set first.
  sets = plan.antennas.map(antenna => as_bits(antenna.phases))
  var by_set = Map.of(sets, set => (set, 0))
  for row in 0..plan.size() {
    for clash in ignoring_phases(plan, row) {
      if clash.first != row { continue }
      by_set.increment(sets[row] & sets[clash.second] & sets[clash.via else row])
    }
  }

  var counts = Map<Phase, Int>()
  for set, count in by_set {
    for phase in 1..=max_phase {
      if ((set >> phase) & 1) == 1 { counts.get_or_insert(phase, 0) += count }
    }
  }

  counts.into_list().sorted()
}

// Bit n stands for phase n.
fn as_bits(phases: Phases) -> i128 {
  var bits: i128 = 0
  for phase in phases { bits |= i128(1) << phase }
  bits
}

// Gives what `count_by_phase(after)` would, from the `counts` of `before`, without visiting every
// clash. The plans may differ only in one antenna and its links: `row` was edited, added at the end
// or removed. That can't start or end a clash in which it has no part.
pub fn recount(counts: [(Phase, Int)], before: Plan, after: Plan, row: Row) -> List<(Phase, Int)> {
  var totals = Map.of(counts, count => count)
  if before.size() >= after.size() {
    for entry in by_phase(before, row) { totals[entry.phase] -= entry.clashes.size }
  }

  if after.size() >= before.size() {
    for entry in by_phase(after, row) { totals.get_or_insert(entry.phase, 0) += entry.clashes.size }
  }

  totals.retain((phase, _) => after.antennas.any(antenna => antenna.phases.has(phase)))
  totals.into_list().sorted()
}
