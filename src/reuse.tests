import ./samples { DrawnPlan, build, line_of }

fn codes_for(plan: Plan, row: Row, pool: Pool) -> List<Code> {
  suggestions(plan, row, pool).map(suggestion => suggestion.code)
}

test "unused codes come first, and then the farthest reuse" {
  plan = line_of([(none, [1]), (1, [1]), (2, [1]), (3, [1]), (4, [1]), (3, [1])], [(0, 1), (1, 2)])
  expect suggestions(plan, 0, [1, 2, 3, 4, 5, 6]) == [
    Suggestion { code: 5, nearest: none },
    Suggestion { code: 6, nearest: none },
    Suggestion { code: 4, nearest: Reuse { row: 4, meters: 4000 } },
    Suggestion { code: 3, nearest: Reuse { row: 3, meters: 3000 } },
  ]
}

test "codes that are reused equally far away come from the lowest" {
  plan = line_of([(4, [1]), (3, [1]), (none, [1]), (1, [1]), (2, [1])], [])
  expect codes_for(plan, 2, [1, 2, 3, 4]) == [2, 4, 1, 3]
}

test "a code that clashes in just one phase isn't offered" {
  plan = line_of([(none, [1, 2, 3]), (1, [3, 4]), (2, [3])], [(0, 1), (1, 2)])
  expect codes_for(plan, 0, [1, 2]).is_empty()
}

test "a new antenna can have the code of the one that it replaces" {
  plan = line_of([(none, [2]), (1, [1])], [(0, 1)])
  expect suggestions(plan, 0, [1]) == [Suggestion { code: 1, nearest: none }]
}

test "a common neighbor that never operates with both doesn't rule a code out" {
  plan = line_of([(none, [1, 2]), (1, [2, 3]), (2, [1, 3])], [(0, 1), (1, 2)])
  expect codes_for(plan, 0, [1, 2]) == [2]
}

test "distances are straight lines, up to the corners of the grid" {
  expect distance(Antenna { name: "A", east: -300 }, Antenna { name: "B", north: 400 }) == 500
  far = plan.max_meters
  expect distance(
    Antenna { name: "A", east: -far, north: far },
    Antenna { name: "B", east: far, north: -far },
  ) == 282_842_712
}

test "a code is offered just when taking it shows no clash" (drawn: DrawnPlan, pick: u8) {
  before = build(drawn)
  row = Int(pick) % before.size()
  pool: Pool = [0, 1, 2, 3]
  harmless = pool.filter(code => {
    shown = clashes.by_phase(before.with_code(row, code), row).flat_map(entry => entry.clashes)
    shown.all(clash => clash.via == row)
  })

  expect codes_for(before, row, pool).sorted() == harmless
}
