fn plan_of(names: Str) -> Plan {
  var plan = Plan.new()
  for name in names.words() { plan.add(Antenna { name }) }
  plan
}

// Each link appears once for each direction, as in "AB BA".
fn links(plan: Plan) -> Text {
  var pairs = List<Text>()
  for row, antenna in plan.antennas {
    for other in plan.neighbors[row].value {
      pairs.push("{antenna.name}{plan.antennas[other].name}")
    }
  }

  pairs.sorted().join(" ")
}

test "a link is made and broken in both directions" {
  var plan = plan_of("A B C")
  plan.link(0, 1)
  plan.link(1, 0)
  plan.link(1, 2)
  expect links(plan) == "AB BA BC CB"
  plan.unlink(2, 1)
  expect links(plan) == "AB BA"
}

test "setting one antenna's neighbors changes theirs too" {
  var plan = plan_of("A B C D")
  plan.set_neighbors(0, [1, 2])
  plan.link(1, 2)
  plan.set_neighbors(0, [2, 3, 3])
  expect links(plan) == "AC AD BC CA CB DA"
}

test "a removed antenna takes its links along, and leaves the others" {
  var plan = plan_of("A B C D")
  plan.set_neighbors(1, [0, 2])
  plan.set_neighbors(3, [0, 2])
  plan.remove(1)
  expect links(plan) == "AD CD DA DC"
  expect plan.find("C") == 1 and plan.find("B") is none
}

test "phases and the pool have to rise" {
  expect Phases.of([1, 2, 99]) is not none and Pool.of([0, 65_535]) is not none
  expect Phases.of([]) is none and Phases.of([2, 1]) is none and Phases.of([1, 3, 3]) is none
  expect Pool.of([2, 1]) is none and Pool.of([0, 0]) is none
}
