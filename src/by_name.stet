// Antennas and links by name, which is how the plan, the field and the base are matched.
import ./field { Field }
import ./plan { Antenna, Plan, Row }

pub spec fn named(plan: Plan, name: Str) -> Antenna? {
  row = try plan.find(name)
  plan.antennas[row].value
}

pub spec fn in_field(field: Field, name: Str) -> Antenna? {
  row = try field.find(name)
  field.antennas[row].value
}

pub spec fn are_linked(plan: Plan, name: Str, other: Str) -> Bool {
  plan.find(name) is some(a) and plan.find(other) is some(b) and plan.are_neighbors(a, b)
}

// A plan in which antennas can be looked up by name without a search.
pub data Indexed { plan: read Plan, rows: Map<Str, Row> }

pub spec fn Indexed.is_complete(self) -> Bool {
  every name: Text { @rows.get(name) == @plan.find(name) }
}

pub fn index(plan: Plan) -> Indexed {
  claim identical(result.plan, plan) and result.is_complete()

  var rows = Map<Str, Row>()
  for row, antenna in plan.antennas { rows[antenna.name] = row }
  Indexed { plan, rows }
}

pub fn Indexed.neighbor_names(self, name: Str) -> Set<Str> {
  proved require @is_complete()
  claim every other: Text { result.has(other) == are_linked(@plan, name, other) }

  row = @rows.get(name) else return Set()
  Set.of(@plan.neighbors[row].value.sorted().map(other => @plan.antennas[other].name[..]))
}
