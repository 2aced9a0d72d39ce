// Tables for tests, written by hand or generated.
import ./field { Field }
import ./plan { Antenna, Code, Phase, Phases, Plan, Row }
import ./sheet

pub const header = "name,east,north,code,phases,neighbors\n"

// A link that the rows list at one end holds at both.
pub fn plan_of(rows: Str) -> Plan { sheet.read("{header}{rows}", :refuse) }

// Each antenna has just the neighbors that its own row lists.
pub fn field_of(rows: Str) -> Field { sheet.read_field("{header}{rows}") }

// The field once the crews have set up all of a plan, with each link at both ends.
pub fn as_built(plan: Plan) -> Field { sheet.read_field(sheet.write(plan)) }

// Two neighbors that don't clash.
pub const pair = "A,0,0,1,1,B\nB,100,0,2,1,A\n"

// The same, and a third that has A's code but no link.
pub const trio = "{pair}C,900,0,1,1,\n"

// The antennas are called A, B, C and so on, and stand 1 km apart in a line.
pub fn line_of(antennas: [(Code?, Phases)], links: [(Row, Row)]) -> Plan {
  var plan = Plan.new()
  for row, (code, phases) in antennas {
    plan.add(Antenna { name: name_of(row), east: row * 1000, code, phases })
  }

  for (one, other) in links { plan.link(one, other) }
  plan
}

pub fn name_of(row: Row) -> Text { "{Char(u8('A' + row))}" }

// There are few of everything, so that codes, phases and distances often coincide.
pub type Few = Int where 0 <= it <= 3
pub type PhaseBits = Int where 1 <= it <= 7
pub data DrawnAntenna { east: Few, north: Few, code: Few?, phase_bits: PhaseBits, links: u8 }
pub type DrawnPlan = List<DrawnAntenna> where 1 <= it.size <= 8

// Which three phases a drawn plan has. Each is given by how far it is from the one before.
pub type Gap = Int where 1 <= it <= 33
pub type Rollout = [Gap; 3]

pub fn phases_of(rollout: Rollout) -> List<Phase> {
  [rollout[0], Int(rollout[0]) + rollout[1], Int(rollout[0]) + rollout[1] + rollout[2]]
}

pub fn build(drawn: DrawnPlan, rollout: Rollout = [1, 1, 1]) -> Plan {
  var plan = Plan.new()
  for row, antenna in drawn {
    var phases = List<Phase>()
    for at, phase in phases_of(rollout) {
      if ((antenna.phase_bits >> at) & 1) == 1 { phases.push(phase) }
    }

    plan.add(Antenna {
      name: name_of(row),
      east: antenna.east * 300,
      north: antenna.north * 400,
      code: antenna.code,
      phases,
    })

    for other in 0..row {
      if ((antenna.links >> other) & 1) == 1 { plan.link(row, other) }
    }
  }

  plan
}
