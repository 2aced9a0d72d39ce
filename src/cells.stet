// The table's cells as text. What the planner types and what a file holds follow the same rules.
import unicode
import ./numbers
import ./plan { Antenna, Code, Meters, Phase, Phases, Plan, Row, max_code, max_meters, max_phase }

pub table Column | title: Str {
  name           | "Name"
  east           | "East"
  north          | "North"
  code           | "Code"
  phases         | "Phases"
  neighbors      | "Neighbors"
}

// Why some text can't go in a cell, as a sentence for the planner.
pub data Refusal { message: Text }

pub fn text(plan: Plan, row: Row, column: Column) -> Text {
  antenna = plan.antennas[row]
  match column {
    :name => antenna.name
    :east => "{antenna.east}"
    :north => "{antenna.north}"
    :code => if antenna.code is some(code) { "{code}" } else { "" }
    :phases => numbers.format(antenna.phases)
    :neighbors =>
      plan.neighbors[row].value.sorted().map(other => plan.antennas[other].name[..]).join(" ")
  }
}

// Puts the text in a cell. If it's refused, the plan stays as it was.
pub fn set(edit plan: Plan, row: Row, column: Column, typed: Str) {
  require row < plan.size()
  claim if fails { plan == old plan }

  // An edit changes no other cell, apart from the other ends of the links that it makes or breaks.
  claim plan.size() == (old plan).size() and every at, antenna in plan.antennas {
    if at == row {
      differ_only_in(column, antenna.value, (old plan).antennas[at].value)
    } else {
      antenna == (old plan).antennas[at]
    }
  }

  claim every a: Row, b: Row {
    if column is not :neighbors or (a != row and b != row) {
      plan.are_neighbors(a, b) == (old plan).are_neighbors(a, b)
    }
  }

  antenna = copy plan.antennas[row].value
  match column {
    :name => plan.set(row, Antenna { ..antenna, name: unused_name(plan, typed, renamed: row) })
    :east => plan.set(row, Antenna { ..antenna, east: parse_meters(typed) })
    :north => plan.set(row, Antenna { ..antenna, north: parse_meters(typed) })
    :code => plan = plan.with_code(row, parse_code(typed))
    :phases => plan.set(row, Antenna { ..antenna, phases: parse_phases(typed) })
    :neighbors => plan.set_neighbors(row, parse_neighbors(typed, row, name => plan.find(name)))
  }
}

spec fn differ_only_in(column: Column, one: Antenna, other: Antenna) -> Bool {
  (column is :name or one.name == other.name)
    and (column is :east or one.east == other.east)
    and (column is :north or one.north == other.north)
    and (column is :code or one.code == other.code)
    and (column is :phases or one.phases == other.phases)
}

// Reads a name that no antenna has, apart from the one that's being renamed.
pub fn unused_name(plan: Plan, typed: Str, renamed: Row? = none) -> Text {
  claim if succeeds {
    every row, antenna in plan.antennas { renamed == row or antenna.name != result }
  }

  name = parse_name(typed)
  if plan.find(name) is some(row) and renamed != row { fail name_taken(name) }
  name
}

pub fn name_taken(name: Str) -> Refusal {
  Refusal { message: "There's already an antenna called {name}." }
}

pub fn parse_name(typed: Str) -> Text {
  name = unicode.trim(typed)
  if not is_name(name) {
    fail Refusal { message: "A name is one word, with no commas or semicolons." }
  }

  name
}

// A name has to be usable in a list of neighbors.
fn is_name(text: Str) -> Bool {
  not text.is_empty()
    and text.find_in(numbers.separators) is none
    and text.char_list().all(char => unicode.is_printable(char) and not char.is_space())
}

pub fn parse_meters(typed: Str) -> Meters {
  if typed.trim().to_int() is some(number) and Meters.of(number) is some(meters) { return meters }
  fail Refusal { message: "A position is in whole meters, within {max_meters.with_commas()} of 0." }
}

// An empty cell means that the antenna has no code yet.
pub fn parse_code(typed: Str) -> Code? {
  if typed.is_blank() { return none }
  if typed.trim().parse_digits(10) is some(number) and Code.of(number) is some(code) { return code }
  fail Refusal { message: "A code is a whole number from 0 to {max_code}." }
}

pub fn parse_phases(typed: Str) -> Phases {
  claim never panics

  if numbers.parse(typed, 1, max_phase) is some(phases) and not phases.is_empty() {
    return phases.map(phase => Phase(phase))
  }

  fail Refusal { message: "Give one or more phases from 1 to {max_phase}, as in 1-3 5." }
}

// `find` gives the row that has a name.
pub fn parse_neighbors(typed: Str, row: Row, find: fn(Str) -> Row?) -> List<Row> {
  numbers.items(typed).map(name => {
    other = find(name) else fail no_such_antenna(name)
    if other == row { fail own_neighbor() }
    other
  })
}

// Reads the neighbors that an antenna of the field lists, which may include ones that are gone.
// Returns them in the table's order, and then those that have no row.
pub fn parse_listed(typed: Str, row: Row, find: fn(Str) -> Row?) -> List<Text> {
  var listed = numbers.items(typed).map(name => {
    other = find(name)
    if other is none and not is_name(name) { fail no_such_antenna(name) }
    if other == row { fail own_neighbor() }
    (other else Int.max_value(), name)
  })

  listed.sort_by(((place, _)) => place)
  listed.map(((_, name)) => copy name)
}

fn no_such_antenna(name: Str) -> Refusal {
  Refusal { message: "There's no antenna called {name}." }
}

fn own_neighbor() -> Refusal { Refusal { message: "An antenna can't be its own neighbor." } }
