// The planner's table: antennas, and the neighbor links between them.
import ./numbers { is_rising }

pub const max_code = 65_535
pub const max_phase = 99

// No map grid reaches this far, even with a zone number in front of its eastings.
pub const max_meters = 100_000_000

pub type Code = Int where 0 <= it <= max_code
pub type Phase = Int where 1 <= it <= max_phase
pub type Meters = Int where -max_meters <= it <= max_meters

// An antenna's place in the table, from 0.
pub type Row = Size

// The phases in which an antenna operates. Jobs are due by the first, so it has to be the earliest.
pub type Phases = List<Phase> where it.size > 0 and is_rising(it)

// The codes that the planner may use.
pub type Pool = List<Code> where is_rising(it)

// `east` and `north` are its position on a map grid. It has no code until the planner gives it one.
pub data Antenna {
  name: Text,
  east: Meters = 0,
  north: Meters = 0,
  code: Code? = none,
  phases: Phases = [1],
}

// Rows are Frozen so that the versions of a plan, which undo keeps, share what didn't change.
pub type Plan {
  pub readonly antennas: List<Frozen<Antenna>> = [],
  // The neighbors of each row.
  pub readonly neighbors: List<Frozen<List<Row>>> = [],
}
  claim @neighbors.size == @antennas.size
  // No two antennas have one name.
  claim every row in 0..@antennas.size {
    every other in 0..row { @antennas[other].name != @antennas[row].name }
  }
  // Links hold in both directions, between two different antennas of the table.
  claim every row in 0..@neighbors.size {
    every other in @neighbors[row].value {
      other < @neighbors.size and other != row and @neighbors[other].value.has(row)
    }
  }
  // No neighbor is listed twice.
  claim every rows in @neighbors { rows.value.all_distinct(row => row) }

pub fn Plan.new() -> Plan { Plan {} }

pub fn Plan.size(self) -> Size { @antennas.size }

pub fn Plan.are_neighbors(self, row: Row, other: Row) -> Bool {
  row < @neighbors.size and @neighbors[row].value.has(other)
}

pub fn Plan.find(self, name: Str) -> Row? {
  claim if result is some(row) { row < @antennas.size }
  claim every row, antenna in @antennas { (result == row) == (antenna.name == name) }

  @antennas.find_where(antenna => antenna.name == name)
}

// Adds a last row, which has no neighbors.
pub fn Plan.add(edit self, take antenna: Antenna) {
  proved require every other in @antennas { other.name != antenna.name }
  claim @antennas == old @antennas + [Frozen.of(antenna)]
  claim every a: Row, b: Row { @are_neighbors(a, b) == (old self).are_neighbors(a, b) }

  @antennas.push(Frozen.of(antenna))
  @neighbors.push(Frozen.of(List<Row>()))
}

// Replaces an antenna, and keeps its links.
pub fn Plan.set(edit self, row: Row, take antenna: Antenna) {
  require row < @size()
  proved require every at, other in @antennas { at == row or other.name != antenna.name }
  claim @antennas == (old @antennas).with_item_at(row, Frozen.of(antenna))
  claim identical(@neighbors, old @neighbors)

  @antennas[row] = Frozen.of(antenna)
}

pub fn Plan.with_code(take self, row: Row, code: Code?) -> Plan {
  require row < @size()

  @set(row, Antenna { ..@antennas[row].value, code })
  self
}

pub fn Plan.link(edit self, one: Row, other: Row) {
  require one < @size() and other < @size() and one != other
  claim identical(@antennas, old @antennas)
  claim every a: Row, b: Row {
    @are_neighbors(a, b)
      == ((old self).are_neighbors(a, b) or (a, b) == (one, other) or (a, b) == (other, one))
  }

  @neighbors[one].edit_value(rows => rows.push_unique(other))
  @neighbors[other].edit_value(rows => rows.push_unique(one))
}

pub fn Plan.unlink(edit self, one: Row, other: Row) {
  require one < @size() and other < @size()
  claim identical(@antennas, old @antennas)
  claim every a: Row, b: Row {
    @are_neighbors(a, b)
      == ((old self).are_neighbors(a, b) and (a, b) != (one, other) and (a, b) != (other, one))
  }

  @neighbors[one].edit_value(rows => rows.retain(row => row != other))
  @neighbors[other].edit_value(rows => rows.retain(row => row != one))
}

// Gives a row just these neighbors. The antennas that it gains or loses gain or lose it too.
pub fn Plan.set_neighbors(edit self, row: Row, wanted: [Row]) {
  require row < @size() and wanted.all(other => other < @size() and other != row)
  claim identical(@antennas, old @antennas)
  claim every other: Row { @are_neighbors(row, other) == wanted.has(other) }

  // The links between other antennas stay as they were.
  claim every a: Row, b: Row {
    if a != row and b != row { @are_neighbors(a, b) == (old self).are_neighbors(a, b) }
  }

  former = copy @neighbors[row].value
  for at, other in former {
    invariant every b: Row {
      @are_neighbors(row, b) == (former.has(b) and (wanted.has(b) or not former[..at].has(b)))
    }

    if not wanted.has(other) { @unlink(row, other) }
  }

  for at, other in wanted {
    invariant every b: Row {
      @are_neighbors(row, b) == (wanted[..at].has(b) or former.has(b) and wanted.has(b))
    }

    @link(row, other)
  }
}

// Removes an antenna and its links. The rows below it move up.
pub fn Plan.remove(edit self, removed: Row) {
  require removed < @size()
  claim @antennas == (old @antennas).without(removed)

  // The antennas that are left have just the links between them that they had.
  claim every a in 0..@size(), b in 0..@size() {
    @are_neighbors(a, b)
      == (old @neighbors)[former_row(a, removed)].value.has(former_row(b, removed))
  }

  @antennas.remove(removed)
  @neighbors.remove(removed)
  @neighbors = @neighbors.map(rows => Frozen.of(renumbered(rows.value, removed)))
}

// Where a row was before another was removed.
spec fn former_row(row: Int, removed: Int) -> Int {
  if row < removed { row } else { row + 1 }
}

fn renumbered(rows: [Row], removed: Row) -> List<Row> {
  claim every row: Row {
    result.has(row) == any was in rows { was == former_row(row, removed) }
  }

  claim if rows.all_distinct(row => row) { result.all_distinct(row => row) }

  rows.filter(row => row != removed).map(row => if row > removed { row - 1 } else { row })
}
