// The table that the crews have now, which may be from halfway through a change list. So unlike in
// a plan, a neighbor that an antenna lists needn't list it back, or have a row at all.
import ./plan { Antenna, Row }

pub type Field {
  // The file that it was read from, of which a save keeps a copy if it's the base.
  pub readonly text: Text,
  pub readonly antennas: List<Frozen<Antenna>> = [],
  // The names that each row lists.
  neighbors: List<List<Text>> = [],
  rows: Map<Text, Row> = Map(),
}
  claim @neighbors.size == @antennas.size
  // `rows` finds each antenna by its name, so no two have one name.
  claim every name, row in @rows { row < @antennas.size and @antennas[row].name == name }
  claim every row, antenna in @antennas { @rows.get(antenna.name) == row }

pub fn Field.new(take text: Text) -> Field { Field { text } }

// The two files may still differ, as in their other columns.
pub fn Field.has_same_rows(self, other: Field) -> Bool {
  @antennas == other.antennas and @neighbors == other.neighbors
}

pub fn Field.find(self, name: Str) -> Row? {
  claim if result is some(row) { row < @antennas.size }
  claim every row, antenna in @antennas { (result == row) == (antenna.name == name) }

  @rows.get(name)
}

pub fn Field.get(self, name: Str) -> read Antenna? { @antennas[try @find(name)].value }

// Whether the antenna's own row lists the other.
pub spec fn Field.lists(self, name: Str, other: Text) -> Bool {
  @find(name) is some(row) and @neighbors[row].has(other)
}

pub fn Field.neighbor_names(self, name: Str) -> Set<Str> {
  claim every other: Text { result.has(other) == @lists(name, other) }

  row = @find(name) else return Set()
  Set.of(@neighbors[row].map(other => other[..]))
}

pub fn Field.listed(self, name: Str) -> [Text] {
  claim every other: Text { result.has(other) == @lists(name, other) }

  @neighbors[@find(name) else return []]
}

// The table has a link if either end lists the other.
pub fn Field.are_neighbors(self, one: Str, other: Str) -> Bool {
  claim result == (@lists(one, other) or @lists(other, one))

  @listed(one).any(name => name == other) or @listed(other).any(name => name == one)
}

// Adds a last row, and changes no other.
pub fn Field.add(edit self, take antenna: Antenna, take neighbors: List<Text>) {
  require @find(antenna.name) is none
  claim @antennas == old @antennas + [Frozen.of(antenna)]
  claim every name: Text, other: Text {
    @lists(name, other)
      == if name == antenna.name { neighbors.has(other) } else { (old self).lists(name, other) }
  }

  @rows[antenna.name] = @antennas.size
  @antennas.push(Frozen.of(antenna))
  @neighbors.push(neighbors)
}
