// Reads and writes the table as CSV.
import csv
import ./cells { Column, Refusal }
import ./field { Field }
import ./plan { Antenna, Phases, Plan, Row }

pub data Mistake { line: Size, message: Text }

// A file that will be saved again can't have columns of its own, since saving would drop them.
pub type OtherColumns = ignore | refuse

// A row's neighbors can only be looked up once every row has been read.
data PendingLinks { line: Size, names: Text }

data Unlinked { plan: Plan, rows: Map<Text, Row>, pending: List<PendingLinks> }

// A link that's listed at just one end holds in both directions.
pub fn read(text: Str, other_columns: OtherColumns) -> Plan {
  var table = read_antennas(text, other_columns)
  for row, links in table.pending {
    neighbors = cells.parse_neighbors(links.names, row, name => table.rows.get(name)) catch e {
      fail at_line(links.line, e)
    }

    for other in neighbors { table.plan.link(row, other) }
  }

  table.plan
}

// Each antenna gets just the neighbors that its own row lists.
pub fn read_field(text: Str) -> Field {
  Unlinked { plan, rows, pending } = read_antennas(text, :ignore)
  var field = Field.new(text)
  for row, links in pending {
    names = cells.parse_listed(links.names, row, name => rows.get(name)) catch e {
      fail at_line(links.line, e)
    }

    field.add(plan.antennas[row].value, names)
  }

  field
}

fn read_antennas(text: Str, other_columns: OtherColumns) -> Unlinked {
  var plan = Plan.new(), rows = Map<Text, Row>(), pending = List<PendingLinks>()
  var reader = open(text, other_columns)
  while reader.next() catch e { fail malformed(e) } {
    invariant every known in plan.antennas { rows.has(known.name) }

    if reader.row.all(cell => cell.is_blank()) { continue }
    antenna = read_antenna(reader) catch e { fail at_line(reader.line, e) }
    if rows.has(antenna.name) { fail at_line(reader.line, cells.name_taken(antenna.name)) }
    rows[antenna.name] = plan.size()
    plan.add(antenna)
    pending.push(PendingLinks { line: reader.line, names: cell(reader, :neighbors) })
  }

  Unlinked { plan, rows, pending }
}

// Reads and checks the header.
fn open(text: Str, other_columns: OtherColumns) -> csv.Reader {
  var reader = csv.named_reader(text, csv.guess_separator(text)) catch e { fail malformed(e) }
  reader.rename_columns(name => name.trim().lower_ascii()) catch e { fail malformed(e) }
  for column in Column.all {
    if not reader.names.any(name => name == column.name) {
      fail Mistake { line: reader.line, message: "There's no column called {column.name}." }
    }
  }

  if other_columns is :refuse
      and reader.names.first_where(name => Column.from_name(name) is none) is some(name) {
    fail Mistake { line: reader.line, message: "The column \"{name}\" would be lost on saving." }
  }

  reader
}

fn read_antenna(reader: csv.Reader) -> Antenna {
  Antenna {
    name: cells.parse_name(cell(reader, :name)),
    east: cells.parse_meters(cell(reader, :east)),
    north: cells.parse_meters(cell(reader, :north)),
    code: cells.parse_code(cell(reader, :code)),
    phases: cells.parse_phases(cell(reader, :phases)),
  }
}

fn cell(reader: csv.Reader, column: Column) -> Text {
  csv.unescape_formula(reader.get(column.name) else panic("the header has every column"))
}

fn at_line(line: Size, refusal: Refusal) -> Mistake { Mistake { line, message: refusal.message } }

fn malformed(error: csv.ParseError) -> Mistake {
  Mistake { line: error.line, message: "This isn't valid CSV: {error.kind.message()}." }
}

pub fn write(plan: Plan) -> Text {
  var out = csv.Writer.for_people(',', line_ending: :lf)
  for column in Column.all { out.write_cell(column.name) }
  out.end_row()
  for row in 0..plan.size() {
    for column in Column.all { out.write_cell(saved_text(plan, row, column)) }
    out.end_row()
  }

  marked(out.take_text())
}

fn saved_text(plan: Plan, row: Row, column: Column) -> Text {
  if column is :phases {
    phases_text(plan.antennas[row].phases)
  } else {
    cells.text(plan, row, column)
  }
}

// Files list phases one by one, because a spreadsheet would turn 1-3 into a date.
pub fn phases_text(phases: Phases) -> Text { phases.map(phase => "{phase}").join(" ") }

// Excel needs a byte-order mark to show letters beyond ASCII.
pub fn marked(take text: Text) -> Text {
  if text.is_ascii() { text } else { "\u{feff}{text}" }
}
