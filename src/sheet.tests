import ./samples { DrawnPlan, Rollout, build, header }

test "a link that's listed at one end is saved at both" {
  plan = read("{header}A,0,-5,7,1-3,B C\nB,10,20,,2,\nC,1,2,0,1,A\n", :refuse)

  // The writer quotes the cells that follow a minus sign.
  expect write(plan) == "{header}A,0,\"-5\",\"7\",\"1 2 3\",\"B C\"\nB,10,20,,2,A\nC,1,2,0,1,A\n"
}

test "every neighbor of a long list is read and saved" {
  names = List.filled_by(500, at => "N{at}")
  hub = "{header}Hub,0,0,1,1,{names.join(" ")}\n"
  plan = read("{hub}{names.map(name => "{name},0,0,2,1,\n").join("")}", :refuse)
  expect write(plan) == "{hub}{names.map(name => "{name},0,0,2,1,Hub\n").join("")}"
}

test "a spreadsheet's export is read" {
  text = "\u{feff}Code; Name;Mast;East;North;Phases;Neighbors\r\n4;A;tall;1;2;1,3;B\r\n;;;;;;\r\n5;B;;3;4;1;\r\n"
  expect write(read(text, :ignore)) == "{header}A,1,2,4,1 3,B\nB,3,4,5,1,A\n"
  expect read(text, :refuse) fails Mistake {
    line: 1,
    message: "The column \"mast\" would be lost on saving.",
  }
}

fn mistake_in(text: Str) -> Text {
  _ = read(text, :refuse) catch e { return "{e.line}: {e.message}" }
  "none"
}

test "a mistake is reported with its line" {
  first = "{header}A,0,0,1,1,\n"
  expect mistake_in("") == "1: There's no column called name."
  expect mistake_in("name,east,north,code,phases\n") == "1: There's no column called neighbors."
  expect mistake_in("{first}\nA,0,0,1,1,\n") == "4: There's already an antenna called A."
  expect mistake_in("{first}B,0,0,1,1,Z\nC,0,0,1,1,\n") == "3: There's no antenna called Z."
  expect mistake_in("{first}B,0,0,1,1,B\n") == "3: An antenna can't be its own neighbor."
  expect mistake_in("{first}B,0,0,x,1,\n") == "3: A code is a whole number from 0 to 65535."
  expect mistake_in("{first}B,0,0\n").starts_with("3: This isn't valid CSV")
}

fn all_cells(plan: Plan) -> List<List<Text>> {
  List.filled_by(plan.size(), row => Column.all.map(column => cells.text(plan, row, column)))
}

test "a saved plan reads back the same" (drawn: DrawnPlan, rollout: Rollout, name: Text) {
  var plan = build(drawn, rollout)
  cells.set(edit plan, 0, :name, name) catch _ {}  // Most generated names are valid.
  expect all_cells(read(write(plan), :refuse)) == all_cells(plan)
}

test "odd names read back the same, and none can run as a formula" {
  name = each("=1+1", "'=1", "'", "'007", "-x", "@a", "a\"b", "a|b|c|d|e|f|g|h", "Mühle")
  var plan = read("{header}A,0,0,1,1,B\nB,0,0,2,1,\n", :refuse)
  cells.set(edit plan, 0, :name, name)
  expect all_cells(read(write(plan), :refuse)) == all_cells(plan)
  expect csv.rows(write(plan), ',').all(row => row.all(cell => not cell.starts_with("=")))
}

test "a damaged file is read or refused, without a panic" (position: u8, byte: Ascii?) {
  var bytes = copy "{header}A,0,-5,7,1-3,B\nB,10,20,,2,\"A\"\n".bytes
  at = Int(position) % bytes.size
  if byte is some(new) { bytes[at] = new } else { bytes.truncate(at) }
  _ = mistake_in(bytes.utf8_lossy())
  _ = read_field(bytes.utf8_lossy()) catch _ { Field.new("") }
}
