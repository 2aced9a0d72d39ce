import ./samples { DrawnPlan, build, line_of }

fn three() -> Plan { line_of([(1, [1]), (2, [1]), (3, [1])], [(0, 1)]) }

fn after_typing(column: Column, typed: Str) -> Text {
  var plan = three()
  set(edit plan, 0, column, typed)
  text(plan, 0, column)
}

test "each kind of cell takes its text" {
  expect after_typing(:name, " Mühle/2 ") == "Mühle/2"
  expect after_typing(:east, "-100000000") == "-100000000"
  expect after_typing(:north, " 5401200") == "5401200"
  expect after_typing(:code, "65535") == "65535"
  expect after_typing(:code, " ") == ""
  expect after_typing(:phases, "5,1-2, 3 99") == "1-3 5 99"
  expect after_typing(:neighbors, "C, B C") == "B C"
  expect after_typing(:neighbors, "") == ""
}

fn is_refused(column: Column, typed: Str) -> Bool {
  var plan = three()
  set(edit plan, 0, column, typed) catch _ { return plan == three() }
  false
}

test "bad text is refused, and changes nothing" {
  expect ["", "B", "a b", "a,b", "a\u{a0}b", "a\x1b"].all(typed => is_refused(:name, typed))
  expect ["", "48.137", "100000001", "1km"].all(typed => is_refused(:east, typed))
  expect ["-1", "65536", "1 2"].all(typed => is_refused(:code, typed))
  expect ["", "0", "100", "3-1"].all(typed => is_refused(:phases, typed))
  expect ["C Z", "C A"].all(typed => is_refused(:neighbors, typed))
}

test "a new name shows among its neighbors' neighbors" {
  var plan = three()
  set(edit plan, 0, :name, "Mill")
  expect text(plan, 1, :neighbors) == "Mill"
}

test "entering a cell's own text changes nothing" (drawn: DrawnPlan, pick: u8, column: Column) {
  var plan = build(drawn)
  row = Int(pick) % plan.size()
  set(edit plan, row, column, text(plan, row, column))
  expect plan == build(drawn)
}
