import ./samples { Few, field_of, header, name_of, pair, plan_of }
import ./sheet

test "each value is one change, and conflicts come first" {
  field = field_of("A,50,60,4,1,B\nB,100,0,600,1 2,A\n")
  expect find(field_of(pair), field, plan_of(pair).with_code(0, 9)) == [
    Change { antenna: "A", kind: :value(:code), is_conflict: true },
    Change { antenna: "A", kind: :value(:position) },
    Change { antenna: "B", kind: :value(:code) },
    Change { antenna: "B", kind: :value(:phases) },
  ]
}

test "east and north are one value" {
  plan = plan_of("A,0,7,1,1,\n")
  expect find(field_of("A,0,0,1,1,\n"), field_of("A,5,0,1,1,\n"), plan)
    == [Change { antenna: "A", kind: :value(:position), is_conflict: true }]
}

test "the order of rows, and which end lists a link, are no change" {
  field = field_of(each("B,100,0,2,1,A\nA,0,0,1,1,\n", "A,0,0,1,1,B Gone\nB,100,0,2,1,\n"))
  expect find(field_of(pair), field, plan_of(pair)).is_empty()
}

test "an antenna that comes or goes is one change, with its links" {
  field = field_of("A,0,0,1,1,N\nN,0,0,3,1,A\n")
  expect find(field_of(pair), field, plan_of(pair))
    == [Change { antenna: "B", kind: :removed }, Change { antenna: "N", kind: :added }]
}

test "an antenna that I removed is one conflict, whichever end lists its new links" {
  base = field_of("{pair}C,0,0,3,1,\n")
  field = field_of(each("{pair}C,0,0,3,1,A B\n", "A,0,0,1,1,B C\nB,100,0,2,1,A C\nC,0,0,4,1,\n"))
  kind: Kind = :altered_what_i_removed(Frozen.of(Set<Text>.of(["A", "B"])))
  expect find(base, field, plan_of(pair)) == [Change { antenna: "C", kind, is_conflict: true }]
  expect take_in(base, field, plan_of(pair)) == plan_of(pair)
}

test "it's no conflict if its link only changes ends, or leads to no antenna" {
  base = field_of("A,0,0,1,1,C\nC,0,0,3,1,\n")
  field = field_of("A,0,0,1,1,\nC,0,0,3,1,A Gone\n")
  expect find(base, field, plan_of("A,0,0,1,1,\n")).is_empty()
}

test "new antennas come last, in the field's order, with their links to those that stay" {
  base = field_of("A,0,0,1,1,\nB,0,0,2,1,\nC,0,0,3,1,\nD,0,0,4,1,\n")
  field = field_of("Z,0,0,5,1,B C D Gone\nA,0,0,1,1,N\nB,0,0,2,1,\nN,0,0,6,1,Z\n")

  // I've removed B. They've removed C, and D, which stays since I've changed it.
  plan = plan_of("A,0,0,1,1,C\nC,0,0,3,1,\nD,0,0,9,1,\n")
  expect sheet.write(take_in(base, field, plan))
    == "{header}A,0,0,1,1,N\nD,0,0,9,1,Z\nZ,0,0,5,1,D N\nN,0,0,6,1,A Z\n"
}

// A slow model of NOTES.md's rules for changes by others, on tables of up to five antennas. It
// shares no helper with the code that it checks.

data Site { east: Few, north: Few, code: Few?, last_phase: Few, listed: u8 }
data Edit { row: u8, part: u8, site: Site? }

// A table's rows by name. Each has the text of its three values, and the names that it lists.
data Entry { values: List<Text>, listed: Set<Text> }
type Model = Map<Text, Entry>

fn entry_of(row: Size, site: Site) -> Entry {
  Entry {
    values: [
      "{site.east},{site.north}",
      if site.code is some(code) { "{code}" } else { "" },
      "1-{site.last_phase + 1}",
    ],
    listed: Set.of(
      List
        .filled_by(5, at => at)
        .filter(at => at != row and ((site.listed >> at) & 1) == 1)
        .map(at => name_of(at))
    ),
  }
}

// Each edit removes an antenna, adds one, or changes one value or the neighbors of one.
fn edited(take table: Model, edits: [Edit]) -> Model {
  for step in edits {
    (row, part) = (Int(step.row) % 5, Int(step.part) % 4)
    site = step.site else {
      _ = table.swap_remove(name_of(row))
      continue
    }

    new = entry_of(row, site)
    edit entry = table.get_or_insert(name_of(row), new)
    if part == 3 { entry.listed = new.listed } else { entry.values[part] = new.values[part] }
  }

  table
}

fn rows_of(table: Model) -> Text {
  table
    .map((name, entry) => "{name},{entry.values.join(",")},{entry.listed.keys().join(" ")}\n")
    .join("")
}

fn is_linked(table: Model, one: Str, other: Str) -> Bool {
  table.get(one)?.listed.has(other) == true or table.get(other)?.listed.has(one) == true
}

data Tables { base: Model, field: Model, plan: Model }

// The base and the field may list antennas that they lack.
fn Tables.new(sites: [Site; 4], theirs: [Edit], mine: [Edit]) -> Tables {
  base = Map.of_pairs(List.filled_by(4, row => (name_of(row), entry_of(row, sites[row]))))
  var plan = edited(base, mine.first_items(5))
  names = Set.of(plan.keys())
  for _, edit entry in plan { entry.listed.retain(name => names.has(name)) }
  Tables { base, field: edited(base, theirs.first_items(5)), plan }
}

fn Tables.read(self) -> (Field, Field, Plan) {
  (field_of(rows_of(@base)), field_of(rows_of(@field)), plan_of(rows_of(@plan)))
}

fn Tables.newly_linked(self, name: Str) -> List<Text> {
  @field.keys()
    .filter(other => is_linked(@field, name, other) and not is_linked(@base, name, other))
}

fn Tables.changes(self) -> List<Change> {
  var found = List<Change>()
  for antenna in Set.of(@field.keys() + @plan.keys()) {
    match (@base.get(antenna)?.values, @field.get(antenna)?.values, @plan.get(antenna)?.values) {
      (none, some(_), none) => found.push(Change { antenna, kind: :added })
      (some(was), none, some(mine)) =>
        found.push(Change { antenna, kind: :removed, is_conflict: mine != was })
      (some(was), some(theirs), none) => {
        ends = @newly_linked(antenna)
        kind: Kind = :altered_what_i_removed(Frozen.of(Set.of(ends)))
        if theirs != was or not ends.is_empty() {
          found.push(Change { antenna, kind, is_conflict: true })
        }
      }
      (was, some(theirs), some(mine)) => for at, value in Value.all {
        if was?.get(at) != theirs[at] and mine[at] != theirs[at] {
          found.push(Change { antenna, kind: :value(value), is_conflict: was?.get(at) != mine[at] })
        }
      }
      else => {}
    }
  }

  common = @plan.keys().filter(name => @field.has(name))
  for at, antenna in common {
    for other in common[at + 1..] {
      now = is_linked(@field, antenna, other)
      if now != is_linked(@base, antenna, other) and now != is_linked(@plan, antenna, other) {
        kind: Kind = if now { :link_added(other) } else { :link_dropped(other) }
        found.push(Change { antenna, kind })
      }
    }
  }

  found
}

test "the changes are the model's" (sites: [Site; 4], theirs: List<Edit>, mine: List<Edit>) {
  tables = Tables(sites, theirs, mine)
  (base, field, plan) = tables.read()
  found = find(base, field, plan)
  expected = tables.changes()
  expect found.size == expected.size
  expect found.all(change => expected.has(change)) and expected.all(change => found.has(change))
  expect found.map(change => not change.is_conflict).is_sorted()
}

fn Tables.merged(self) -> Model {
  var merged = copy @plan
  taken = @changes().filter(change => not change.is_conflict)
  for change in taken {
    name = change.antenna
    match change.kind {
      :value(value) => merged[name].values[Int(value)] = @field[name].values[Int(value)]
      :link_added(other) => _ = merged[name].listed.add(other)
      :link_dropped(other) => {
        _ = merged[name].listed.swap_remove(other)
        _ = merged[other].listed.swap_remove(name)
      }
      else => {}
    }
  }

  merged.retain((name, _) => not taken.has(Change { antenna: name, kind: :removed }))
  names = Set.of(merged.keys())
  for _, edit entry in merged { entry.listed.retain(name => names.has(name)) }

  for name, entry in @field {
    if not taken.has(Change { antenna: name, kind: :added }) { continue }
    listed = Set.of(merged.keys().filter(other => is_linked(@field, name, other)))
    merged[name] = Entry { values: entry.values, listed }
  }

  merged
}

test "taking them in gives the model's plan, and leaves none" (
  sites: [Site; 4],
  theirs: List<Edit>,
  mine: List<Edit>,
) {
  tables = Tables(sites, theirs, mine)
  (base, field, plan) = tables.read()
  merged = take_in(base, field, plan)
  expect sheet.write(merged) == sheet.write(plan_of(rows_of(tables.merged())))
  expect find(field, field, merged).is_empty()
}
