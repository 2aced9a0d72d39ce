import ./clashes
import ./folder { Project, Saved }
import ./keyboard { backspace, down, end, escape, left, right, to_names, up }
import ./numbers
import ./others
import ./plan { Code, Pool }
import ./samples { DrawnPlan, Few, Rollout, as_built, build, field_of, header, phases_of }
import ./sheet

// Mill and Dock clash in phase 2, and Dock and Park confuse Hill in phase 3.
const town = """
  name,east,north,code,phases,neighbors
  Mill,0,0,1,1-2,Dock
  Dock,600,0,1,2-3,Hill
  Hill,1200,0,2,1-3,Park
  Park,1800,0,1,3,
  Farm,0,5000,3,1-3,
  """

// `field` is what field.csv has.
type Desk { app: App, field: Field, session: ui.Session }

fn Desk.new(rows: Str = town, size: (Int, Int) = (80, 24), take pool: Pool = [1, 2, 3, 4]) -> Desk {
  plan = sheet.read(rows, :refuse) catch e { panic("{e.message}") }
  field = as_built(plan) catch e { panic("{e.message}") }
  var desk = Desk {
    app: App.new(Project { field, plan, pool }),
    field,
    session: ui.Session.new(size, theme),
  }

  _ = desk.frame()
  desk
}

fn Desk.frame(edit self) -> tui.Frame {
  @session.render((edit provider) => with ui.View = edit provider {
    show(
      edit @app,
      (edit app) => {
        changes_by_others = others.find(app.base(), @field, app.plan()).size
        app.saved(Saved { field: @field, jobs: 0, removed: [], changes_by_others })
      },
      (edit _) => @field,
    )
  })
}

// Types the keys, and returns the screen with each run of spaces as one.
fn Desk.press(edit self, keys: Str) -> Text {
  @session.send_keys(keys, uses_alt: false)
  @frame().text().lines().map(line => line.words().list().join(" ")).join("\n")
}

fn Desk.set_field(edit self, rows: Str) {
  @field = field_of(rows) catch e { panic("{e.message}") }
}

fn Desk.highlighted(edit self) -> Text { ui.highlighted_text(@frame()).trim() }

test "the table shows each antenna, and the phases in which it has a clash" {
  var desk = Desk.new()
  screen = desk.press("")
  expect screen.contains("1: none 2: 1 3: 1")
  expect screen.contains("2 Mill 0 0 1 1-2 Dock")
  expect screen.contains("2-3 Dock 600 0 1 2-3 Mill Hill")
  expect screen.contains("│ Farm 0 5000 3 1-3 -")
}

test "the arrows select a cell, and stop at the edges" {
  var desk = Desk.new()
  _ = desk.press("{down}{right.repeat(3)}")
  expect desk.highlighted() == "Mill Hill"
  _ = desk.press(left.repeat(9))
  expect desk.highlighted() == "Dock"
}

test "the selected antenna's clashes are shown phase by phase" {
  var desk = Desk.new()
  expect desk.press("").contains("Phase 1: no clash")
  screen = desk.press(down)
  expect screen.contains("Phase 2: neighbor Mill has 1 too")
  expect screen.contains("Phase 3: Park has 1 too, which confuses Hill")
  middle = desk.press(down)
  expect middle.contains("Phases 1-2: no clash")
  expect middle.contains("Phase 3: confused by Dock and Park, both 1")
}

test "a pair of neighbors is shown to confuse a third as well" {
  var desk = Desk.new("{header}A,0,0,1,1,B C\nB,0,0,1,1,C\nC,0,0,2,1,\n")
  screen = desk.press("")
  expect screen.contains("Clashes by phase 1: 2")
  expect screen.contains("Phase 1: neighbor B has 1 too")
  expect screen.contains("Phase 1: B has 1 too, which confuses C")
}

// The rows of the panel at the bottom right.
fn free_codes(screen: Str) -> List<Text> {
  rows = screen.lines().filter_map(line => line.cut_text("││").1)
  rows.map(row => copy row.trim_suffix("│").trim()).filter(row => not row.is_empty())
}

test "the free codes are ranked, and the antenna's own is marked" {
  var desk = Desk.new()
  expect free_codes(desk.press(down)) == ["4 unused", "3 5.0 km Farm"]
  expect free_codes(desk.press(down)) == ["*2 unused", "4 unused", "3 5.1 km Farm"]
}

test "it says so when no code is free" {
  var desk =
    Desk.new("{header}Hub,0,0,,1,A B C D\nA,0,0,1,1,\nB,0,0,2,1,\nC,0,0,3,1,\nD,0,0,4,1,\n")
  screen = desk.press("")
  expect screen.contains("Free codes: 0 of 4") and screen.contains("No code is free.")
  expect desk.press("f").contains("No code is free for Hub.")
  expect desk.session.focused_name() == "table"
}

test "typing in a cell shows its clashes before it's entered" {
  var desk = Desk.new()
  screen = desk.press("2")
  expect screen.contains("Clashes of Mill, as typed")
  expect screen.contains("Phase 2: Hill has 2 too, which confuses Dock")
  expect desk.press(escape).contains("2 Mill 0 0 1 1-2 Dock")
  entered = desk.press("4\r")
  expect entered.contains("│ Mill 0 0 4 1-2 Dock") and entered.contains("2: none 3: 1")
}

test "a change of phases can end a clash, and free a code" {
  var desk = Desk.new()
  screen = desk.press("{right}1")
  expect free_codes(screen) == ["*1 unused", "4 unused", "3 5.0 km Farm", "2 1.2 km Hill"]
  expect desk.press("\r").contains("2: none")
}

test "a neighbor that's added or dropped changes both rows" {
  var desk = Desk.new()
  expect desk.press("{right}{right}\r Farm\r").contains("Farm 0 5000 3 1-3 Mill")
  screen = desk.press("{backspace}Farm\r")
  expect screen.contains("Mill 0 0 1 1-2 Farm") and screen.contains("Dock 600 0 1 2-3 Hill")
}

test "refused text stays to be corrected" {
  var desk = Desk.new()
  expect desk.press("45\r").contains("Code 45 isn't in the pool, 1-4.")
  screen = desk.press("{backspace}\r")
  expect screen.contains("Mill 0 0 4") and not screen.contains("pool")
  expect desk.press("{to_names}\rs\r").contains("The crews know Mill by that name")
}

test "an edit stays with its cell, whatever is pressed meanwhile" {
  var desk = Desk.new()
  expect desk.press("4{down}\t{down}\t\r").contains("Mill 0 0 4")
}

test "f chooses among the free codes" {
  var desk = Desk.new()
  _ = desk.press("{down}f{down}")
  expect desk.highlighted().contains("3   5.0 km Farm")
  screen = desk.press("\r")
  expect screen.contains("Dock now has code 3.") and screen.contains("1: none 2: none 3: none")
  expect desk.session.focused_name() == "table"
}

// A and B never operate together, so what one takes doesn't change the other's list.
const apart = "{header}A,0,0,,1,\nB,0,0,2,2,C\nC,0,0,2,2,\n"

test "f opens at the best code, whatever was chosen before" {
  var desk = Desk.new(apart)
  _ = desk.press("f{down}{down}{each("\r", escape)}")
  expect desk.press("{down}{each("f", "\t\t")}\r").contains("B now has code 1.")
}

test "f opens at the best code for the same antenna too" {
  var desk = Desk.new(apart)
  expect desk.press("f{down}{down}\r").contains("A now has code 3.")
  expect desk.press("f\r").contains("A now has code 1.")
}

test "a choice doesn't carry over when another antenna is selected with the list open" {
  var desk = Desk.new(apart)
  expect desk.press("f{down}{down}{each("n", "x")}").contains("Clashes of B")
  expect desk.press("{each("", "f")}\r").contains("B now has code 1.")
}

test "Enter takes the code at each place in the list" {
  var desk = Desk.new()
  listed = free_codes(desk.press("/Farm\r"))
  expect listed == ["*3 unused", "4 unused", "2 5.1 km Hill", "1 5.0 km Mill"]
  place = each(0..4)
  _ = desk.press("f{down.repeat(place)}\r")
  expect desk.app.plan().antennas[4].code == [3, 4, 2, 1][place]
}

test "the last free code of a large pool can be seen and taken" {
  pool = List.filled_by(2000, at => Code(63_536 + at))
  var desk = Desk.new("{header}A,0,0,,1,B\nB,0,0,65535,1,\nC,0,900,65000,1,\n", pool: pool)
  screen = desk.press("f{end}")
  expect screen.contains("Free codes: 1999 of 2000")
  expect free_codes(screen).last()?.starts_with("65000 900 m C") == true
  expect desk.press("\r").contains("A 0 0 65000 1 B")
}

test "a code outside the pool is kept, and isn't offered" {
  var desk = Desk.new("{header}A,0,0,9,1,\n")
  screen = desk.press("{right}2\r")
  expect screen.contains("A 0 0 9 2 -")
  expect free_codes(screen) == ["1 unused", "2 unused", "3 unused", "4 unused"]
}

test "edits are undone and redone, at their rows" {
  var desk = Desk.new()
  _ = desk.press("4\r{down}3\r{down}\r\r")
  expect desk.press("u").contains("Dock 600 0 1") and desk.app.row == 1
  expect desk.press("u").contains("Mill 0 0 1") and desk.app.row == 0
  expect desk.press("u").contains("nothing to undo")
  expect desk.press("r").contains("Mill 0 0 4")
  expect desk.press("2\rr").contains("nothing to redo")
}

test "undo and redo go through the same plans, time after time" {
  var desk = Desk.new(), plans = List<Plan>()
  for keys in ["", "4\r", "{down}x", "aQuay\r", "f\r"] {
    _ = desk.press(keys)
    plans.push(desk.app.plan())
  }

  for (key, at) in [("u", 3), ("uuu", 0), ("rr", 2), ("u", 1), ("rrr", 4), ("uuuu", 0)] {
    _ = desk.press(key)
    expect desk.app.plan() == plans[at] and desk.app.is_saved() == (at == 0)
  }
}

test "a new antenna starts at the selected one's site, with no code or neighbors" {
  var desk = Desk.new()
  expect desk.press("{down}aHill\r").contains("There's already an antenna called Hill.")
  screen = desk.press("-2\r")
  expect screen.contains("Hill-2 600 0 - 2-3 -") and screen.contains("Clashes of Hill-2")
  expect desk.press("{to_names}{backspace}Quay\r").contains("Quay 600 0")
  expect desk.press("uu").contains("Clashes of Farm")
}

test "removing an antenna ends its clashes, and can be undone" {
  var desk = Desk.new()
  screen = desk.press("{down}x")
  expect screen.contains("Mill 0 0 1 1-2 -") and screen.contains("1: none 2: none 3: none")
  expect desk.press("u").contains("2-3 Dock 600 0 1 2-3 Mill Hill")
}

test "a plan can start from nothing, and go back to it" {
  var desk = Desk.new(header)
  expect desk.press("\r1fx").contains("There are no antennas yet")
  expect desk.press("aMill\r3\r").contains("Mill 0 0 3 1 -")
  expect desk.press("x").contains("There are no antennas yet")
}

// The rows at which n stops, the first few times.
fn Desk.clash_stops(edit self, times: Size) -> List<Size> {
  var rows = List<Size>()
  for _ in 0..times {
    _ = @press("n")
    rows.push(@app.row)
  }

  rows
}

test "n goes around the antennas that have a clash" {
  var desk = Desk.new()
  expect desk.clash_stops(5) == [1, 2, 3, 0, 1]
  expect desk.press("4\rn").contains("There's no clash in any phase.")
}

test "the table can be narrowed to one phase at a time" {
  var desk = Desk.new()
  first = desk.press("]n")
  expect first.contains("Antennas in phase 1") and first.contains("Phase 1 has no clash.")
  expect first.contains("(off) Dock") and first.contains("│ Mill")
  expect desk.press("]").contains("│2 Dock") and desk.clash_stops(3) == [1, 0, 1]
  expect desk.press("]]").contains("│2-3 Dock")
  expect desk.press("[").contains("Antennas in phase 3")
}

// The first column of a row, in a table whose antennas are called A, B, C and so on.
fn status(screen: Str, row: Size) -> Text {
  line = screen.lines()[3 + row].trim_prefix("│")
  line.cut(u8('A' + row)).0.trim()
}

test "the table marks each antenna's clashes, in all phases and then in each" (
  drawn: DrawnPlan,
  rollout: Rollout,
) {
  plan = build(drawn, rollout)
  var desk = Desk.new(sheet.write(plan), size: (120, 24))
  troubled = List.filled_by(plan.size(), row => {
    clashes.by_phase(plan, row)
      .filter(entry => not entry.clashes.is_empty())
      .map(entry => entry.phase)
  })

  whole = desk.press("")
  for row in 0..plan.size() { expect status(whole, row) == numbers.format(troubled[row]) }

  for phase in phases_of(rollout) {
    if not plan.antennas.any(antenna => antenna.phases.has(phase)) { continue }
    screen = desk.press("]")
    expect screen.contains("Antennas in phase {phase} ")
    for row, antenna in plan.antennas {
      expected = if not antenna.phases.has(phase) {
        "(off)"
      } else if troubled[row].has(phase) {
        "{phase}"
      } else {
        ""
      }

      expect status(screen, row) == expected
    }
  }
}

test "an antenna's last phase is in view like its first" {
  var desk = Desk.new("{header}A,0,0,1,1-5 99,B\nB,0,0,1,1 3 5 99,\n")
  expect status(desk.press(""), 0) == "1 3 5 99"
  expect status(desk.press("["), 0) == "99" and status(desk.press("["), 0) == "5"
  expect status(desk.press("["), 0) == "" and status(desk.press(""), 1) == "(off)"
}

test "a late phase can be seen, however many there are" {
  var desk = Desk.new("{header}A,0,0,1,1-99,B\nB,0,0,1,99,\n")
  expect desk.press("[").contains("98: none 99: 1")
}

test "the top line hides no phase while all fit, and never the chosen one" {
  (columns, chosen) = (each(100, 90, 89, 88, 70), each(0..=8))
  var desk = Desk.new("{header}A,0,0,1,1-8,\n", size: (columns, 24))
  top = desk.press("]".repeat(chosen)).lines()[0]
  counts = List.filled_by(8, at => "{at + 1}: none")
  expect (top == "Clashes by phase {counts.join(" ")}") == (columns >= 89)
  if chosen > 0 { expect top.contains(counts[chosen - 1]) }
}

test "/ finds an antenna by its name, or by a part of it" {
  var desk = Desk.new()
  expect desk.press("/AR\r").contains("Clashes of Park")
  expect desk.press("/ar\r").contains("Clashes of Farm")
  expect desk.press("/Dock\r").contains("Clashes of Dock")
  expect desk.press("/zoo\r").contains("No antenna's name contains zoo.")
}

test "a search prefers the name that's just what was typed, and takes SS for ß" {
  names = ["Hill", "Mill-10", "Mill-1", "Straße-1"]
  var desk = Desk.new(header + names.map(name => "{name},0,0,1,1,\n").join(""))
  for (typed, row) in [("Mill-1", 2), ("mill-1", 1), ("mill-1", 2), ("STRASSE", 3)] {
    _ = desk.press("/{typed}\r")
    expect desk.app.row == row
  }
}

test "a search takes Σ, σ and ς for one letter, and I, i, İ and ı too, but minds other accents" {
  names = ["ΑΘΗΝΑ", "ΘΕΣΣΑΛΟΝΙΚΗ-1", "ΚΟΣΜΟΣ-1", "İzmir-1", "Diyarbakır-1"]
  var desk = Desk.new(header + names.map(name => "{name},0,0,1,1,\n").join(""))
  (typed, row) = each(
    (each("ΘΕΣ", "ΘΕΣΣ", "θεσ"), 1),
    (each("ΚΟΣ", "κοσμοσ", "κοσμος"), 2),
    (each("izmir", "IZMIR", "İZMİR"), 3),
    ("DIYARBAKIR", 4),
  )
  expect desk.press("/{typed}\r").contains("Clashes of {names[row]}")
  expect desk.press("/αθήνα\r").contains("No antenna's name contains αθήνα.")
}

test "c lists the changes by phase, and warns of what's left to do" {
  var desk = Desk.new()
  untouched = desk.press("c")
  expect untouched.contains("same as the field's")
    and untouched.contains("Clashes remain in phases 2-3.")
  screen = desk.press("{escape}{down}4\raQuay\rc")
  expect screen.contains("Change list: 4 jobs") and screen.contains("Before phase 2")
  expect screen.contains("Dock: set code 1 → 4") and screen.contains("Quay: install E 600 N 0")
  expect screen.contains("1 antenna has no code.") and not screen.contains("Clashes remain")
}

test "c shows every job, under the phase before which it's due" {
  var desk = Desk.new()
  screen = desk.press("{down}x/Park\r4\r{right}3-5\rc")
  lines = [
    "Before phase 1",
    "Mill: drop neighbor Dock",
    "Hill: drop neighbor Dock",
    "Before phase 2",
    "Dock: remove E 600 N 0",
    "Before phase 3",
    "Park: set code 1 → 4",
    "Before phase 4",
    "Park: set phases 3 → 3 4 5",
  ]
  parts = screen.lines().flat_map(line => line.split_text("│").list()).map(part => part.trim())
  expect parts.filter(part => lines.any(line => line == part)) == lines
}

test "a plan that clashes is saved with a warning" {
  var desk = Desk.new()
  expect desk.press("2\rs").contains("changes.csv. Clashes remain in phases 2-3.")
  expect desk.app.is_saved()
}

test "? lists the keys, which don't reach the table meanwhile" {
  var desk = Desk.new()
  screen = desk.press("?x")
  expect screen.contains("undo, redo") and screen.contains("m take in what others have changed")
  expect screen.contains("g give each antenna without a code its best free one")
  expect desk.press(escape).contains("Mill 0 0 1")
}

const any_key: List<Text> = [down, up, left, right, "\r", "\r", "\t", backspace, escape]
  + "1 2 4 Hill f g n [ ] / a x u r c m ? s q".split(' ').map(key => copy key)

test "no keys lose the selection, spoil the counts or get past undo" (
  choices: List<u8>,
  is_field_changed: Bool,
) {
  var desk = Desk.new()
  if is_field_changed {
    desk.set_field("Dock,600,0,2,2-4,Quay\nHill,0,0,2,1-3,\nQuay,0,0,2,1-5,Hill\n")
  }

  for choice in choices.first_items(60) {
    _ = desk.press(any_key[Int(choice) % any_key.size])
    expect desk.app.has_selection() or desk.app.plan().size() == 0
    expect desk.app.counts() == clashes.count_by_phase(desk.app.plan())
  }

  for _ in choices { desk.app.undo() }
  expect desk.app.plan() == sheet.read(town, :refuse)
}

test "a screen of any size can be drawn" (columns: u8, rows: u8) {
  var desk = Desk.new(size: (Int(columns), Int(rows)))
  desk.set_field("Mill,5,0,7,1,\n")
  for keys in ["f", escape, "2", "\rc", escape, "m", "\r?"] { _ = desk.press(keys) }
}

test "q asks first only if there's something to lose" {
  var desk = Desk.new()
  expect desk.press("4\r").contains("Antennas (unsaved)")
  expect desk.press("q").contains("Save before quitting?") and not desk.session.has_quit()
  expect not desk.press("{escape}s").contains("unsaved")
  expect desk.press("u").contains("unsaved") and desk.press("3\r").contains("unsaved")
  _ = desk.press("sq")
  expect desk.session.has_quit()
}

test "a long list of clashes scrolls, and starts at its top for the next antenna" {
  others = List.filled_by(9, at => "N{at}")
  var desk = Desk.new(
    "{header}Hub,0,0,1,1,{others.join(" ")}\n{others.map(name => "{name},0,0,1,1,\n").join("")}"
  )
  expect not desk.press("").contains("confused by N7 and N8")
  expect desk.press("\t{end}").contains("confused by N7 and N8")
  expect desk.press("n").contains("neighbor Hub has 1 too")
}

test "the line of keys fits 80 columns" {
  var desk = Desk.new()
  last_line = desk.press(each("", "f", "\t")).trim().lines().last() else ""
  expect last_line.contains("n next clash") and last_line.ends_with("q quit")
}

test "just the codes that are missing or outside the pool are yellow" {
  var desk = Desk.new("{header}A,0,0,1,1,B\nB,0,0,9,1,C\nC,0,0,,1,\n")
  yellow = desk.frame().runs().flat_map(runs => runs).filter(run => run.style.color == :yellow)
  expect yellow.map(run => run.text.trim()) == ["9", "-"]
}

test "m says what each change is, conflicts first" {
  rows = "A,0,0,1,1,B\nB,0,0,2,1,\nC,0,0,3,1,\nD,0,0,4,1,\nE,0,0,,1,\n"
  var desk = Desk.new("{header}{rows}", size: (100, 30))
  _ = desk.press("2\r/C\rx1\raN\r")
  desk.set_field("A,5,6,4,1,N\nB,0,0,,1-2,\nC,0,0,9,2,\nN,0,0,7,1,\nZ,1,2,8,3,\n")
  lines = [
    "Conflicts, in which yours stays",
    "A: code 1 → 4; yours is 2",
    "D: removed, had position E 0 N 0, code 4, phases 1; yours has code 1",
    "N: code (new antenna) → 7; yours is none",
    "C: code 3 → 9, phases 1 → 2; you removed it",
    "To take in",
    "A: position E 0 N 0 → E 5 N 6",
    "B: code 2 → none",
    "B: phases 1 → 1 2",
    "E: removed, had position E 0 N 0, code none, phases 1",
    "Z: added with position E 1 N 2, code 8, phases 3",
    "A: link to B dropped",
    "A: link to N added",
  ]
  screen = desk.press("m")
  parts = screen.lines().flat_map(line => line.split_text("│").list()).map(part => part.trim())
  expect parts.filter(part => lines.any(line => line == part)) == lines
  expect screen.contains("11 changes by others")
  expect desk.press("\r")
    .contains("Took in 7 changes. Kept yours in 4 conflicts. 2 antennas have no code.")
}

test "m shows each new link of an antenna that I removed, even to a new or removed one" {
  var desk = Desk.new("{header}A,0,0,1,1,C\nB,0,0,2,1,\nC,0,0,3,1,\nD,0,0,4,1,\n", size: (100, 30))
  _ = desk.press("/C\rxx")
  desk.set_field("A,0,0,1,1,C\nB,0,0,2,1,C\nC,0,0,3,1,A B D\nD,0,0,4,1,\nN,0,0,5,1,C\n")
  screen = desk.press("m")
  expect screen.contains("C: link to B added, link to D added, link to N added; you removed it")
  expect screen.contains("D: link to C added; you removed it")
  expect desk.press("\r").contains("Took in 1 change. Kept yours in 2 conflicts.")
}

test "a long list of others' changes scrolls, and Esc changes nothing" {
  var desk = Desk.new(header)
  desk.set_field(List.filled_by(60, at => "N{at},0,0,1,1,\n").join(""))
  expect not desk.press("m").contains("N59") and desk.press(end).contains("N59: added")
  expect desk.press(escape).contains("There are no antennas yet") and desk.app.is_saved()
  expect desk.press("m\r").contains("Took in 60 changes.") and desk.app.prompt is none
}

test "the selected antenna stays selected when others' are taken in" {
  var desk = Desk.new("{header}A,0,0,1,1,\nB,0,0,2,1,\nC,0,0,3,1,\n")
  desk.set_field("B,0,0,2,1,\nC,0,0,3,1,\n")
  expect desk.press("{down}m\r").contains("Clashes of B")
  desk.set_field("")
  expect desk.press("{down}m\r").contains("There are no antennas yet")
}

test "undo and redo take the base along" {
  var desk = Desk.new("{header}A,0,0,1,1,\n")
  desk.set_field("A,0,0,3,1,\n")
  expect desk.press("2\rsm\r").contains("Antennas (unsaved)")
  expect desk.press("um").contains("A: code 1 → 3; yours is 2") and desk.app.is_saved()
  expect desk.press("{escape}rm").contains("field.csv has no changes by others.")

  // The crews set my code, and a save makes that the base. Redo comes back to that one.
  desk.set_field("A,0,0,2,1,\n")
  expect desk.press("sur4\rm").contains("field.csv has no changes by others.")
}

// `keys` leave the move's message on the screen, and `then` goes back to the table.
table Move     | keys: Text                      | then: Str {
  list_jobs    | "c"                             | escape
  list_others  | "m"                             | escape
  take_in      | "m"                             | "\r{escape}"
  save         | "s"                             | ""
  rename       | "aN\r{to_names}{backspace}M\r"  | "x"
  rename_known | "/A\r{to_names}{backspace}M\r"  | escape
  rename_badly | "aN\r{to_names}{backspace}M,\r" | "{escape}x"
  search       | "/A\r"                          | ""
}

test "each change of field.csv is told once, by the first move that can, with no wrong advice" (
  steps: List<(Few, Move)>,
) {
  var desk = Desk.new("{header}A,0,0,0,1,\n"), told: Few = 0
  for (code, move) in steps.first_items(12) {
    desk.set_field("A,0,0,{code},1,\n")
    screen = desk.press(move.keys)
    is_listing_others = desk.app.dialog is some(:changes_by_others(_))
    can_tell = is_listing_others or move is :list_jobs | :save | :rename
    expect screen.contains("field.csv has changed.") == (can_tell and code != told)
    expect screen.contains("Press s") == (move is :list_jobs | :rename and code != told)
    if can_tell { told = code }
    _ = desk.press(move.then)
  }
}

// With just code 1, P is left and N is coded.
const crowded = "{header}A,0,0,1,1,P\nP,100,0,,1,\nN,9000,0,,1,\n"

test "g works from each panel, and warns only if an antenna is left" {
  var desk = Desk.new(crowded, pool: each([1], [1, 2]))
  _ = desk.press("{each("", "f", "\t", "\t\t")}g")
  expect desk.app.notice
    == if desk.app.pool.value == [1] {
      :warning("Coded 1 antenna. No code is free for 1 antenna: P.")
    } else {
      :info("Coded 2 antennas.")
    }
}

test "g does nothing in a prompt or a box" {
  var desk = Desk.new(crowded)
  _ = desk.press("{each("/", "a", "\r", "?", "c")}g{escape}")
  expect desk.app.is_saved()
}

test "Enter takes the highlighted code after g has shortened the open list" {
  var desk = Desk.new("{header}A,0,0,1,1,B\nB,0,0,,1,\n")
  _ = desk.press("f{end}g")
  expect desk.highlighted().ends_with("4   unused")
  expect desk.press("\r").contains("A now has code 4.")
}

test "a g that gives no code leaves what there is to redo" {
  var desk = Desk.new("{header}A,0,0,1,1,P\nP,100,0,{each("", "1")},1,\n", pool: [1])
  expect desk.press("xugr").contains("(unsaved)") and desk.app.plan().size() == 1
}

test "undoing or redoing g selects the antenna from before it" {
  var desk = Desk.new(crowded, pool: [1])
  expect desk.press("/N\rg").contains("Clashes of P")
  expect desk.press("u").contains("Clashes of N")
  expect desk.press("/A\rr").contains("Clashes of N")
}
