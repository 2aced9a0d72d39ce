import unicode

// Whether a search of a table with just this name finds it.
fn finds(typed: Str, name: Str) -> Bool {
  var plan = Plan.new()
  plan.add(Antenna { name })
  app = App.new(Project { field: Field.new(""), plan, pool: [] })
  (app.search(typed) catch _ { none }) is not none
}

// Characters whose case depends on those around them, has another length or joins an accent.
const awkward = "aAΣσςIiİıßẞΐǰǅeÉ-\u{301}\u{307}\u{345}"

fn spelled(choices: [u8]) -> Text {
  chars = awkward.char_list()
  choices.first_items(3).map(choice => "{chars[Int(choice) % chars.size]}").join("")
}

test "a search finds every name that contains just what was typed" (
  before: List<u8>,
  typed: List<u8>,
  after: List<u8>,
) {
  expect finds(spelled(typed), "{spelled(before)}{spelled(typed)}{spelled(after)}")
}

test "capitals don't matter for any letter of any alphabet, wherever it stands" {
  before = each("", "a")
  after = each("", "a")
  for point in 0..=0x10ffff {
    char = Char.of(u32(point)) else continue
    letter = "{char}"
    forms = Set.of([copy letter, unicode.upper(letter), unicode.lower(letter)])
    if forms.size == 1 { continue }
    for typed in forms {
      for written in forms { expect finds("{before}{typed}{after}", "a{written}a") }
    }
  }
}

test "the accents of Latin, Greek and Cyrillic letters matter, apart from the dot of İ" {
  for point in 0xc0..0x500 {
    char = Char.of(u32(point)) else continue
    [bare, _, ..] = unicode.nfd("{char}").char_list() else continue
    if not unicode.is_letter(char) { continue }
    expect finds("-{bare}", "-{char}") == (char == 'İ')
    expect finds("-{char}", "-{bare}") == (char == 'İ')
  }
}
