// Sets of whole numbers as planners write them, such as "1-3 5". Phases and the pool use these.

// Spaces, commas and semicolons all separate the items of a list.
pub const separators = ascii_set(" \t\r\n,;")

pub fn items(text: Str) -> List<Str> {
  text.split_in(separators).filter(item => not item.is_empty())
}

// Each number is greater than the one before it.
pub fn is_rising(numbers: [Int]) -> Bool {
  claim result == numbers.strictly_sorted((a, b) => a < b)

  every at in 1..numbers.size { numbers[at - 1] < numbers[at] }
}

// Returns the numbers in rising order, each once. Returns none if an item isn't a number or a
// rising range, or lies outside `low..=high`.
pub fn parse(text: Str, low: u16, high: u16) -> List<Int>? {
  claim if result is some(list) {
    is_rising(list) and every number in list { low <= number <= high }
  }

  var numbers = Set<Int>()
  for item in items(text) {
    invariant every known in numbers { low <= known <= high }

    (start, end) = item.cut('-')
    first = try start.parse_digits(10)
    last = try (end else start).parse_digits(10)
    if not (low <= first <= last <= high) { return none }
    for number in first..=last { numbers.add(number) }
  }

  numbers.keys().sorted()
}

// Writes rising numbers, with a range for each run of them.
pub fn format(numbers: [Int]) -> Text {
  var runs = List<(Int, Int)>()
  for number in numbers {
    if edit runs.last() is some(run) and run.1 + 1 == number {
      run.1 = number
    } else {
      runs.push((number, number))
    }
  }

  runs.map(((first, last)) => if first == last { "{first}" } else { "{first}-{last}" }).join(" ")
}
