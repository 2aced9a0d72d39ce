test "numbers and ranges can come in any order, and overlap" {
  expect parse("5, 1-3;2 \n", 1, 9) == [1, 2, 3, 5]
  expect parse("1-9", 1, 9)?.size == 9
  expect parse(" ", 1, 9)?.size == 0
}

test "anything else is refused" {
  text =
    each("0", "10", "3-1", "1-", "-1", "1 - 3", "1-2-3", "two", "1.5", "1-99999999999999999999")
  expect parse(text, 1, 9) is none
}

expect format([1, 2, 3, 5, 7, 8]) == "1-3 5 7-8"
expect format([]) == ""

test "what's written reads back the same" (drawn: List<u8>) {
  numbers = Set.of(drawn.map(number => Int(number))).keys().sorted()
  expect parse(format(numbers), 0, 255) == numbers
}
