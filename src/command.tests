test "numbers are accepted up to their limits" {
  expect parse("new 0") == :new(0)
  expect parse("new 9223372036854775807") == :new(Int.max_value())
  expect parse("  Wait\t120 ") == :play(:wait(120))
}

test "a number that's out of range, or an extra word, is refused" {
  line =
    each("new -1", "new 9223372036854775808", "new x", "wait 0", "wait 121", "wait 1.5", "end 1")
  expect parse(line) fails BadCommand { .. }
}
