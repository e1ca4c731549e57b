test "numbers are accepted up to their limits" {
  expect parse("new 0") == :new(0)
  expect parse("new 9223372036854775807") == :new(Int.max_value())
  expect parse("  Wait\t120 ") == :play(:wait(120))
}

test "a number that's out of range, or an extra word, is refused" {
  line =
    each("new -1", "new 9223372036854775808", "new x", "wait 0", "wait 121", "wait 1.5", "end 1")
  expect parse(line) fails BadCommand { .. }
}

test "orders and swaps name batches and bays" {
  expect parse("order b") == :play(:order(:b, 1))
  expect parse("ORDER C 99") == :play(:order(:c, 99))
  expect parse("swap 308 101 201 101") == :play(:swap([23, 0, 8]))
}

test "a bad batch, quantity or bay refuses the whole line" {
  line = each(
    "order",
    "order d",
    "order 2 a",
    "order a 0",
    "order a -1",
    "order a 100",
    "order a 1 b",
    "swap",
    "swap 100",
    "swap 109",
    "swap 401",
    "swap 101 x",
  )
  expect parse(line) fails BadCommand { .. }
}

test "a plan has an age or never, and a reserve, up to their limits" {
  expect parse("plan") == :play(:plans)
  expect parse("plan a 1 0") == :play(:set_plan(:a, Plan { swap_age: 1, reserve: 0 }))
  expect parse("plan B 149 8") == :play(:set_plan(:b, Plan { swap_age: 149, reserve: 8 }))
  expect parse("PLAN C NEVER 1") == :play(:set_plan(:c, Plan { swap_age: none, reserve: 1 }))
  expect parse("plan c Off") == :play(:set_plan(:c, none))
}

test "a plan with a word that's missing, extra or out of range is refused" {
  line = each(
    "plan a",
    "plan off",
    "plan d off",
    "plan a never",
    "plan a off 1",
    "plan a -1 1",
    "plan a 40.5 1",
    "plan a 40 -1",
    "plan a 40 never",
    "plan a 40 2 1",
  )
  expect parse(line) fails BadCommand { .. }
}
