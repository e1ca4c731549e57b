import ./player { Player, no_game, plans_of_55_2, player_counts, playing, row }

// Players keep seeds to replay them, so a change to any of these numbers would be noticed.
test "seed 42 always starts the same way, and a wait stops at the first news" {
  var player = Player.new()
  expect player.say("new 42").starts_with("""
    New game, with seed 42. Each row is a mirror.
    bay  drive  age  health  |  bay  drive  age  health
    101  A0-1    30  ok      |  102  B0-2    14  ok
    """)
  expect player.say("wait 30") == """
    Day 12.
    FAILED: bay 306 (A0-22) at age 12.
    Down: 306 (A0-22).
    Oldest: A in 101 at age 41, B in 105 at age 35, C in 308 at age 38.
    [day 12 of 120 | spares A:1 B:1 C:1]

    """
  expect player.say("wait").starts_with("Day 13.\nDown: 306 (A0-22).\n")
  expect player.say("wait 30").starts_with("Day 15.\nSpare A1-1 died on the shelf at age 14.\n")
  expect player.say("wait 30").starts_with("Day 19.\nWARNING: bay 205 (A0-13) at age 21.\n")
  expect player.say("status").contains("Warnings: 205 (A0-13) since day 19.\n")

  racks = player.say("racks")
  expect racks.contains("205  A0-13   21  WARNING day 19")
  expect racks.contains("306  A0-22   12  FAILED day 12\n")
  expect racks.contains("Spares: B1-1 at age 18, C1-1 at age 18.\n")
}

test "every failure and every loss is announced once" {
  var player = playing(each(0..5))
  replies = player.wait_until(last_day)
  ending = player.say("end")
  expect replies.count("FAILED: ") == row(ending, "failures")[1]
  expect replies.count("DATA LOST: ") == row(ending, "data losses")[1] > 0
}

test "the player gets to act on the last day, and one more wait ends the game" {
  var player = playing(42)
  expect player.wait_until(last_day).contains("Day 120. This is the last day")
  reply = player.say("wait")
  expect reply.starts_with("Game over on day 120") and reply.ends_with(no_game)
}

test "a move needs a game, and a game isn't lost to a stray new" {
  var player = Player.new()
  expect player.say("wait") == "Sorry: There's no game yet. Type new to start one.\n{no_game}"
  _ = player.say("new 42")
  _ = player.say("wait 3")
  expect player.say("new").starts_with("Sorry: You're in a game.") and player.day() == 4
  _ = player.say("end")
  expect player.say("new").starts_with("New game, with a secret seed.") and player.day() == 1
}

test "an order shows as on order, and is delivered on the day that it says" {
  var player = playing(42)
  expect player.say("order c 2")
    == "Ordered 2 of batch C, to arrive on day 9.\n[day 1 of 120 | spares A:1 B:1 C:1]\n"
  eve = player.say("wait 7")
  expect eve.ends_with("On order: 2 C on day 9.\n[day 8 of 120 | spares A:1 B:1 C:1]\n")
  morning = player.say("wait 7")
  expect morning.starts_with("Day 9.\nDelivered: 2 of batch C.\n") and morning.ends_with("C:3]\n")

  expect player.say("order c 97").starts_with("Sorry: You can have at most 99 spares")
  _ = player.wait_until(113)
  expect player.say("order c").starts_with("Sorry: Batch C takes 8 days")
}

test "each bay of a swap gets a spare or a refusal, and history has the ages" {
  var player = playing(42)
  _ = player.wait_until(12)
  expect player.say("swap 306 101 105") == """
    Bay 306: pulled failed A0-22, fitted A1-1 at age 11.
    Sorry: There's no spare of batch A for bay 101.
    Bay 105: pulled working B0-5, fitted B1-1 at age 11.
    [day 12 of 120 | spares A:0 B:0 C:1]

    """

  // This is the drive that dies on the shelf on day 15 if it isn't fitted.
  expect player.say("wait 30").starts_with("Day 15.\nFAILED: bay 306 (A1-1) at age 14.\n")
  expect player.say("history").starts_with("""
    Batch A, by age in days
      failed: 12 14
      swapped early: none
      still working: 17 17 19 26 27 28 44
    Batch B, by age in days
      failed: none
      swapped early: 35
      still working: 14 19 21 21 25 28 28 30
    """)
}

// On day 2 of seed 7, bay 308 is down, and its partner 307 works.
fn with_bay_308_down() -> Player {
  var player = playing(7)
  _ = player.say("wait")
  player
}

const keep_307 = "Sorry: Bay 307 has the only working drive of its mirror. Swap bay 308 first.\n"

test "a mirror's only working drive can't be pulled, and trying costs nothing" {
  var player = with_bay_308_down()
  expect player.say("swap 307") == keep_307 + "[day 2 of 120 | spares A:1 B:1 C:1]\n"

  var untouched = with_bay_308_down()
  for line in ["racks", "history"] { expect player.say(line) == untouched.say(line) }
  ending = player.say("end")
  expect ending == untouched.say("end")
  expect player_counts(ending) == [0, 0, 0, 1, 1, 0]
}

test "it can be pulled once the same command has replaced its partner" {
  var player = with_bay_308_down()
  expect player.say("swap 308 307") == """
    Bay 308: pulled failed C0-24, fitted C1-1 at age 1.
    Bay 307: pulled working B0-23, fitted B1-1 at age 1.
    [day 2 of 120 | spares A:1 B:0 C:0]

    """
  expect player_counts(player.say("end")) == [0, 1, 24, 1, 0, 0]
}

test "it's refused if its partner is named after it" {
  var player = with_bay_308_down()
  expect player.say("swap 307 308") == keep_307 + """
    Bay 308: pulled failed C0-24, fitted C1-1 at age 1.
    [day 2 of 120 | spares A:1 B:1 C:0]

    """
}

test "if it has no spare either, the only refusal is about the mirror" {
  var player = playing(7)
  _ = player.say("swap 102")
  _ = player.say("wait")
  expect player.say("swap 307") == keep_307 + "[day 2 of 120 | spares A:1 B:0 C:1]\n"
}

test "a failed drive can be swapped while its partner is down" {
  var player = playing(7)
  for _ in 0..25 { _ = player.say("wait") }
  expect player.day() == 26 and player.say("status").contains("307 (B0-23), 308 (C0-24)")
  expect player.say("swap 307")
    .starts_with("Bay 307: pulled failed B0-23, fitted B1-1 at age 25.\n")
}

test "help gives the rules, lead times and prices, and its examples work" {
  var player = playing(42)
  text = player.say("help")
  expect text.contains("A 3, B 5, C 8.") and text.contains("  data losses        500\n")
  expect text.contains("You can't swap a working drive while its partner is down.")
  expect text.contains("Only a game that reaches day 120 is scored.")

  expect text.contains("plan BATCH AGE KEEP") and text.contains("plan BATCH off")
  expect text.contains("AGE (1 to\n149, or never), and orders ahead, with KEEP spares (0 to 8)")
  expect text.contains("on the day after a plan fits a spare that has a\nwarning.")

  examples = text.lines().filter_map(line => line.cut_text("as in: ").1)
  expect examples.size == 3
  for example in examples { expect not player.say(example).contains("Sorry") }
}

const day_1 = "[day 1 of 120 | spares A:1 B:1 C:1]\n"

const unplanned = "Plan for A: none.\nPlan for B: none.\nPlan for C: none.\n"

test "plans need a game, and each game starts with none" {
  var player = Player.new()
  for line in ["plan", "plan A 40 2", "plan A off"] {
    expect player.say(line) == "Sorry: There's no game yet. Type new to start one.\n{no_game}"
  }

  _ = player.say("new 7")
  expect player.say("plan A 40 2") == "Plan for A: swap at age 40, keep 2.\n{day_1}"
  expect player.say("plan b never 1") == "Plan for B: no early swaps, keep 1.\n{day_1}"
  _ = player.say("new 7")  // This is refused, so the plans stay.
  expect player.say("plan") == """
    Plan for A: swap at age 40, keep 2.
    Plan for B: no early swaps, keep 1.
    Plan for C: none.
    {day_1}
    """

  _ = player.say("end")
  _ = player.say("new 7")
  expect player.say("plan") == unplanned + day_1
}

test "a bad plan is refused with advice, and changes nothing" {
  bad_age = "An age other than never has to be a whole number from 1 to 149."
  var player = playing(7)
  _ = player.say("plan A 30 1")
  before = player.say("plan")
  for (line, advice) in [
    ("plan A 0 1", bad_age),
    ("plan A 150 1", bad_age),
    ("plan A 40 9", "The number of spares to keep has to be a whole number from 0 to 8."),
    (
      "plan A 40",
      "Name a batch, and then off, or an age and the spares to keep, as in: plan A 40 2",
    ),
    ("plan D 40 1", "A batch is A, B or C, as in: plan A 40 2"),
  ] {
    expect player.say(line) == "Sorry: {advice}\n{day_1}"
    expect player.say("plan") == before
  }
}

test "a plan can be replaced or turned off, and setting one is free" {
  var player = playing(7)
  _ = player.say("plan C 1 8")
  _ = player.say("plan C 60 0")
  expect player.say("plan").ends_with("Plan for C: swap at age 60, keep 0.\n{day_1}")
  expect player.say("plan C off") == "Plan for C: none.\n{day_1}"
  expect player.say("plan") == unplanned + day_1
  expect player_counts(player.say("end")) == [0, 0, 0, 0, 0, 0]
}

test "a plan skips a swap that would be refused, and makes it once it can" {
  var player = playing(7)
  _ = player.say("plan B 28 0")
  expect player.say("wait 5").starts_with("Day 2.\nFAILED: bay 308 (C0-24) at age 26.\nDown: ")
  expect player.say("wait").starts_with("Plan: Ordered 1 of batch B, to arrive on day 7.\nDay 3.\n")
  _ = player.say("swap 308")
  expect player.say("wait").starts_with("""
    Plan: Bay 307: pulled working B0-23, fitted B1-1 at age 2.
    Plan: Ordered 1 of batch B, to arrive on day 8.
    Day 4.

    """)
}

test "the player's own order counts as a plan's stock" {
  var player = playing(7)
  player.type_lines(["order A 2", "plan A 27 2"])
  ending = player.say("end")
  expect not ending.contains("Plan:") and row(ending, "total")[0] == 40
}

test "a wait goes on past a planned batch's failure, and stops for a warning" {
  var player = playing(7)
  _ = player.say("plan C never 1")
  reply = player.say("wait 10")
  expect reply
    == """
      Day 2.
      FAILED: bay 308 (C0-24) at age 26.
      Plan: Bay 308: pulled failed C0-24, fitted C1-1 at age 1.
      Plan: Ordered 1 of batch C, to arrive on day 10.
      Day 8.
      WARNING: bay 304 (B0-20) at age 12.

      """
      + player.say("status")
  expect reply.ends_with("[day 8 of 120 | spares A:1 B:1 C:0]\n")
  expect player.say("wait 10")
    .starts_with("Day 10.\nDelivered: 1 of batch C.\nWARNING: bay 106 (C0-6) at age 24.\n")
}

test "one plan replaces a failed drive in time for another to swap its partner" {
  var player = playing(7)
  player.type_lines(["plan B 28 0", "plan C never 0"])
  reply = player.say("wait 2")
  expect reply
    == """
      Day 2.
      FAILED: bay 308 (C0-24) at age 26.
      Plan: Bay 308: pulled failed C0-24, fitted C1-1 at age 1.
      Plan: Bay 307: pulled working B0-23, fitted B1-1 at age 1.
      Plan: Ordered 1 of batch B, to arrive on day 7.
      Day 3.

      """
      + player.say("status")
  expect reply.ends_with("[day 3 of 120 | spares A:1 B:0 C:0]\n")
}

test "on the day that a wait stops, the player acts before the plans do" {
  var player = playing(7)
  _ = player.say("plan C never 0")
  expect player.say("wait").starts_with("Day 2.\nFAILED: bay 308 (C0-24) at age 26.\nDown: 308")
  expect player.say("swap 308").starts_with("Bay 308: pulled failed")
  expect player.say("wait").starts_with("Day 3.\n")
}

test "a wait stops on the day after a plan fits a spare with a warning, and just once" {
  var player = playing(195, plans_of_55_2)
  expect player.say("wait 120") == """
    Plan: Ordered 1 of batch A, to arrive on day 4.
    Plan: Ordered 1 of batch B, to arrive on day 6.
    Plan: Ordered 1 of batch C, to arrive on day 9.
    Day 2.
    FAILED: bay 304 (B0-20) at age 28.
    Plan: Bay 304: pulled failed B0-20, fitted B1-1 at age 1 with a warning.
    Plan: Ordered 1 of batch B, to arrive on day 7.
    Day 3.
    Warnings: 304 (B1-1) since day 2.
    Oldest: A in 303 at age 27, B in 102 at age 31, C in 106 at age 28.
    On order: 1 A on day 4, 1 B on day 6, 1 B on day 7, 1 C on day 9.
    [day 3 of 120 | spares A:1 B:0 C:1]

    """
  expect player.say("wait 120").starts_with("Day 4.\n") and player.day() == 9
}

test "a warning on a spare that the player fits stops nothing" {
  var player = playing(195)
  _ = player.say("wait 120")
  expect player.say("swap 304").contains("fitted B1-1 at age 1 with a warning.\n[day 2 ")
  expect player.say("wait 120").starts_with("Day 4.\nFAILED: bay 304 (B1-1) at age 3.\n")
}

test "the player can swap a warned spare that a plan fitted, before it fails" {
  var player = playing(72, plans_of_55_2)
  expect player.say("wait 120").contains("\nWarnings: 305 (C1-1) since day 22.\n")
  expect player.day() == 27
  expect player.say("swap 305")
    .starts_with("Bay 305: pulled working C1-1, fitted C26-1 at age 1.\n")
}

test "a warned spare that's fitted on the day that a wait leaves stops it, even once it has failed" {
  var player = playing(0, plans_of_55_2)
  while player.day() < 77 { _ = player.say("wait 120") }
  expect player.say("wait 120") == """
    Plan: Bay 205: pulled working A22-1, fitted A60-1 at age 17 with a warning.
    Plan: Ordered 1 of batch A, to arrive on day 80.
    Plan: Ordered 1 of batch B, to arrive on day 82.
    Day 78.
    FAILED: bay 205 (A60-1) at age 18.
    Down: 205 (A60-1).
    Warnings: 102 (B27-1) since day 77, 206 (B35-1) since day 43.
    Oldest: A in 303 at age 44, B in 102 at age 51, C in 204 at age 54.
    On order: 1 C on day 79, 1 A on day 80, 1 B on day 82.
    [day 78 of 120 | spares A:1 B:2 C:2]

    """
}

test "a bad command is refused with advice, and costs nothing" {
  var player = playing(7)
  for (line, advice) in [
    ("new x", "A seed has to be a whole number from 0 to 9223372036854775807."),
    ("wait 121", "The number of days has to be a whole number from 1 to 120."),
    ("order", "Name a batch and a number, as in: order A 2"),
    ("order D", "A batch is A, B or C, as in: order A 2"),
    ("order A 100", "The number of drives has to be a whole number from 1 to 99."),
    ("swap", "Name the bays, as in: swap 101 203"),
    ("swap 101 109", "A bay is a number in the racks table, such as 101 or 308."),
    ("plan D off", "A batch is A, B or C, as in: plan A off"),
  ] {
    expect player.say(line) == "Sorry: {advice}\n{day_1}"
  }

  expect row(player.say("end"), "total")[0] == 0
}

// On seed 32, spare A1-1 gets its warning on day 2.
test "a wait goes on past a warning on the shelf, which shows in the racks" {
  var player = playing(32)
  expect player.say("wait 120").starts_with("Day 5.\nWARNING: bay 206 (B0-14) at age 27.\n")
  expect player.say("racks")
    .contains("\nSpares: A1-1 at age 4 with a warning, B1-1 at age 4, C1-1 at age 4.\n")
}

test "a plan swaps a bay only once a day, even if the spare that it fits is already due" {
  var player = playing(42)
  player.type_lines(["order A 16", "wait 30", "wait", "plan A 1 0"])
  expect player.say("wait") == """
    Plan: Bay 101: pulled working A0-1, fitted A1-1 at age 4.
    Plan: Bay 104: pulled working A0-4, fitted A4-1 at age 1.
    Plan: Bay 107: pulled working A0-7, fitted A4-2 at age 1.
    Plan: Bay 202: pulled working A0-10, fitted A4-3 at age 1.
    Plan: Bay 205: pulled working A0-13, fitted A4-4 at age 1.
    Plan: Bay 208: pulled working A0-16, fitted A4-5 at age 1.
    Plan: Bay 303: pulled working A0-19, fitted A4-6 at age 1.
    Plan: Bay 306: pulled working A0-22, fitted A4-7 at age 1.
    Day 6.
    Oldest: A in 101 at age 5, B in 105 at age 29, C in 308 at age 32.
    [day 6 of 120 | spares A:9 B:1 C:1]

    """
}
