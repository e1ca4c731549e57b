import ./player { Player, no_game, player_counts, playing, row }

const day_1 = "[day 1 of 120 | spares A:1 B:1 C:1]\n"
const unplanned = "Plan for A: none.\nPlan for B: none.\nPlan for C: none.\n"
const keep_307 = "Sorry: Bay 307 has the only working drive of its mirror. Swap bay 308 first.\n"

// On day 2 of seed 7, bay 308 is down, and its partner 307 works.
fn with_bay_308_down() -> Player {
  var player = playing(7)
  _ = player.say("wait")
  player
}

// Commands

test "a move needs a game, and a game isn't lost to a stray new" {
  var player = Player.new()
  expect player.say("wait") == "Sorry: There's no game yet. Type new to start one.\n{no_game}"
  _ = player.say("new 42")
  _ = player.say("wait 3")
  expect player.say("new").starts_with("Sorry: You're in a game.") and player.day() == 4
  _ = player.say("end")
  expect player.say("new").starts_with("New game, with a secret seed.") and player.day() == 1
}

test "a bad command is refused with advice, and costs nothing" {
  var player = playing(7)
  for (line, advice) in [
    ("new x", "A seed has to be a whole number from 0 to 9223372036854775807."),
    ("wait 121", "The number of days has to be a whole number from 1 to 120."),
    ("order", "Name a batch and a number, as in: order A 2"),
    ("order D", "A batch is A, B or C, as in: order A 2"),
    ("order A 100", "The number of drives has to be a whole number from 1 to 99."),
    ("swap", "Name the bays, as in: swap 101 203"),
    ("swap 101 109", "A bay is a number in the racks table, such as 101 or 308."),
    ("plan D off", "A batch is A, B or C, as in: plan A off"),
  ] {
    expect player.say(line) == "Sorry: {advice}\n{day_1}"
  }

  expect row(player.say("end"), "total")[0] == 0
}

test "help gives the rules, lead times and prices, and its examples work" {
  var player = playing(42)
  text = player.say("help")
  expect text.contains("A 3, B 5, C 8.") and text.contains("  data losses        500\n")
  expect text.contains("You can't swap a working drive while its partner is down.")
  expect text.contains("Only a game that reaches day 120 is scored.")

  expect text.contains("plan BATCH AGE KEEP") and text.contains("plan BATCH off")
  expect text.contains("AGE (1 to\n149, or never), and orders ahead, with KEEP spares (0 to 8)")
  expect text.contains("on the day after a plan fits a spare that has a\nwarning.")

  examples = text.lines().filter_map(line => line.cut_text("as in: ").1)
  expect examples.size == 3
  for example in examples { expect not player.say(example).contains("Sorry") }
}

// Orders and swaps

test "an order shows as on order, and is delivered on the day that it says" {
  var player = playing(42)
  expect player.say("order c 2")
    == "Ordered 2 of batch C, to arrive on day 9.\n[day 1 of 120 | spares A:1 B:1 C:1]\n"
  eve = player.say("wait 7")
  expect eve.ends_with("On order: 2 C on day 9.\n[day 8 of 120 | spares A:1 B:1 C:1]\n")
  morning = player.say("wait 7")
  expect morning.starts_with("Day 9.\nDelivered: 2 of batch C.\n") and morning.ends_with("C:3]\n")

  expect player.say("order c 97").starts_with("Sorry: You can have at most 99 spares")
  _ = player.wait_until(113)
  expect player.say("order c").starts_with("Sorry: Batch C takes 8 days")
}

test "each bay of a swap gets a spare or a refusal, and history has the ages" {
  var player = playing(42)
  _ = player.wait_until(12)
  expect player.say("swap 306 101 105") == """
    Bay 306: pulled failed A0-22, fitted A1-1 at age 11.
    Sorry: There's no spare of batch A for bay 101.
    Bay 105: pulled working B0-5, fitted B1-1 at age 11.
    [day 12 of 120 | spares A:0 B:0 C:1]

    """

  // This is the drive that dies on the shelf on day 15 if it isn't fitted.
  expect player.say("wait 30").starts_with("Day 15.\nFAILED: bay 306 (A1-1) at age 14.\n")
  expect player.say("history").starts_with("""
    Batch A, by age in days
      failed: 12 14
      swapped early: none
      still working: 17 17 19 26 27 28 44
    Batch B, by age in days
      failed: none
      swapped early: 35
      still working: 14 19 21 21 25 28 28 30
    """)
}

test "a mirror's only working drive can't be pulled, and trying costs nothing" {
  var player = with_bay_308_down()
  expect player.say("swap 307") == keep_307 + "[day 2 of 120 | spares A:1 B:1 C:1]\n"

  var untouched = with_bay_308_down()
  for line in ["racks", "history"] { expect player.say(line) == untouched.say(line) }
  ending = player.say("end")
  expect ending == untouched.say("end")
  expect player_counts(ending) == [0, 0, 0, 1, 1, 0]
}

test "a mirror's only working drive can be pulled once the same command has replaced its partner" {
  var player = with_bay_308_down()
  expect player.say("swap 308 307") == """
    Bay 308: pulled failed C0-24, fitted C1-1 at age 1.
    Bay 307: pulled working B0-23, fitted B1-1 at age 1.
    [day 2 of 120 | spares A:1 B:0 C:0]

    """
  expect player_counts(player.say("end")) == [0, 1, 24, 1, 0, 0]
}

test "a swap of a mirror's only working drive is refused if its partner is named after it" {
  var player = with_bay_308_down()
  expect player.say("swap 307 308") == keep_307 + """
    Bay 308: pulled failed C0-24, fitted C1-1 at age 1.
    [day 2 of 120 | spares A:1 B:1 C:0]

    """
}

test "a mirror's only working drive with no spare gets just the refusal about the mirror" {
  var player = playing(7)
  _ = player.say("swap 102")
  _ = player.say("wait")
  expect player.say("swap 307") == keep_307 + "[day 2 of 120 | spares A:1 B:0 C:1]\n"
}

test "a failed drive can be swapped while its partner is down" {
  var player = playing(7)
  for _ in 0..25 { _ = player.say("wait") }
  expect player.day() == 26 and player.say("status").contains("307 (B0-23), 308 (C0-24)")
  expect player.say("swap 307")
    .starts_with("Bay 307: pulled failed B0-23, fitted B1-1 at age 25.\n")
}

// Setting plans

test "plans need a game, and each game starts with none" {
  var player = Player.new()
  for line in ["plan", "plan A 40 2", "plan A off"] {
    expect player.say(line) == "Sorry: There's no game yet. Type new to start one.\n{no_game}"
  }

  _ = player.say("new 7")
  expect player.say("plan A 40 2") == "Plan for A: swap at age 40, keep 2.\n{day_1}"
  expect player.say("plan b never 1") == "Plan for B: no early swaps, keep 1.\n{day_1}"
  _ = player.say("new 7")  // This is refused, so the plans stay.
  expect player.say("plan") == """
    Plan for A: swap at age 40, keep 2.
    Plan for B: no early swaps, keep 1.
    Plan for C: none.
    {day_1}
    """

  _ = player.say("end")
  _ = player.say("new 7")
  expect player.say("plan") == unplanned + day_1
}

test "a bad plan is refused with advice, and changes nothing" {
  bad_age = "An age other than never has to be a whole number from 1 to 149."
  var player = playing(7)
  _ = player.say("plan A 30 1")
  before = player.say("plan")
  for (line, advice) in [
    ("plan A 0 1", bad_age),
    ("plan A 150 1", bad_age),
    ("plan A 40 9", "The number of spares to keep has to be a whole number from 0 to 8."),
    (
      "plan A 40",
      "Name a batch, and then off, or an age and the spares to keep, as in: plan A 40 2",
    ),
    ("plan D 40 1", "A batch is A, B or C, as in: plan A 40 2"),
  ] {
    expect player.say(line) == "Sorry: {advice}\n{day_1}"
    expect player.say("plan") == before
  }
}

test "a plan can be replaced or turned off, and setting one is free" {
  var player = playing(7)
  _ = player.say("plan C 1 8")
  _ = player.say("plan C 60 0")
  expect player.say("plan").ends_with("Plan for C: swap at age 60, keep 0.\n{day_1}")
  expect player.say("plan C off") == "Plan for C: none.\n{day_1}"
  expect player.say("plan") == unplanned + day_1
  expect player_counts(player.say("end")) == [0, 0, 0, 0, 0, 0]
}
