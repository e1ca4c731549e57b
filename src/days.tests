// Plays by typing lines into a session, since that's how the days are run.
import ./player { Player, no_game, plans_of_55_2, playing, row }

// Waits with no plans

// Players keep seeds to replay them, so a change to any of these numbers would be noticed.
test "seed 42 always starts the same way, and a wait stops at the first news" {
  var player = Player.new()
  expect player.say("new 42").starts_with("""
    New game, with seed 42. Each row is a mirror.
    bay  drive  age  health  |  bay  drive  age  health
    101  A0-1    30  ok      |  102  B0-2    14  ok
    """)
  expect player.say("wait 30") == """
    Day 12.
    FAILED: bay 306 (A0-22) at age 12.
    Down: 306 (A0-22).
    Oldest: A in 101 at age 41, B in 105 at age 35, C in 308 at age 38.
    [day 12 of 120 | spares A:1 B:1 C:1]

    """
  expect player.say("wait").starts_with("Day 13.\nDown: 306 (A0-22).\n")
  expect player.say("wait 30").starts_with("Day 15.\nSpare A1-1 died on the shelf at age 14.\n")
  expect player.say("wait 30").starts_with("Day 19.\nWARNING: bay 205 (A0-13) at age 21.\n")
  expect player.say("status").contains("Warnings: 205 (A0-13) since day 19.\n")

  racks = player.say("racks")
  expect racks.contains("205  A0-13   21  WARNING day 19")
  expect racks.contains("306  A0-22   12  FAILED day 12\n")
  expect racks.contains("Spares: B1-1 at age 18, C1-1 at age 18.\n")
}

test "every failure and every loss is announced once" {
  var player = playing(each(0..5))
  replies = player.wait_until(last_day)
  ending = player.say("end")
  expect replies.count("FAILED: ") == row(ending, "failures")[1]
  expect replies.count("DATA LOST: ") == row(ending, "data losses")[1] > 0
}

test "the player gets to act on the last day, and one more wait ends the game" {
  var player = playing(42)
  expect player.wait_until(last_day).contains("Day 120. This is the last day")
  reply = player.say("wait")
  expect reply.starts_with("Game over on day 120") and reply.ends_with(no_game)
}

// On seed 32, spare A1-1 gets its warning on day 2.
test "a wait goes on past a warning on the shelf, which shows in the racks" {
  var player = playing(32)
  expect player.say("wait 120").starts_with("Day 5.\nWARNING: bay 206 (B0-14) at age 27.\n")
  expect player.say("racks")
    .contains("\nSpares: A1-1 at age 4 with a warning, B1-1 at age 4, C1-1 at age 4.\n")
}

test "a warning on a spare that the player fits stops nothing" {
  var player = playing(195)
  _ = player.say("wait 120")
  expect player.say("swap 304").contains("fitted B1-1 at age 1 with a warning.\n[day 2 ")
  expect player.say("wait 120").starts_with("Day 4.\nFAILED: bay 304 (B1-1) at age 3.\n")
}

// What plans do as a day closes

test "a plan skips a swap that would be refused, and makes it once it can" {
  var player = playing(7)
  _ = player.say("plan B 28 0")
  expect player.say("wait 5").starts_with("Day 2.\nFAILED: bay 308 (C0-24) at age 26.\nDown: ")
  expect player.say("wait").starts_with("Plan: Ordered 1 of batch B, to arrive on day 7.\nDay 3.\n")
  _ = player.say("swap 308")
  expect player.say("wait").starts_with("""
    Plan: Bay 307: pulled working B0-23, fitted B1-1 at age 2.
    Plan: Ordered 1 of batch B, to arrive on day 8.
    Day 4.

    """)
}

test "one plan replaces a failed drive in time for another to swap its partner" {
  var player = playing(7)
  player.type_lines(["plan B 28 0", "plan C never 0"])
  reply = player.say("wait 2")
  expect reply
    == """
      Day 2.
      FAILED: bay 308 (C0-24) at age 26.
      Plan: Bay 308: pulled failed C0-24, fitted C1-1 at age 1.
      Plan: Bay 307: pulled working B0-23, fitted B1-1 at age 1.
      Plan: Ordered 1 of batch B, to arrive on day 7.
      Day 3.

      """
      + player.say("status")
  expect reply.ends_with("[day 3 of 120 | spares A:1 B:0 C:0]\n")
}

test "a plan swaps a bay only once a day, even if the spare that it fits is already due" {
  var player = playing(42)
  player.type_lines(["order A 16", "wait 30", "wait", "plan A 1 0"])
  expect player.say("wait") == """
    Plan: Bay 101: pulled working A0-1, fitted A1-1 at age 4.
    Plan: Bay 104: pulled working A0-4, fitted A4-1 at age 1.
    Plan: Bay 107: pulled working A0-7, fitted A4-2 at age 1.
    Plan: Bay 202: pulled working A0-10, fitted A4-3 at age 1.
    Plan: Bay 205: pulled working A0-13, fitted A4-4 at age 1.
    Plan: Bay 208: pulled working A0-16, fitted A4-5 at age 1.
    Plan: Bay 303: pulled working A0-19, fitted A4-6 at age 1.
    Plan: Bay 306: pulled working A0-22, fitted A4-7 at age 1.
    Day 6.
    Oldest: A in 101 at age 5, B in 105 at age 29, C in 308 at age 32.
    [day 6 of 120 | spares A:9 B:1 C:1]

    """
}

test "the player's own order counts as a plan's stock" {
  var player = playing(7)
  player.type_lines(["order A 2", "plan A 27 2"])
  ending = player.say("end")
  expect not ending.contains("Plan:") and row(ending, "total")[0] == 40
}

// Where a wait stops when there are plans

test "a wait goes on past a planned batch's failure, and stops for a warning" {
  var player = playing(7)
  _ = player.say("plan C never 1")
  reply = player.say("wait 10")
  expect reply
    == """
      Day 2.
      FAILED: bay 308 (C0-24) at age 26.
      Plan: Bay 308: pulled failed C0-24, fitted C1-1 at age 1.
      Plan: Ordered 1 of batch C, to arrive on day 10.
      Day 8.
      WARNING: bay 304 (B0-20) at age 12.

      """
      + player.say("status")
  expect reply.ends_with("[day 8 of 120 | spares A:1 B:1 C:0]\n")
  expect player.say("wait 10")
    .starts_with("Day 10.\nDelivered: 1 of batch C.\nWARNING: bay 106 (C0-6) at age 24.\n")
}

test "on the day that a wait stops, the player acts before the plans do" {
  var player = playing(7)
  _ = player.say("plan C never 0")
  expect player.say("wait").starts_with("Day 2.\nFAILED: bay 308 (C0-24) at age 26.\nDown: 308")
  expect player.say("swap 308").starts_with("Bay 308: pulled failed")
  expect player.say("wait").starts_with("Day 3.\n")
}

test "a wait stops on the day after a plan fits a spare with a warning, and just once" {
  var player = playing(195, plans_of_55_2)
  expect player.say("wait 120") == """
    Plan: Ordered 1 of batch A, to arrive on day 4.
    Plan: Ordered 1 of batch B, to arrive on day 6.
    Plan: Ordered 1 of batch C, to arrive on day 9.
    Day 2.
    FAILED: bay 304 (B0-20) at age 28.
    Plan: Bay 304: pulled failed B0-20, fitted B1-1 at age 1 with a warning.
    Plan: Ordered 1 of batch B, to arrive on day 7.
    Day 3.
    Warnings: 304 (B1-1) since day 2.
    Oldest: A in 303 at age 27, B in 102 at age 31, C in 106 at age 28.
    On order: 1 A on day 4, 1 B on day 6, 1 B on day 7, 1 C on day 9.
    [day 3 of 120 | spares A:1 B:0 C:1]

    """
  expect player.say("wait 120").starts_with("Day 4.\n") and player.day() == 9
}

test "the player can swap a warned spare that a plan fitted, before it fails" {
  var player = playing(72, plans_of_55_2)
  expect player.say("wait 120").contains("\nWarnings: 305 (C1-1) since day 22.\n")
  expect player.day() == 27
  expect player.say("swap 305")
    .starts_with("Bay 305: pulled working C1-1, fitted C26-1 at age 1.\n")
}

test "a warned spare that's fitted on the day that a wait leaves stops it, even once it has failed" {
  var player = playing(0, plans_of_55_2)
  while player.day() < 77 { _ = player.say("wait 120") }
  expect player.say("wait 120") == """
    Plan: Bay 205: pulled working A22-1, fitted A60-1 at age 17 with a warning.
    Plan: Ordered 1 of batch A, to arrive on day 80.
    Plan: Ordered 1 of batch B, to arrive on day 82.
    Day 78.
    FAILED: bay 205 (A60-1) at age 18.
    Down: 205 (A60-1).
    Warnings: 102 (B27-1) since day 77, 206 (B35-1) since day 43.
    Oldest: A in 303 at age 44, B in 102 at age 51, C in 204 at age 54.
    On order: 1 C on day 79, 1 A on day 80, 1 B on day 82.
    [day 78 of 120 | spares A:1 B:2 C:2]

    """
}
