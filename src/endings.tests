// Plays games to their end, and reads their reports.
import ./command { Days }
import ./player { Player, plan_command, plans_of_55_2, player_counts, playing, policy_counts, row }
import ./policy
import ./rules { Batch, last_day }
import ./world { Seed, World }

const no_score = "No score: only a game that reaches day 120 is scored."

// The report on a game in which the player only waits.
fn idle_game(seed: Seed, final_day: Int, closing: Str) -> Text {
  var player = playing(seed)
  for _ in 1..final_day { _ = player.say("wait") }
  player.say(closing)
}

// Sets the plans on day 1, and returns the reply to each `wait 120` until the game is over.
fn waits_under(plans: [Str], seed: Seed) -> List<Text> {
  var player = playing(seed, plans), replies = List<Text>()
  while player.is_in_a_game() { replies.push(player.say("wait 120")) }
  replies
}

// The last two cells of each row in a report's table of curves.
fn grades(ending: Str) -> List<Text> {
  rows = ending.lines().filter(line => Batch.all.any(batch => line.starts_with("{batch.letter}  ")))
  rows.map(line => line.words().list().last_items(2).join(" "))
}

// Which games are scored

test "a game that's ended at once has the curves and both sets of costs, but no score" {
  ending = idle_game(1, 1, "end")
  expect ending.contains("The true Weibull curves") and row(ending, "total") == [0, 20]
  expect ending.lines().has(no_score) and not ending.contains("Score:")
}

test "a game that's ended a day early has no score" {
  ending = idle_game(1, 119, "end")
  expect ending.starts_with("Game over on day 119 of 120.")
  expect ending.lines().has(no_score) and not ending.contains("Score:")
}

test "a report has a score exactly when its game reached day 120" {
  set_time_limit(120s)
  day = each(1..=120)
  ending = idle_game(seed: day, final_day: day, closing: "end")
  lines = ending.lines()
  expect lines.count(line => line.starts_with("Score: ")) == Int(day == 120)
  expect lines.count(line => line == no_score) == Int(day < 120)
  expect lines.count(line => line.contains(" par")) == Int(day == 120)
}

// Par

test "a player who only waits on seed 42 is far over par" {
  ending = idle_game(42, 120, each("end", "wait"))
  expect row(ending, "total")[1] == 5742 and ending.contains("\nScore: 17168 over par.")
}

test "the policy can't escape a data loss by pulling a mirror's only working drive" {
  ending = idle_game(34, 120, each("end", "wait"))
  expect policy_counts(ending) == [54, 30, 675, 26, 12, 1]
  expect row(ending, "total")[1] == 6575 and ending.contains("\nScore: 18585 over par.")
}

test "the policy's figures are level with par, in a few waits" {
  replies = waits_under(["plan A never 1", "plan B 58 1", "plan C 81 0"], 42)
  for at, day in [19, 25, 28] { expect replies[at].contains("\n[day {day} of 120") }
  expect replies.size == 24 and replies[22].contains("\n[day 120 of 120")
  expect row(replies[23], "total") == [5742, 5742]
  expect replies[23].contains("\nScore: level with par.")
  expect grades(replies[23]) == ["never 0%", "58 0%", "81 0%"]

  on_seed_34 = waits_under(["plan A 75 0", "plan B 38 1", "plan C 85 2"], 34).join("")
  expect row(on_seed_34, "total") == [6575, 6575]
}

test "the policy's figures are level with par on any seed, however long each wait is" (
  seed: Seed,
  days: Days,
) {
  set_time_limit(120s)
  var player = playing(seed)
  for at, best in policy.best_plans(World.new(seed).unseal()) {
    plan = best else panic("the policy plans every batch")
    reply = player.say(plan_command(Batch.all[at], plan.swap_age, plan.reserve))
    expect reply.starts_with("Plan for ")
  }

  while player.day() < last_day { _ = player.say("wait {days}") }
  ending = player.say("wait")
  expect player_counts(ending) == policy_counts(ending)
  expect ending.contains("\nScore: level with par.")
}

test "one age for every batch is over par, and the plans still act on the last day" {
  replies = waits_under(plans_of_55_2, 42)
  expect replies.size == 16 and replies[14].contains("\n[day 120 of 120")
  ending = replies[15]
  expect ending.starts_with("Plan: Bay 205: pulled working A65-1, fitted A109-1 at age 11.\n")
  expect player_counts(ending) == [71, 42, 1611, 23, 1, 0]
  expect row(ending, "total")[0] == 6911 and ending.contains("\nScore: 1169 over par.")
  expect grades(ending) == ["55 15%", "55 0%", "55 59%"]
}

// On seed 72, a wait stops on day 27 because a plan has fitted a spare with a warning.
test "a stop for a warned spare doesn't change the total of a player who only waits" {
  ending = waits_under(plans_of_55_2, 72).join("")
  expect row(ending, "total")[0] == 5786 and ending.contains("\nScore: 833 over par.")
}

// What else a report tells

test "the plans act on the day that a game is ended, before its report" {
  var player = playing(7)
  player.type_lines(["plan A 26 2", "plan B 60 1", "plan B 30 1", "plan B off"])
  ending = player.say("end")
  expect ending.starts_with("""
    Plan: Bay 104: pulled working A0-4, fitted A1-1 at age 0.
    Plan: Ordered 4 of batch A, to arrive on day 4.
    Game over on day 1 of 120.
    """)
  expect row(ending, "total")[0] == 177 and ending.lines().has(no_score)
  expect ending.contains("""
    batch  shape  scale  swap at  keep  your age  extra
    A        2.9    108       86     0        26   184%
    B        7.6     60       44     0        30    50%
    C        1.6     80      107     2         -      -

    """)
}

test "end finishes the game that day, even if a plan then fits a spare with a warning" {
  var player = playing(195)
  player.type_lines(["wait 120", "plan B never 0"])
  ending = player.say("end")
  expect ending.starts_with("""
    Plan: Bay 304: pulled failed B0-20, fitted B1-1 at age 1 with a warning.
    Game over on day 2 of 120. The seed was 195, which you chose.

    """)
  expect row(ending, "total")[0] == 150
}

test "a report grades the ages that were accepted in its own game, and no others" {
  var player = playing(7)
  player.type_lines(["plan A 86 8", "plan A 26 9", "plan B off", "plan C never 0"])

  expect grades(player.say("end")) == ["86 0%", "- -", "never 2%"]
  player.type_lines(["plan A 40 2", "new 7"])
  expect grades(player.say("end")) == ["- -", "- -", "- -"]
}

test "a secret seed is revealed at the end, and replays the same game" {
  var first = Player.new()
  Random.below.answer_next(8_123_456_789_012)
  opening = first.say("new")
  days = first.wait_until(last_day)
  expect not (opening + days).contains("8123456789012")
  ending = first.say("end")
  expect ending.contains("The seed was 8123456789012, which was secret.")

  var second = playing(8_123_456_789_012)
  expect second.wait_until(last_day) == days
  expect second.say("end") == ending.replace("which was secret", "which you chose")
}

test "each report on one connection says whether its own seed was chosen or secret" {
  var player = Player.new()
  for is_chosen in [each(true, false), each(true, false), each(true, false)] {
    (opening, stray, origin) = if is_chosen {
      ("new 42", "new", ", which you chose.\n")
    } else {
      ("new", "new 42", ", which was secret.\n")
    }

    _ = player.say(opening)
    expect player.say(stray).starts_with("Sorry: You're in a game.")
    expect player.say("end").contains(origin)
  }
}
