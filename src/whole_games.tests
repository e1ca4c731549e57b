// Plays whole games, and compares every reply with what the narrator says, byte for byte.
import random
import ./command { Days }
import ./game { Ending, Quantity }
import ./help
import ./narrator { Narrator, label, letter }
import ./plan { Plan, SwapAge }
import ./player { Player, no_game, plan_command, player_counts, playing }
import ./report
import ./rules { Batch, Bay, last_day }
import ./world { Seed, World }

type Keep = Int where 0 <= it <= 8

type Step =
  | order(Batch, Quantity)
  | swap(Bay, Bay)
  | wait(Days)
  | plan(Batch, SwapAge?, Keep)
  | plan_off(Batch)
  | plans
  | status
  | racks
  | history
  | help
  | typo
  | new

// Plays one game, which ends at the last step if not before, and returns all its replies.
fn compare_with_narrator(seed: Seed, is_seed_chosen: Bool, steps: [Step]) -> Text {
  var player = Player.new(), narrator = Narrator.new(World.new(seed))
  if not is_seed_chosen { Random.below.answer_next(seed) }
  (opening, heading) = if is_seed_chosen {
    ("new {seed}", "seed {seed}")
  } else {
    ("new", "a secret seed")
  }

  var replies = player.say(opening)
  expect replies
    == "New game, with {heading}. Each row is a mirror.\n{narrator.racks()}{narrator.prompt()}"

  var closing = "end"
  for step in steps {
    (line, expected): (Text, Text) = match step {
      :order(batch, quantity) =>
        ("order {letter(batch)} {quantity}", narrator.order(batch, quantity))
      :swap(first, second) => (
        "swap {label(first)} {label(second)}",
        narrator.swap(first) + if second == first { "" } else { narrator.swap(second) },
      )
      :wait(days) if narrator.model.day < 120 => ("wait {days}", narrator.wait(days))
      :wait(_) => {
        closing = "wait"
        break
      }
      :plan(batch, age, keep) => (
        plan_command(batch, age, keep),
        narrator.set_plan(batch, Plan { swap_age: age, reserve: keep }),
      )
      :plan_off(batch) => ("plan {letter(batch)} off", narrator.set_plan(batch, none))
      :plans => ("plan", Batch.all.map(batch => narrator.plan(batch)).join(""))
      :status => ("status", narrator.status())
      :racks => ("racks", narrator.racks())
      :history => ("history", narrator.history())
      :help => ("help", help.instructions())
      :typo => ("wiat", "Sorry: That isn't a command. Type help to list them.\n")
      :new => ("new {seed}", "Sorry: You're in a game. Type end to finish it first.\n")
    }

    reply = player.say(line)
    expect reply == expected + narrator.prompt()
    replies.add(reply)
  }

  actions = narrator.close_day()
  var model = copy narrator.model
  model.close_day()
  ending = Ending { truth: World.new(seed).unseal(), day: model.day, tally: model.tally }
  last_reply = player.say(closing)
  expect last_reply
    == actions + report.render(ending, is_seed_chosen, narrator.last_plans).text + no_game
  replies + last_reply
}

// Plans come and go among the player's own moves, until the game is over.
fn steps_with_plans(seed: Seed) -> List<Step> {
  var rng = random.new(seed)
  List.filled_by(400, _ => {
    batch = Batch.all[rng.below(3)]
    match rng.below(16) {
      0 => :plan(batch, rng.between(1, 12), rng.below(9))
      1 | 2 => :plan(batch, rng.between(13, 149), rng.below(3))
      3 => :plan(batch, none, rng.below(9))
      4 => :plan_off(batch)
      5 => :plans
      6 => :order(batch, rng.between(1, 4))
      7 | 8 => :swap(rng.below(24), rng.below(24))
      else => :wait(rng.between(1, 12))
    }
  })
}

fn news_in(replies: Str) -> List<Str> {
  openings = ["Delivered: ", "Spare ", "FAILED: ", "WARNING: ", "DATA LOST: "]
  replies.lines().filter(line => openings.any(opening => line.starts_with(opening)))
}

test "any play is told just what the narrator says" (
  seed: Seed,
  is_chosen: Bool,
  steps: List<Step>,
) {
  set_time_limit(120s)

  // The largest seed can be chosen, but is never drawn.
  _ = compare_with_narrator(seed, is_chosen or seed == Int.max_value(), steps)
}

// Generated lists are short, so these look at every screen on every day of a whole game.
test "long games with every kind of news are told just what the narrator says" {
  set_time_limit(120s)
  var replies = ""
  for seed in 0..8 {
    var rng = random.new(seed), steps = List<Step>()
    for _ in 0..last_day {
      if rng.below(4) == 0 {
        steps.push(:order(Batch.all[rng.below(3)], rng.between(1, 1 + seed)))
      }

      if rng.below(3) == 0 { steps.push(:swap(rng.below(24), rng.below(24))) }
      steps.extend([:status, :racks, :history, :wait(1)])
    }

    replies.add(compare_with_narrator(seed, seed % 2 == 0, steps))
  }

  for phrase in [
    "died on the shelf",
    "with a warning,",
    "with a warning.\n[",
    "pulled failed",
    "the only working drive",
    "DATA LOST",
    "ends before then",
    "This is the last day",
  ] {
    expect replies.contains(phrase)
  }
}

test "long games with plans are told just what the narrator says" {
  set_time_limit(120s)
  replies = List.filled_by(20, seed => compare_with_narrator(seed, true, steps_with_plans(seed)))
  for phrase in ["pulled failed", "pulled working", "with a warning", "Ordered"] {
    expect replies.join("")
      .lines()
      .any(line => line.starts_with("Plan: ") and line.contains(phrase))
  }

  expect replies.all(game => game.contains("This is the last day"))
}

// The second player has no plans, and knows only what the first was told.
test "typing the swaps and orders that a game told of gives the same news and costs" {
  seed = each(0..10)
  told = compare_with_narrator(seed, true, steps_with_plans(seed))
  var player = playing(seed), replies = ""
  for line in told.lines() {
    action = line.trim_prefix("Plan: ")
    typed = match action.words().list() {
      ["Bay", bay, ..] => "swap {bay.trim_suffix(":")}"
      ["Ordered", count, _, _, batch, ..] => "order {batch.trim_suffix(",")} {count}"
      ["Day", day, ..] => {
        replies.add(player.wait_until(day.trim_suffix(".").to_int() else panic("it's a number")))
        continue
      }
      else => continue
    }

    expect player.say(typed).starts_with("{action}\n")
  }

  expect told.contains("\nPlan: ") and news_in(replies) == news_in(told)
  expect player_counts(player.say("end")) == player_counts(told)
}
