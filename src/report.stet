// What a player is shown when the game is over.
import unicode
import ./game { Ending }
import ./plan { Plan, Plans }
import ./policy
import ./rules { Batch, Charge, Day, last_day }
import ./score { Score }
import ./tally { Tally }
import ./world { Seed, Truth }

const key = """
  Here "keep" is the policy's reserve, "your age" is the last that you planned, and
  "extra" is how much more yours costs per day in the long run than "swap at" does.
  """

// A report in brief. `total` is the player's.
pub data Outcome { seed: Seed, day: Day, total: i128, score: Score? }

pub data Report { text: Text, outcome: Outcome }

// `last_plans` has the last plan that the player set for each batch, even if it was turned off.
pub fn render(ending: Ending, was_seed_chosen: Bool, last_plans: Plans) -> Report {
  claim result.outcome.seed == ending.truth.seed and result.outcome.day == ending.day
  claim result.outcome.total == ending.tally.total_cost()
  claim (result.outcome.score is not none) == (ending.day == last_day)

  par_plans = policy.best_plans(ending.truth)
  par = policy.play(ending.truth, par_plans, ending.day)
  origin = if was_seed_chosen { "which you chose" } else { "which was secret" }

  // Over fewer days, the policy has paid for spares that it never gets to use.
  outcome = Outcome {
    seed: ending.truth.seed,
    day: ending.day,
    total: ending.tally.total_cost(),
    score: if ending.day == last_day { Score.of(ending.tally, par) } else { none },
  }

  verdict = if outcome.score is some(earned) {
    "Score: {earned}. Par is the policy's total, and lower is better."
  } else {
    "No score: only a game that reaches day {last_day} is scored."
  }

  text = """
    Game over on day {ending.day} of {last_day}. The seed was {ending.truth.seed}, {origin}.

    The true Weibull curves, and the best fixed age to swap each batch, in days:
    {curves(ending.truth, par_plans, last_plans)}{key}

    Your costs, and those of a policy that swapped at those ages over the same days:
    {costs(ending.tally, par)}
    {verdict}
    Type new {ending.truth.seed} to play this fleet again.

    """

  Report { text, outcome }
}

fn curves(truth: Truth, par_plans: Plans, last_plans: Plans) -> Text {
  proved require every batch: Batch { par_plans[Int(batch)] is not none }

  var rows: List<List<Text>> = [["batch", "shape", "scale", "swap at", "keep", "your age", "extra"]]
  for batch in Batch.all {
    curve = truth.curves[Int(batch)]
    par = par_plans[Int(batch)] else panic("the policy plans every batch")
    yours = last_plans[Int(batch)]
    rows.push([
      batch.letter,
      curve.shape().to_fixed(1),
      "{curve.scale_days}",
      swap_age(par),
      "{par.reserve}",
      yours.map(plan => swap_age(plan)) else "-",
      yours.map(plan => "{policy.extra_cost(curve, plan.swap_age, par.swap_age)}%") else "-",
    ])
  }

  unicode.format_table(rows, [:left, :right, :right, :right, :right, :right, :right])
}

fn swap_age(plan: Plan) -> Text {
  if plan.swap_age is some(days) { "{days}" } else { "never" }
}

fn costs(player: Tally, par: Tally) -> Text {
  var rows: List<List<Text>> = [["", "price", "you", "cost", "policy", "cost"]]
  for charge in Charge.all {
    rows.push([
      charge.title,
      "{charge.price}",
      "{player.count(charge)}",
      "{player.cost(charge)}",
      "{par.count(charge)}",
      "{par.cost(charge)}",
    ])
  }

  rows.push(["total", "", "", "{player.total_cost()}", "", "{par.total_cost()}"])
  unicode.format_table(rows, [:left, :right, :right, :right, :right, :right])
}
