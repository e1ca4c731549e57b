import ./plan { no_plans }
import ./world { World }

fn ending(day: Int, tally: Tally) -> Ending { Ending { truth: World.new(42).unseal(), day, tally } }

const idle = Tally {
  drives_bought: 0,
  early_swaps: 0,
  wasted_days: 0,
  failures: 0,
  down_days: 0,
  data_losses: 0,
}

test "the report reveals the curves, and sets the player's costs beside the policy's" {
  tally = Tally {
    ..idle,
    drives_bought: 2,
    early_swaps: 2,
    wasted_days: 57,
    failures: 3,
    down_days: 8,
  }

  expect render(ending(21, tally), was_seed_chosen: true, last_plans: no_plans).text == """
    Game over on day 21 of 120. The seed was 42, which you chose.

    The true Weibull curves, and the best fixed age to swap each batch, in days:
    batch  shape  scale  swap at  keep  your age  extra
    A        1.2     59    never     1         -      -
    B        3.1     80       58     1         -      -
    C        7.1    106       81     0         -      -
    Here "keep" is the policy's reserve, "your age" is the last that you planned, and
    "extra" is how much more yours costs per day in the long run than "swap at" does.

    Your costs, and those of a policy that swapped at those ages over the same days:
                       price  you  cost  policy  cost
    drives bought         20    2    40       3    60
    early swaps           10    2    20       0     0
    drive-days wasted      1   57    57       0     0
    failures             150    3   450       3   450
    bay-days down         10    8    80       0     0
    data losses          500    0     0       0     0
    total                           647           510

    No score: only a game that reaches day 120 is scored.
    Type new 42 to play this fleet again.

    """
}

test "a whole game's report has its score below the totals" {
  tally = Tally { ..idle, failures: 39, wasted_days: 29 }
  expect render(ending(last_day, tally), was_seed_chosen: true, last_plans: no_plans).text
    .ends_with("""
      total                          5879          5742

      Score: 137 over par. Par is the policy's total, and lower is better.
      Type new 42 to play this fleet again.

      """)
}

test "a score can be under par, or level with it when nothing was spent" {
  expect render(ending(last_day, idle), was_seed_chosen: true, last_plans: no_plans).text
    .contains("Score: 5742 under par.")
  expect "{Score.of(idle, idle)}" == "level with par"
}

test "the policy's costs are for the same days as the player's, and matching them is par" {
  day = each(1, 60, last_day - 1, last_day)
  truth = World.new(42).unseal()
  tally = policy.play(truth, policy.best_plans(truth), day)
  text = render(ending(day, tally), was_seed_chosen: true, last_plans: no_plans).text
  expect text.contains(costs(tally, tally))
  expect text.contains("Score: level with par.") == (day == last_day)
}
