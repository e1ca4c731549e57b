import ./world { Seed, World }

fn best_age(shape_tenths: Int, scale_days: Int) -> Int? {
  best_plan(:a, Curve { shape_tenths, scale_days }).swap_age
}

// These were worked out separately, by adding up the cost and the chance of each possible life.
test "the best age for some known curves" {
  expect best_age(12, 94) is none
  expect best_age(16, 102) is none  // Its best age is past the end of any game.
  expect best_age(16, 51) == 55
  expect best_age(25, 110) == 94
  expect best_age(33, 51) == 33
  expect best_age(67, 76) == 56
  expect best_age(80, 45) == 33
  expect best_age(80, 110) == 86
}

test "the most extreme curves get a small reserve" {
  curve = Curve { shape_tenths: each(12, 80), scale_days: each(45, 110) }
  expect best_plan(each(Batch.all), curve).reserve <= 3
  expect (-curve.cumulative_hazard(ages_counted)).exp() < 1e-12
}

// The cost of 40 games, with each swap age at this percentage of the best one.
fn cost_with_ages_at(percent: Int) -> i128 {
  List.filled_by(40, seed => World.new(seed).unseal()).sum(truth => {
    plans = best_plans(truth)
      .map(plan => Plan { ..plan, swap_age: plan.swap_age.map(age => age * percent / 100) })
    play(truth, plans, last_day).total_cost()
  })
}

test "in real games, the best ages beat swapping sooner, later or never" {
  set_time_limit(120s)
  best = cost_with_ages_at(100)
  for percent in [75, 125, 1000] { expect best < cost_with_ages_at(percent) }
}

test "the policy swaps a drive on the day that it reaches the age" {
  plan = Plan { swap_age: 33, reserve: 4 }
  var game = Game.new(1)
  while game.day < last_day {
    plan.take_turn(edit game, :a)
    game.next_day()
  }

  expect game.early_swaps.size > 10
  for swap in game.early_swaps { expect swap.drive.age(swap.day) == 33 }
}

test "a policy with no age wastes nothing" {
  plans = List.filled(3, Plan { swap_age: none, reserve: 2 })
  tally = play(World.new(each(0..5)).unseal(), plans, last_day)
  expect tally.early_swaps == 0 and tally.wasted_days == 0 and tally.failures > 0
}

test "the policy can play any seed to any day" (seed: Seed, final_day: Day) {
  set_time_limit(120s)
  truth = World.new(seed).unseal()
  tally = play(truth, best_plans(truth), final_day)
  expect tally.wasted_days >= tally.early_swaps and tally.failures >= tally.data_losses
}
