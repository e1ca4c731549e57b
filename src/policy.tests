import ./model { Model }
import ./rules { last_day }
import ./world { Seed, World }

fn best_age(shape_tenths: Int, scale_days: Int) -> Int? {
  best_plan(:a, Curve { shape_tenths, scale_days }).swap_age
}

fn reserves(shape_tenths: Int, scale_days: Int) -> List<Int> {
  Batch.all.map(batch => best_plan(batch, Curve { shape_tenths, scale_days }).reserve)
}

// These were worked out separately, by adding up the cost and the chance of each possible life.
test "the best age for some known curves" {
  expect best_age(12, 94) is none
  expect best_age(16, 102) is none  // Its best age is past the end of any game.
  expect best_age(16, 51) == 55
  expect best_age(25, 110) == 94
  expect best_age(33, 51) == 33
  expect best_age(67, 76) == 56
  expect best_age(80, 45) == 33
  expect best_age(80, 110) == 86
}

// So were these, before they were rounded.
test "the reserves for some known curves" {
  expect reserves(12, 45) == [1, 2, 3]   // 1.31, 1.90 and 2.72
  expect reserves(12, 110) == [1, 1, 1]  // 0.71, 1.00 and 1.40
  expect reserves(16, 51) == [1, 2, 2]   // 1.08, 1.56 and 2.21
  expect reserves(31, 80) == [1, 1, 1]   // 0.51, 0.71 and 0.98
  expect reserves(80, 45) == [0, 0, 1]   // 0.30, 0.41 and 0.55
  expect reserves(71, 106) == [0, 0, 0]  // 0.25, 0.33 and 0.44
}

test "the most extreme curves get a small reserve" {
  curve = Curve { shape_tenths: each(12, 80), scale_days: each(45, 110) }
  expect best_plan(each(Batch.all), curve).reserve <= 3
  expect (-curve.cumulative_hazard(ages_counted)).exp() < 1e-12
}

// A reserve that's too large is a panic, which would end every player's game.
test "every curve gets a small reserve" {
  set_time_limit(120s)
  for shape_tenths in 12..=80 {
    for scale_days in 45..=110 {
      // The batch with the longest lead time needs the most.
      expect best_plan(:c, Curve { shape_tenths, scale_days }).reserve <= 3
    }
  }
}

// Adds up the cost and the days of each possible life, by its chance.
fn plain_cost_per_day(curve: Curve, swap_age: Int?) -> F64 {
  (shape, scale) = (F64(curve.shape_tenths) / 10.0, F64(curve.scale_days))
  var cost = 0.0, days = 0.0
  for life in 1..3000 {
    chance = (-(F64(life - 1) / scale).pow(shape)).exp() - (-(F64(life) / scale).pow(shape)).exp()
    used = min(life, swap_age else life)
    cost += chance * F64(if used == life { 20 + 150 } else { 20 + 10 + life - used })
    days += chance * F64(used)
  }

  cost / days
}

test "an age's extra cost is the nearest percent to a plain sum's" (curve: Curve, age: SwapAge?) {
  par_age = best_plan(:a, curve).swap_age
  exact = 100.0 * plain_cost_per_day(curve, age) / plain_cost_per_day(curve, par_age) - 100.0
  expect (F64(extra_cost(curve, age, par_age)) - exact.max_ignoring_nan(0.0)).abs() < 0.500001
  expect extra_cost(curve, par_age, par_age) == 0
}

test "an age that costs less than par's has no extra cost" {
  curve = Curve { shape_tenths: 80, scale_days: 45 }
  expect plain_cost_per_day(curve, 33) < 0.9 * plain_cost_per_day(curve, none)
  expect extra_cost(curve, 33, none) == 0
}

// The cost of 40 games, with each swap age at this percentage of the best one.
fn cost_with_ages_at(percent: Int) -> i128 {
  List.filled_by(40, seed => World.new(seed).unseal()).sum(truth => {
    var plans = best_plans(truth)
    for edit best in plans {
      if edit best is some(plan) and plan.swap_age is some(age) {
        plan.swap_age = SwapAge.of(age * percent / 100)  // No drive reaches a higher one.
      }
    }

    play(truth, plans, last_day).total_cost()
  })
}

test "in real games, the best ages beat swapping sooner, later or never" {
  set_time_limit(120s)
  best = cost_with_ages_at(100)
  for percent in [75, 125, 1000] { expect best < cost_with_ages_at(percent) }
}

test "a policy with no age wastes nothing" {
  plans: Plans = [Plan { swap_age: none, reserve: 2 }; 3]
  tally = play(World.new(each(0..5)).unseal(), plans, last_day)
  expect tally.early_swaps == 0 and tally.wasted_days == 0 and tally.failures > 0
}

test "the policy can play any seed to any day" (seed: Seed, final_day: Day) {
  set_time_limit(120s)
  truth = World.new(seed).unseal()
  tally = play(truth, best_plans(truth), final_day)
  expect tally.wasted_days >= tally.early_swaps and tally.failures >= tally.data_losses
}

// What the plans do in one day, as NOTES.md words it, in the plain model of the game.
fn follow(plans: [Plan], edit model: Model, world: World) {
  bays = List.filled_by(24, bay => bay)
  swap_ages = bays.map(bay => plans[bay % 3].swap_age else 1000)
  due = bays.filter(bay => not model.is_down[bay] and model.age(bay) >= swap_ages[bay])
  for bay in bays {
    if model.is_down[bay] { _ = model.swap(world, bay) }
  }

  for bay in due { _ = model.swap(world, bay) }

  for at, batch in Batch.all {
    lead = [3, 5, 8][at]
    planned = bays.count(bay => {
      bay % 3 == at and (model.is_down[bay] or model.age(bay) + lead >= swap_ages[bay])
    })

    while model.held(batch) < planned + plans[at].reserve {
      if model.order(batch, 1) is none { break }
    }
  }
}

fn play_on_model(seed: Seed, plans: Plans, final_day: Day) -> Tally {
  figures = plans.map(plan => plan else panic("the model needs a plan for every batch"))
  world = World.new(seed)
  var model = Model.new(world)
  for day in 1..=final_day {
    if day > 1 { model.next_day(world) }
    follow(figures, edit model, world)
  }

  model.close_day()
  model.tally
}

test "par for a whole game agrees with the model" {
  truth = World.new(each(0..20)).unseal()
  plans = best_plans(truth)
  expect play(truth, plans, last_day) == play_on_model(truth.seed, plans, last_day)
}

// Young ages and small reserves leave the policy short of spares, so it has to choose among bays.
test "plans that run short of spares agree with the model, to any day" {
  plans: Plans = [Plan { swap_age: each(4, 25, 70), reserve: each(0, 2) }; 3]
  final_day = each(1, 37, last_day)
  expect play(World.new(7).unseal(), plans, final_day) == play_on_model(7, plans, final_day)
}

fn par(seed: Seed) -> List<Int> {
  truth = World.new(seed).unseal()
  tally = play(truth, best_plans(truth), last_day)
  Charge.all.map(charge => tally.count(charge))
}

// Players compare their scores on a seed, so a change to the draws or the policy must be
// deliberate. The counts are drives bought, early swaps, days wasted, failures, days down and data
// losses.
test par {
  0                         => [52, 27, 922, 26, 22, 0]
  1                         => [61, 43, 803, 20, 5, 0]
  42                        => [41, 16, 332, 28, 23, 0]
  9_223_372_036_854_775_807 => [61, 22, 631, 38, 33, 1]
}
