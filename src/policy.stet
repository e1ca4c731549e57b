// The player's opponent: the best fixed-age policy for the true curves. It plays the same seed by
// the same rules, and knows the curves, but not any drive's fate. It ignores warnings.
import ./game { Game, Quantity }
import ./rules { Batch, Bay, Charge, Day, all_bays, batch_of, last_day }
import ./tally { Tally }
import ./world { Curve, Drive, Truth, max_starting_age }

// What the policy does with one batch. With no `swap_age`, it runs every drive until it fails.
// `reserve` is how many spares it keeps for failures, beyond those for its planned swaps.
pub data Plan { swap_age: Int?, reserve: Int } where 0 <= reserve <= 8

// No drive gets this old in a game.
const oldest_age = last_day + max_starting_age

// No curve leaves one drive in a million million alive at this age.
const ages_counted = 2000

// What happens in one bay, on average, if its drives are swapped at a fixed age.
data Rates { swap_age: Int?, cost_per_day: F64, failures_per_day: F64 }

// `surviving` is the share of drives that reach the swap, and the others are averages per drive.
fn Rates.of(swap_age: Int?, surviving: F64, days_used: F64, days_wasted: F64) -> Rates {
  cost = F64(Charge.purchase.price)
    + F64(Charge.early_swap.price) * surviving
    + F64(Charge.failure.price) * (1.0 - surviving)
    + F64(Charge.waste.price) * days_wasted

  Rates {
    swap_age,
    cost_per_day: cost / days_used,
    failures_per_day: (1.0 - surviving) / days_used,
  }
}

// Tries every age, and returns the one with the lowest cost per day in the long run.
fn best_rates(curve: Curve) -> Rates {
  survival = List.filled_by(ages_counted, age => (-curve.cumulative_hazard(age)).exp())
  mean_life = survival.sum()
  var best = Rates.of(none, surviving: 0.0, days_used: mean_life, days_wasted: 0.0)
  var days_used = 0.0
  for age in 1..ages_counted {
    days_used += survival[age - 1]
    rates = Rates.of(age, survival[age], days_used, mean_life - days_used)
    if rates.cost_per_day < best.cost_per_day { best = rates }
  }

  best
}

pub fn best_plan(batch: Batch, curve: Curve) -> Plan {
  best = best_rates(curve)
  bays = all_bays.count(bay => batch_of(bay) == batch)

  // The reserve covers the failures that are expected while an order is on its way, and one
  // standard deviation more.
  failures = best.failures_per_day * F64(bays) * F64(batch.lead_days)
  reserve = (failures + failures.sqrt()).round().to_int(0, 8) else panic("no curve needs more")

  // An age that no drive reaches in a game is the same as never.
  swap_age: Int? = if best.swap_age is some(age) and age < oldest_age { age } else { none }
  Plan { swap_age, reserve }
}

pub fn best_plans(truth: Truth) -> List<Plan> {
  claim result.size == Batch.all.size

  Batch.all.map(batch => best_plan(batch, truth.curves[Int(batch)]))
}

// Plays the seed by these plans, one for each batch, and ends at the close of `final_day`.
pub fn play(truth: Truth, plans: [Plan], final_day: Day) -> Tally {
  require plans.size == Batch.all.size

  var game = Game.new(truth.seed)
  loop {
    take_turn(plans, edit game)
    if game.day >= final_day { return game.finish().tally }
    game.next_day()
  }
}

fn take_turn(plans: [Plan], edit game: Game) {
  require plans.size == Batch.all.size

  // Bays that are down come first, so they get the spares, and their partners can then be swapped.
  down = all_bays.filter(bay => game.is_down(bay))
  due = all_bays.filter(bay => {
    not game.is_down(bay) and plans[Int(batch_of(bay))].is_due(game.bays[bay], game.day)
  })

  for bay in down + due {
    game.swap(bay) catch _ { continue }  // It's tried again tomorrow.
  }

  for batch in Batch.all { plans[Int(batch)].order_ahead(edit game, batch) }
}

// The reserve, and a spare for each bay that's down, or is due by the time that an order can come.
spec fn Plan.spares_needed(self, game: Game, batch: Batch) -> Int {
  arrival = game.day + batch.lead_days
  @reserve + bays_of(batch).count(bay => {
    game.is_down(bay) or (@swap_age is some(age) and game.bays[bay].arrives_on + age <= arrival)
  })
}

fn Plan.order_ahead(self, edit game: Game, batch: Batch) {
  // It buys all that it will need, and no more.
  claim if game.day + batch.lead_days <= last_day {
    game.stock_size(batch) == max((old game).stock_size(batch), @spares_needed(old game, batch))
  } else {
    identical(game, old game)
  }

  claim Game.order never failed

  bays = bays_of(batch)
  arrival = game.day + batch.lead_days
  needed = @reserve + bays.count(bay => game.is_down(bay) or @is_due(game.bays[bay], arrival))
  if arrival <= last_day and Quantity.of(needed - game.stock_size(batch)) is some(quantity) {
    _ = game.order(batch, quantity) catch _ { panic("a small order that's in time is accepted") }
  }
}

fn bays_of(batch: Batch) -> List<Bay> { all_bays.filter(bay => batch_of(bay) == batch) }

fn Plan.is_due(self, drive: Drive, day: Size) -> Bool {
  @swap_age is some(age) and day - drive.arrives_on >= age
}
