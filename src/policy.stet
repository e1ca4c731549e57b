// The player's opponent: the best fixed-age policy for the true curves. It plays the same seed by
// the same rules, and knows the curves, but not any drive's fate. It ignores warnings.
import ./game { Game }
import ./plan { Plan, Plans, SwapAge, max_reserve, no_plans, carry_out }
import ./rules { Batch, Charge, Day, bays_of }
import ./tally { Tally }
import ./world { Curve, Truth }

// No curve leaves one drive in a million million alive at this age.
const ages_counted = 2000

// What happens in one bay, on average, if its drives are swapped at a fixed age.
data Rates { swap_age: Int?, cost_per_day: F64, failures_per_day: F64 }

// `surviving` is the share of drives that reach the swap, and the others are averages per drive.
fn Rates.of(swap_age: Int?, surviving: F64, days_used: F64, days_wasted: F64) -> Rates {
  cost = F64(Charge.purchase.price)
    + F64(Charge.early_swap.price) * surviving
    + F64(Charge.failure.price) * (1.0 - surviving)
    + F64(Charge.waste.price) * days_wasted

  Rates {
    swap_age,
    cost_per_day: cost / days_used,
    failures_per_day: (1.0 - surviving) / days_used,
  }
}

// The rates if no drive is ever swapped early.
fn Rates.until_failure(mean_life: F64) -> Rates {
  Rates.of(none, surviving: 0.0, days_used: mean_life, days_wasted: 0.0)
}

// The share of drives that outlive each age.
fn survival_of(curve: Curve) -> List<F64> {
  List.filled_by(ages_counted, age => (-curve.cumulative_hazard(age)).exp())
}

// Tries every age, and returns the one with the lowest cost per day in the long run.
fn best_rates(curve: Curve) -> Rates {
  survival = survival_of(curve)
  mean_life = survival.sum()
  var best = Rates.until_failure(mean_life)
  var days_used = 0.0
  for age in 1..ages_counted {
    days_used += survival[age - 1]
    rates = Rates.of(age, survival[age], days_used, mean_life - days_used)
    if rates.cost_per_day < best.cost_per_day { best = rates }
  }

  best
}

// How much more `swap_age` costs per day in the long run than `par_age` does, in whole percent.
pub fn extra_cost(curve: Curve, swap_age: SwapAge?, par_age: SwapAge?) -> Int {
  survival = survival_of(curve)
  ratio = rates_at(survival, swap_age).cost_per_day / rates_at(survival, par_age).cost_per_day

  // Par's "never" may stand for a best age that no drive reaches, and a high age can then beat it.
  (100.0 * (ratio - 1.0)).round().to_int_clamped(0, Int.max_value())
}

fn rates_at(survival: [F64], swap_age: SwapAge?) -> Rates {
  require survival.size == ages_counted

  mean_life = survival.sum()
  age = swap_age else return Rates.until_failure(mean_life)
  days_used = survival[..age].sum()
  Rates.of(age, survival[age], days_used, mean_life - days_used)
}

pub fn best_plan(batch: Batch, curve: Curve) -> Plan {
  best = best_rates(curve)
  bays = bays_of(batch).size

  // The reserve covers the failures that are expected while an order is on its way, and one
  // standard deviation more.
  failures = best.failures_per_day * F64(bays) * F64(batch.lead_days)
  reserve =
    (failures + failures.sqrt()).round().to_int(0, max_reserve) else panic("no curve needs more")

  // An age that no drive reaches in a game is the same as never.
  swap_age: SwapAge? = if best.swap_age is some(age) { SwapAge.of(age) } else { none }
  Plan { swap_age, reserve }
}

pub fn best_plans(truth: Truth) -> Plans {
  claim every batch: Batch { result[Int(batch)] is not none }

  var plans = no_plans
  for batch in Batch.all {
    plans[Int(batch)] = best_plan(batch, truth.curves[Int(batch)])
  }

  plans
}

// Plays the seed by these plans, and ends at the close of `final_day`.
pub fn play(truth: Truth, plans: Plans, final_day: Day) -> Tally {
  var game = Game.new(truth.seed)
  loop {
    _ = carry_out(plans, edit game)
    if game.day >= final_day { return game.finish().tally }
    game.next_day()
  }
}
