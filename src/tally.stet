// What a finished game is charged for.
import ./rules { Charge }

pub data Tally {
  drives_bought: Int,
  early_swaps: Int,
  wasted_days: Int,
  failures: Int,
  down_days: Int,
  data_losses: Int,
}

pub fn Tally.count(self, charge: Charge) -> Int {
  match charge {
    :purchase => @drives_bought
    :early_swap => @early_swaps
    :waste => @wasted_days
    :failure => @failures
    :downtime => @down_days
    :data_loss => @data_losses
  }
}

pub fn Tally.cost(self, charge: Charge) -> i128 { i128(@count(charge)) * charge.price }

pub fn Tally.total_cost(self) -> i128 { Charge.all.sum(charge => @cost(charge)) }
