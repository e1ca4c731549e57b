test "each count is charged at its own price" {
  tally = Tally {
    drives_bought: 1,
    early_swaps: 2,
    wasted_days: 3,
    failures: 4,
    down_days: 5,
    data_losses: 6,
  }

  expect Charge.all.map(charge => tally.cost(charge)) == [20, 20, 3, 600, 50, 3000]
  expect tally.total_cost() == 3693
}
