import ./game { Retired }

// On day 2 of seed 7, bay 308 is down. It's of batch C, and its partner 307 is of batch B.
fn with_bay_308_down() -> Game {
  var game = Game.new(7)
  game.next_day()
  game
}

// The other batches run until they fail, with spares enough that they hold up no planned swap.
fn only_for(batch: Batch, plan: Plan) -> Plans {
  var plans: Plans = [Plan { swap_age: none, reserve: 8 }; 3]
  plans[Int(batch)] = plan
  plans
}

test "plans report their replacements, then their early swaps, and then their orders" {
  var game = with_bay_308_down()
  first_drives = game.bays
  plans: Plans = [none, Plan { swap_age: 28, reserve: 0 }, Plan { swap_age: none, reserve: 2 }]
  expect carry_out(plans, edit game) == [
    :swap(bay: 23, removed: first_drives[23], had_failed: true),
    :swap(bay: 22, removed: first_drives[22], had_failed: false),
    :order(batch: :b, quantity: 1, arrival: 7),
    :order(batch: :c, quantity: 2, arrival: 10),
  ]
}

test "a batch without a plan is left alone, and a refused swap isn't reported" {
  var game = with_bay_308_down()
  first_drives = game.bays
  expect carry_out(no_plans, edit game).is_empty()
  expect carry_out([none, Plan { swap_age: 28, reserve: 0 }, none], edit game)
    == [:order(batch: :b, quantity: 1, arrival: 7)]
  expect game.bays == first_drives and game.drives_bought == 1
}

test "a plan swaps a drive on the day that it reaches the age" {
  plans = only_for(:a, Plan { swap_age: 33, reserve: 4 })
  var game = Game.new(1)
  while game.day < last_day {
    _ = carry_out(plans, edit game)
    game.next_day()
  }

  expect game.early_swaps.size > 10
  for swap in game.early_swaps { expect swap.drive.age(swap.day) == 33 }
}

// By day 6 of seed 7, bay 308 is down. It's of batch C, and its partner 307 is of batch B.
test "a failed drive of a later batch is replaced in time for its partner's planned swap" {
  var game = Game.new(7)
  _ = game.order(:b, 7)
  while game.day < 6 { game.next_day() }
  expect game.is_down(23) and not game.is_down(22)

  _ = carry_out(only_for(:b, Plan { swap_age: 1, reserve: 0 }), edit game)
  expect not game.is_down(23) and game.early_swaps.size == 8
}

// By day 6 of seed 4, bay 201 is down. It's of batch C, and its partner 202 is of batch A.
test "a planned swap that's refused holds up no other, and is made once the partner is replaced" {
  plans = only_for(:a, Plan { swap_age: 6, reserve: 0 })
  var game = Game.new(4)
  game.swap(2)  // This uses up batch C's only spare, so its plan has to wait 8 days for more.
  _ = game.order(:a, 7)
  while game.day < 6 { game.next_day() }
  first_drives = game.bays

  _ = carry_out(plans, edit game)
  expect bays_of(:a).filter(bay => game.bays[bay] == first_drives[bay]) == [9]

  while game.day < 14 {
    expect game.is_down(8) and game.bays[9] == first_drives[9]
    game.next_day()
    _ = carry_out(plans, edit game)
  }

  expect not game.is_down(8)
  expect game.early_swaps.has(Retired { drive: first_drives[9], day: 14 })
}

// Each game stops at the batch's first failure, which may take a spare that was meant for a planned
// swap.
test "a plan with no reserve still has a spare on the day of each planned swap" {
  batch = each(Batch.all)
  plans = only_for(batch, Plan { swap_age: 40, reserve: 0 })
  var swaps = 0
  for seed in 0..10 {
    var game = Game.new(seed)
    while game.day < last_day
        and (game.failures + game.dead_spares).all(dead => dead.drive.batch != batch) {
      _ = carry_out(plans, edit game)
      game.next_day()
    }

    for swap in game.early_swaps { expect swap.drive.age(swap.day) == 40 }
    swaps += game.early_swaps.size
  }

  expect swaps > 10
}
