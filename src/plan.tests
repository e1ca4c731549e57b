// On day 2 of seed 7, bay 308 is down. It's of batch C, and its partner 307 is of batch B.
fn with_bay_308_down() -> Game {
  var game = Game.new(7)
  game.next_day()
  game
}

test "plans report their replacements, then their early swaps, and then their orders" {
  var game = with_bay_308_down()
  first_drives = game.bays
  plans: Plans = [none, Plan { swap_age: 28, reserve: 0 }, Plan { swap_age: none, reserve: 2 }]
  expect carry_out(plans, edit game) == [
    :swap(bay: 23, removed: first_drives[23], had_failed: true),
    :swap(bay: 22, removed: first_drives[22], had_failed: false),
    :order(batch: :b, quantity: 1, arrival: 7),
    :order(batch: :c, quantity: 2, arrival: 10),
  ]
}

test "a batch without a plan is left alone, and a refused swap isn't reported" {
  var game = with_bay_308_down()
  first_drives = game.bays
  expect carry_out(no_plans, edit game).is_empty()
  expect carry_out([none, Plan { swap_age: 28, reserve: 0 }, none], edit game)
    == [:order(batch: :b, quantity: 1, arrival: 7)]
  expect game.bays == first_drives and game.drives_bought == 1
}
