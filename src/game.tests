import random
import ./model { Model }

fn Game.wait_until(edit self, day: Day) {
  while @day < day { @next_day() }
}

fn Game.failure_days(self) -> List<Int> { @bays.map(drive => @world.failure_day(drive)) }

test "in a fleet that's left alone, each drive fails once, on its day" (seed: Seed, day: Day) {
  var game = Game.new(seed)
  days = game.failure_days()
  game.wait_until(day)

  expect game.failures.size == days.count(fails_on => fails_on <= day)
  for failure in game.failures { expect failure.day == game.world.failure_day(failure.drive) }
  expect game.down_days == days.sum(fails_on => max(day - fails_on, 0))
  expect game.data_losses
    == days.chunks(2).list().count(mirror => mirror.all(fails_on => fails_on <= day))
}

test "partners that fail on the same day lose data once" {
  var ties = 0
  for seed in 0..50 {
    var game = Game.new(seed)
    days = game.failure_days()
    if days.chunks(2).list().find_where(mirror => mirror[0] == mirror[1] <= last_day) is some(at) {
      game.wait_until(days[2 * at])
      expect not game.lost_data_today(2 * at) and game.lost_data_today(2 * at + 1)
      ties += 1
    }
  }

  expect ties > 0
}

test "an order arrives on its stated day, and no sooner" {
  batch = each(Batch.all)
  lead = [3, 5, 8][Int(batch)]
  day = each(1, 7, last_day - lead)
  var game = Game.new(1)
  game.wait_until(day)
  while game.spares(batch) > 0 { game.swap(Int(batch)) }

  expect game.order(batch, 2) == day + lead
  game.wait_until(day + lead - 1)
  expect game.spares(batch) == 0
  expect game.swap(Int(batch)) fails :no_spare
  game.next_day()
  expect game.spares(batch) == 2
}

test "an order that can't arrive in time, or be stored, is refused" {
  var game = Game.new(1)
  expect game.order(:a, 99) fails :no_room
  _ = game.order(:a, 98)
  expect game.order(:a, 1) fails :no_room
  game.wait_until(116)
  expect game.order(:b, 1) fails :too_late
  expect game.drives_bought == 98
}

test "splitting an order gets the same drives" {
  var whole = Game.new(1), split = Game.new(1)
  _ = whole.order(:b, 3)
  _ = split.order(:b, 1)
  _ = split.order(:b, 2)
  expect whole.stock == split.stock
}

test "a swap fits the oldest spare, and a mended mirror keeps its data" {
  var game = Game.new(1)
  days = game.failure_days()
  bay = days.find_min_by(fails_on => fails_on) else panic("there are bays")
  _ = game.order(batch_of(bay), 1)
  game.wait_until(days[bay])
  game.swap(bay)

  expect game.bays[bay] == Drive { batch: batch_of(bay), arrives_on: 1, number: 1 }
  expect game.early_swaps.is_empty()
  game.wait_until(days[partner_of(bay)])
  expect game.is_down(partner_of(bay))
  expect not game.is_down(bay) and not game.lost_data_today(partner_of(bay))
}

test "a spare that fails on the shelf leaves the stock on that day" {
  var game = Game.new(1)
  _ = game.order(:a, 98)
  spares = game.stock
  game.wait_until(last_day)

  expect not game.dead_spares.is_empty()
  expect game.dead_spares.size + game.stock.size == spares.size
  for dead in game.dead_spares { expect dead.day == game.world.failure_day(dead.drive) }
}

test "an early swap wastes the days that were left, and a failed drive wastes none" {
  days_early = each(5, 1, 0, -3)
  var game = Game.new(1)
  game.wait_until(game.failure_days()[0] - days_early)
  game.swap(0)
  tally = game.finish().tally

  expect tally.wasted_days == max(days_early, 0)
  expect tally.early_swaps == if days_early > 0 { 1 } else { 0 }
}

test "life beyond the last day is waste too" {
  var long_lives = 0
  for seed in 0..10 {
    var game = Game.new(seed)
    days = game.failure_days()
    bay = days.find_where(fails_on => fails_on > last_day) else continue
    game.swap(bay)
    expect game.finish().tally.wasted_days == days[bay] - 1
    long_lives += 1
  }

  expect long_lives > 0
}

type Nights = Int where 1 <= it <= 20
type Step = order(Batch, Quantity) | swap(Bay) | wait(Nights)

fn compare_with_model(seed: Seed, steps: [Step]) {
  world = World.new(seed)
  var game = Game.new(seed), model = Model.new(world)
  for step in steps {
    match step {
      :order(batch, quantity) => match model.order(batch, quantity) {
        some(due) => expect game.order(batch, quantity) == due
        none => expect game.order(batch, quantity) fails _
      }
      :swap(bay) => {
        if model.swap(world, bay) {
          game.swap(bay)
        } else if model.is_only_working_drive(bay) {
          expect game.swap(bay) fails :last_copy
        } else {
          expect game.swap(bay) fails :no_spare
        }
      }
      :wait(nights) => for _ in 0..min(nights, 120 - model.day) {
        game.next_day()
        model.next_day(world)
      }
    }

    expect game.day == model.day and game.bays == model.bays
    expect all_bays.map(bay => game.is_down(bay)) == model.is_down
    for batch in Batch.all {
      expect game.spares(batch) == model.shelf.count(drive => drive.batch == batch)
    }
  }

  model.close_day()
  expect game.finish().tally == model.tally
}

test "any play agrees with the model" (seed: Seed, steps: List<Step>) {
  set_time_limit(120s)
  compare_with_model(seed, steps)
}

// Generated lists are short, so these go on past the last day.
test "long games agree with the model" {
  seed = each(0..20)
  var rng = random.new(seed)
  steps: List<Step> = List.filled_by(300, _ => match rng.below(5) {
    0 => :order(Batch.all[rng.below(3)], rng.between(1, 2))
    1 => :wait(rng.between(1, 4))
    else => :swap(rng.below(bay_count))
  })

  compare_with_model(seed, steps)
}
