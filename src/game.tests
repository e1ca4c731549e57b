fn Game.wait_until(edit self, day: Day) {
  while @day < day { @next_day() }
}

fn Game.failure_days(self) -> List<Int> { @bays.map(drive => @world.failure_day(drive)) }

test "in a fleet that's left alone, each drive fails once, on its day" (seed: Seed, day: Day) {
  var game = Game.new(seed)
  days = game.failure_days()
  game.wait_until(day)

  expect game.failures.size == days.count(fails_on => fails_on <= day)
  for failure in game.failures { expect failure.day == game.world.failure_day(failure.drive) }
  expect game.down_days == days.sum(fails_on => max(day - fails_on, 0))
  expect game.data_losses
    == days.chunks(2).list().count(mirror => mirror.all(fails_on => fails_on <= day))
}

test "partners that fail on the same day lose data once" {
  var ties = 0
  for seed in 0..50 {
    var game = Game.new(seed)
    days = game.failure_days()
    if days.chunks(2).list().find_where(mirror => mirror[0] == mirror[1] <= last_day) is some(at) {
      game.wait_until(days[2 * at])
      expect not game.lost_data_today(2 * at) and game.lost_data_today(2 * at + 1)
      ties += 1
    }
  }

  expect ties > 0
}
