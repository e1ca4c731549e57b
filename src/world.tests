fn new_drives(batch: Batch) -> List<Drive> {
  List.filled_by(100 * 99, i => Drive { batch, arrives_on: 1 + i / 99, number: 1 + i % 99 })
}

// Weibull's formula, written apart from the code's.
fn survival(curve: Curve, age: Int) -> F64 {
  (-(F64(age) / F64(curve.scale_days)).pow(F64(curve.shape_tenths) * 0.1)).exp()
}

test "the batches differ in both shape and scale" (seed: Seed) {
  curves = World.new(seed).unseal().curves
  expect Set.of(curves.map(curve => curve.shape_tenths)).size == 3
  expect Set.of(curves.map(curve => curve.scale_days)).size == 3
}

test "lives follow the curves that are revealed" {
  world = World.new(each(0, 1, Int.max_value()))
  batch = each(Batch.all)
  curve = world.unseal().curves[Int(batch)]
  lives = new_drives(batch).map(drive => world.failure_day(drive) - drive.arrives_on)
  for age in 0..200 by 10 {
    share = F64(lives.count(life => life > age)) / F64(lives.size)
    expect (share - survival(curve, age)).abs() < 0.02  // That's four standard errors.
  }
}

test "the first drives follow what's left of their curves" {
  var expected = 0.0, survivors = 0
  for seed in 0..500 {
    world = World.new(seed)
    for bay in 0..bay_count {
      drive = world.first_drive(bay)
      curve = world.unseal().curves[Int(drive.batch)]
      expect world.health(drive, 1) == :healthy
      expected += survival(curve, drive.age(40)) / survival(curve, drive.age(1))
      if world.failure_day(drive) > 40 { survivors += 1 }
    }
  }

  expect (F64(survivors) - expected).abs() < 200.0  // That's about four standard errors.
}

test "the order of examining drives makes no difference" (seed: Seed, drives: List<Drive>) {
  (one, other) = (World.new(seed), World.new(seed))
  backward = drives.reversed().map(drive => other.failure_day(drive))
  expect drives.map(drive => one.failure_day(drive)) == backward.reversed()
}

test "no two draws share a generator" {
  var streams = Set.of([curves_stream])
  for bay in 0..bay_count { expect streams.add(starting_age_stream(bay)) }
  for arrives_on in 1 - max_starting_age..=last_day {
    for batch in Batch.all {
      for number in 1..=max_stock {
        expect streams.add(Drive { batch, arrives_on, number }.stream())
      }
    }
  }
}

test "health tells nothing of the future" (seed: Seed, drive: Drive, day: Day) {
  world = World.new(seed)
  fails_on = world.failure_day(drive)
  match world.health(drive, day) {
    :healthy => expect day < fails_on
    :warning(since) => expect drive.arrives_on < since <= day < fails_on
    :failed(on) => expect on == fails_on and drive.arrives_on < on <= day
  }
}

test "a warning is usually true, but some are false and some failures have none" {
  world = World.new(1)
  notices = new_drives(:a).filter_map(drive => {
    fate = world.fate(drive)
    notice = fate.fails_on - try fate.warns_on
    if notice > 0 { notice } else { none }
  })

  expect 5000 < notices.size < 7000
  expect 300 < notices.count(notice => notice > max_notice_days) < 2000
}

test "the unluckiest draw fits in the longest life" {
  for shape_tenths in 12..=80 {
    for scale_days in 45..=110 {
      curve = Curve { shape_tenths, scale_days }
      hazard = curve.cumulative_hazard(max_starting_age) + 53.0 * F64(2).ln()
      expect curve.age_at_hazard(hazard) < 2300.0
    }
  }
}
