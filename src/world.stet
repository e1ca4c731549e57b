// All that a seed decides: each batch's true curve, and when each drive warns and fails.
//
// A drive's fate is worked out from the seed and that drive alone, by a generator of its own. No
// generator is shared or kept, so nothing that a player does or looks at can move a failure.
import random
import ./rules { Batch, Bay, Day, bay_count, last_day, longest_lead, max_stock }

pub type Seed = Int where 0 <= it

// A Weibull curve. Its parameters are whole numbers, so the report can give them exactly.
pub data Curve { shape_tenths: Int, scale_days: Int }
  where 12 <= shape_tenths <= 80, 45 <= scale_days <= 110

pub fn Curve.shape(self) -> F64 { F64(@shape_tenths) / 10.0 }

// A drive outlives this age with probability e to the minus this.
pub fn Curve.cumulative_hazard(self, age: Int) -> F64 {
  (F64(age) / F64(@scale_days)).pow(@shape())
}

fn Curve.age_at_hazard(self, hazard: F64) -> F64 { F64(@scale_days) * hazard.pow(1.0 / @shape()) }

// The seed is sealed with the curves, since it gives them away.
pub data Truth { seed: Seed, curves: [Curve; 3] }

sealed Hidden

// A world can't be copied, so nothing can run a copy of it ahead of the player.
pub unique type World { truth: Hidden<Truth> }

pub const max_starting_age = 30

// A drive ages from the day that it arrives, on the shelf or in a bay. The first drives in the
// racks arrived on day 0 or earlier. `number` tells apart those of a batch that arrive together.
pub data Drive { batch: Batch, arrives_on: Int, number: Int }
  where -max_starting_age < arrives_on <= last_day + longest_lead, 1 <= number <= max_stock

pub fn Drive.age(self, day: Day) -> Int { day - @arrives_on }

// All that a player may know of a drive on some day.
pub type Health = healthy | warning(since: Int) | failed(on: Int)

// The seed's generators. Stream 0 makes the curves, the next ones make the starting ages, and the
// rest belong to the drives.
const curves_stream = 0

fn starting_age_stream(bay: Bay) -> Int { 1 + bay }

fn Drive.stream(self) -> Int {
  delivery = (@arrives_on + max_starting_age) * Batch.all.size + Int(@batch)
  bay_count + delivery * max_stock + @number
}

// Each batch gets a different band of shapes and of scales. So the curves always differ, and every
// game has a batch that fails almost at random and one that wears out sharply.
pub fn World.new(seed: Seed) -> World {
  var rng = random.stream(seed, curves_stream)
  var shapes = [rng.between(12, 18), rng.between(25, 40), rng.between(50, 80)]
  var scales = [rng.between(45, 60), rng.between(65, 80), rng.between(90, 110)]
  rng.shuffle(edit shapes)
  rng.shuffle(edit scales)
  curves = [
    Curve { shape_tenths: shapes[0], scale_days: scales[0] },
    Curve { shape_tenths: shapes[1], scale_days: scales[1] },
    Curve { shape_tenths: shapes[2], scale_days: scales[2] },
  ]

  World { truth: Hidden(Truth { seed, curves }) }
}

// The seed is drawn here, so that no other module ever holds it.
pub fn World.with_secret_seed() -> World { World.new(Random.below(Int.max_value())) }

// The drive that's in a bay on day 1. Its age doesn't depend on the curves, so it's no clue to
// them.
pub fn World.first_drive(self, bay: Bay) -> Drive {
  var rng = random.stream(reveal @truth.seed, starting_age_stream(bay))
  Drive { batch: rules.batch_of(bay), arrives_on: -rng.below(max_starting_age), number: bay + 1 }
}

pub proof fn first_drives_ignore_the_curves(a: World, b: World, bay: Bay) {
  require a.unseal().seed == b.unseal().seed

  claim a.first_drive(bay) == b.first_drive(bay)
}

pub fn World.health(self, drive: Drive, day: Day) -> Health {
  claim (result is :failed(_)) == (day >= @failure_day(drive))
  claim if result is :failed(on) { on == @failure_day(drive) }

  // Nothing is told before it happens.
  claim if result is :warning(since) { since <= day }
  claim result == @fate(drive).health_on(day)

  @fate(drive).health_on(day)
}

// The next two give secrets away, so package.stet says who may call them.

pub fn World.failure_day(self, drive: Drive) -> Int {
  // No drive is dead on arrival, or on the first day.
  claim result > drive.arrives_on and result > 1
  claim result <= drive.arrives_on + max_life

  @fate(drive).fails_on
}

pub fn World.unseal(self) -> Truth { reveal @truth }

// The first day on which a drive can fail or warn. It works when the player first sees it.
fn Drive.first_day_at_risk(self) -> Int { max(@arrives_on, 1) + 1 }

data Fate { fails_on: Int, warns_on: Int? }

fn Fate.health_on(self, day: Day) -> Health {
  if day >= @fails_on { return :failed(@fails_on) }
  if @warns_on is some(since) and day >= since { :warning(since) } else { :healthy }
}

// Two drives that have had the same past look the same, however their futures differ.
pub proof fn health_ignores_the_future(a: Fate, b: Fate, today: Day) {
  require a.fails_on == b.fails_on or min(a.fails_on, b.fails_on) > today
  require a.warns_on == b.warns_on
    or min(a.warns_on else today + 1, b.warns_on else today + 1) > today

  claim a.health_on(today) == b.health_on(today)
}

pub proof fn a_warning_stays_until_the_failure(fate: Fate, day: Day, later: Day) {
  require day <= later < fate.fails_on, fate.health_on(day) is :warning(_)

  claim fate.health_on(later) == fate.health_on(day)
}

// The curves decide when a drive fails, and nothing else, so a warning is no further clue to them.
pub proof fn warnings_ignore_the_curves(a: World, b: World, drive: Drive) {
  require a.unseal().seed == b.unseal().seed, a.failure_day(drive) == b.failure_day(drive)

  claim a.fate(drive) == b.fate(drive)
}

// The unluckiest draw is a hazard of 53 ln 2, which the flattest and longest curve reaches at 2,300
// days.
const max_life = 10_000

// Half of the drives warn shortly before they fail. Some others raise a false alarm, at an age that
// has nothing to do with their failure, and the rest fail silently.
const true_warning_chance = 0.5
const false_alarm_chance = 0.4
const max_notice_days = 10

fn World.fate(self, drive: Drive) -> Fate {
  truth = reveal @truth
  curve = truth.curves[Int(drive.batch)]
  var rng = random.stream(truth.seed, drive.stream())

  // Adding the hazard that it has already survived draws from what's left of the curve.
  earliest = drive.first_day_at_risk()
  survived = curve.cumulative_hazard(earliest - 1 - drive.arrives_on)
  exact_life = curve.age_at_hazard(survived - (1.0 - rng.float()).ln())
  life = exact_life.ceil().to_int(0, max_life) else panic("no draw gives so long a life")

  // A draw of exactly 0, or a rounding error, could otherwise fall on the day before.
  fails_on = max(drive.arrives_on + life, earliest)
  warns_on: Int? = if rng.chance(true_warning_chance) {
    max(fails_on - rng.between(1, max_notice_days), earliest)
  } else if rng.chance(false_alarm_chance) {
    earliest + rng.below(last_day)
  } else {
    none
  }

  Fate { fails_on, warns_on }
}
