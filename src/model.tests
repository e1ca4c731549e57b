// A plain model of the game. It takes the first drives and the failure days from the World, and
// works out everything else itself, with a queue of orders and a flag for each bay.
import ./rules { Batch }
import ./tally { Tally }
import ./world { Drive, World }

pub data Model {
  day: Int = 1,
  bays: List<Drive>,
  is_down: List<Bool> = List.filled(24, false),
  shelf: List<Drive>,
  orders: List<(Batch, Int)> = [],  // One for each drive, with the day that it's due.
  tally: Tally,
}

pub fn Model.new(world: World) -> Model {
  Model {
    bays: List.filled_by(24, bay => world.first_drive(bay)),
    shelf: Batch.all.map(batch => Drive { batch, arrives_on: 1, number: 1 }),
    tally: Tally {
      drives_bought: 0,
      early_swaps: 0,
      wasted_days: 0,
      failures: 0,
      down_days: 0,
      data_losses: 0,
    },
  }
}

pub fn Model.age(self, bay: Int) -> Int { @day - @bays[bay].arrives_on }

// The spares on the shelf and on order.
pub fn Model.held(self, batch: Batch) -> Int {
  @shelf.count(drive => drive.batch == batch) + @orders.count(order => order.0 == batch)
}

pub fn Model.order(edit self, batch: Batch, quantity: Int) -> Int? {
  due = @day + [3, 5, 8][Int(batch)]
  if due > 120 or @held(batch) + quantity > 99 { return none }
  for _ in 0..quantity { @orders.push((batch, due)) }
  @tally.drives_bought += quantity
  due
}

pub fn Model.is_only_working_drive(self, bay: Int) -> Bool {
  @is_down[bay ^ 1] and not @is_down[bay]
}

pub fn Model.swap(edit self, world: World, bay: Int) -> Bool {
  if @is_only_working_drive(bay) { return false }
  at = @shelf.find_where(drive => drive.batch == @bays[bay].batch) else return false
  if not @is_down[bay] {
    @tally.early_swaps += 1
    @tally.wasted_days += world.failure_day(@bays[bay]) - @day
  }

  @bays[bay] = @shelf.remove(at)
  @is_down[bay] = false
  true
}

pub fn Model.close_day(edit self) { @tally.down_days += @is_down.count(is_down => is_down) }

pub fn Model.next_day(edit self, world: World) {
  @close_day()
  @day += 1
  day = @day
  @shelf.retain(drive => world.failure_day(drive) != day)
  for batch in Batch.all {
    for number in 1..=@orders.count(order => order == (batch, day)) {
      @shelf.push(Drive { batch, arrives_on: day, number })
    }
  }

  @orders.retain(order => order.1 != day)
  for bay in 0..24 {
    if world.failure_day(@bays[bay]) != day { continue }
    @is_down[bay] = true
    @tally.failures += 1
    if @is_down[bay ^ 1] { @tally.data_losses += 1 }
  }
}
