// One game in progress: the fleet, and what each day and each action does to it.
//
// A day's deliveries and failures happen in its morning, before the player acts.
import ./rules { Batch, Bay, Day, all_bays, batch_of, bay_count, last_day, max_stock, partner_of }
import ./tally { Tally }
import ./world { Drive, Health, Seed, Truth, World }

// A drive, and the day on which it stopped being used.
pub data Retired { drive: Drive, day: Day }

// A game can't be copied, and `finish` uses it up. So nothing can get its secrets and play on.
pub unique type Game {
  world: World,
  pub readonly day: Day = 1,
  pub readonly bays: List<Drive>,  // A failed drive stays in its bay until it's swapped.
  pub readonly stock: List<Drive>,  // On the shelf or on order, in the order they were bought.
  pub readonly failures: List<Retired> = [],  // In a bay.
  pub readonly dead_spares: List<Retired> = [],  // Failed on the shelf.
  pub readonly early_swaps: List<Retired> = [],
  pub readonly drives_bought: Int = 0,
  pub readonly data_losses: Int = 0,
  pub readonly down_days: Int = 0,  // Each bay that's down at the end of a day adds one.
}
  claim @bays.size == bay_count
  claim 0 <= @data_losses <= bay_count * @day and 0 <= @down_days <= bay_count * @day

  // No drive is in a bay before it has arrived, and no dead drive counts as a spare.
  claim every drive in @bays { drive.arrives_on <= @day }
  claim every drive in @stock { @day <= drive.arrives_on or @day < @world.failure_day(drive) }

  // No drive that failed is ever counted as swapped early.
  claim every swap in @early_swaps { swap.day < @world.failure_day(swap.drive) }

  // Nothing that a player does changes any drive's failure day.
  claim every method { identical(@world, old @world) }

  // Nothing takes out the last copy of a mirror's data: if a mirror has any working drives, at
  // least one of them stays in its bay.
  claim every method {
    every bay: Bay {
      (old self).is_down(bay)
        or @bays[bay] == (old @bays)[bay]
        or (not (old self).is_down(partner_of(bay))
          and @bays[partner_of(bay)] == (old @bays)[partner_of(bay)])
    }
  }

pub fn Game.new(seed: Seed) -> Game {
  claim identical(result.world, World.new(seed))

  Game.first_day_in(World.new(seed))
}

pub fn Game.with_secret_seed() -> Game { Game.first_day_in(World.with_secret_seed()) }

fn Game.first_day_in(take world: World) -> Game {
  claim result.early_swaps.is_empty() and result.failures.is_empty() and result.data_losses == 0

  bays = all_bays.map(bay => world.first_drive(bay))
  Game { world, bays, stock: Batch.all.map(batch => Drive { batch, arrives_on: 1, number: 1 }) }
}

pub spec fn Game.has_world_of(self, other: Game) -> Bool { identical(@world, other.world) }

pub fn Game.health(self, drive: Drive) -> Health {
  // A drive that was pulled, or made up, would be a free sample of its curve.
  proved require @bays.has(drive) or @stock.has(drive)
  claim result == @world.health(drive, @day)

  @world.health(drive, @day)
}

fn Game.failure_day(self, bay: Bay) -> Int { @world.failure_day(@bays[bay]) }

pub fn Game.is_down(self, bay: Bay) -> Bool {
  claim result == (@health(@bays[bay]) is :failed(_))

  @failure_day(bay) <= @day
}

fn Game.bays_down(self) -> Int { all_bays.count(bay => @is_down(bay)) }

// Whether this bay's drive fails on that day with its partner already down. If both fail on one
// day, the lower bay is taken to go first.
fn Game.loses_data_on(self, bay: Bay, day: Day) -> Bool {
  partner = partner_of(bay)
  @failure_day(bay) == day and (@failure_day(partner), partner) < (day, bay)
}

pub fn Game.lost_data_today(self, bay: Bay) -> Bool {
  claim result
    == (@health(@bays[bay]) == :failed(@day)
      and @health(@bays[partner_of(bay)]) is :failed(on)
      and (on < @day or partner_of(bay) < bay))

  @loses_data_on(bay, @day)
}

// A mirror loses data once on the day that it loses its last working drive, and on no other day.
pub proof fn data_is_lost_with_the_last_copy(game: Game, bay: Bay, day: Day) {
  spec partner = partner_of(bay)
  claim if game.failure_day(bay) returns own and game.failure_day(partner) returns partners {
    Int(game.loses_data_on(bay, day)) + Int(game.loses_data_on(partner, day))
      == Int(max(own, partners) == day)
  }
}

pub fn Game.is_on_shelf(self, drive: Drive) -> Bool {
  claim result == (drive.arrives_on <= @day)

  drive.age(@day) >= 0
}

pub fn Game.spares(self, batch: Batch) -> Int {
  claim result == @stock.count(drive => drive.batch == batch and drive.arrives_on <= @day)

  @stock.count(drive => drive.batch == batch and @is_on_shelf(drive))
}

// The spares on the shelf and those on order.
pub fn Game.stock_size(self, batch: Batch) -> Int { @stock.count(drive => drive.batch == batch) }

pub type Quantity = Int where 1 <= it <= max_stock
pub type OrderRefusal = too_late | no_room

// Returns the day on which the drives will be on the shelf.
pub fn Game.order(edit self, batch: Batch, quantity: Quantity) -> Day fails OrderRefusal {
  claim fails
    == (old @day + batch.lead_days > last_day
      or (old self).stock_size(batch) + quantity > max_stock)
  claim if fails { identical(self, old self) }
  claim identical(self, Game { ..old self, stock: @stock, drives_bought: @drives_bought })
  claim if succeeds {
    result == @day + batch.lead_days
      and @stock.size == (old @stock).size + quantity
      and @stock[..(old @stock).size] == old @stock
      and every drive in @stock[(old @stock).size..] {
        drive.batch == batch and drive.arrives_on == result
      }
  }

  claim if succeeds {
    @stock_size(batch) == (old self).stock_size(batch) + quantity
      and @drives_bought == old @drives_bought + quantity
  }

  arrives_on = Day.of(@day + batch.lead_days) else fail OrderRefusal.too_late
  if @stock_size(batch) + quantity > max_stock { fail OrderRefusal.no_room }

  // Numbering goes on from today's earlier orders, so splitting an order gets the same drives.
  earlier = @stock.count(drive => drive.batch == batch and drive.arrives_on == arrives_on)
  @stock.extend(List.filled_by(quantity, i => Drive { batch, arrives_on, number: earlier + i + 1 }))
  @drives_bought = @drives_bought.checked_add(quantity) else panic("each day's orders are limited")
  arrives_on
}

pub type SwapRefusal = last_copy | no_spare

// Replaces a bay's drive, working or not, with the oldest spare of its batch.
pub fn Game.swap(edit self, bay: Bay) fails SwapRefusal {
  spec is_last_copy = not (old self).is_down(bay) and (old self).is_down(partner_of(bay))
  claim fails == (is_last_copy or (old self).spares(batch_of(bay)) == 0)
  claim (fails :last_copy) == is_last_copy
  claim if fails { identical(self, old self) }
  claim identical(self, Game { ..old self, bays: @bays, stock: @stock, early_swaps: @early_swaps })

  // The new drive is one of the spares, and it's the only one that leaves the stock.
  claim if succeeds {
    any at in 0..(old @stock).size {
      @bays[bay] == (old @stock)[at] and @stock == (old @stock)[..at] + (old @stock)[at + 1..]
    }
  }

  claim if succeeds {
    @spares(batch_of(bay)) == (old self).spares(batch_of(bay)) - 1
  }

  // It's the first on the shelf, and not one that's picked for its future.
  claim if succeeds {
    (old @stock).first_where(drive => drive.batch == batch_of(bay) and drive.arrives_on <= @day)
      == @bays[bay]
  }

  claim if succeeds { @bays[bay].batch == batch_of(bay) and not @is_down(bay) }
  claim every other: Bay { other == bay or @bays[other] == (old @bays)[other] }

  // The old drive is recorded as swapped early only if it still works.
  claim if succeeds and @day < (old self).failure_day(bay) {
    @early_swaps == old @early_swaps + [Retired { drive: (old @bays)[bay], day: @day }]
  } else {
    @early_swaps == old @early_swaps
  }

  if not @is_down(bay) and @is_down(partner_of(bay)) { fail SwapRefusal.last_copy }
  at = @stock.find_where(drive => drive.batch == batch_of(bay) and @is_on_shelf(drive))
    else fail SwapRefusal.no_spare
  if not @is_down(bay) { @early_swaps.push(Retired { drive: @bays[bay], day: @day }) }
  @bays[bay] = @stock.remove(at)
}

pub fn Game.next_day(edit self) {
  require @day < last_day

  claim @day == old @day + 1 and @bays == old @bays and @early_swaps == old @early_swaps
  claim @stock == (old @stock).filter(drive => @day < @world.failure_day(drive))
  claim @failures
    == old @failures
      + @bays
        .filter(drive => @world.failure_day(drive) == @day)
        .map(drive => Retired { drive, day: @day })
  claim @dead_spares
    == old @dead_spares
      + (old @stock)
        .filter(drive => @world.failure_day(drive) <= @day)
        .map(drive => Retired { drive, day: @day })
  claim @down_days == old @down_days + all_bays.count(bay => (old self).is_down(bay))
  claim @data_losses
    == old @data_losses + all_bays.count(bay => (old self).loses_data_on(bay, @day))

  // A warning in a bay is either today's, or was there yesterday.
  claim every bay: Bay {
    if @health(@bays[bay]) is :warning(since) {
      since == @day or (old self).health(@bays[bay]) == :warning(since)
    }
  }

  // Nothing else is recorded, so nothing of a later day can be.
  claim identical(self, Game {
    ..old self,
    day: @day,
    stock: @stock,
    failures: @failures,
    dead_spares: @dead_spares,
    data_losses: @data_losses,
    down_days: @down_days,
  })

  tomorrow = @day + 1
  bays_down = @bays_down()
  data_losses = all_bays.count(bay => @loses_data_on(bay, tomorrow))
  failed = @bays.filter(drive => @world.failure_day(drive) == tomorrow)
  dead = @stock.filter(drive => @world.failure_day(drive) <= tomorrow)

  @stock = @stock.filter(drive => tomorrow < @world.failure_day(drive))
  @day = tomorrow
  @down_days += bays_down
  @data_losses += data_losses
  @failures.extend(failed.map(drive => Retired { drive, day: tomorrow }))
  @dead_spares.extend(dead.map(drive => Retired { drive, day: tomorrow }))
}

pub data Ending { truth: Truth, day: Day, tally: Tally }

// Ends the game at the close of today. Waste is only worked out here, since it tells the future.
pub fn Game.finish(take self) -> Ending {
  claim result.tally.wasted_days
    == (old @early_swaps).sum(swap => (old @world).failure_day(swap.drive) - swap.day)
  claim result.tally.failures == (old @failures).size
  claim result.tally.data_losses == old @data_losses
  claim result.tally.drives_bought == old @drives_bought
  claim result.tally.early_swaps == (old @early_swaps).size
  claim result.tally.down_days == old @down_days + all_bays.count(bay => (old self).is_down(bay))
  claim result.day == old @day and result.truth == (old @world).unseal()

  tally = Tally {
    drives_bought: @drives_bought,
    early_swaps: @early_swaps.size,
    wasted_days: @early_swaps.sum(swap => @world.failure_day(swap.drive) - swap.day),
    failures: @failures.size,
    down_days: @down_days + @bays_down(),
    data_losses: @data_losses,
  }

  Ending { truth: @world.unseal(), day: @day, tally }
}
