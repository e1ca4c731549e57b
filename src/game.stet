// One game in progress: the fleet, and what each day and each action does to it.
//
// A day's failures happen in its morning, before the player acts.
import ./rules { Bay, Day, all_bays, bay_count, last_day, partner_of }
import ./world { Drive, Health, Seed, World }

// A drive, and the day on which it stopped being used.
pub data Retired { drive: Drive, day: Day }

// A game can't be copied, so nothing can try out a copy to see what's coming.
pub unique type Game {
  world: World,
  pub readonly day: Day = 1,
  pub readonly bays: List<Drive>,  // A failed drive stays in its bay until it's swapped.
  pub readonly failures: List<Retired> = [],
  pub readonly data_losses: Int = 0,
  pub readonly down_days: Int = 0,  // Each bay that's down at the end of a day adds one.
}
  claim @bays.size == bay_count
  claim 0 <= @data_losses <= bay_count * @day and 0 <= @down_days <= bay_count * @day

  // Nothing that a player does changes any drive's failure day.
  claim every method { identical(@world, old @world) }

pub fn Game.new(seed: Seed) -> Game {
  claim identical(result.world, World.new(seed))

  world = World.new(seed)
  Game { world, bays: all_bays.map(bay => world.first_drive(bay)) }
}

pub fn Game.health(self, drive: Drive) -> Health { @world.health(drive, @day) }

pub fn Game.is_down(self, bay: Bay) -> Bool {
  claim result == (@world.failure_day(@bays[bay]) <= @day)

  @health(@bays[bay]) is :failed(_)
}

pub fn Game.failed_today(self, bay: Bay) -> Bool {
  claim result == (@world.failure_day(@bays[bay]) == @day)

  @health(@bays[bay]) == :failed(@day)
}

// Whether this bay's drive failed today with its partner already down. If both fail on one day, the
// lower bay is taken to have gone first.
pub fn Game.lost_data_today(self, bay: Bay) -> Bool {
  partner = partner_of(bay)
  @failed_today(bay) and @is_down(partner) and (partner < bay or not @failed_today(partner))
}

// A mirror loses data once on the day that it loses its last working drive, and on no other day.
pub fn data_is_lost_with_the_last_copy(game: Game, bay: Bay) -> Bool {
  claim result

  mirror = [bay, partner_of(bay)]
  last_copy_fails_on =
    max(game.world.failure_day(game.bays[mirror[0]]), game.world.failure_day(game.bays[mirror[1]]))
  losses = Int(game.lost_data_today(mirror[0])) + Int(game.lost_data_today(mirror[1]))
  losses == if last_copy_fails_on == game.day { 1 } else { 0 }
}

pub fn Game.next_day(edit self) {
  require @day < last_day

  claim @day == old @day + 1 and @bays == old @bays
  claim @data_losses == old @data_losses + all_bays.count(bay => @lost_data_today(bay))
  claim @failures.size == (old @failures).size + all_bays.count(bay => @failed_today(bay))

  bays_down = all_bays.count(bay => @is_down(bay))
  @day += 1
  @down_days += bays_down

  failed = all_bays.filter(bay => @failed_today(bay))
  @data_losses += all_bays.count(bay => @lost_data_today(bay))
  @failures.extend(failed.map(bay => Retired { drive: @bays[bay], day: @day }))
}
