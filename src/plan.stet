// A standing plan for a batch, and what it does each day. It knows nothing of the curves.
import ./game { Game, Quantity }
import ./rules { Batch, Bay, Day, all_bays, batch_of, bays_of, last_day }
import ./world { Drive, World, max_starting_age }

// No drive gets older than this in a game.
pub const max_swap_age = last_day + max_starting_age - 1

pub type SwapAge = Int where 1 <= it <= max_swap_age

pub const max_reserve = 8

// What to do with one batch. With no `swap_age`, it runs every drive until it fails.
// `reserve` is how many spares it keeps for failures, beyond those for its planned swaps.
pub data Plan { swap_age: SwapAge?, reserve: Int } where 0 <= reserve <= max_reserve

// Each batch's plan, if it has one.
pub type Plans = [Plan?; 3]

pub const no_plans: Plans = [none, none, none]

// Something that a plan did.
pub type Action =
  | swap(bay: Bay, removed: Drive, had_failed: Bool)
  | order(batch: Batch, quantity: Quantity, arrival: Day)

spec fn is_to_be_swapped(plans: Plans, game: Game, bay: Bay) -> Bool {
  plan = plans[Int(batch_of(bay))] else return false
  game.is_down(bay) or (plan.swap_age is some(age) and game.bays[bay].arrives_on + age <= game.day)
}

// Does what the plans call for today, and returns those actions in order.
pub fn carry_out(plans: Plans, edit game: Game) -> List<Action> {
  // All that it learns of any drive's fate is whether a bay is down, so it sees no warning.
  claim never uses World.fate except [Game.is_down, Game.swap]
  claim game.day == (old game).day and game.has_world_of(old game)

  // It never touches a batch without a plan, or pulls a working drive that's younger than the age.
  claim before Game.order(_, batch, _) { plans[Int(batch)] is not none }
  claim before Game.swap(_, bay) { plans[Int(batch_of(bay))] is not none }
  claim every bay: Bay {
    game.bays[bay] == (old game).bays[bay] or is_to_be_swapped(plans, old game, bay)
  }

  // It returns all that it did, and nothing else.
  claim result.size
    == Game.swap.calls.count(call => call.result is not none) + Game.order.calls.size
  claim every Game.swap(_, bay) returned _ {
    result.any(action => action is :swap(told, _, _) and told == bay)
  }

  claim every action in result {
    if action is :swap(told, _, _) { Game.swap(_, told) returned _ }
  }

  claim every bay: Bay {
    game.bays[bay] == (old game).bays[bay]
      or result.any(action => action is :swap(told, _, _) and told == bay)
  }

  claim every Game.order(_, batch, quantity) returned arrival {
    result.has(:order(batch, quantity, arrival))
  }

  // Bays that are down come first, so they get the spares, and their partners can then be swapped.
  down = all_bays.filter(bay => plans[Int(batch_of(bay))] is not none and game.is_down(bay))
  due = all_bays.filter(bay => {
    plans[Int(batch_of(bay))] is some(plan)
      and plan.is_due(game.bays[bay], game.day)
      and not game.is_down(bay)
  })

  var actions = List<Action>()
  for bay in down + due {
    invariant actions.size == Game.swap.calls.count(call => call.result is not none)

    action = Action.swap(bay, removed: game.bays[bay], had_failed: game.is_down(bay))
    game.swap(bay) catch _ { continue }  // It's tried again tomorrow.
    actions.push(action)
  }

  spec swaps = actions.size
  for batch in Batch.all {
    invariant actions.size == swaps + Game.order.calls.size

    plan = plans[Int(batch)] else continue
    if plan.order_ahead(edit game, batch) is some(action) { actions.push(action) }
  }

  actions
}

// The reserve, and a spare for each bay that's down, or is due by the time that an order can come.
spec fn Plan.spares_needed(self, game: Game, batch: Batch) -> Int {
  arrival = game.day + batch.lead_days
  @reserve + bays_of(batch).count(bay => {
    game.is_down(bay) or (@swap_age is some(age) and game.bays[bay].arrives_on + age <= arrival)
  })
}

fn Plan.order_ahead(self, edit game: Game, batch: Batch) -> Action? {
  // It buys all that it will need, and no more.
  claim if game.day + batch.lead_days <= last_day {
    game.stock_size(batch) == max((old game).stock_size(batch), @spares_needed(old game, batch))
  } else {
    identical(game, old game)
  }

  claim Game.order never failed

  bays = bays_of(batch)
  arrival = game.day + batch.lead_days
  needed = @reserve + bays.count(bay => game.is_down(bay) or @is_due(game.bays[bay], arrival))
  if arrival > last_day { return none }
  quantity = try Quantity.of(needed - game.stock_size(batch))
  day = game.order(batch, quantity) catch _ { panic("a small order that's in time is accepted") }
  :order(batch, quantity, day)
}

fn Plan.is_due(self, drive: Drive, day: Size) -> Bool {
  @swap_age is some(age) and day - drive.arrives_on >= age
}
