// How the days pass: the plans act as each one closes, and a wait runs until the player is needed.
import ./command { Days }
import ./game { Game }
import ./plan { Plans, carry_out }
import ./rules { Batch, Bay, batch_of, last_day }
import ./view { Event, News }

spec fn has_fitted_a_warning(evening: [News]) -> Bool {
  evening.any(item => item.event == :warned_spare_fitted)
}

// The plans act after whatever the player typed today. Returns a line for each thing that they did.
pub fn close_day(edit game: Game, plans: Plans) -> List<News> {
  claim every item in result { item.event is :warned_spare_fitted | :routine_action }
  claim has_fitted_a_warning(result)
    == any Game.swap(_, bay) returned _ { game.health(game.bays[bay]) is :warning(_) }
  claim has_fitted_a_warning(result) or every bay: Bay {
    game.bays[bay] == (old game).bays[bay] or game.health(game.bays[bay]) is not :warning(_)
  }

  actions = carry_out(plans, edit game)
  actions.map(action => view.plan_action(game, action))
}

// There's a warning, a data loss or any news of a batch without a plan.
spec fn is_eventful(game: Game, plans: Plans) -> Bool {
  any event: Event, batch: Batch {
    view.happened_this_morning(game, event, batch)
      and (event == :warning or event == :data_loss or plans[Int(batch)] is none)
  }
}

// A bay has a warning that wasn't in it at the player's last turn, however it got there.
spec fn has_unseen_warning(game: Game, last_turn: Game) -> Bool {
  any bay: Bay {
    game.health(game.bays[bay]) is :warning(since)
      and (since > last_turn.day or game.bays[bay] != last_turn.bays[bay])
  }
}

// These are all the reasons for a wait to stop early. A plan sees to its own batch's stock and
// failures, but it ignores warnings.
fn needs_player(item: News, plans: Plans) -> Bool {
  match item.event {
    :warning | :warned_spare_fitted | :data_loss => true
    :delivery | :dead_spare | :failure => plans[Int(item.batch)] is none
    :routine_action => false
  }
}

// Stops early on a morning whose news, or last evening's, needs the player, and at the last day.
// The player then gets to act before the plans do.
pub fn wait(edit game: Game, plans: Plans, days: Days) -> Text {
  require game.day < last_day

  // The plans act on each day that it leaves, before the next one begins.
  claim before Game.next_day(_) { close_day.calls.size == Game.next_day.calls.size + 1 }
  claim close_day.calls.size == game.day - (old game).day

  // A warning is never in a bay for more than one night before the player gets a turn.
  claim every close_day(closed, _) returned _ {
    if has_unseen_warning(closed, old game) { game.day == closed.day + 1 }
  }

  // It never passes a day that needs the player, and stops early at no other.
  claim before close_day(today, _) { today.day == (old game).day or not is_eventful(today, plans) }
  claim (old game).day < game.day <= (old game).day + days
  claim game.day == min((old game).day + days, last_day)
    or is_eventful(game, plans)
    or (last close_day returned latest and has_fitted_a_warning(latest))

  until = min(game.day + days, last_day)
  var evening = close_day(edit game, plans), passed = view.lines_of(evening)
  loop {
    invariant every item in evening { item.event is :warned_spare_fitted | :routine_action }
    invariant has_fitted_a_warning(evening) or not has_unseen_warning(game, old game)
    invariant last close_day returned latest and latest == evening
    invariant every close_day(closed, _) returned _ {
      if has_unseen_warning(closed, old game) {
        has_fitted_a_warning(evening) and closed.day == game.day
      }
    }

    game.next_day()
    morning = view.news(game)
    is_needed = evening.any(item => needs_player(item, plans))
      or morning.any(item => needs_player(item, plans))
    if game.day >= until or is_needed { return passed + view.stopping_day(game, morning) }

    // No warning is new today, and the player has seen all of yesterday's.
    prove every bay: Bay {
      not view.happened_this_morning(game, :warning, batch_of(bay))
    }

    prove not has_unseen_warning(game, old game)
    evening = close_day(edit game, plans)
    passed.add(view.passed_day(game, morning, evening))
  }
}
