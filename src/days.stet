// How the days pass: the plans act as each one closes, and a wait runs until the player is needed.
import ./command { Days }
import ./game { Game }
import ./plan { Plans, carry_out }
import ./rules { Batch, Bay, batch_of, last_day }
import ./view { Event, News }

pub data Closing {
  lines: Text,                 // One for each thing that the plans did.
  has_fitted_a_warning: Bool,  // The news won't tell of it, since it began on the shelf.
}

// The plans act after whatever the player typed today.
pub fn close_day(edit game: Game, plans: Plans) -> Closing {
  claim result.has_fitted_a_warning
    == any Game.swap(_, bay) returned _ { game.health(game.bays[bay]) is :warning(_) }
  claim result.has_fitted_a_warning or every bay: Bay {
    game.bays[bay] == (old game).bays[bay] or game.health(game.bays[bay]) is not :warning(_)
  }

  actions = carry_out(plans, edit game)
  Closing {
    lines: actions.map(action => view.plan_action(game, action)).join(""),
    has_fitted_a_warning: actions.any(action => {
      action is :swap(bay, _, _) and game.health(game.bays[bay]) is :warning(_)
    }),
  }
}

// There's a warning, a data loss or any news of a batch without a plan.
spec fn is_eventful(game: Game, plans: Plans) -> Bool {
  any event: Event, batch: Batch {
    view.happened_today(game, event, batch)
      and (event == :warning or event == :data_loss or plans[Int(batch)] is none)
  }
}

// A bay has a warning that wasn't in it at the player's last turn, however it got there.
spec fn has_unseen_warning(game: Game, last_turn: Game) -> Bool {
  any bay: Bay {
    game.health(game.bays[bay]) is :warning(since)
      and (since > last_turn.day or game.bays[bay] != last_turn.bays[bay])
  }
}

// A plan sees to its own batch's stock and failures. Any other news is for the player.
fn needs_player(item: News, plans: Plans) -> Bool {
  match item.event {
    :delivery | :dead_spare | :failure => plans[Int(item.batch)] is none
    :warning | :data_loss => true
  }
}

// Stops early at news that needs the player, on the day after a plan fits a drive with a warning,
// and at the last day. The player then gets to act before the plans do.
pub fn wait(edit game: Game, plans: Plans, days: Days) -> Text {
  require game.day < last_day

  // The plans act on each day that it leaves, before the next one begins.
  claim before Game.next_day(_) { close_day.calls.size == Game.next_day.calls.size + 1 }

  // A warning is never in a bay for more than one night before the player gets a turn.
  claim every close_day(evening, _) returned _ {
    if has_unseen_warning(evening, old game) { game.day == evening.day + 1 }
  }

  // It never passes a day that needs the player, and stops early at no other.
  claim before close_day(today, _) { today.day == (old game).day or not is_eventful(today, plans) }
  claim (old game).day < game.day <= (old game).day + days
  claim game.day == min((old game).day + days, last_day)
    or is_eventful(game, plans)
    or (last close_day returned latest and latest.has_fitted_a_warning)

  until = min(game.day + days, last_day)
  var closing = close_day(edit game, plans), passed = copy closing.lines
  loop {
    invariant closing.has_fitted_a_warning or not has_unseen_warning(game, old game)
    invariant last close_day returned latest and latest == closing
    invariant every close_day(evening, _) returned _ {
      if has_unseen_warning(evening, old game) {
        closing.has_fitted_a_warning and evening.day == game.day
      }
    }

    game.next_day()
    news = view.news(game)
    morning = news.map(item => item.line).join("")
    is_needed = closing.has_fitted_a_warning or news.any(item => needs_player(item, plans))
    if game.day >= until or is_needed { return passed + view.stopping_day(game, morning) }

    // No warning is new today, and the player has seen all of yesterday's.
    prove every bay: Bay { not view.happened_today(game, :warning, batch_of(bay)) }
    prove not has_unseen_warning(game, old game)
    closing = close_day(edit game, plans)
    passed.add(view.passed_day(game, morning + closing.lines))
  }
}
