// What a player is shown, apart from the help and the report. Each function returns whole lines.
import unicode
import ./game { Game, OrderRefusal, Retired, SwapRefusal }
import ./plan { Action, Plan, Plans }
import ./rules {
  Batch, Bay, Day, all_bays, batch_of, bay_label, bays_of, last_day, max_stock, partner_of,
}
import ./world { Drive, Seed }

// B17-2 is the second drive of batch B that arrived on day 17. The first drives all show day 0.
fn serial(drive: Drive) -> Text {
  "{drive.batch.letter}{max(drive.arrives_on, 0)}-{drive.number}"
}

fn describe(game: Game, bay: Bay) -> Text { "{bay_label(bay)} ({serial(game.bays[bay])})" }

fn spare(game: Game, drive: Drive) -> Text {
  proved require game.bays.has(drive) or game.stock.has(drive)

  warning = if game.health(drive) is :warning(_) { " with a warning" } else { "" }
  "{serial(drive)} at age {drive.age(game.day)}{warning}"
}

pub fn prompt(game: Game) -> Text {
  spares = Batch.all.map(batch => "{batch.letter}:{game.spares(batch)}").join(" ")
  "[day {game.day} of {last_day} | spares {spares}]\n"
}

pub const no_game_prompt = "[no game | type new or help]\n"

pub fn refusal(reason: Str) -> Text { "Sorry: {reason}\n" }

pub fn opening(game: Game, chosen_seed: Seed?) -> Text {
  heading = if chosen_seed is some(seed) { "seed {seed}" } else { "a secret seed" }
  "New game, with {heading}. Each row is a mirror.\n{racks(game)}"
}

pub type Event =
  | delivery
  | dead_spare
  | failure
  | warning
  | data_loss
  | warned_spare_fitted  // By a plan. The warning began on the shelf, so no morning tells of it.
  | routine_action       // Anything else that a plan did.

// One line about a morning or the plans' actions, and what it tells of.
pub data News { event: Event, batch: Batch, line: Text }

pub fn lines_of(items: [News]) -> Text { items.map(item => item.line).join("") }

pub spec fn happened_this_morning(game: Game, event: Event, batch: Batch) -> Bool {
  match event {
    :warned_spare_fitted | :routine_action => false
    :delivery => game.stock.any(drive => drive.batch == batch and drive.arrives_on == game.day)
    :dead_spare => game.dead_spares.any(dead => dead.drive.batch == batch and dead.day == game.day)
    :failure | :warning | :data_loss => any bay: Bay {
      batch_of(bay) == batch and happened_in_bay(game, event, bay)
    }
  }
}

spec fn happened_in_bay(game: Game, event: Event, bay: Bay) -> Bool {
  match event {
    :delivery | :dead_spare | :warned_spare_fitted | :routine_action => false
    :failure => game.health(game.bays[bay]) == :failed(game.day)
    :warning => game.health(game.bays[bay]) == :warning(game.day)
    :data_loss => game.lost_data_today(bay)
  }
}

spec fn mentions(items: [News], event: Event, batch: Batch) -> Bool {
  items.any(item => item.event == event and item.batch == batch)
}

// What happened this morning, which is empty on a quiet day. Call it before the player or a plan
// acts.
pub fn news(game: Game) -> List<News> {
  claim every item in result { happened_this_morning(game, item.event, item.batch) }
  claim every event: Event, batch: Batch {
    if happened_this_morning(game, event, batch) { mentions(result, event, batch) }
  }

  var items = List<News>()
  for at, batch in Batch.all {
    invariant every done in Batch.all[..at] {
      if happened_this_morning(game, :delivery, done) { mentions(items, :delivery, done) }
    }

    count = game.stock.count(drive => drive.batch == batch and drive.arrives_on == game.day)
    if count == 0 { continue }
    line = "Delivered: {count} of batch {batch.letter}.\n"
    items.push(News { event: :delivery, batch, line })
  }

  spec deliveries = items
  for at, dead in game.dead_spares {
    invariant every item in deliveries { mentions(items, item.event, item.batch) }
    invariant every done in game.dead_spares[..at] {
      if done.day == game.day { mentions(items, :dead_spare, done.drive.batch) }
    }

    if dead.day != game.day { continue }
    line = "Spare {serial(dead.drive)} died on the shelf at age {dead.drive.age(dead.day)}.\n"
    items.push(News { event: :dead_spare, batch: dead.drive.batch, line })
  }

  spec of_spares = items
  for at, bay in all_bays {
    invariant every item in of_spares { mentions(items, item.event, item.batch) }
    invariant every done: Bay, event: Event {
      if done < at and happened_in_bay(game, event, done) { mentions(items, event, batch_of(done)) }
    }

    drive = game.bays[bay]
    batch = batch_of(bay)
    subject = "bay {describe(game, bay)} at age {drive.age(game.day)}"
    match game.health(drive) {
      :failed(day) if day == game.day =>
        items.push(News { event: :failure, batch, line: "FAILED: {subject}.\n" })
      :warning(day) if day == game.day =>
        items.push(News { event: :warning, batch, line: "WARNING: {subject}.\n" })
      :failed(_) | :warning(_) | :healthy => {}
    }

    if game.lost_data_today(bay) {
      line = "DATA LOST: its mirror partner, bay {bay_label(partner_of(bay))}, was down.\n"
      items.push(News { event: :data_loss, batch, line })
    }
  }

  items
}

// A day that a wait goes past, which is left out if there's nothing to tell.
pub fn passed_day(game: Game, morning: [News], evening: [News]) -> Text {
  lines = lines_of(morning) + lines_of(evening)
  if lines.is_empty() { "" } else { "Day {game.day}.\n{lines}" }
}

pub fn stopping_day(game: Game, morning: [News]) -> Text {
  reminder = if game.day == last_day {
    " This is the last day: wait once more to finish."
  } else {
    ""
  }

  "Day {game.day}.{reminder}\n{lines_of(morning)}{status(game)}"
}

// What needs the player's attention now.
pub fn status(game: Game) -> Text {
  down = all_bays.filter(bay => game.is_down(bay)).map(bay => describe(game, bay))
  warned = all_bays.filter_map(bay => {
    :warning(since) = game.health(game.bays[bay]) else return none
    "{describe(game, bay)} since day {since}"
  })

  oldest = Batch.all.filter_map(batch => {
    working = bays_of(batch).filter(bay => not game.is_down(bay))
    bay = try working.max_by(bay => game.bays[bay].age(game.day))
    "{batch.letter} in {bay_label(bay)} at age {game.bays[bay].age(game.day)}"
  })

  list("Down", down) + list("Warnings", warned) + list("Oldest", oldest) + on_order(game)
}

fn on_order(game: Game) -> Text {
  var deliveries = List<Text>()
  for day in game.day + 1..=last_day {
    for batch in Batch.all {
      count = game.stock.count(drive => drive.batch == batch and drive.arrives_on == day)
      if count > 0 { deliveries.push("{count} {batch.letter} on day {day}") }
    }
  }

  list("On order", deliveries)
}

// Each row is one mirror.
pub fn racks(game: Game) -> Text {
  var rows: List<List<Text>> = [
    ["bay", "drive", "age", "health", "|", "bay", "drive", "age", "health"],
  ]
  for bay in all_bays {
    if bay < partner_of(bay) {
      rows.push(cells(game, bay) + ["|"] + cells(game, partner_of(bay)))
    }
  }

  shelf = game.stock.filter(drive => game.is_on_shelf(drive)).map(drive => spare(game, drive))

  unicode.format_table(rows, [:left, :left, :right, :left, :left, :left, :left, :right])
    + list("Spares", shelf)
    + on_order(game)
}

fn cells(game: Game, bay: Bay) -> List<Text> {
  drive = game.bays[bay]
  (age, health) = match game.health(drive) {
    :healthy => (drive.age(game.day), "ok")
    :warning(since) => (drive.age(game.day), "WARNING day {since}")
    :failed(on) => (on - drive.arrives_on, "FAILED day {on}")
  }

  ["{bay_label(bay)}", serial(drive), "{age}", health]
}

pub fn swapped(game: Game, bay: Bay, removed: Drive, had_failed: Bool) -> Text {
  state = if had_failed { "failed" } else { "working" }
  "Bay {bay_label(bay)}: pulled {state} {serial(removed)}, fitted {spare(game, game.bays[bay])}.\n"
}

pub fn refused_swap(bay: Bay, reason: SwapRefusal) -> Text {
  refusal(match reason {
    :last_copy => "Bay {bay_label(bay)} has the only working drive of its mirror. "
      + "Swap bay {bay_label(partner_of(bay))} first."
    :no_spare => "There's no spare of batch {batch_of(bay).letter} for bay {bay_label(bay)}."
  })
}

pub fn ordered(batch: Batch, quantity: Int, arrival: Day) -> Text {
  "Ordered {quantity} of batch {batch.letter}, to arrive on day {arrival}.\n"
}

pub fn refused_order(batch: Batch, reason: OrderRefusal) -> Text {
  refusal(match reason {
    :too_late => "Batch {batch.letter} takes {batch.lead_days} days, and the game ends before then."
    :no_room => "You can have at most {max_stock} spares of a batch, counting those on order."
  })
}

// Call it straight after the plans act, while each drive that they fitted is still in its bay.
pub fn plan_action(game: Game, action: Action) -> News {
  match action {
    :swap(bay, removed, had_failed) => {
      has_warning = game.health(game.bays[bay]) is :warning(_)
      News {
        event: if has_warning { :warned_spare_fitted } else { :routine_action },
        batch: batch_of(bay),
        line: "Plan: {swapped(game, bay, removed, had_failed)}",
      }
    }
    :order(batch, quantity, arrival) => News {
      event: :routine_action,
      batch,
      line: "Plan: {ordered(batch, quantity, arrival)}",
    }
  }
}

pub fn plan_line(batch: Batch, plan: Plan?) -> Text {
  some(figures) = plan else return "Plan for {batch.letter}: none.\n"
  swaps = if figures.swap_age is some(age) { "swap at age {age}" } else { "no early swaps" }
  "Plan for {batch.letter}: {swaps}, keep {figures.reserve}.\n"
}

pub fn plan_lines(plans: Plans) -> Text {
  Batch.all.map(batch => plan_line(batch, plans[Int(batch)])).join("")
}

// The evidence so far about each batch's curve, which includes the drives that haven't failed.
pub fn history(game: Game) -> Text {
  failed = game.failures + game.dead_spares
  working = (game.bays + game.stock).filter(drive => {
    drive.arrives_on <= game.day and game.health(drive) is not :failed(_)
  })

  var text = ""
  for batch in Batch.all {
    current_ages = working.filter(drive => drive.batch == batch).map(drive => drive.age(game.day))
    text.add("Batch {batch.letter}, by age in days\n")
    text.add(ages("failed", final_ages(failed, batch)))
    text.add(ages("swapped early", final_ages(game.early_swaps, batch)))
    text.add(ages("still working", current_ages))
  }

  text
}

fn final_ages(drives: [Retired], batch: Batch) -> List<Int> {
  drives.filter(each => each.drive.batch == batch).map(each => each.drive.age(each.day))
}

fn ages(title: Str, days: [Int]) -> Text {
  shown = if days.is_empty() { "none" } else { days.sorted().map(age => "{age}").join(" ") }
  "  {title}: {shown}\n"
}

fn list(title: Str, items: [Text]) -> Text {
  if items.is_empty() { "" } else { "{title}: {items.join(", ")}.\n" }
}
