// Words each reply that a player is due, from the plain model, and with none of view.stet.
//
// Its words come only from what has happened in the model so far, and from today's health. So a
// session that matches it, byte for byte, has said what's true and nothing more.
import unicode
import ./model { Model }
import ./plan { Plan, Plans }
import ./rules { Batch }
import ./world { Drive, Health, World }

pub type Narrator {
  world: World,
  pub readonly model: Model,
  bought: List<Drive>,  // Spares are listed in this order.
  failed_ages: List<(Batch, Int)> = [],
  swapped_ages: List<(Batch, Int)> = [],
  plans: Map<Batch, Plan> = Map(),
  pub readonly last_plans: Plans = [none, none, none],
}

pub fn Narrator.new(take world: World) -> Narrator {
  model = Model.new(world)
  Narrator { world, model, bought: model.shelf }
}

pub fn label(bay: Int) -> Text { "{bay / 8 + 1}0{bay % 8 + 1}" }

pub fn letter(batch: Batch) -> Text { batch.name.upper_ascii() }

fn serial(drive: Drive) -> Text {
  "{letter(drive.batch)}{max(drive.arrives_on, 0)}-{drive.number}"
}

fn sentence(title: Str, items: [Text]) -> Text {
  if items.is_empty() { "" } else { "{title}: {items.join(", ")}.\n" }
}

fn Narrator.health(self, drive: Drive) -> Health { @world.health(drive, @model.day) }

fn Narrator.age(self, drive: Drive) -> Int { @model.day - drive.arrives_on }

fn Narrator.bay(self, bay: Int) -> Text { "{label(bay)} ({serial(@model.bays[bay])})" }

fn Narrator.spare(self, drive: Drive) -> Text {
  text = "{serial(drive)} at age {@age(drive)}"
  if @health(drive) == :healthy { text } else { "{text} with a warning" }
}

pub fn Narrator.prompt(self) -> Text {
  counts = Batch.all.map(batch => @model.shelf.count(drive => drive.batch == batch))
  "[day {@model.day} of 120 | spares A:{counts[0]} B:{counts[1]} C:{counts[2]}]\n"
}

fn Narrator.on_order(self) -> Text {
  orders = @model.orders.sorted_by(order => (order.1, Int(order.0)))
  deliveries = orders.chunks_by(order => order).list()
  sentence("On order", deliveries.map(all => "{all.size} {letter(all[0].0)} on day {all[0].1}"))
}

pub fn Narrator.status(self) -> Text {
  var down = List<Text>(), warned = List<Text>(), oldest = List<Text>()
  for bay, drive in @model.bays {
    if @model.is_down[bay] { down.push(@bay(bay)) }
    if @health(drive) is :warning(since) { warned.push("{@bay(bay)} since day {since}") }
  }

  for batch in Batch.all {
    working = List.filled_by(8, i => Int(batch) + 3 * i).filter(bay => not @model.is_down[bay])
    bay = working.sorted_by(bay => -@model.age(bay)).first() else continue
    oldest.push("{letter(batch)} in {label(bay)} at age {@model.age(bay)}")
  }

  sentence("Down", down) + sentence("Warnings", warned) + sentence("Oldest", oldest) + @on_order()
}

pub fn Narrator.racks(self) -> Text {
  cells: List<List<Text>> = List.filled_by(24, bay => {
    drive = @model.bays[bay]
    match @health(drive) {
      :healthy => [label(bay), serial(drive), "{@age(drive)}", "ok"]
      :warning(since) => [label(bay), serial(drive), "{@age(drive)}", "WARNING day {since}"]
      :failed(on) => [label(bay), serial(drive), "{on - drive.arrives_on}", "FAILED day {on}"]
    }
  })

  titles: List<Text> = ["bay", "drive", "age", "health"]
  var rows: List<List<Text>> = [titles + ["|"] + titles]
  for bay in 0..24 by 2 { rows.push(cells[bay] + ["|"] + cells[bay + 1]) }
  shelf = @bought.filter(drive => @model.shelf.has(drive))
  unicode.format_table(rows, [:left, :left, :right, :left, :left, :left, :left, :right])
    + sentence("Spares", shelf.map(drive => @spare(drive)))
    + @on_order()
}

pub fn Narrator.history(self) -> Text {
  var working = @model.shelf.map(drive => (drive.batch, @age(drive)))
  for bay, drive in @model.bays {
    if not @model.is_down[bay] { working.push((drive.batch, @age(drive))) }
  }

  Batch.all
    .map(batch => """
      Batch {letter(batch)}, by age in days
        failed: {ages_of(batch, @failed_ages)}
        swapped early: {ages_of(batch, @swapped_ages)}
        still working: {ages_of(batch, working)}

      """)
    .join("")
}

fn ages_of(batch: Batch, records: [(Batch, Int)]) -> Text {
  ages = records.filter(record => record.0 == batch).map(record => record.1)
  if ages.is_empty() { "none" } else { ages.sorted().map(age => "{age}").join(" ") }
}

pub fn Narrator.order(edit self, batch: Batch, quantity: Int) -> Text {
  lead = [3, 5, 8][Int(batch)]
  if @model.day + lead > 120 {
    return "Sorry: Batch {letter(batch)} takes {lead} days, and the game ends before then.\n"
  }

  due = @model.order(batch, quantity)
    else return "Sorry: You can have at most 99 spares of a batch, counting those on order.\n"
  count = @model.orders.count(order => order == (batch, due))
  for number in count - quantity + 1..=count {
    @bought.push(Drive { batch, arrives_on: due, number })
  }

  "Ordered {quantity} of batch {letter(batch)}, to arrive on day {due}.\n"
}

pub fn Narrator.swap(edit self, bay: Int) -> Text {
  if @model.is_only_working_drive(bay) {
    return "Sorry: Bay {label(bay)} has the only working drive of its mirror. "
      + "Swap bay {label(bay ^ 1)} first.\n"
  }

  (pulled, was_down) = (@model.bays[bay], @model.is_down[bay])
  if not @model.swap(@world, bay) {
    return "Sorry: There's no spare of batch {letter(pulled.batch)} for bay {label(bay)}.\n"
  }

  if not was_down { @swapped_ages.push((pulled.batch, @age(pulled))) }
  state = if was_down { "failed" } else { "working" }
  "Bay {label(bay)}: pulled {state} {serial(pulled)}, fitted {@spare(@model.bays[bay])}.\n"
}

pub fn Narrator.plan(self, batch: Batch) -> Text {
  words = match @plans.get(batch) {
    none => "none"
    some(Plan { swap_age: none, reserve }) => "no early swaps, keep {reserve}"
    some(Plan { swap_age: some(age), reserve }) => "swap at age {age}, keep {reserve}"
  }

  "Plan for {letter(batch)}: {words}.\n"
}

pub fn Narrator.set_plan(edit self, batch: Batch, plan: Plan?) -> Text {
  if plan is some(figures) {
    @plans[batch] = figures
    @last_plans[Int(batch)] = figures
  } else {
    _ = @plans.swap_remove(batch)
  }

  @plan(batch)
}

// Carries out the plans by hand, as a player would, and leaves out the refusals.
pub fn Narrator.close_day(edit self) -> Text {
  var failed = List<Int>(), due = List<Int>(), replies = List<Text>()
  for bay, drive in @model.bays {
    plan = @plans.get(drive.batch) else continue
    if @model.is_down[bay] {
      failed.push(bay)
    } else if @age(drive) >= (plan.swap_age else 1000) {
      due.push(bay)
    }
  }

  for bay in failed + due { replies.push(@swap(bay)) }
  for at, batch in Batch.all {
    plan = @plans.get(batch) else continue
    wanted = plan.reserve + List.filled_by(8, i => at + 3 * i).count(bay => {
      @model.is_down[bay] or @model.age(bay) + [3, 5, 8][at] >= (plan.swap_age else 1000)
    })

    if wanted > @model.held(batch) { replies.push(@order(batch, wanted - @model.held(batch))) }
  }

  replies.filter(reply => not reply.starts_with("Sorry")).map(reply => "Plan: {reply}").join("")
}

pub fn Narrator.wait(edit self, days: Int) -> Text {
  var actions = @close_day(), told = copy actions, news = ""
  for night in 1..=days {
    (morning, batches) = @next_day()
    news = morning
    if @model.day == 120 {
      return "{told}Day 120. This is the last day: wait once more to finish.\n{news}{@status()}"
    }

    if night == days or news.contains("WARNING") or news.contains("DATA LOST") { break }
    if batches.any(batch => not @plans.has(batch)) or actions.contains("with a warning") { break }
    actions = @close_day()
    if news != "" or actions != "" { told.add("Day {@model.day}.\n{news}{actions}") }
  }

  "{told}Day {@model.day}.\n{news}{@status()}"
}

// The news is whatever differs from last night. It comes with the batches that gained or lost a
// drive.
fn Narrator.next_day(edit self) -> (Text, List<Batch>) {
  before = @model
  @model.next_day(@world)
  var news = "", batches = List<Batch>()
  for batch in Batch.all {
    count = before.orders.count(order => order == (batch, @model.day))
    if count == 0 { continue }
    batches.push(batch)
    news.add("Delivered: {count} of batch {letter(batch)}.\n")
  }

  for drive in @bought.filter(drive => before.shelf.has(drive) and not @model.shelf.has(drive)) {
    @failed_ages.push((drive.batch, @age(drive)))
    batches.push(drive.batch)
    news.add("Spare {serial(drive)} died on the shelf at age {@age(drive)}.\n")
  }

  var is_down = copy before.is_down
  for bay, drive in before.bays {
    if @health(drive) == :warning(@model.day) {
      news.add("WARNING: bay {@bay(bay)} at age {@age(drive)}.\n")
    }

    if is_down[bay] or not @model.is_down[bay] { continue }
    is_down[bay] = true
    @failed_ages.push((drive.batch, @age(drive)))
    batches.push(drive.batch)
    news.add("FAILED: bay {@bay(bay)} at age {@age(drive)}.\n")
    if is_down[bay ^ 1] {
      news.add("DATA LOST: its mirror partner, bay {label(bay ^ 1)}, was down.\n")
    }
  }

  (news, batches)
}
