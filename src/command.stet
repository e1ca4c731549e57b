// What a player can type.
import ./game { Quantity }
import ./plan { Plan, SwapAge, max_reserve, max_swap_age }
import ./rules { Batch, Bay, all_bays, bay_label, last_day, max_stock }
import ./world { Seed }

pub type Command = nothing | help | quit | new(Seed?) | play(Move)

// The commands that need a game.
pub type Move =
  | status
  | racks
  | history
  | order(Batch, Quantity)
  | swap(List<Bay>)
  | plans
  | set_plan(Batch, Plan?)
  | wait(Days)
  | end

pub type Days = Int where 1 <= it <= last_day

// The advice never repeats the line, which may hold a terminal's control codes.
pub data BadCommand { advice: Text }

const order_example = "order A 2"
const plan_example = "plan A 40 2"

pub fn parse(line: Str) -> Command fails BadCommand {
  lowered = line.lower_ascii()
  words = lowered.words().list()
  match words {
    [] => :nothing
    ["help"] => :help
    ["quit"] => :quit
    ["new"] => :new(none)
    ["new", seed] => :new(parse_number("A seed", seed, 0, Int.max_value()))
    ["status"] => :play(:status)
    ["racks"] => :play(:racks)
    ["history"] => :play(:history)
    ["order", batch] => :play(:order(parse_batch(batch, order_example), 1))
    ["order", batch, count] => :play(
      :order(
        parse_batch(batch, order_example),
        parse_number("The number of drives", count, 1, max_stock),
      )
    )
    ["order", ..] => fail BadCommand { advice: "Name a batch and a number, as in: {order_example}" }
    ["swap"] => fail BadCommand { advice: "Name the bays, as in: swap 101 203" }
    ["swap", ..] => :play(:swap(parse_bays(words[1..])))
    ["plan"] => :play(:plans)
    ["plan", batch, "off"] => :play(:set_plan(parse_batch(batch, "plan A off"), none))
    ["plan", batch, age, keep] =>
      :play(:set_plan(parse_batch(batch, plan_example), parse_plan(age, keep)))
    ["plan", ..] => fail BadCommand {
      advice: "Name a batch, and then off, or an age and the spares to keep, as in: {plan_example}",
    }
    ["wait"] => :play(:wait(1))
    ["wait", days] => :play(:wait(parse_number("The number of days", days, 1, last_day)))
    ["end"] => :play(:end)
    else => fail BadCommand { advice: "That isn't a command. Type help to list them." }
  }
}

fn parse_number(subject: Str, word: Str, low: Int, high: Int) -> Int fails BadCommand {
  claim if succeeds { low <= result <= high }

  if word.to_int() is some(number) and low <= number <= high { return number }
  fail BadCommand { advice: "{subject} has to be a whole number from {low} to {high}." }
}

fn parse_batch(word: Str, example: Str) -> Batch fails BadCommand {
  Batch.from_name(word) else fail BadCommand { advice: "A batch is A, B or C, as in: {example}" }
}

fn parse_plan(age: Str, keep: Str) -> Plan fails BadCommand {
  swap_age: SwapAge? = if age == "never" {
    none
  } else {
    parse_number("An age other than never", age, 1, max_swap_age)
  }

  Plan { swap_age, reserve: parse_number("The number of spares to keep", keep, 0, max_reserve) }
}

// A bay that's named twice is only swapped once, so that a slip doesn't throw away a new drive.
fn parse_bays(words: [Str]) -> List<Bay> fails BadCommand {
  var bays = List<Bay>()
  for word in words {
    bay = all_bays.first_where(bay => word.to_int() == bay_label(bay))
      else fail BadCommand { advice: "A bay is a number in the racks table, such as 101 or 308." }
    bays.push_unique(bay)
  }

  bays
}
