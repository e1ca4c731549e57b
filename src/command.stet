// What a player can type.
import ./rules { last_day }
import ./world { Seed }

pub type Command = nothing | help | quit | new(Seed?) | play(Move)

// The commands that need a game.
pub type Move = status | racks | wait(Days) | end

pub type Days = Int where 1 <= it <= last_day

// The advice never repeats the line, which may hold a terminal's control codes.
pub data BadCommand { advice: Text }

pub fn parse(line: Str) -> Command fails BadCommand {
  match line.lower_ascii().words().list() {
    [] => :nothing
    ["help"] => :help
    ["quit"] => :quit
    ["new"] => :new(none)
    ["new", seed] => :new(parse_number("A seed", seed, 0, Int.max_value()))
    ["status"] => :play(:status)
    ["racks"] => :play(:racks)
    ["wait"] => :play(:wait(1))
    ["wait", days] => :play(:wait(parse_number("The number of days", days, 1, last_day)))
    ["end"] => :play(:end)
    else => fail BadCommand { advice: "That isn't a command. Type help to list them." }
  }
}

fn parse_number(subject: Str, word: Str, low: Int, high: Int) -> Int fails BadCommand {
  claim if succeeds { low <= result <= high }

  if word.to_int() is some(number) and low <= number <= high { return number }
  fail BadCommand { advice: "{subject} has to be a whole number from {low} to {high}." }
}
