// A player for the tests, who types lines into a session and knows only what the replies say.
import ./narrator { letter }
import ./rules { Batch, Charge }
import ./session { Session }
import ./world { Seed }

pub const no_game = "[no game | type new or help]\n"

pub const plans_of_55_2: List<Str> = ["plan A 55 2", "plan B 55 2", "plan C 55 2"]

pub fn plan_command(batch: Batch, age: Int?, keep: Int) -> Text {
  "plan {letter(batch)} {age.map(days => "{days}") else "never"} {keep}"
}

pub type Player { session: Session, last_reply: Text = no_game }

pub fn Player.new() -> Player { Player { session: Session.new() } }

// A player on day 1 of a game, with these plans set.
pub fn playing(seed: Seed, plans: [Str] = []) -> Player {
  var player = Player.new()
  _ = player.say("new {seed}")
  for line in plans { expect player.say(line).starts_with("Plan for ") }
  player
}

pub fn Player.say(edit self, line: Str) -> Text {
  @last_reply = @session.answer(line).text
  @last_reply
}

pub fn Player.type_lines(edit self, lines: [Str]) {
  for line in lines { _ = @say(line) }
}

pub fn Player.is_in_a_game(self) -> Bool { not @last_reply.ends_with(no_game) }

pub fn Player.day(self) -> Int {
  @last_reply.cut_text("[day ").1?.words().first()?.to_int() else panic("there's no game")
}

// Returns all the replies on the way.
pub fn Player.wait_until(edit self, day: Int) -> Text {
  var replies = ""
  while @day() < day { replies.add(@say("wait {day - @day()}")) }
  replies
}

// The numbers in one row of a report's costs, after its title.
pub fn row(ending: Str, title: Str) -> List<Int> {
  line = ending.lines().first_where(line => line.starts_with(title)) else panic("no such row")
  line.words().filter_map(word => word.to_int())
}

pub fn player_counts(ending: Str) -> List<Int> {
  Charge.all.map(charge => row(ending, charge.title)[1])
}

pub fn policy_counts(ending: Str) -> List<Int> {
  Charge.all.map(charge => row(ending, charge.title)[3])
}
