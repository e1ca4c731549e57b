// One player's side of the conversation: it turns each line into a reply.
import ./command { Days, Move }
import ./game { Game }
import ./rules { last_day }
import ./view
import ./world { Seed }

pub data Reply { text: Text, is_last: Bool = false }

pub type Session { game: Game? }

pub fn Session.new() -> Session { Session { game: none } }

pub fn greeting() -> Reply { Session.new().reply("Guess the Failing Drives\n") }

pub fn Session.answer(edit self, line: Str) -> Reply {
  typed = command.parse(line) catch e { return @refuse(e.advice) }
  lines = match typed {
    :nothing => ""
    :help => "Commands: new [SEED], status, racks, wait [DAYS], end, help, quit\n"
    :quit => return Reply { text: "Goodbye.\n", is_last: true }
    :new(seed) => @start(seed)
    :play(move) => @play(move)
  }

  @reply(lines)
}

pub fn Session.refuse(self, reason: Str) -> Reply { @reply(refusal(reason)) }

fn refusal(reason: Str) -> Text { "Sorry: {reason}\n" }

// Every reply but the last ends with a prompt, which is the only line that starts with "[".
fn Session.reply(self, lines: Str) -> Reply {
  prompt = if @game is some(game) { view.prompt(game) } else { "[no game | type new or help]\n" }
  Reply { text: "{lines}{prompt}" }
}

fn Session.start(edit self, chosen_seed: Seed?) -> Text {
  if @game is not none {
    return refusal("You're in a game. Type end to finish it first.")
  }

  game = Game.new(chosen_seed else Random.below(Int.max_value()))
  heading = if chosen_seed is some(seed) { "seed {seed}" } else { "a secret seed" }
  text = "New game, with {heading}. Each row is a mirror.\n{view.racks(game)}"
  @game = take game
  text
}

fn Session.play(edit self, move: Move) -> Text {
  edit game = @game else return refusal("There's no game yet. Type new to start one.")
  match move {
    :status => view.status(game)
    :racks => view.racks(game)
    :wait(days) if game.day < last_day => wait(edit game, days)
    :wait(_) | :end => @finish()
  }
}

// Stops early at any news, and at the last day, so that the player always gets to act on it.
fn wait(edit game: Game, days: Days) -> Text {
  until = min(game.day + days, last_day)
  var news = ""
  while game.day < until and news.is_empty() {
    game.next_day()
    news = view.news(game)
  }

  reminder = if game.day == last_day {
    " This is the last day: wait once more to finish."
  } else {
    ""
  }

  "Day {game.day}.{reminder}\n{news}{view.status(game)}"
}

fn Session.finish(edit self) -> Text {
  game = @game.take() else panic("only a game can be finished")
  "Game over on day {game.finish().day}.\n"
}
