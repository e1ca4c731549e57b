// One player's side of the conversation: it turns each line into a reply.
import ./command { Move }
import ./days { close_day, wait }
import ./game { Game, Quantity }
import ./help
import ./milestone { Milestone }
import ./plan { Plan, Plans, no_plans, carry_out }
import ./report
import ./rules { Batch, Bay, Day, last_day }
import ./score { Score }
import ./view
import ./world { Seed, World }

pub data Reply {
  text: Text,
  is_last: Bool = false,
  milestone: Milestone? = none,  // For the log, and not for the player.
}

// One game, and all else that starts and ends with it.
type Playthrough {
  game: Game,
  was_seed_chosen: Bool,
  plans: Plans = no_plans,
  last_plans: Plans = no_plans,  // For the report, which grades a plan even if it was turned off.
}

pub type Session { current: Playthrough? }

pub fn Session.new() -> Session { Session { current: none } }

pub spec fn Session.is_playing(self) -> Bool { @current is not none }

spec fn Session.today(self) -> Day? { @current?.game.day }

// The days that a reply left behind, and the final one if it ended the game.
spec fn days_closed(before: Session, after: Session) -> Int {
  if before.today() is some(day) { (after.today() else day + 1) - day } else { 0 }
}

pub fn greeting() -> Reply { Session.new().reply(help.welcome) }

pub fn Session.answer(edit self, line: Str) -> Reply {
  spec was_playing = (old self).is_playing()

  // Only a reply that ends the player's game unseals a world, even a second one of the same seed.
  claim if not was_playing or @is_playing() { World.unseal never called }

  // No other reply makes a second world either, which it could run ahead to see what will fail.
  claim if @is_playing() { World.new.calls.size == Int(not was_playing) }
  claim if not was_playing and not @is_playing() { World.new never called }
  claim if not was_playing { Game.next_day never called }

  // A score is worked out exactly when the reply ends a game that had reached the last day.
  claim (Score.of called) == (not @is_playing() and (old self).today() == last_day)

  // The report is told that the seed was chosen exactly when this game didn't draw a secret one.
  spec was_seed_chosen = (old @current)?.was_seed_chosen
  claim if not was_playing and @current is some(started) {
    started.was_seed_chosen == (Game.with_secret_seed never called)
  }

  claim if was_playing and @is_playing() { @current?.was_seed_chosen == was_seed_chosen }
  claim before report.render(_, told, _) { told == was_seed_chosen }

  // The plans act once for each day that closes, and a new game has none.
  claim never uses carry_out except [close_day, report.render]
  claim close_day.calls.size == days_closed(old self, self)
  claim if not was_playing and @current is some(started) {
    started.plans == no_plans and started.last_plans == no_plans
  }

  // The log hears of a game exactly when it starts and when it ends.
  claim match result.milestone {
    some(:started(_)) => not was_playing and @is_playing()
    some(:finished(_)) => was_playing and not @is_playing()
    some(:abandoned(_, _)) => false
    none => was_playing == @is_playing()
  }

  claim if result.is_last { result.milestone is none }

  // It's told a new game's seed exactly when the player chose it, and then the report's figures.
  claim if result.milestone is some(:started(chosen_seed)) {
    if chosen_seed is some(seed) {
      Game.new(seed) called and Game.with_secret_seed never called
    } else {
      Game.with_secret_seed called
    }
  }

  claim if result.milestone is some(:finished(outcome)) {
    any report.render(_, _, _) returned sent { sent.outcome == outcome }
  }

  typed = command.parse(line) catch e { return @refuse(e.advice) }
  match typed {
    :nothing => @reply("")
    :help => @reply(help.instructions())
    :quit => Reply { text: "Goodbye.\n", is_last: true }
    :new(seed) => @start(seed)
    :play(move) => @play(move)
  }
}

// Ends any game with no report. It uses the session up, so nobody plays on once the seed is out.
pub fn Session.abandon(take self) -> Milestone? {
  claim (result is not none) == (old self).is_playing()
  claim if result is some(milestone) {
    milestone is :abandoned(seed, day)
      and day == (old self).today()
      and any Game.finish(_) returned ending { ending.truth.seed == seed }
  }

  playthrough = try take @current
  ending = playthrough.game.finish()
  :abandoned(ending.truth.seed, ending.day)
}

pub fn Session.refuse(self, reason: Str) -> Reply { @reply(view.refusal(reason)) }

// Every reply but the last ends with a prompt, which is the only line that starts with "[".
fn Session.reply(self, lines: Str, milestone: Milestone? = none) -> Reply {
  prompt = if @current is some(playthrough) {
    view.prompt(playthrough.game)
  } else {
    view.no_game_prompt
  }

  Reply { text: "{lines}{prompt}", milestone }
}

fn Session.start(edit self, chosen_seed: Seed?) -> Reply {
  if @current is not none {
    return @refuse("You're in a game. Type end to finish it first.")
  }

  game = if chosen_seed is some(seed) { Game.new(seed) } else { Game.with_secret_seed() }
  text = view.opening(game, chosen_seed)
  @current = Playthrough { game, was_seed_chosen: chosen_seed is not none }
  @reply(text, milestone: :started(chosen_seed))
}

fn Session.play(edit self, move: Move) -> Reply {
  // This is a step toward the same claim of `answer`.
  claim close_day.calls.size == days_closed(old self, self)

  edit playthrough = @current else return @refuse("There's no game yet. Type new to start one.")
  edit game = playthrough.game
  lines = match move {
    :status => view.status(game)
    :racks => view.racks(game)
    :history => view.history(game)
    :order(batch, quantity) => order(edit game, batch, quantity)
    :swap(bays) => bays.map(bay => swap_bay(edit game, bay)).join("")
    :plans => view.plan_lines(playthrough.plans)
    :set_plan(batch, plan) => playthrough.set_plan(batch, plan)
    :wait(days) if game.day < last_day => wait(edit game, playthrough.plans, days)
    :wait(_) | :end => return @finish()
  }

  @reply(lines)
}

fn order(edit game: Game, batch: Batch, quantity: Quantity) -> Text {
  arrival = game.order(batch, quantity) catch e { return view.refused_order(batch, e) }
  view.ordered(batch, quantity, arrival)
}

fn swap_bay(edit game: Game, bay: Bay) -> Text {
  removed = game.bays[bay]
  had_failed = game.is_down(bay)
  game.swap(bay) catch e { return view.refused_swap(bay, e) }
  view.swapped(game, bay, removed, had_failed)
}

fn Playthrough.set_plan(edit self, batch: Batch, plan: Plan?) -> Text {
  @plans[Int(batch)] = plan
  if plan is not none { @last_plans[Int(batch)] = plan }
  view.plan_line(batch, plan)
}

fn Session.finish(edit self) -> Reply {
  proved require @is_playing()

  var playthrough = @current.take() else panic("only a game can be finished")
  actions = view.lines_of(close_day(edit playthrough.game, playthrough.plans))
  ending = playthrough.game.finish()
  final_report = report.render(ending, playthrough.was_seed_chosen, playthrough.last_plans)
  @reply(actions + final_report.text, milestone: :finished(final_report.outcome))
}
