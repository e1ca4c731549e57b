// Every line that's logged. The server decides when, and this module is given no session, so a line
// can tell no more of a game than a Milestone does.
import conns
import ./milestone { Milestone }
import ./report { Outcome }

pub fn joined(id: Int) { Log.line("player {id} joined") }

pub fn left(id: Int, reason: conns.CloseReason) { Log.line("player {id} left ({reason.name})") }

pub fn game(id: Int, milestone: Milestone) {
  match milestone {
    :started(some(seed)) => Log.line("player {id} started a game with seed {seed}")
    :started(none) => Log.line("player {id} started a game with a secret seed")
    :finished(Outcome { seed, day, total, score }) => {
      verdict: LogLine = if score is some(earned) { "{earned}" } else { "no score" }
      Log.line("player {id} finished seed {seed} on day {day}: total {total}, {verdict}")
    }
    :abandoned(seed, day) => Log.line("player {id} abandoned seed {seed} on day {day}")
  }
}
