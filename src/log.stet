// Every line that's logged. The server decides when, and this module is given no session, so a line
// can tell no more of a game than a Milestone does.
import conns
import ./milestone { Milestone }
import ./report { Outcome, Score }

pub fn joined(id: Int) { Log.line("player {id} joined") }

pub fn left(id: Int, reason: conns.CloseReason) { Log.line("player {id} left ({reason.name})") }

pub fn game(id: Int, milestone: Milestone) {
  match milestone {
    :started(some(seed)) => Log.line("player {id} started a game with seed {seed}")
    :started(none) => Log.line("player {id} started a game with a secret seed")
    :finished(Outcome { seed, day, total, score }) =>
      Log.line("player {id} finished seed {seed} on day {day}: total {total}, {verdict(score)}")
    :abandoned(seed, day) => Log.line("player {id} abandoned seed {seed} on day {day}")
  }
}

// These are the report's words. The log would put quotes around its text.
fn verdict(score: Score?) -> LogLine {
  match score {
    some(:over_par(points)) => "{points} over par"
    some(:under_par(points)) => "{points} under par"
    some(:level_with_par) => "level with par"
    none => "no score"
  }
}
