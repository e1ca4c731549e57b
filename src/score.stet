// How a player's total compares with the policy's.
import ./tally { Tally }

pub type Score = over_par(i128) | under_par(i128) | level_with_par

pub fn Score.of(player: Tally, par: Tally) -> Score {
  over = player.total_cost() - par.total_cost()
  if over > 0 { :over_par(over) } else if over < 0 { :under_par(-over) } else { :level_with_par }
}

// The report and the log share these words. If they were a Text, the log would put them in quotes.
pub Score is Shown {
  fn text(self) -> LogLine {
    match self {
      :over_par(points) => "{points} over par"
      :under_par(points) => "{points} under par"
      :level_with_par => "level with par"
    }
  }
}
