// What the log may tell of a game: that it started, and then how it ended.
import ./report { Outcome }
import ./rules { Day }
import ./world { Seed }

// A seed gives its curves away, so a game that's still on has only one that its player chose.
pub type Milestone = started(chosen_seed: Seed?) | finished(Outcome) | abandoned(Seed, Day)
