// However a player's input ends, the game is logged and the place is freed.
import net
import tasks
import ./harness {
  ask, check, connect, converse, ends_within, finish, fresh_log_file, join_and_start, log_with,
  story_of, with_server,
}

// The system decides whether a player's close reaches the server as a reset.
fn check_abandoned(id: Int, log: [Str]) {
  story = story_of(id, log)
  check(
    story.replace("(reset)", "(closed)")
      == "joined; started a game with seed 7; abandoned seed 7 on day 1; left (closed)",
    "player {id} abandons the game and leaves, and not: {story}",
  )
}

fn leave_with_lines_unanswered() {
  for (lines, linger, is_reset) in [
    ("status\n".repeat(3), 0s, false),
    ("status\n".repeat(10), 0s, false),
    ("status\n".repeat(300), 0s, false),
    ("status\n".repeat(2), 0s, true),
    ("help\n".repeat(20_000), 1s, false),
  ] {
    with_server(log: fresh_log_file(), () => {
      player = join_and_start(seed: 7)
      player.add(lines)
      if linger > 0s { _ = tasks.sleep(linger) }
      if is_reset { net.reset(player) } else { Net.close(player) }
      check_abandoned(1, log_with(" left ").lines())
    })
  }
}

// There are more visitors than places, so the last ones need the first ones' places.
fn play_while_visitors_vanish() {
  player = join_and_start(seed: 42)
  for _ in 0..1500 {
    visitor = connect()
    check(ends_within(10s, () => ask(visitor, "", "[no game")), "every visitor is greeted")
    ask(visitor, "new 7\n", "[day 1 ")
    visitor.add("status\n".repeat(10))
    Net.close(visitor)
  }

  log = log_with(" left ", times: 1500)
  lines = log.lines()
  for id in 2..=1501 { check_abandoned(id, lines) }
  check(finish(player, "wait\n").starts_with("Day 2.\n"), "the first player's game goes on")
}

fn finish_sending_and_read_on() {
  replies = converse("new 7\n" + "status\n".repeat(3) + "order A 2\nend\n")
  check(replies.count("\n[") == 1 + 6, "the greeting and all six replies come")
  check(
    story_of(1, log_with(" left ").lines())
      == "joined; started a game with seed 7; finished seed 7 on day 1: total 40, no score; "
        + "left (closed)",
    "a player who has only finished sending finishes the game",
  )
}

fn finish_without_a_line_ending() {
  check(converse("\n\nhelp").count("[no game") == 4, "a last line needs no line ending")
}

fn main() {
  with_server(log: :default, finish_without_a_line_ending)
  with_server(log: fresh_log_file(), finish_sending_and_read_on)
  leave_with_lines_unanswered()
  with_server(log: fresh_log_file(), play_while_visitors_vanish)
}
