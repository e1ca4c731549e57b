// Plays against the built server over real sockets: the largest game, a flood, a full house, a
// log that nobody reads, a shutdown in the middle of 1,000 games, players who vanish, and a
// terminal that's closed or paused.
import exec
import io
import net
import settings
import tasks

const final_score = "\nScore: "
const early_end = "\nNo score: "

fn check(condition: Bool, expectation: Str) {
  if not condition { panic("expected that {expectation}") }
}

fn server_port() -> net.Port { settings.port("PORT") else panic("PORT isn't set") }

fn connect() -> net.Conn { net.connect("127.0.0.1", server_port()) }

// Sends all the commands, closes its side as `nc -N` does, and returns all that comes back.
fn finish(connection: net.Conn, commands: Str) -> Text {
  (_, replies) = tasks.all(
    () => {
      connection.add(commands)
      Net.shutdown(connection)
    },
    () => read_to_end(connection),
  )

  replies
}

fn read_to_end(connection: net.Conn) -> Text {
  var received = List<u8>()
  while connection.next() is some(bytes) { received.extend(bytes) }
  received.utf8_lossy()
}

fn converse(commands: Str) -> Text { finish(connect(), commands) }

// Fills the stock whenever it can, and swaps every spare in on the day that it arrives.
fn play_largest_game() {
  day = "swap 101 102 103\n".repeat(100) + "order a 99\norder b 99\norder c 99\nhistory\nwait\n"
  replies = converse("new 1\n" + day.repeat(120))
  check(replies.count("Delivered: 99 of batch A") == 39, "batch A is delivered every three days")
  check(replies.count("\n[") == 2 + 120 * day.count("\n"), "every line is answered")
  check(replies.contains(final_score), "the largest game is scored")
}

// These plans swap every drive daily while there are spares, so the waits have the most to tell.
fn play_busiest_plans() {
  plans = "plan a 1 8\nplan b 1 8\nplan c 1 8\n"
  round = "order a 80\norder b 80\norder c 80\nwait 120\n"
  replies = converse("new 1\n" + plans + round.repeat(120))
  count = replies.cut_text("\nearly swaps").1?.words().get(1) else panic("the game ends")
  check(count.to_int() == replies.count("pulled working"), "every early swap is told")
  check(replies.count("Plan: Bay ") > 1000, "the plans are kept busy")
  check(replies.count("\n[") == 5 + 120 * round.count("\n"), "every line is answered")
}

// Ending is the slowest command. If the flood's lines were answered first, they'd all be done by
// the time that the other player got a reply.
fn play_beside_a_flood() {
  flooder = connect()
  flooder.add("new 1\nend\n".repeat(3000))
  Net.shutdown(flooder)
  _ = flooder.next()

  (flood_done, player_done) = tasks.all(
    () => {
      check(read_to_end(flooder).count(early_end) > 2900, "the flood is answered")
      Clock.monotonic()
    },
    () => {
      check(converse("new\nwait\nend").contains(early_end), "a newcomer can play")
      Clock.monotonic()
    },
  )

  check(player_done < flood_done, "a newcomer doesn't wait for the flood")
}

// Work that fails before the limit, as it does if the server hangs up, counts as having ended.
fn ends_within<E>(limit: Duration, work: fn() fails E) -> Bool {
  tasks.within(limit, () => {
    work() catch _ {}
  }) is :whole(_)
}

// If the server kept reading from a player who takes no replies, that one could fill its memory.
fn send_without_reading() {
  flooder = connect()
  megabyte = "help\n".repeat(200_000)
  is_all_sent = ends_within(2s, () => {
    for _ in 0..200 { flooder.add(megabyte) }
  })

  check(not is_all_sent, "the server stops reading")
  check(converse("new\nend").contains(early_end), "others can still play")
}

fn play_with_a_full_house() {
  var players = List<net.Conn>()
  for _ in 0..1000 { players.push(connect()) }
  for player in players { player.add("new 7\n") }
  latecomer = connect()
  check(not ends_within(500ms, () => { _ = latecomer.next() }), "a newcomer waits for a place")

  commands = "wait 120\n".repeat(120)
  expected = finish(players[0], commands)
  check(finish(latecomer, "new 7\n" + commands) == expected, "a newcomer gets a place that's freed")
  check(expected.contains(final_score), "a game that's left alone ends")
  for player in players[1..] {
    check(finish(player, commands) == expected, "a seed replays")
  }
}

// Each visit logs two lines, and a pipe is full after about 1,400 visits.
fn play_while_the_log_is_stuck() {
  player = connect()
  player.add("new 42\n")
  for _ in 0..3000 {
    check(ends_within(10s, () => { _ = converse("") }), "a stuck log holds no visitor up")
  }

  // These games log more than the 1 MB that's kept.
  games = converse("new {Int.max_value()}\nend\n".repeat(10_000))
  check(games.count(early_end) == 10_000, "a stuck log holds no game up")

  commands = "wait 30\nend\n"
  check(finish(player, commands) == converse("new 42\n" + commands), "a game goes on")
}

fn server_words() -> List<Text> {
  program = Env.get("PROGRAM") else panic("PROGRAM isn't set")
  ["{program}", "--listen", "127.0.0.1:{server_port()}"]
}

// Returns once the server has said that it's listening.
fn launch(command: exec.Command, options: exec.Start) -> exec.Child {
  :started(server) = exec.start(command, options) else panic("the server didn't start")
  if Exec.stream(server, :output)?.next() is none { panic("the server didn't start") }
  server
}

fn start_server(log: exec.Stdio) -> exec.Child {
  launch(exec.any_command(server_words()), exec.Start { output: :pipe, error: log })
}

fn stop_server(server: exec.Child) {
  check(exec.stop(server, :term, 10s) is :exited(0), "the server stops cleanly")
}

fn with_server<E>(log: exec.Stdio, play: fn() fails E) {
  server = start_server(log)
  play()
  stop_server(server)
}

// Sends the commands, and reads until the replies have `awaited`.
fn ask(player: net.Conn, commands: Str, awaited: Str) {
  player.add(commands)
  var received = List<u8>()
  while not received.contains(awaited) {
    received.extend(player.next() else panic("the server hung up"))
  }
}

// Returns once the game has started.
fn join_and_start(seed: Int) -> net.Conn {
  player = connect()
  ask(player, "new {seed}\n", "[day 1 ")
  player
}

// All that the log says of one player.
fn story_of(id: Int, log: [Str]) -> Text {
  prefix = "player {id} "
  log.filter_map(line => line.strip_prefix(prefix)).join("; ")
}

fn shut_down_a_full_house() {
  server = start_server(log: :pipe)
  stream = Exec.stream(server, :error) else panic("the log is piped")
  (_, log) = tasks.all(
    () => {
      var players = List<net.Conn>()
      for id in 1..=1000 { players.push(join_and_start(seed: 5000 + id)) }
      stop_server(server)
      check(players.size == 1000, "everyone stays until the shutdown")
    },
    () => read_to_end(stream),
  )

  lines = log.lines()
  for id in 1..=1000 {
    story = story_of(id, lines)
    seed = "seed {5000 + id}"
    check(
      story == "joined; started a game with {seed}; abandoned {seed} on day 1; left (closed)",
      "each game has its two lines, and not: {story}",
    )
  }
}

const log_file = "drives.log"

fn fresh_log_file() -> exec.Stdio { :file(log_file, :truncate) }

// Returns the log's file once `phrase` is in it that many times, which may take a few seconds.
fn log_with(phrase: Str, times: Int = 1) -> Text {
  for _ in 0..100 {
    log = io.read_text(log_file)
    if log.count(phrase) >= times { return log }
    _ = tasks.sleep(50ms)
  }

  panic("expected that the log has '{phrase}' {times} times")
}

// The system decides whether a player's close reaches the server as a reset.
fn check_abandoned(id: Int, log: [Str]) {
  story = story_of(id, log)
  check(
    story.replace("(reset)", "(closed)")
      == "joined; started a game with seed 7; abandoned seed 7 on day 1; left (closed)",
    "player {id} abandons the game and leaves, and not: {story}",
  )
}

fn leave_with_lines_unanswered() {
  for (lines, linger, is_reset) in [
    ("status\n".repeat(3), 0s, false),
    ("status\n".repeat(10), 0s, false),
    ("status\n".repeat(300), 0s, false),
    ("status\n".repeat(2), 0s, true),
    ("help\n".repeat(20_000), 1s, false),
  ] {
    with_server(log: fresh_log_file(), () => {
      player = join_and_start(seed: 7)
      player.add(lines)
      if linger > 0s { _ = tasks.sleep(linger) }
      if is_reset { net.reset(player) } else { Net.close(player) }
      check_abandoned(1, log_with(" left ").lines())
    })
  }
}

// There are more visitors than places, so the last ones need the first ones' places.
fn play_while_visitors_vanish() {
  player = join_and_start(seed: 42)
  for _ in 0..1500 {
    visitor = connect()
    check(ends_within(10s, () => ask(visitor, "", "[no game")), "every visitor is greeted")
    ask(visitor, "new 7\n", "[day 1 ")
    visitor.add("status\n".repeat(10))
    Net.close(visitor)
  }

  log = log_with(" left ", times: 1500)
  lines = log.lines()
  for id in 2..=1501 { check_abandoned(id, lines) }
  check(finish(player, "wait\n").starts_with("Day 2.\n"), "the first player's game goes on")
}

fn finish_sending_and_read_on() {
  replies = converse("new 7\n" + "status\n".repeat(3) + "order A 2\nend\n")
  check(replies.count("\n[") == 1 + 6, "the greeting and all six replies come")
  check(
    story_of(1, log_with(" left ").lines())
      == "joined; started a game with seed 7; finished seed 7 on day 1: total 40, no score; "
        + "left (closed)",
    "a player who has only finished sending finishes the game",
  )
}

fn on_a_terminal(log: exec.Stdio) -> exec.Start {
  exec.Start { output: :terminal, error: log, input_permit: exec.any_input() }
}

// Returns the server, and its only player, who has reached that day of a game with a secret seed.
fn launch_with_a_game(
  command: exec.Command,
  options: exec.Start,
  day: Int,
) -> (exec.Child, net.Conn) {
  server = launch(command, options)
  player = connect()
  ask(player, "new\n" + "wait 1\n".repeat(day - 1), "[day {day} ")
  (server, player)
}

fn hang_up_during_a_game(hang_up: fn(exec.Child)) {
  options = on_a_terminal(log: fresh_log_file())
  (server, player) = launch_with_a_game(exec.any_command(server_words()), options, day: 2)
  hang_up(server)
  check(read_to_end(player) == "The server is shutting down.\n", "the player is told of a hang-up")
  check(exec.wait_for_end(server) is :exited(0), "a hang-up stops the server cleanly")

  story = story_of(1, io.read_text(log_file).lines())
  seed = story.cut_text("abandoned seed ").1?.words().first()?.to_int() else panic("it's logged")
  check(
    story
      == "joined; started a game with a secret seed; abandoned seed {seed} on day 2; left (closed)",
    "a hang-up logs the game, and not: {story}",
  )
}

fn send_sighup(server: exec.Child) {
  check(Exec.signal(server, :hup, group: false) is :done, "the signal is sent")
}

fn close_terminal(server: exec.Child) {
  Net.close(Exec.stream(server, :output) else panic("it has a terminal"))
}

fn hang_up_under_nohup() {
  options = exec.Start { output: :pipe, error: fresh_log_file() }
  (server, player) = launch_with_a_game(exec.any_program("nohup", server_words()), options, day: 2)
  send_sighup(server)
  _ = tasks.sleep(500ms)
  check(finish(player, "end\n").starts_with("Game over on day 2 "), "under nohup, a game goes on")
  stop_server(server)
}

const readme: [u8] = embed "../README.md"

// README.md's line for starting the server, with this build and port.
fn documented_command() -> exec.Command {
  text = readme.utf8_lossy()
  line = text.lines().first_where(line => line.starts_with("    tmp/main "))
    else panic("README.md shows how to start the server")
  exec.any_shell(
    "sh",
    line.replace("tmp/main", `exec "$PROGRAM"`).replace(":7070", ":{server_port()}"),
  )
}

fn pause_the_terminal_during_a_game() {
  (ctrl_s, ctrl_q) = ([u8(19)], [u8(17)])
  io.save(log_file, "an earlier run\n")
  (server, player) = launch_with_a_game(documented_command(), on_a_terminal(log: :terminal), day: 1)
  terminal = Exec.stream(server, :output) else panic("it has a terminal")
  terminal.add(ctrl_s)
  _ = tasks.sleep(100ms)
  report = finish(player, "end\n")
  _ = tasks.sleep(1s)
  terminal.add(ctrl_q)

  seed = report.cut_text("The seed was ").1?.cut(',').0 else panic("the report has the seed")
  check(
    log_with(" left ") == """
      an earlier run
      player 1 joined
      player 1 started a game with a secret seed
      player 1 finished seed {seed} on day 1: total 0, no score
      player 1 left (closed)

      """,
    "both of the game's lines are added to the log's file",
  )
  stop_server(server)
}

fn main() {
  with_server(log: :default, () => {
    check(converse("\n\nhelp").count("[no game") == 4, "a last line needs no line ending")
    play_largest_game()
    play_busiest_plans()
    play_beside_a_flood()
    play_with_a_full_house()
    send_without_reading()
  })

  with_server(log: :pipe, () => play_while_the_log_is_stuck())
  shut_down_a_full_house()
  with_server(log: fresh_log_file(), () => finish_sending_and_read_on())
  leave_with_lines_unanswered()
  with_server(log: fresh_log_file(), () => play_while_visitors_vanish())
  hang_up_under_nohup()
  hang_up_during_a_game(send_sighup)
  hang_up_during_a_game(close_terminal)
  pause_the_terminal_during_a_game()
}
