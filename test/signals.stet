// No signal to stop, and nothing that's done to the server's terminal, loses a game from the log.
import exec
import io
import net
import tasks
import ./harness {
  ask, check, connect, finish, fresh_log_file, join_and_start, launch, log_file, log_with,
  read_to_end, server_port, server_words, start_server, stop_server, story_of,
}

const readme: [u8] = embed "../README.md"

// README.md's line for starting the server, with this build and port.
fn documented_command() -> exec.Command {
  text = readme.utf8_lossy()
  line = text.lines().first_where(line => line.starts_with("    tmp/main "))
    else panic("README.md shows how to start the server")
  exec.any_shell(
    "sh",
    line.replace("tmp/main", `exec "$PROGRAM"`).replace(":7070", ":{server_port()}"),
  )
}

fn on_a_terminal(log: exec.Stdio) -> exec.Start {
  exec.Start { output: :terminal, error: log, input_permit: exec.any_input() }
}

// Returns the server, and its only player, who has reached that day of a game with a secret seed.
fn launch_with_a_game(
  command: exec.Command,
  options: exec.Start,
  day: Int,
) -> (exec.Child, net.Conn) {
  server = launch(command, options)
  player = connect()
  ask(player, "new\n" + "wait 1\n".repeat(day - 1), "[day {day} ")
  (server, player)
}

fn send_sighup(server: exec.Child) {
  check(Exec.signal(server, :hup, group: false) is :done, "the signal is sent")
}

fn close_terminal(server: exec.Child) {
  Net.close(Exec.stream(server, :output) else panic("it has a terminal"))
}

fn shut_down_a_full_house() {
  server = start_server(log: :pipe)
  stream = Exec.stream(server, :error) else panic("the log is piped")
  (_, log) = tasks.all(
    () => {
      var players = List<net.Conn>()
      for id in 1..=1000 { players.push(join_and_start(seed: 5000 + id)) }
      stop_server(server)
      check(players.size == 1000, "everyone stays until the shutdown")
    },
    () => read_to_end(stream),
  )

  lines = log.lines()
  for id in 1..=1000 {
    story = story_of(id, lines)
    seed = "seed {5000 + id}"
    check(
      story == "joined; started a game with {seed}; abandoned {seed} on day 1; left (closed)",
      "each game has its two lines, and not: {story}",
    )
  }
}

fn hang_up_during_a_game(hang_up: fn(exec.Child)) {
  options = on_a_terminal(log: fresh_log_file())
  (server, player) = launch_with_a_game(exec.any_command(server_words()), options, day: 2)
  hang_up(server)
  check(read_to_end(player) == "The server is shutting down.\n", "the player is told of a hang-up")
  check(exec.wait_for_end(server) is :exited(0), "a hang-up stops the server cleanly")

  story = story_of(1, io.read_text(log_file).lines())
  seed = story.cut_text("abandoned seed ").1?.words().first()?.to_int() else panic("it's logged")
  check(
    story
      == "joined; started a game with a secret seed; abandoned seed {seed} on day 2; left (closed)",
    "a hang-up logs the game, and not: {story}",
  )
}

fn hang_up_under_nohup() {
  options = exec.Start { output: :pipe, error: fresh_log_file() }
  (server, player) = launch_with_a_game(exec.any_program("nohup", server_words()), options, day: 2)
  send_sighup(server)
  _ = tasks.sleep(500ms)
  check(finish(player, "end\n").starts_with("Game over on day 2 "), "under nohup, a game goes on")
  stop_server(server)
}

fn pause_the_terminal_during_a_game() {
  (ctrl_s, ctrl_q) = ([u8(19)], [u8(17)])
  io.save(log_file, "an earlier run\n")
  (server, player) = launch_with_a_game(documented_command(), on_a_terminal(log: :terminal), day: 1)
  terminal = Exec.stream(server, :output) else panic("it has a terminal")
  terminal.add(ctrl_s)
  _ = tasks.sleep(100ms)
  report = finish(player, "end\n")
  _ = tasks.sleep(1s)
  terminal.add(ctrl_q)

  seed = report.cut_text("The seed was ").1?.cut(',').0 else panic("the report has the seed")
  check(
    log_with(" left ") == """
      an earlier run
      player 1 joined
      player 1 started a game with a secret seed
      player 1 finished seed {seed} on day 1: total 0, no score
      player 1 left (closed)

      """,
    "both of the game's lines are added to the log's file",
  )
  stop_server(server)
}

fn main() {
  shut_down_a_full_house()
  hang_up_during_a_game(send_sighup)
  hang_up_during_a_game(close_terminal)
  hang_up_under_nohup()
  pause_the_terminal_during_a_game()
}
