// What the scripts beside this file need to run the built server, and play on real sockets.
import exec
import io
import net
import settings
import tasks

pub fn check(condition: Bool, expectation: Str) {
  if not condition { panic("expected that {expectation}") }
}

// The server

pub fn server_port() -> net.Port { settings.port("PORT") else panic("PORT isn't set") }

pub fn server_words() -> List<Text> {
  program = Env.get("PROGRAM") else panic("PROGRAM isn't set")
  ["{program}", "--listen", "127.0.0.1:{server_port()}"]
}

// Returns once the server has said that it's listening.
pub fn launch(command: exec.Command, options: exec.Start) -> exec.Child {
  :started(server) = exec.start(command, options) else panic("the server didn't start")
  if Exec.stream(server, :output)?.next() is none { panic("the server didn't start") }
  server
}

pub fn start_server(log: exec.Stdio) -> exec.Child {
  launch(exec.any_command(server_words()), exec.Start { output: :pipe, error: log })
}

pub fn stop_server(server: exec.Child) {
  check(exec.stop(server, :term, 10s) is :exited(0), "the server stops cleanly")
}

pub fn with_server<E>(log: exec.Stdio, play: fn() fails E) {
  server = start_server(log)
  play()
  stop_server(server)
}

// Its players

pub fn connect() -> net.Conn { net.connect("127.0.0.1", server_port()) }

pub fn read_to_end(connection: net.Conn) -> Text {
  var received = List<u8>()
  while connection.next() is some(bytes) { received.extend(bytes) }
  received.utf8_lossy()
}

// Sends all the commands, closes its side as `nc -N` does, and returns all that comes back.
pub fn finish(connection: net.Conn, commands: Str) -> Text {
  (_, replies) = tasks.all(
    () => {
      connection.add(commands)
      Net.shutdown(connection)
    },
    () => read_to_end(connection),
  )

  replies
}

pub fn converse(commands: Str) -> Text { finish(connect(), commands) }

// Sends the commands, and reads until the replies have `awaited`.
pub fn ask(player: net.Conn, commands: Str, awaited: Str) {
  player.add(commands)
  var received = List<u8>()
  while not received.contains(awaited) {
    received.extend(player.next() else panic("the server hung up"))
  }
}

// Returns once the game has started.
pub fn join_and_start(seed: Int) -> net.Conn {
  player = connect()
  ask(player, "new {seed}\n", "[day 1 ")
  player
}

// Work that fails before the limit, as it does if the server hangs up, counts as having ended.
pub fn ends_within<E>(limit: Duration, work: fn() fails E) -> Bool {
  tasks.within(limit, () => {
    work() catch _ {}
  }) is :whole(_)
}

// Its log

pub const log_file = "drives.log"

pub fn fresh_log_file() -> exec.Stdio { :file(log_file, :truncate) }

// Returns the log's file once `phrase` is in it that many times, which may take a few seconds.
pub fn log_with(phrase: Str, times: Int = 1) -> Text {
  for _ in 0..100 {
    log = io.read_text(log_file)
    if log.count(phrase) >= times { return log }
    _ = tasks.sleep(50ms)
  }

  panic("expected that the log has '{phrase}' {times} times")
}

// All that the log says of one player.
pub fn story_of(id: Int, log: [Str]) -> Text {
  prefix = "player {id} "
  log.filter_map(line => line.strip_prefix(prefix)).join("; ")
}
