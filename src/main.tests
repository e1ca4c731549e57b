// Starts and stops the real main on a simulated network and clock. The helpers also serve
// server.tests and log.tests.
import unix
import server/scenarios { checkpoint, send_sigterm, wait, write_bytes }
import ./player { no_game }

// The first two connections are the simulation's own checks that the server is up, so the first
// player to join is player 3 in the log. The scenario starts once those two have left.
pub fn with_server(scenario: fn()) {
  scenarios.run(main, settings: ["--listen", "127.0.0.1:8090"], () => {
    wait(5s)
    scenario()
  })
}

// For a scenario that starts the server itself. Nothing checks that it's up, so players count
// from 1.
fn without_server(scenario: fn()) { scenarios.run(main, autostart: false, scenario) }

fn start_on(port: Int) -> scenarios.HostProcess {
  server = scenarios.start_command("--listen 127.0.0.1:{port}")
  wait(1s)
  server
}

// Returns all that's logged during the scenario, and in the five seconds after it.
pub fn log_of(scenario: fn()) -> List<Text> {
  since = checkpoint()
  scenario()
  wait(5s)
  since.log_lines()
}

// Sends text on the named connection, which stays open, and returns what arrives within a second.
pub fn send(player: Str, text: Str) -> Text { write_bytes(player, text, 1s).bytes().utf8_lossy() }

pub fn type_lines(player: Str, lines: [Str]) {
  for line in lines { _ = send(player, "{line}\n") }
}

pub fn join(player: Str) {
  greeting = send(player, "")
  expect greeting.starts_with("Guess the Failing Drives\n") and greeting.ends_with(no_game)
}

pub fn between(text: Str, opening: Str, closing: u8) -> Str {
  text.cut_text(opening).1?.cut(closing).0 else panic("{opening} is there")
}

test "without an address to listen on, the server exits with 2" with scenarios {
  without_server(() => {
    refused = scenarios.run_command(each("", "--listen x"))
    expect refused.exit_code == 2
    expect not (refused.stdout + refused.stderr).contains("listening on")
  })
}

test "on a port that's in use, the server says so and exits with 1" with scenarios {
  with_server(() => {
    refused = scenarios.run_command("--listen 127.0.0.1:8090")
    expect refused.exit_code == 1 and refused.stderr.contains("already in use")
    expect not (refused.stdout + refused.stderr).contains("listening on")
  })
}

test "asked for any free port, the server says which one it has" with scenarios {
  without_server(() => {
    server = start_on(0)
    port = between(server.stdout(), "listening on 127.0.0.1:", '\n').to_int()
    scenarios.connect_to("ann", net.Port(port else panic("it's a number")))
    join("ann")
  })
}

test "a shutdown tells the players, and ends cleanly" with scenarios {
  with_server(() => {
    join("ann")
    since = checkpoint()
    send_sigterm()
    expect since.exit_codes() == [0]
    expect send("ann", "") == "The server is shutting down.\n"
  })
}

// A terminal that closes usually sends its signal more than once.
test "every signal that asks for a stop tells the players, and logs every game" with scenarios {
  without_server(() => {
    server = start_on(8090)
    for player in ["playing", "idle", "behind"] { join(player) }
    type_lines("playing", ["new 7", "wait"])
    type_lines("behind", ["new 8"])
    _ = write_bytes("behind", "help\n".repeat(3000), 0s)
    wait(5s)

    log = log_of(() => {
      signal: unix.SignalKind = each(:term, :int, :hup)
      for _ in 0..each(1, 2) {
        server.signal(signal)
        wait(100ms)
      }

      expect server.wait_for_exit(5s) == 0
    })

    for player in ["playing", "idle"] {
      expect send(player, "") == "The server is shutting down.\n"
    }

    expect log.filter(line => not line.contains(" left ")).sorted()
      == ["player 1 abandoned seed 7 on day 2", "player 3 abandoned seed 8 on day 1"]
  })
}
