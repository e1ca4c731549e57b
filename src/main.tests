// These tests run the real main on a simulated network and clock.
import tasks
import unix
import server/scenarios { checkpoint, send_sigterm, wait, write_bytes }
import ./player { no_game, plans_of_55_2 }
import ./session { Session }

const unknown = "Sorry: That isn't a command. Type help to list them.\n"

// The first two connections are the simulation's own checks that the server is up, so the first
// player to join is player 3 in the log. The scenario starts once those two have left.
fn with_server(scenario: fn()) {
  scenarios.run(main, settings: ["--listen", "127.0.0.1:8090"], () => {
    wait(5s)
    scenario()
  })
}

// For a scenario that starts the server itself. Nothing checks that it's up, so players count
// from 1.
fn without_server(scenario: fn()) { scenarios.run(main, autostart: false, scenario) }

fn start_on(port: Int) -> scenarios.HostProcess {
  server = scenarios.start_command("--listen 127.0.0.1:{port}")
  wait(1s)
  server
}

// Returns all that's logged during the scenario, and in the five seconds after it.
fn log_of(scenario: fn()) -> List<Text> {
  since = checkpoint()
  scenario()
  wait(5s)
  since.log_lines()
}

// Sends text on the named connection, which stays open, and returns what arrives within a second.
fn send(player: Str, text: Str) -> Text { write_bytes(player, text, 1s).bytes().utf8_lossy() }

fn join(player: Str) {
  greeting = send(player, "")
  expect greeting.starts_with("Guess the Failing Drives\n") and greeting.ends_with(no_game)
}

test "a line may come in pieces, in capitals or with CR LF, and quit hangs up" with scenarios {
  with_server(() => {
    join("ann")
    expect send("ann", "\r\n") == no_game
    expect send("ann", " QU") == ""

    reply = write_bytes("ann", "IT \r\nhelp\n", 1s)
    expect reply.bytes() == "Goodbye.\n"
    expect reply.is_closed()
  })
}

test "a player carries on after a typo, bytes that aren't text or a long line" with scenarios {
  with_server(() => {
    join("ann")
    expect send("ann", "hlep\n") == unknown + no_game
    expect write_bytes("ann", [0xff, 0xfb, 0x1b, '\n'], 1s).bytes().utf8_lossy()
      == unknown + no_game
    expect send("ann", "x".repeat(1023) + "\n") == unknown + no_game
    for size in [1024, 100_000] {
      expect send("ann", "x".repeat(size) + "\n\n")
        == "Sorry: That line is too long.\n" + no_game + no_game
    }
  })
}

test "a player who stops reading holds nobody up, and loses no reply" with scenarios {
  with_server(() => {
    join("ann")
    expected = (unknown + no_game).repeat(3000)
    var received = write_bytes("ann", "x\n".repeat(3000), 0s).bytes()
    expect received.size < expected.size

    join("bo")
    expect send("bo", "\n") == no_game

    received.extend(write_bytes("ann", "", 30s).bytes())
    expect received.utf8_lossy() == expected
  })
}

test "a silent player is dropped after two hours, and not before" with scenarios {
  with_server(() => {
    join("ann")
    wait(119m)
    expect send("ann", "\n") == no_game
    wait(121m)
    expect write_bytes("ann", "", 1s).is_closed()
  })
}

test "a shutdown tells the players, and ends cleanly" with scenarios {
  with_server(() => {
    join("ann")
    since = checkpoint()
    send_sigterm()
    expect since.exit_codes() == [0]
    expect send("ann", "") == "The server is shutting down.\n"
  })
}

// Starts seed 42, and plays a few weeks in which the player orders and swaps as told.
fn play(player: Str, order: Str, bay: Int) -> Text {
  join(player)
  commands = ["new 42", "order {order}", "wait 30", "wait 30", "swap {bay}", "wait 30", "end"]
  commands.map(command => send(player, "{command}\n")).join("")
}

test "players who share a seed and play at once get what each would get alone" with scenarios {
  moves = [("a 1", 101), ("b 3", 102), ("c 9", 103)]
  with_server(() => {
    alone = List.filled_by(3, i => play("alone-{i}", moves[i].0, moves[i].1))
    expect Set.of(alone).size == 3 and alone.all(replies => replies.contains("No score: "))

    together = simulate(only: [], () => {
      tasks.map_index(3, i => play("together-{i}", moves[i].0, moves[i].1))
    })

    expect together == alone
  })
}

test "players who share a seed and plan at once each keep their own plans" with scenarios {
  plans = ["plan a 26 2", "plan b 28 0", "plan c never 1"]
  scripts = plans.map(plan => ["new 7", plan, "wait 10", "wait 10", "plan", "end"])
  with_server(() => {
    together = simulate(only: [], () => {
      tasks.map_index(3, i => {
        join("player-{i}")
        scripts[i].map(line => send("player-{i}", "{line}\n"))
      })
    })

    for i, script in scripts {
      var alone = Session.new()
      for at, line in script { expect together[i][at] == alone.answer(line).text }
    }
  })
}

test "players who take their only spare at the same moment each get their own" with scenarios {
  with_server(() => {
    replies = simulate(only: [], () => {
      tasks.map_index(2, i => send("player-{i}", "new 42\nswap 101 104\n"))
    })

    for reply in replies {
      expect reply.ends_with("""
        Bay 101: pulled working A0-1, fitted A1-1 at age 0.
        Sorry: There's no spare of batch A for bay 104.
        [day 1 of 120 | spares A:0 B:1 C:1]

        """)
    }
  })
}

fn between(text: Str, opening: Str, closing: u8) -> Str {
  text.cut_text(opening).1?.cut(closing).0 else panic("{opening} is there")
}

// The line that a report calls for, going only by its words.
fn finished_line(player: Int, report: Str) -> Text {
  seed = between(report, "The seed was ", ',')
  day = between(report, "Game over on day ", ' ')
  total = between(report, "\ntotal ", '\n').words().first() else panic("there's a total")
  score = if report.contains("\nNo score: ") {
    "no score"
  } else {
    between(report, "\nScore: ", '.')
  }

  "player {player} finished seed {seed} on day {day}: total {total}, {score}"
}

fn count_decimals(text: Str) -> Int {
  text.split('.').list()[1..].count(rest => rest.get(0) is some('0'..='9'))
}

test "no curve or secret seed is sent or logged before the end" with scenarios {
  with_server(() => {
    round = "status\nracks\nhistory\norder a\nswap 101 102 103\nwait 9\nnew\nhelp\n"
    var during = "", ending = ""
    log_during = log_of(() => {
      join("ann")
      during = send("ann", "new\n" + round.repeat(12))
    })

    log_after = log_of(() => ending = send("ann", "end\nquit\n"))

    expect log_during == ["player 3 joined", "player 3 started a game with a secret seed"]
    expect log_after == [finished_line(3, ending), "player 3 left (closed)"]
    expect not during.contains(between(ending, "The seed was ", ','))

    // A shape is the only number that's written with a decimal point.
    expect count_decimals(ending) == 3
    expect count_decimals(during) == 0
  })
}

test "a player who drops out in the middle of a line leaves the others playing" with scenarios {
  with_server(() => {
    join("ann")
    join("bo")
    _ = send("ann", "new 42\n")
    _ = send("bo", "new 42\nwait 30\nswap 3")
    scenarios.close("bo")
    expect send("ann", "wait\n").starts_with("Day 2.\n")
  })
}

test "a player is sent just what a session says, and the log has only the games' own lines"
    with scenarios {
  with_server(() => {
    var session = Session.new(), replies = ""
    log = log_of(() => {
      join("ann")
      for line in ["new 42", "order a 2", "wait 30", "swap 101", "racks", "hlep", "end", "new 7"] {
        reply = send("ann", "{line}\n")
        expect reply == session.answer(line).text
        replies.add(reply)
      }

      // A refused line leaves the game as it was.
      expect send("ann", "x".repeat(2000) + "\n") == session.refuse("That line is too long.").text
      expect send("ann", "wait 30\n") == session.answer("wait 30").text
    })

    expect log == [
      "player 3 joined",
      "player 3 started a game with seed 42",
      finished_line(3, replies),
      "player 3 started a game with seed 7",
    ]
  })
}

test "a player who takes no replies for a minute is dropped, and nobody else is" with scenarios {
  with_server(() => {
    for player in ["ann", "bo", "cy"] {
      join(player)
      type_lines(player, ["new 42"])
    }

    in_55_seconds = log_of(() => {
      _ = write_bytes("bo", "help\n".repeat(3000), 0s)
      wait(50s)
    })

    expect in_55_seconds.is_empty()
    expect log_of(() => wait(10s))
      == ["player 4 abandoned seed 42 on day 1", "player 4 left (write_timeout)"]
    for player in ["ann", "cy"] { expect send(player, "wait\n").starts_with("Day 2.\n") }
  })
}

fn type_lines(player: Str, lines: [Str]) {
  for line in lines { _ = send(player, "{line}\n") }
}

// Returns the last reply, which has the report.
fn wait_for_report(player: Str) -> Text {
  loop {
    reply = send(player, "wait 120\n")
    if reply.ends_with(no_game) { return reply }
  }
}

test "a game that's ended early is logged with its total, and no score" with scenarios {
  with_server(() => {
    join("ann")
    expect log_of(() => type_lines("ann", ["new 7", "plan A 26 2", "end", "quit"])) == [
      "player 3 started a game with seed 7",
      "player 3 finished seed 7 on day 1: total 177, no score",
      "player 3 left (closed)",
    ]
  })
}

test "whole games are logged as over, under or level with par, as reported" with scenarios {
  with_server(() => {
    join("ann")
    var reports = List<Text>()
    log = log_of(() => {
      openings: List<List<Str>> = [
        ["new 42"] + plans_of_55_2,
        ["new 34", "plan A 75 1", "plan B 38 1", "plan C 85 2"],
        ["new 42", "plan A never 1", "plan B 58 1", "plan C 81 0"],
      ]
      for opening in openings {
        type_lines("ann", opening)
        reports.push(wait_for_report("ann"))
      }
    })

    expect log == [
      "player 3 started a game with seed 42",
      "player 3 finished seed 42 on day 120: total 6911, 1169 over par",
      "player 3 started a game with seed 34",
      "player 3 finished seed 34 on day 120: total 6068, 507 under par",
      "player 3 started a game with seed 42",
      "player 3 finished seed 42 on day 120: total 5742, level with par",
    ]
    for at, report in reports { expect log[2 * at + 1] == finished_line(3, report) }
  })
}

test "a refused command logs nothing, and nor does a move that leaves the game going"
    with scenarios {
  with_server(() => {
    join("ann")
    lines = ["end", "new x", "new 7", "new 8", "order A 2", "end", "end"]
    expect log_of(() => type_lines("ann", lines)) == [
      "player 3 started a game with seed 7",
      "player 3 finished seed 7 on day 1: total 40, no score",
    ]
  })
}

const finished_at_once = """
  player 3 started a game with seed 7
  player 3 finished seed 7 on day 1: total 0, no score

  """

// The replies fill the connection, so some of them have to be held back and sent again.
test "a player who is slow to read has each game logged once" with scenarios {
  with_server(() => {
    join("ann")
    log = log_of(() => {
      var received = write_bytes("ann", "new 7\nend\n".repeat(150), 0s).bytes()
      wait(5s)
      received.extend(write_bytes("ann", "", 30s).bytes())
      expect received.utf8_lossy().count("Game over") == 150
    })

    expect log.join("\n") + "\n" == finished_at_once.repeat(150)
  })
}

test "a game is logged as abandoned however its player goes, before the left line" with scenarios {
  with_server(() => {
    join("ann")
    way = each("quit", "close", "silence", "shutdown")
    log = log_of(() => {
      type_lines("ann", ["new 7", "wait 10"])
      match way {
        "quit" => _ = send("ann", "quit\nend\nnew 8\n")
        "close" => scenarios.close("ann")
        "silence" => wait(121m)
        else => send_sigterm()
      }
    })

    expect log == [
      "player 3 started a game with seed 7",
      "player 3 abandoned seed 7 on day 2",
      "player 3 left ({if way == "silence" { "idle_timeout" } else { "closed" }})",
    ]
  })
}

test "a player who closes with lines unanswered is logged as gone within seconds" with scenarios {
  with_server(() => {
    join("ann")
    log = log_of(() => {
      type_lines("ann", ["new 7"])
      _ = write_bytes("ann", "help\n".repeat(20_000), 0s)
      wait(1s)
      scenarios.close("ann")
    })

    expect log == [
      "player 3 started a game with seed 7",
      "player 3 abandoned seed 7 on day 1",
      "player 3 left (reset)",
    ]
  })
}

type Pasted = status | help | new_game | end | wait | quit | typo | too_long | half_a_line
type Repeats = Int where 1 <= it <= 200

fn Pasted.text(self) -> Text {
  match self {
    :status | :help | :end | :wait | :quit | :typo => "{@name}\n"
    :new_game => "new 8\n"
    :too_long => "x".repeat(1100) + "\n"
    :half_a_line => "sta"
  }
}

type Paste = List<(Pasted, Repeats)> where it.size <= 4

// The opening fills the connection, or nearly does, so that the server is left holding any kind of
// reply.
test "whatever a player pastes before closing, each game ends once and the player leaves" (
  opening: Repeats,
  paste: Paste,
  has_read: Bool,
) with scenarios {
  set_time_limit(120s)
  with_server(() => {
    join("ann")
    log = log_of(() => {
      type_lines("ann", ["new 7"])
      lines = paste.map(((pasted, repeats)) => pasted.text().repeat(repeats)).join("")
      _ = write_bytes("ann", "help\n".repeat(opening) + lines, if has_read { 1s } else { 0s })
      scenarios.close("ann")
    })

    expect log.size % 2 == 1 and log[log.size - 1].starts_with("player 3 left (")
    for at in 1..log.size by 2 {
      expect log[at - 1].starts_with("player 3 started ")
      expect log[at].words().get(2) is some("finished" | "abandoned")
    }
  })
}

test "a game that's quit on day 120 is abandoned, and has no score" with scenarios {
  with_server(() => {
    join("ann")
    log = log_of(() => {
      type_lines("ann", ["new 42"] + plans_of_55_2)
      _ = send("ann", "wait 120\n".repeat(15) + "quit\n")
    })

    expect log == [
      "player 3 started a game with seed 42",
      "player 3 abandoned seed 42 on day 120",
      "player 3 left (closed)",
    ]
  })
}

test "a shutdown abandons the games that are on, and no others" with scenarios {
  with_server(() => {
    join("ann")
    log = log_of(() => {
      join("bo")
      type_lines("bo", ["new 42", "wait 3"])
      type_lines("ann", ["new 7", "end"])
      send_sigterm()
    })

    expect log[..5] == [
      "player 4 joined",
      "player 4 started a game with seed 42",
      "player 3 started a game with seed 7",
      "player 3 finished seed 7 on day 1: total 0, no score",
      "player 4 abandoned seed 42 on day 4",
    ]
    expect log[5..].sorted() == ["player 3 left (closed)", "player 4 left (closed)"]
  })
}

// A terminal that closes usually sends its signal more than once.
test "every signal that asks for a stop tells the players, and logs every game" with scenarios {
  without_server(() => {
    server = start_on(8090)
    for player in ["playing", "idle", "behind"] { join(player) }
    type_lines("playing", ["new 7", "wait"])
    type_lines("behind", ["new 8"])
    _ = write_bytes("behind", "help\n".repeat(3000), 0s)
    wait(5s)

    log = log_of(() => {
      signal: unix.SignalKind = each(:term, :int, :hup)
      for _ in 0..each(1, 2) {
        server.signal(signal)
        wait(100ms)
      }

      expect server.wait_for_exit(5s) == 0
    })

    for player in ["playing", "idle"] {
      expect send(player, "") == "The server is shutting down.\n"
    }

    expect log.filter(line => not line.contains(" left ")).sorted()
      == ["player 1 abandoned seed 7 on day 2", "player 3 abandoned seed 8 on day 1"]
  })
}

test "a secret game's fleet can be brought up from the log, however it ended" with scenarios {
  with_server(() => {
    join("ann")
    moves = "racks\nwait 30\nwait 30\nracks\n"
    var seen = ""
    log = log_of(() => {
      type_lines("ann", ["new"])
      seen = send("ann", moves)
      type_lines("ann", [each("end", "quit")])
    })

    expect log[0] == "player 3 started a game with a secret seed"
    join("teacher")
    type_lines("teacher", ["new {between(log[1], " seed ", ' ')}"])
    expect send("teacher", moves) == seen
  })
}

test "players who come and go at once each get their own lines, in order" with scenarios {
  with_server(() => {
    join("ann")  // She stays idle, and gets no more lines.
    log = log_of(() => {
      _ = simulate(only: [], () => {
        tasks.map_index(3, i => send("player-{i}", "new {i}\nend\nnew 1{i}\nwait\nquit\n"))
      })
    })

    expect log.size == 18
    for i in 0..3 {
      first = log.first_where(line => line.ends_with(" with seed {i}")) else panic("it started")
      player = "player {between(first, "player ", ' ')} "
      expect log.filter_map(line => line.strip_prefix(player)) == [
        "joined",
        "started a game with seed {i}",
        "finished seed {i} on day 1: total 0, no score",
        "started a game with seed 1{i}",
        "abandoned seed 1{i} on day 2",
        "left (closed)",
      ]
    }
  })
}

// Has ann send more than the connection can hold the replies to, and read only once the server is
// shutting down. So the reply that's being held back is never sent. Returns those that were.
fn shut_down_while_behind(lines: Str) -> Text {
  var received = write_bytes("ann", lines, 0s).bytes()
  wait(5s)
  (_, rest) = tasks.all(
    () => send_sigterm(),
    () => {
      wait(100ms)
      write_bytes("ann", "", 1s).bytes()
    },
  )

  received.extend(rest)
  received.utf8_lossy()
}

// The padding decides whether the reply that's held back is a game's opening or its report.
test "a game is logged as finished only if its report was sent" with scenarios {
  with_server(() => {
    join("ann")
    padding = "\n".repeat(each(0, 20, 40, 60))
    var received = ""
    log = log_of(() => received = shut_down_while_behind(padding + "new 7\nend\n".repeat(150)))

    reports = received.count("to play this fleet again.")
    expect 0 < reports < 150
    expect log.join("\n") == finished_at_once.repeat(reports) + """
      player 3 started a game with seed 7
      player 3 abandoned seed 7 on day 1
      player 3 left (closed)
      """
  })
}

test "a game whose report is held back is abandoned on the day that it ended" with scenarios {
  with_server(() => {
    join("ann")
    padding = "\n".repeat(40)
    var received = ""
    log = log_of(() => {
      received = shut_down_while_behind(padding + "new 7\nwait\nend\n".repeat(150))
    })

    // The last game's wait was answered, so it's the report that was held back.
    reports = received.count("to play this fleet again.")
    expect 0 < reports < 150 and received.count("\nDay 2.\n") == reports + 1

    started = "player 3 started a game with seed 7\n"
    finished = "player 3 finished seed 7 on day 2: total 160, no score\n"
    expect log.join("\n")
      == (started + finished).repeat(reports)
        + "{started}player 3 abandoned seed 7 on day 2\nplayer 3 left (closed)"
  })
}

test "quit on day 120 gets only a goodbye, and hangs up" with scenarios {
  with_server(() => {
    join("ann")
    expect send("ann", "new 42\n" + "wait\n".repeat(119))
      .ends_with("[day 120 of 120 | spares A:0 B:0 C:0]\n")

    reply = write_bytes("ann", "quit\n", 1s)
    expect reply.bytes() == "Goodbye.\n"
    expect reply.is_closed()
  })
}

test "without an address to listen on, the server exits with 2" with scenarios {
  without_server(() => {
    refused = scenarios.run_command(each("", "--listen x"))
    expect refused.exit_code == 2
    expect not (refused.stdout + refused.stderr).contains("listening on")
  })
}

test "on a port that's in use, the server says so and exits with 1" with scenarios {
  with_server(() => {
    refused = scenarios.run_command("--listen 127.0.0.1:8090")
    expect refused.exit_code == 1 and refused.stderr.contains("already in use")
    expect not (refused.stdout + refused.stderr).contains("listening on")
  })
}

test "asked for any free port, the server says which one it has" with scenarios {
  without_server(() => {
    server = start_on(0)
    port = between(server.stdout(), "listening on 127.0.0.1:", '\n').to_int()
    scenarios.connect_to("ann", net.Port(port else panic("it's a number")))
    join("ann")
  })
}
