// Reads the log of the real main, on a simulated network and clock.
import tasks
import server/scenarios { send_sigterm, wait, write_bytes }
import ./main { between, join, log_of, send, type_lines, with_server }
import ./player { no_game, plans_of_55_2 }
import ./session { Session }

const finished_at_once = """
  player 3 started a game with seed 7
  player 3 finished seed 7 on day 1: total 0, no score

  """

type Pasted = status | help | new_game | end | wait | quit | typo | too_long | half_a_line

type Repeats = Int where 1 <= it <= 200

type Paste = List<(Pasted, Repeats)> where it.size <= 4

fn Pasted.text(self) -> Text {
  match self {
    :status | :help | :end | :wait | :quit | :typo => "{@name}\n"
    :new_game => "new 8\n"
    :too_long => "x".repeat(1100) + "\n"
    :half_a_line => "sta"
  }
}

// The line that a report calls for, going only by its words.
fn finished_line(player: Int, report: Str) -> Text {
  seed = between(report, "The seed was ", ',')
  day = between(report, "Game over on day ", ' ')
  total = between(report, "\ntotal ", '\n').words().first() else panic("there's a total")
  score = if report.contains("\nNo score: ") {
    "no score"
  } else {
    between(report, "\nScore: ", '.')
  }

  "player {player} finished seed {seed} on day {day}: total {total}, {score}"
}

fn count_decimals(text: Str) -> Int {
  text.split('.').list()[1..].count(rest => rest.get(0) is some('0'..='9'))
}

// Returns the last reply, which has the report.
fn wait_for_report(player: Str) -> Text {
  loop {
    reply = send(player, "wait 120\n")
    if reply.ends_with(no_game) { return reply }
  }
}

// Has ann send more than the connection can hold the replies to, and read only once the server is
// shutting down. So the reply that's being held back is never sent. Returns those that were.
fn shut_down_while_behind(lines: Str) -> Text {
  var received = write_bytes("ann", lines, 0s).bytes()
  wait(5s)
  (_, rest) = tasks.all(
    () => send_sigterm(),
    () => {
      wait(100ms)
      write_bytes("ann", "", 1s).bytes()
    },
  )

  received.extend(rest)
  received.utf8_lossy()
}

// What's logged, and what's kept out

test "a player is sent just what a session says, and the log has only the games' own lines"
    with scenarios {
  with_server(() => {
    var session = Session.new(), replies = ""
    log = log_of(() => {
      join("ann")
      for line in ["new 42", "order a 2", "wait 30", "swap 101", "racks", "hlep", "end", "new 7"] {
        reply = send("ann", "{line}\n")
        expect reply == session.answer(line).text
        replies.add(reply)
      }

      // A refused line leaves the game as it was.
      expect send("ann", "x".repeat(2000) + "\n") == session.refuse("That line is too long.").text
      expect send("ann", "wait 30\n") == session.answer("wait 30").text
    })

    expect log == [
      "player 3 joined",
      "player 3 started a game with seed 42",
      finished_line(3, replies),
      "player 3 started a game with seed 7",
    ]
  })
}

test "a refused command logs nothing, and nor does a move that leaves the game going"
    with scenarios {
  with_server(() => {
    join("ann")
    lines = ["end", "new x", "new 7", "new 8", "order A 2", "end", "end"]
    expect log_of(() => type_lines("ann", lines)) == [
      "player 3 started a game with seed 7",
      "player 3 finished seed 7 on day 1: total 40, no score",
    ]
  })
}

test "no curve or secret seed is sent or logged before the end" with scenarios {
  with_server(() => {
    round = "status\nracks\nhistory\norder a\nswap 101 102 103\nwait 9\nnew\nhelp\n"
    var during = "", ending = ""
    log_during = log_of(() => {
      join("ann")
      during = send("ann", "new\n" + round.repeat(12))
    })

    log_after = log_of(() => ending = send("ann", "end\nquit\n"))

    expect log_during == ["player 3 joined", "player 3 started a game with a secret seed"]
    expect log_after == [finished_line(3, ending), "player 3 left (closed)"]
    expect not during.contains(between(ending, "The seed was ", ','))

    // A shape is the only number that's written with a decimal point.
    expect count_decimals(ending) == 3
    expect count_decimals(during) == 0
  })
}

test "a secret game's fleet can be brought up from the log, however it ended" with scenarios {
  with_server(() => {
    join("ann")
    moves = "racks\nwait 30\nwait 30\nracks\n"
    var seen = ""
    log = log_of(() => {
      type_lines("ann", ["new"])
      seen = send("ann", moves)
      type_lines("ann", [each("end", "quit")])
    })

    expect log[0] == "player 3 started a game with a secret seed"
    join("teacher")
    type_lines("teacher", ["new {between(log[1], " seed ", ' ')}"])
    expect send("teacher", moves) == seen
  })
}

test "players who come and go at once each get their own lines, in order" with scenarios {
  with_server(() => {
    join("ann")  // She stays idle, and gets no more lines.
    log = log_of(() => {
      _ = simulate(only: [], () => {
        tasks.map_index(3, i => send("player-{i}", "new {i}\nend\nnew 1{i}\nwait\nquit\n"))
      })
    })

    expect log.size == 18
    for i in 0..3 {
      first = log.first_where(line => line.ends_with(" with seed {i}")) else panic("it started")
      player = "player {between(first, "player ", ' ')} "
      expect log.filter_map(line => line.strip_prefix(player)) == [
        "joined",
        "started a game with seed {i}",
        "finished seed {i} on day 1: total 0, no score",
        "started a game with seed 1{i}",
        "abandoned seed 1{i} on day 2",
        "left (closed)",
      ]
    }
  })
}

// Finished games

test "a game that's ended early is logged with its total, and no score" with scenarios {
  with_server(() => {
    join("ann")
    expect log_of(() => type_lines("ann", ["new 7", "plan A 26 2", "end", "quit"])) == [
      "player 3 started a game with seed 7",
      "player 3 finished seed 7 on day 1: total 177, no score",
      "player 3 left (closed)",
    ]
  })
}

test "whole games are logged as over, under or level with par, as reported" with scenarios {
  with_server(() => {
    join("ann")
    var reports = List<Text>()
    log = log_of(() => {
      openings: List<List<Str>> = [
        ["new 42"] + plans_of_55_2,
        ["new 34", "plan A 75 1", "plan B 38 1", "plan C 85 2"],
        ["new 42", "plan A never 1", "plan B 58 1", "plan C 81 0"],
      ]
      for opening in openings {
        type_lines("ann", opening)
        reports.push(wait_for_report("ann"))
      }
    })

    expect log == [
      "player 3 started a game with seed 42",
      "player 3 finished seed 42 on day 120: total 6911, 1169 over par",
      "player 3 started a game with seed 34",
      "player 3 finished seed 34 on day 120: total 6068, 507 under par",
      "player 3 started a game with seed 42",
      "player 3 finished seed 42 on day 120: total 5742, level with par",
    ]
    for at, report in reports { expect log[2 * at + 1] == finished_line(3, report) }
  })
}

// The replies fill the connection, so some of them have to be held back and sent again.
test "a player who is slow to read has each game logged once" with scenarios {
  with_server(() => {
    join("ann")
    log = log_of(() => {
      var received = write_bytes("ann", "new 7\nend\n".repeat(150), 0s).bytes()
      wait(5s)
      received.extend(write_bytes("ann", "", 30s).bytes())
      expect received.utf8_lossy().count("Game over") == 150
    })

    expect log.join("\n") + "\n" == finished_at_once.repeat(150)
  })
}

// The padding decides whether the reply that's held back is a game's opening or its report.
test "a game is logged as finished only if its report was sent" with scenarios {
  with_server(() => {
    join("ann")
    padding = "\n".repeat(each(0, 20, 40, 60))
    var received = ""
    log = log_of(() => received = shut_down_while_behind(padding + "new 7\nend\n".repeat(150)))

    reports = received.count("to play this fleet again.")
    expect 0 < reports < 150
    expect log.join("\n") == finished_at_once.repeat(reports) + """
      player 3 started a game with seed 7
      player 3 abandoned seed 7 on day 1
      player 3 left (closed)
      """
  })
}

// Abandoned games

test "a game is logged as abandoned however its player goes, before the left line" with scenarios {
  with_server(() => {
    join("ann")
    way = each("quit", "close", "silence", "shutdown")
    log = log_of(() => {
      type_lines("ann", ["new 7", "wait 10"])
      match way {
        "quit" => _ = send("ann", "quit\nend\nnew 8\n")
        "close" => scenarios.close("ann")
        "silence" => wait(121m)
        else => send_sigterm()
      }
    })

    expect log == [
      "player 3 started a game with seed 7",
      "player 3 abandoned seed 7 on day 2",
      "player 3 left ({if way == "silence" { "idle_timeout" } else { "closed" }})",
    ]
  })
}

test "a game that's quit on day 120 is abandoned, and has no score" with scenarios {
  with_server(() => {
    join("ann")
    log = log_of(() => {
      type_lines("ann", ["new 42"] + plans_of_55_2)
      _ = send("ann", "wait 120\n".repeat(15) + "quit\n")
    })

    expect log == [
      "player 3 started a game with seed 42",
      "player 3 abandoned seed 42 on day 120",
      "player 3 left (closed)",
    ]
  })
}

test "a game whose report is held back is abandoned on the day that it ended" with scenarios {
  with_server(() => {
    join("ann")
    padding = "\n".repeat(40)
    var received = ""
    log = log_of(() => {
      received = shut_down_while_behind(padding + "new 7\nwait\nend\n".repeat(150))
    })

    // The last game's wait was answered, so it's the report that was held back.
    reports = received.count("to play this fleet again.")
    expect 0 < reports < 150 and received.count("\nDay 2.\n") == reports + 1

    started = "player 3 started a game with seed 7\n"
    finished = "player 3 finished seed 7 on day 2: total 160, no score\n"
    expect log.join("\n")
      == (started + finished).repeat(reports)
        + "{started}player 3 abandoned seed 7 on day 2\nplayer 3 left (closed)"
  })
}

test "a shutdown abandons the games that are on, and no others" with scenarios {
  with_server(() => {
    join("ann")
    log = log_of(() => {
      join("bo")
      type_lines("bo", ["new 42", "wait 3"])
      type_lines("ann", ["new 7", "end"])
      send_sigterm()
    })

    expect log[..5] == [
      "player 4 joined",
      "player 4 started a game with seed 42",
      "player 3 started a game with seed 7",
      "player 3 finished seed 7 on day 1: total 0, no score",
      "player 4 abandoned seed 42 on day 4",
    ]
    expect log[5..].sorted() == ["player 3 left (closed)", "player 4 left (closed)"]
  })
}

test "a player who closes with lines unanswered is logged as gone within seconds" with scenarios {
  with_server(() => {
    join("ann")
    log = log_of(() => {
      type_lines("ann", ["new 7"])
      _ = write_bytes("ann", "help\n".repeat(20_000), 0s)
      wait(1s)
      scenarios.close("ann")
    })

    expect log == [
      "player 3 started a game with seed 7",
      "player 3 abandoned seed 7 on day 1",
      "player 3 left (reset)",
    ]
  })
}

// The opening fills the connection, or nearly does, so that the server is left holding any kind of
// reply.
test "whatever a player pastes before closing, each game ends once and the player leaves" (
  opening: Repeats,
  paste: Paste,
  has_read: Bool,
) with scenarios {
  set_time_limit(120s)
  with_server(() => {
    join("ann")
    log = log_of(() => {
      type_lines("ann", ["new 7"])
      lines = paste.map(((pasted, repeats)) => pasted.text().repeat(repeats)).join("")
      _ = write_bytes("ann", "help\n".repeat(opening) + lines, if has_read { 1s } else { 0s })
      scenarios.close("ann")
    })

    expect log.size % 2 == 1 and log[log.size - 1].starts_with("player 3 left (")
    for at in 1..log.size by 2 {
      expect log[at - 1].starts_with("player 3 started ")
      expect log[at].words().get(2) is some("finished" | "abandoned")
    }
  })
}
