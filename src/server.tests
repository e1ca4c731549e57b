// Plays against the real main on a simulated network and clock.
import tasks
import server/scenarios { wait, write_bytes }
import ./main { join, log_of, send, type_lines, with_server }
import ./player { no_game }

const unknown = "Sorry: That isn't a command. Type help to list them.\n"

// Starts seed 42, and plays a few weeks in which the player orders and swaps as told.
fn play(player: Str, order: Str, bay: Int) -> Text {
  join(player)
  commands = ["new 42", "order {order}", "wait 30", "wait 30", "swap {bay}", "wait 30", "end"]
  commands.map(command => send(player, "{command}\n")).join("")
}

// Lines and replies

test "a line may come in pieces, in capitals or with CR LF, and quit hangs up" with scenarios {
  with_server(() => {
    join("ann")
    expect send("ann", "\r\n") == no_game
    expect send("ann", " QU") == ""

    reply = write_bytes("ann", "IT \r\nhelp\n", 1s)
    expect reply.bytes() == "Goodbye.\n"
    expect reply.is_closed()
  })
}

test "a player carries on after a typo, bytes that aren't text or a long line" with scenarios {
  with_server(() => {
    join("ann")
    expect send("ann", "hlep\n") == unknown + no_game
    expect write_bytes("ann", [0xff, 0xfb, 0x1b, '\n'], 1s).bytes().utf8_lossy()
      == unknown + no_game
    expect send("ann", "x".repeat(1023) + "\n") == unknown + no_game
    for size in [1024, 100_000] {
      expect send("ann", "x".repeat(size) + "\n\n")
        == "Sorry: That line is too long.\n" + no_game + no_game
    }
  })
}

test "quit on day 120 gets only a goodbye, and hangs up" with scenarios {
  with_server(() => {
    join("ann")
    expect send("ann", "new 42\n" + "wait\n".repeat(119))
      .ends_with("[day 120 of 120 | spares A:0 B:0 C:0]\n")

    reply = write_bytes("ann", "quit\n", 1s)
    expect reply.bytes() == "Goodbye.\n"
    expect reply.is_closed()
  })
}

// Players who are slow, or go

test "a player who stops reading holds nobody up, and loses no reply" with scenarios {
  with_server(() => {
    join("ann")
    expected = (unknown + no_game).repeat(3000)
    var received = write_bytes("ann", "x\n".repeat(3000), 0s).bytes()
    expect received.size < expected.size

    join("bo")
    expect send("bo", "\n") == no_game

    received.extend(write_bytes("ann", "", 30s).bytes())
    expect received.utf8_lossy() == expected
  })
}

test "a player who takes no replies for a minute is dropped, and nobody else is" with scenarios {
  with_server(() => {
    for player in ["ann", "bo", "cy"] {
      join(player)
      type_lines(player, ["new 42"])
    }

    in_55_seconds = log_of(() => {
      _ = write_bytes("bo", "help\n".repeat(3000), 0s)
      wait(50s)
    })

    expect in_55_seconds.is_empty()
    expect log_of(() => wait(10s))
      == ["player 4 abandoned seed 42 on day 1", "player 4 left (write_timeout)"]
    for player in ["ann", "cy"] { expect send(player, "wait\n").starts_with("Day 2.\n") }
  })
}

test "a silent player is dropped after two hours, and not before" with scenarios {
  with_server(() => {
    join("ann")
    wait(119m)
    expect send("ann", "\n") == no_game
    wait(121m)
    expect write_bytes("ann", "", 1s).is_closed()
  })
}

test "a player who drops out in the middle of a line leaves the others playing" with scenarios {
  with_server(() => {
    join("ann")
    join("bo")
    _ = send("ann", "new 42\n")
    _ = send("bo", "new 42\nwait 30\nswap 3")
    scenarios.close("bo")
    expect send("ann", "wait\n").starts_with("Day 2.\n")
  })
}

// Players who play at once

test "players who share a seed and play at once get what each would get alone" with scenarios {
  moves = [("a 1", 101), ("b 3", 102), ("c 9", 103)]
  with_server(() => {
    alone = List.filled_by(3, i => play("alone-{i}", moves[i].0, moves[i].1))
    expect Set.of(alone).size == 3 and alone.all(replies => replies.contains("No score: "))

    together = simulate(only: [], () => {
      tasks.map_index(3, i => play("together-{i}", moves[i].0, moves[i].1))
    })

    expect together == alone
  })
}

test "players who share a seed and plan at once each keep their own plans" with scenarios {
  plans = ["plan a 26 2", "plan b 28 0", "plan c never 1"]
  scripts = plans.map(plan => ["new 7", plan, "wait 10", "wait 10", "plan", "end"])
  with_server(() => {
    together = simulate(only: [], () => {
      tasks.map_index(3, i => {
        join("player-{i}")
        scripts[i].map(line => send("player-{i}", "{line}\n"))
      })
    })

    for i, script in scripts {
      var alone = Session.new()
      for at, line in script { expect together[i][at] == alone.answer(line).text }
    }
  })
}

test "players who take their only spare at the same moment each get their own" with scenarios {
  with_server(() => {
    replies = simulate(only: [], () => {
      tasks.map_index(2, i => send("player-{i}", "new 42\nswap 101 104\n"))
    })

    for reply in replies {
      expect reply.ends_with("""
        Bay 101: pulled working A0-1, fitted A1-1 at age 0.
        Sorry: There's no spare of batch A for bay 104.
        [day 1 of 120 | spares A:0 B:1 C:1]

        """)
    }
  })
}
