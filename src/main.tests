// These tests run the real main on a simulated network and clock.
import server/scenarios { checkpoint, send_sigterm, wait, write_bytes }

const no_game = "[no game | type new or help]\n"
const unknown = "Sorry: That isn't a command. Type help to list them.\n"

fn with_server(scenario: fn()) {
  scenarios.run(main, settings: ["--listen", "127.0.0.1:8090"], scenario)
}

// Sends text on the named connection, which stays open, and returns what arrives within a second.
fn send(player: Str, text: Str) -> Text { write_bytes(player, text, 1s).bytes().utf8_lossy() }

fn join(player: Str) {
  greeting = send(player, "")
  expect greeting.starts_with("Guess the Failing Drives\n") and greeting.ends_with(no_game)
}

test "a line may come in pieces, in capitals or with CR LF, and quit hangs up" with scenarios {
  with_server(() => {
    join("ann")
    expect send("ann", "\r\n") == no_game
    expect send("ann", " QU") == ""

    reply = write_bytes("ann", "IT \r\nhelp\n", 1s)
    expect reply.bytes() == "Goodbye.\n"
    expect reply.is_closed()
  })
}

test "a player carries on after a typo, bytes that aren't text or a long line" with scenarios {
  with_server(() => {
    join("ann")
    expect send("ann", "hlep\n") == unknown + no_game
    expect write_bytes("ann", [0xff, 0xfb, 0x1b, '\n'], 1s).bytes().utf8_lossy()
      == unknown + no_game
    expect send("ann", "x".repeat(1023) + "\n") == unknown + no_game
    for size in [1024, 100_000] {
      expect send("ann", "x".repeat(size) + "\n\n")
        == "Sorry: That line is too long.\n" + no_game + no_game
    }
  })
}

test "a player who stops reading holds nobody up, and loses no reply" with scenarios {
  with_server(() => {
    join("ann")
    expected = (unknown + no_game).repeat(3000)
    var received = write_bytes("ann", "x\n".repeat(3000), 0s).bytes()
    expect received.size < expected.size

    join("bo")
    expect send("bo", "\n") == no_game

    received.extend(write_bytes("ann", "", 30s).bytes())
    expect received.utf8_lossy() == expected
  })
}

test "a silent player is dropped after two hours, and not before" with scenarios {
  with_server(() => {
    join("ann")
    wait(119m)
    expect send("ann", "\n") == no_game
    wait(121m)
    expect write_bytes("ann", "", 1s).is_closed()
  })
}

test "a shutdown tells the players, and ends cleanly" with scenarios {
  with_server(() => {
    join("ann")
    since = checkpoint()
    send_sigterm()
    expect since.exit_codes() == [0]
    expect send("ann", "") == "The server is shutting down.\n"
  })
}
