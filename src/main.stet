// drives --listen HOST:PORT
//
// Serves Guess the Failing Drives to players with plain line clients.

// All players share this process, so no line that one of them sends may trip a guard.
must only panic explicitly

import cli
import net
import serving
import sockets
import ./game { Game }
import ./server
import ./session { Session }
import ./world { World }

// The curves get out only as a game ends. `Session.answer` claims when that is, and
// `Session.abandon` uses up the session.
claim never uses World.unseal except [Game.finish]
claim never uses Game.finish except [Session.answer, Session.abandon]
claim never uses World.new except [Session.answer]

// Until then, only these can learn a drive's fate, and each claims that it keeps to the past.
claim never uses World.fate except [
  Game.health,
  Game.is_down,
  Game.lost_data_today,
  Game.swap,
  Game.next_day,
  Game.finish,
]

data Options is cli.Cli {
  listen: net.Address,  // where players connect
}

// The exit code is 2 for a bad option, and 1 for any other failure.
fn main() {
  address = cli.read<Options>("drives").listen

  // From here on, a log that nobody reads loses lines, and doesn't stop the event loop.
  _serving = serving.begin()
  listener = net.listen(address.host, address.port)
  bound = Sockets.local_address(listener)?.endpoint() else panic("a TCP listener has a port")

  // A signal that was ignored at startup, as :hup is under nohup, stays ignored.
  _ = sockets.until_signal([:term, :int, :hup], 10s, () => {
    Console.line("listening on {address.line_with_port(bound.port)}")
    server.run(listener)
  })
}
