// Plays against the built server, over real sockets.
import exec
import net
import settings

// Sends all the commands, closes its side as `nc -N` does, and returns all that comes back.
fn converse(port: net.Port, commands: Str) -> Text {
  connection = net.connect("127.0.0.1", port)
  connection.add(commands)
  Net.shutdown(connection)
  var received = List<u8>()
  while connection.next() is some(bytes) { received.extend(bytes) }
  received.utf8_lossy()
}

fn main() {
  program = Env.get("PROGRAM") else panic("PROGRAM isn't set")
  port = settings.port("PORT") else panic("PORT isn't set")
  command = exec.any_program(program, ["--listen", "127.0.0.1:{port}"])
  :started(server) =
    exec.start(command, exec.Start { output: :pipe }) else panic("the server didn't start")
  if Exec.stream(server, :output)?.next() is none { panic("the server didn't start") }

  if converse(port, "\n\nhelp").count("[no game") != 4 { panic("a line wasn't answered") }

  if exec.stop(server, :term, 10s) is not :exited(0) { panic("the server didn't stop cleanly") }
}
