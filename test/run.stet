// Tries the built server on real sockets, with the longest line that it allows. It's run in an
// empty folder, with the program's path in PROGRAM and a free port in PORT.
import exec
import net
import settings
import unix
import server/listener

// Sends a request that has to succeed, and returns the reply's first line and then its rows.
fn ask(edit connection: listener.Connection, request: Str) -> List<Text> {
  connection.send("{request}\n")
  summary = connection.read_line(1000).utf8_lossy()
  ["OK", count, ..] = summary.words().list() else panic("a request was refused")
  rows = count.to_int() else panic("a reply has no count of rows")
  var reply: List<Text> = [summary]
  for _ in 0..rows { reply.push(connection.read_line(1000).utf8_lossy()) }

  reply
}

fn main() {
  program = Env.get("PROGRAM") else panic("PROGRAM isn't set")
  port = settings.port("PORT") else panic("PORT isn't set")
  command = exec.any_program(program, ["--listen", "127.0.0.1:{port}", "--ties", "20000"])
  :started(server) = exec.start(command, exec.Start { output: :pipe, error: :inherit })
    else panic("the server didn't start")
  if Exec.stream(server, :output)?.next() is none { panic("the server didn't start") }

  socket = net.connect("127.0.0.1", port)
  var connection = listener.wrap_outgoing(socket.id(), 30s)
  if ask(edit connection, "MEASURE 0 19999").size != 20_001 { panic("ties are missing") }

  // On Windows, :term is a kill.
  stopped = exec.stop(server, :term, 10s)
  if stopped is not :exited(0) and Process.system() is not :windows {
    panic("the server didn't stop cleanly")
  }
}
