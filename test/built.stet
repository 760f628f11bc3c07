// Starts the built server for a script, and talks to it. A script is run in an empty folder, with
// the program's path in PROGRAM and a free port in PORT.
import exec
import net
import settings
import unix
import server/listener

// The server has the longest line that it allows, and this limit on its memory.
pub fn with_server<E>(memory: Setting, work: fn(net.Port) fails E) {
  program = Env.get("PROGRAM") else panic("PROGRAM isn't set")
  port = settings.port("PORT") else panic("PORT isn't set")
  command = exec.any_program(program, ["--listen", "127.0.0.1:{port}", "--ties", "20000"])
  limit = exec.EnvVar { name: "STET_MEMORY", value: memory }
  start = exec.Start { output: :pipe, error: :inherit, settings: [limit] }
  :started(server) = exec.start(command, start) else panic("the server didn't start")
  if Exec.stream(server, :output)?.next() is none { panic("the server didn't start") }

  work(port)

  // On Windows, :term is a kill.
  stopped = exec.stop(server, :term, 10s)
  if stopped is not :exited(0) and Process.system() is not :windows {
    panic("the server didn't stop cleanly")
  }
}

// Sends a request that has to succeed, and returns the reply's first line and then its rows.
pub fn ask(edit connection: listener.Connection, request: Str) -> List<Text> {
  connection.send("{request}\n")
  read_reply(edit connection)
}

// Reads the reply to a request that has to succeed.
pub fn read_reply(edit connection: listener.Connection) -> List<Text> {
  summary = connection.read_line(1000).utf8_lossy()
  ["OK", count, ..] = summary.words().list() else panic("a request was refused")
  rows = count.to_int() else panic("a reply has no count of rows")
  var reply: List<Text> = [summary]
  for _ in 0..rows { reply.push(connection.read_line(1000).utf8_lossy()) }

  reply
}
