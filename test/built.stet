// Starts the built server for a script, and talks to it. A script is run in an empty folder, with
// the program's path in PROGRAM and a free port in PORT.
import exec
import net
import settings
import unix
import server/listener

// The server has the longest line that it allows, and this limit on its memory.
pub fn with_server<E>(memory: Setting, work: fn(net.Port) fails E) {
  program = Env.get("PROGRAM") else panic("PROGRAM isn't set")
  port = settings.port("PORT") else panic("PORT isn't set")
  command = exec.any_program(program, ["--listen", "127.0.0.1:{port}", "--ties", "20000"])
  limit = exec.EnvVar { name: "STET_MEMORY", value: memory }
  start = exec.Start { output: :pipe, error: :inherit, settings: [limit] }
  :started(server) = exec.start(command, start) else panic("the server didn't start")
  if Exec.stream(server, :output)?.next() is none { panic("the server didn't start") }

  work(port)

  // On Windows, :term is a kill.
  stopped = exec.stop(server, :term, 10s)
  if stopped is not :exited(0) and Process.system() is not :windows {
    panic("the server didn't stop cleanly")
  }
}

// One connection to the server.
pub type Caller { socket: net.Conn, connection: listener.Connection }

// A read or a write fails if it waits for longer than `patience`.
pub fn connect(port: net.Port, patience: Duration = 30s) -> Caller {
  socket = net.connect("127.0.0.1", port)
  connection = listener.wrap_outgoing(socket.id(), patience)
  Caller { socket, connection }
}

// Sends a request that has to succeed, and returns the reply's first line and then its rows.
pub fn Caller.ask(edit self, request: Str) -> List<Text> {
  @send(request)
  @read_reply()
}

// The same, but the request may be refused as `full`, which gives none.
pub fn Caller.ask_unless_full(edit self, request: Str) -> List<Text>? {
  @send(request)
  @read_unless_full()
}

pub fn Caller.send(edit self, request: Str) { @connection.send("{request}\n") }

// Sends the text just as it is, unless the caller has been turned away already.
pub fn Caller.try_to_write(self, text: Str) { _ = Net.write(@socket, text) }

pub fn Caller.read_line(edit self) -> Text { @connection.read_line(1000).utf8_lossy() }

pub fn Caller.read_reply(edit self) -> List<Text> {
  @read_unless_full() else panic("a request was refused as full")
}

pub fn Caller.read_unless_full(edit self) -> List<Text>? {
  summary = @read_line()
  if summary.starts_with("ERR full ") { return none }
  ["OK", count, ..] = summary.words().list() else panic("a request was refused")
  rows = count.to_int() else panic("a reply has no count of rows")
  var reply: List<Text> = [summary]
  for _ in 0..rows { reply.push(@read_line()) }

  reply
}

// A pipe into nc does this, once it has sent its last line.
pub fn Caller.close_sending_side(self) { Net.shutdown(@socket) }

// Hangs up, and discards whatever hasn't been read.
pub fn Caller.reset(take self) { net.reset(@socket) }
