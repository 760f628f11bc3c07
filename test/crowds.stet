// Has a crowd of callers press on the built server's memory, while one who's connected protects the
// track. A scene can't, since it has no limit.
import net
import tasks
import server/listener
import ./built { ask, with_server }

fn expect_reply(edit connection: listener.Connection, request: Str, summary: Str) {
  if ask(edit connection, request)[0] != summary { panic("a stop or a mark went wrong") }
}

// Each of these callers sends the text, unless it has been turned away already.
fn gather(port: net.Port, callers: Int, text: Str) -> List<net.Conn> {
  List.filled_by(callers, _ => {
    socket = net.connect("127.0.0.1", port)
    _ = Net.write(socket, text)
    socket
  })
}

// Reads a whole reply, which may only be refused as `full`, and returns its first line.
fn read_unless_full(socket: net.Conn) -> Text? {
  var connection = listener.wrap_outgoing(socket.id(), 60s)
  if connection.peek(3) == "OK " { return built.read_reply(edit connection)[0] }
  if not connection.read_line(1000).starts_with("ERR full ") { panic("a request was refused") }
  none
}

fn stop_behind_unread_replies(port: net.Port, callers: Int) {
  socket = net.connect("127.0.0.1", port)
  var connection = listener.wrap_outgoing(socket.id(), 60s)
  for request in ["SMOOTH 0 1000 20", "STEP 1 50"] { _ = ask(edit connection, request) }

  crowd = gather(port, callers, "MEASURE 0 120\n".repeat(1000))
  _ = tasks.sleep(3s)
  expect_reply(edit connection, "OBSTACLE 500 500", "OK 0")
  expect_reply(edit connection, "FIX 700 800 5 5 5", "OK 0")
  expect_reply(edit connection, "STOP 1", "OK 18 job=1 machine=idle")
  for caller in take crowd { net.reset(caller) }
}

// With all the reports that are kept, job 21 is stopped by its own caller or by a new one.
fn stop_behind_readers(port: net.Port, callers: Int, stop: Str, rows: Int, is_new_caller: Bool) {
  socket = net.connect("127.0.0.1", port)
  var connection = listener.wrap_outgoing(socket.id(), 60s)
  for job in 1..=20 {
    for request in ["SMOOTH 0 19999 5", "STOP {job}"] { _ = ask(edit connection, request) }
  }

  for request in ["SMOOTH 0 19999 20", "STEP 21 50"] { _ = ask(edit connection, request) }

  crowd = gather(port, callers, "MEASURE 0 120\n")
  served = crowd.count(caller => read_unless_full(caller) is not none)
  summary = "OK {rows} job=21 machine=idle"
  if is_new_caller and read_unless_full(gather(port, 1, "{stop}\n")[0]) is some(reply) {
    if reply != summary { panic("the new caller's stop went wrong") }
  } else {
    expect_reply(edit connection, stop, summary)
  }

  if served < 400 { panic("only {served} callers were served") }
  for caller in take crowd { net.reset(caller) }
}

fn main() {
  with_server(memory: "128M", port => stop_behind_unread_replies(port, 700))
  with_server(memory: "64M", port => stop_behind_unread_replies(port, 300))
  with_server(memory: "16M", port => stop_behind_unread_replies(port, 30))
  for is_new_caller in [false, true] {
    with_server(
      memory: "128M",
      port => stop_behind_readers(port, 1500, "STOP 21", 18, is_new_caller),
    )
  }

  with_server(
    memory: "128M",
    port => stop_behind_readers(port, 1200, "STOP 21 19999", 19_949, false),
  )
}
