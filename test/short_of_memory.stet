// Tries to end jobs on a built server that's short of memory. A scene can't, since it has no limit.
import net
import tasks
import server/listener
import ./built { ask, with_server }

// Other callers ask for long reports and don't read them, so large replies wait in line for memory.
fn stop_behind_a_crowd(port: net.Port) {
  socket = net.connect("127.0.0.1", port)
  var connection = listener.wrap_outgoing(socket.id(), 30s)
  for request in ["SMOOTH 0 19999 20", "STEP 1 50"] { _ = ask(edit connection, request) }

  var crowd = List<net.Conn>()
  for _ in 0..60 {
    reader = net.connect("127.0.0.1", port)
    reader.add("REPORT 1\n".repeat(5))
    crowd.push(reader)
  }

  _ = tasks.sleep(1s)

  // The caller closes its sending side, as a pipe into nc does. Any wait then ends in a refusal.
  connection.send("STOP 1\n")
  Net.shutdown(socket)
  if not connection.read_line(1000).ends_with(" job=1 machine=idle") { panic("STOP was refused") }

  for reader in take crowd { net.reset(reader) }
}

fn main() {
  with_server(memory: "64M", port => stop_behind_a_crowd(port))
}
