// Tries to end jobs on a built server that's short of memory. A scene can't, since it has no limit.
import net
import tasks
import server/listener
import ./built { ask, read_reply, with_server }

// Other callers ask for long reports and don't read them, so large replies wait in line for memory.
fn stop_behind_a_crowd(port: net.Port, stop: Str) {
  socket = net.connect("127.0.0.1", port)
  var connection = listener.wrap_outgoing(socket.id(), 30s)
  for request in ["SMOOTH 0 19999 20", "STEP 1 50"] { _ = ask(edit connection, request) }

  var crowd = List<net.Conn>()
  for _ in 0..60 {
    reader = net.connect("127.0.0.1", port)
    reader.add("REPORT 1\n".repeat(5))
    crowd.push(reader)
  }

  _ = tasks.sleep(1s)

  // The caller closes its sending side, as a pipe into nc does. Any wait then ends in a refusal.
  connection.send("{stop}\n")
  Net.shutdown(socket)
  ["OK", count, "job=1", "machine=idle"] =
    connection.read_line(1000).utf8_lossy().words().list() else panic("STOP was refused")
  for _ in 0..(count.to_int() else panic("a reply has no count of rows")) {
    _ = connection.read_line(1000)
  }

  for reader in take crowd { net.reset(reader) }
}

// Starts and stops jobs until their reports have filled the memory, and returns how many there
// were.
fn fill_with_reports(edit connection: listener.Connection, last_tie: Int, goal: Str = "") -> Int {
  for job in 1..=25 {
    connection.send("SMOOTH 0 {last_tie} 20\n")
    if connection.read_line(1000).starts_with("ERR full ") { return job - 1 }
    for request in ["STEP {job} 50", "STOP {job} {goal}"] { _ = ask(edit connection, request) }
  }

  panic("the memory never filled")
}

// A job may be refused for lack of memory, but one that has started can be ended.
fn stop_every_job_that_starts(port: net.Port) {
  socket = net.connect("127.0.0.1", port)
  var connection = listener.wrap_outgoing(socket.id(), 30s)
  var jobs = fill_with_reports(edit connection, 19_999)
  if jobs < 10 { panic("a job was refused while there was room") }

  // Short jobs still fit, and once their reports have pushed out the long ones, so does a long job.
  for last in List.filled(20, 99) + [19_999] {
    jobs += 1
    for request in ["SMOOTH 0 {last} 20", "STOP {jobs}"] { _ = ask(edit connection, request) }
  }
}

// That goes for a stop at a tie too, whose reply can have a row for the whole line.
fn stop_every_job_at_its_last_tie(port: net.Port) {
  socket = net.connect("127.0.0.1", port)
  var connection = listener.wrap_outgoing(socket.id(), 30s)
  jobs = fill_with_reports(edit connection, 19_999, goal: "19999")
  if jobs < 10 { panic("a job was refused while there was room") }
}

// Targets that are uploaded during a job mustn't take the room that it needs, or keep out a cable.
fn stop_after_a_flood_of_targets(port: net.Port) {
  socket = net.connect("127.0.0.1", port)
  var connection = listener.wrap_outgoing(socket.id(), 30s)
  job = fill_with_reports(edit connection, 1_999) + 1
  for request in ["SMOOTH 0 99 20", "STEP {job} 50"] { _ = ask(edit connection, request) }
  for tie in 0..20_000 {
    connection.send("TARGET {tie} 10 0\n")
    if connection.read_line(1000).starts_with("ERR full ") { break }
  }

  for request in ["OBSTACLE 0 19999", "STOP {job}"] { _ = ask(edit connection, request) }
}

// There's no room for the report, but the mark and the stop behind it still run.
fn stop_behind_a_refusal(port: net.Port, closes_sending_side: Bool) {
  socket = net.connect("127.0.0.1", port)
  var connection = listener.wrap_outgoing(socket.id(), 60s)
  for request in ["SMOOTH 0 1000 20", "STEP 1 50"] { _ = ask(edit connection, request) }

  connection.send("REPORT 1\nMEASURE 0 19999\nOBSTACLE 20 20\nSTOP 1\n")
  if closes_sending_side { Net.shutdown(socket) }
  if connection.peek(9) == "ERR full " {
    _ = connection.read_line(1000)
  } else {
    _ = read_reply(edit connection)
  }

  if not connection.read_line(1000).starts_with("ERR full ") { panic("memory wasn't short") }
  if read_reply(edit connection) != ["OK 0"] { panic("the mark was lost") }
  if read_reply(edit connection)[0] != "OK 18 job=1 machine=idle" { panic("the stop was lost") }
}

fn main() {
  for closes_sending_side in [true, false] {
    with_server(memory: "16M", port => stop_behind_a_refusal(port, closes_sending_side))
  }

  for stop in ["STOP 1", "STOP 1 19999"] {
    with_server(memory: "64M", port => stop_behind_a_crowd(port, stop))
  }

  with_server(memory: "64M", port => stop_every_job_that_starts(port))
  with_server(memory: "64M", port => stop_every_job_at_its_last_tie(port))
  with_server(memory: "20M", port => stop_after_a_flood_of_targets(port))
}
