// Has a crowd of callers press on the built server's memory, while one who's connected protects the
// track. A scene can't, since it has no limit.
import net
import random
import tasks
import server/listener
import ./built { ask, with_server }

fn expect_reply(edit connection: listener.Connection, request: Str, summary: Str) {
  if ask(edit connection, request)[0] != summary { panic("a stop or a mark went wrong") }
}

// Connects and sends the text, unless the caller has been turned away already.
fn call(port: net.Port, text: Str) -> net.Conn {
  socket = net.connect("127.0.0.1", port)
  _ = Net.write(socket, text)
  socket
}

// Reads a whole reply, which may only be refused as `full`, and returns its first line.
fn read_unless_full(socket: net.Conn) -> Text? {
  var connection = listener.wrap_outgoing(socket.id(), 60s)
  if connection.peek(3) == "OK " { return built.read_reply(edit connection)[0] }
  if not connection.read_line(1000).starts_with("ERR full ") { panic("a request was refused") }
  none
}

fn stop_behind_unread_replies(port: net.Port, callers: Int) {
  socket = net.connect("127.0.0.1", port)
  var connection = listener.wrap_outgoing(socket.id(), 60s)
  for request in ["SMOOTH 0 1000 20", "STEP 1 50"] { _ = ask(edit connection, request) }

  crowd = List.filled_by(callers, _ => call(port, "MEASURE 0 120\n".repeat(1000)))
  _ = tasks.sleep(3s)
  expect_reply(edit connection, "OBSTACLE 500 500", "OK 0")
  expect_reply(edit connection, "FIX 700 800 5 5 5", "OK 0")
  expect_reply(edit connection, "STOP 1", "OK 18 job=1 machine=idle")
  for caller in take crowd { net.reset(caller) }
}

// With all the reports that are kept, job 21 is stopped by its own caller or by a new one.
fn stop_behind_readers(port: net.Port, callers: Int, stop: Str, rows: Int, is_new_caller: Bool) {
  socket = net.connect("127.0.0.1", port)
  var connection = listener.wrap_outgoing(socket.id(), 60s)
  for job in 1..=20 {
    for request in ["SMOOTH 0 19999 5", "STOP {job}"] { _ = ask(edit connection, request) }
  }

  for request in ["SMOOTH 0 19999 20", "STEP 21 50"] { _ = ask(edit connection, request) }

  crowd = List.filled_by(callers, _ => call(port, "MEASURE 0 120\n"))
  served = crowd.count(caller => read_unless_full(caller) is not none)
  summary = "OK {rows} job=21 machine=idle"
  if is_new_caller and read_unless_full(call(port, "{stop}\n")) is some(reply) {
    if reply != summary { panic("the new caller's stop went wrong") }
  } else {
    expect_reply(edit connection, stop, summary)
  }

  if served < 375 { panic("only {served} callers were served") }  // as README.md has it
  for caller in take crowd { net.reset(caller) }
}

// What a caller in a crowd may send, over and over, without reading. None of it changes the job.
fn random_habit(edit rng: random.Rng, job: Int) -> Text {
  first = rng.below(19_000)
  match rng.below(10) {
    0 => ""
    1 => "MEASURE 0"
    2 => "STATUS\nSTEP {job} 0\n".repeat(1000)
    3 => "MEASURE 0 {rng.below(200)}\n".repeat(1000)
    4 => "MEASURE 0 {rng.below(2000)}\n".repeat(50)
    5 => "MEASURE {first} 19999\n".repeat(20)
    6 => "REPORT {1 + rng.below(job)}\nPASSES {job}\n".repeat(20)
    7 => "SMOOTH 0 19999 5\n".repeat(3)
    8 => "x".repeat(50_000)
    else => List.filled_by(200, index => "TARGET {first + index} 1 1\n").join("")
  }
}

// Starts a job, unless there's no room for it.
fn try_job(socket: net.Conn, last_tie: Int) -> Bool {
  socket.add("SMOOTH 0 {last_tie} 20\n")
  read_unless_full(socket) is not none
}

// Files this many long reports, or as many as fit, without moving the track. It then starts about
// the longest job that there's still room for, and returns its number and its last tie.
fn start_longest_job(socket: net.Conn, reports: Int) -> (Int, Int) {
  var connection = listener.wrap_outgoing(socket.id(), 60s), job = 1
  while job <= reports and try_job(socket, 19_999) {
    _ = ask(edit connection, "STOP {job}")
    job += 1
  }

  var last_tie = 19_999
  while not try_job(socket, last_tie) {
    if last_tie < 100 { panic("there's no room even for a short job") }
    last_tie = last_tie * 9 / 10
  }

  (job, last_tie)
}

// The rows that two marks and a stop give.
fn protect(socket: net.Conn, job: Int, goal: Str) -> List<Text> {
  var connection = listener.wrap_outgoing(socket.id(), 60s)
  ["OBSTACLE 40 19999", "FIX 0 19999 500 500 500", "STOP {job} {goal}"].flat_map(
    request => ask(edit connection, request)[1..].map(row => Text(row))
  )
}

// Whatever the memory, the reports and the crowd, a stop and a mark are answered as they are with
// memory to spare. That goes even for a caller who has said nothing since it connected.
fn stop_behind_a_random_crowd(memory: Setting, seed: Int) {
  var rng = random.new(seed), rows = List<Text>(), last_tie = 0
  is_at_tie = rng.below(3) > 0
  with_server(memory, port => {
    silent = net.connect("127.0.0.1", port)
    socket = net.connect("127.0.0.1", port)
    (job, longest) = start_longest_job(socket, reports: rng.below(25))
    last_tie = longest
    habits = List.filled_by(1 + rng.below(4), _ => random_habit(edit rng, job))
    crowd = List.filled_by(100 + rng.below(900), _ => call(port, habits[rng.below(habits.size)]))
    _ = tasks.sleep(1s)
    rows = protect(silent, job, if is_at_tie { "{last_tie}" } else { "" })
    for caller in take crowd { net.reset(caller) }
  })

  with_server(memory: "1G", port => {
    socket = net.connect("127.0.0.1", port)
    _ = try_job(socket, last_tie)
    if protect(socket, 1, if is_at_tie { "{last_tie}" } else { "" }) != rows {
      panic("seed {seed} was answered differently")
    }
  })
}

// Long replies that don't all fit at once take turns, so long as their callers read them.
fn report_to_many_at_once(port: net.Port) {
  socket = net.connect("127.0.0.1", port)
  if not try_job(socket, 19_999) { panic("a job was refused while there was room") }

  crowd = List.filled_by(40, _ => call(port, "REPORT 1\n"))
  _ = tasks.sleep(1s)
  if tasks.map(crowd, caller => read_unless_full(caller)).has(none) {
    panic("a report was refused")
  }
}

fn main() {
  with_server(memory: "48M", port => report_to_many_at_once(port))

  limits: List<Setting> = ["16M", "20M", "32M", "48M", "64M", "128M"]
  for seed in 0..12 { stop_behind_a_random_crowd(limits[seed % limits.size], seed) }

  with_server(memory: "128M", port => stop_behind_unread_replies(port, 700))
  with_server(memory: "64M", port => stop_behind_unread_replies(port, 300))
  with_server(memory: "16M", port => stop_behind_unread_replies(port, 30))
  for is_new_caller in [false, true] {
    with_server(
      memory: "128M",
      port => stop_behind_readers(port, 1500, "STOP 21", 18, is_new_caller),
    )
  }

  with_server(
    memory: "128M",
    port => stop_behind_readers(port, 1200, "STOP 21 19999", 19_949, false),
  )
}
