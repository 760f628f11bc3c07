// Has a crowd of callers press on the built server's memory, while one who's connected protects the
// track. A scene can't, since it has no limit.
import net
import random
import tasks
import ./built { Caller, connect, with_server }
import ./pressure { disperse, file_reports, gather_crowd }

fn expect_reply(edit caller: Caller, request: Str, summary: Str) {
  if caller.ask(request)[0] != summary { panic("a stop or a mark went wrong") }
}

// Other callers ask for long reports and don't read them, so their unsent replies take all the room
// that there is to spare. The stop is still answered in full, though its caller sends no more.
fn stop_behind_a_crowd(port: net.Port, stop: Str) {
  var caller = connect(port)
  for request in ["SMOOTH 0 19999 20", "STEP 1 50"] { _ = caller.ask(request) }

  crowd = gather_crowd(port, 60, () => "REPORT 1\n".repeat(5))
  _ = tasks.sleep(1s)
  caller.send(stop)
  caller.close_sending_side()
  if caller.read_reply()[0].words().list() is not ["OK", _, "job=1", "machine=idle"] {
    panic("the job wasn't stopped")
  }

  disperse(crowd)
}

fn stop_behind_unread_replies(port: net.Port, callers: Int) {
  var caller = connect(port, patience: 60s)
  for request in ["SMOOTH 0 1000 20", "STEP 1 50"] { _ = caller.ask(request) }

  crowd = gather_crowd(port, callers, () => "MEASURE 0 120\n".repeat(1000))
  _ = tasks.sleep(3s)
  expect_reply(edit caller, "OBSTACLE 500 500", "OK 0")
  expect_reply(edit caller, "FIX 700 800 5 5 5", "OK 0")
  expect_reply(edit caller, "STOP 1", "OK 18 job=1 machine=idle")
  disperse(crowd)
}

// With all the reports that are kept, job 21 is stopped by its own caller or by a new one.
fn stop_behind_readers(port: net.Port, callers: Int, stop: Str, rows: Int, is_new_caller: Bool) {
  var caller = connect(port, patience: 60s)
  if file_reports(edit caller, most: 20, start: "SMOOTH 0 19999 5") < 20 {
    panic("a job was refused while there was room")
  }

  for request in ["SMOOTH 0 19999 20", "STEP 21 50"] { _ = caller.ask(request) }

  var crowd = gather_crowd(port, callers, () => "MEASURE 0 120\n"), served = 0
  for edit reader in crowd {
    if reader.read_unless_full() is not none { served += 1 }
  }

  summary = "OK {rows} job=21 machine=idle"
  if is_new_caller and ask_as_new_caller(port, stop) is some(reply) {
    if reply[0] != summary { panic("the new caller's stop went wrong") }
  } else {
    expect_reply(edit caller, stop, summary)
  }

  if served < 375 { panic("only {served} callers were served") }  // as README.md has it
  disperse(crowd)
}

// It gives none if the caller is turned away.
fn ask_as_new_caller(port: net.Port, request: Str) -> List<Text>? {
  var caller = connect(port, patience: 60s)
  caller.try_to_write("{request}\n")
  caller.read_unless_full()
}

// What a caller in a crowd may send, over and over, without reading. None of it changes the job.
fn random_habit(edit rng: random.Rng, job: Int) -> Text {
  first = rng.below(19_000)
  match rng.below(10) {
    0 => ""
    1 => "MEASURE 0"
    2 => "STATUS\nSTEP {job} 0\n".repeat(1000)
    3 => "MEASURE 0 {rng.below(200)}\n".repeat(1000)
    4 => "MEASURE 0 {rng.below(2000)}\n".repeat(50)
    5 => "MEASURE {first} 19999\n".repeat(20)
    6 => "REPORT {1 + rng.below(job)}\nPASSES {job}\n".repeat(20)
    7 => "SMOOTH 0 19999 5\n".repeat(3)
    8 => "x".repeat(50_000)
    else => List.filled_by(200, index => "TARGET {first + index} 1 1\n").join("")
  }
}

// Files this many long reports, or as many as fit, without moving the track. It then starts about
// the longest job that there's still room for, and returns its number and its last tie.
fn start_longest_job(edit caller: Caller, reports: Int) -> (Int, Int) {
  job = file_reports(edit caller, most: reports, start: "SMOOTH 0 19999 20") + 1
  var last_tie = 19_999
  while caller.ask_unless_full("SMOOTH 0 {last_tie} 20") is none {
    if last_tie < 100 { panic("there's no room even for a short job") }
    last_tie = last_tie * 9 / 10
  }

  (job, last_tie)
}

// The rows that two marks and a stop give.
fn protect(edit caller: Caller, job: Int, goal: Str) -> List<Text> {
  ["OBSTACLE 40 19999", "FIX 0 19999 500 500 500", "STOP {job} {goal}"].flat_map(
    request => caller.ask(request)[1..].map(row => Text(row))
  )
}

// Whatever the memory, the reports and the crowd, a stop and a mark are answered as they are with
// memory to spare. That goes even for a caller who has said nothing since it connected.
fn stop_behind_a_random_crowd(memory: Setting, seed: Int) {
  var rng = random.new(seed), rows = List<Text>(), last_tie = 0
  is_at_tie = rng.below(3) > 0
  with_server(memory, port => {
    var silent = connect(port, patience: 60s), caller = connect(port, patience: 60s)
    (job, longest) = start_longest_job(edit caller, reports: rng.below(25))
    last_tie = longest
    habits = List.filled_by(1 + rng.below(4), _ => random_habit(edit rng, job))
    crowd = gather_crowd(port, 100 + rng.below(900), () => habits[rng.below(habits.size)])
    _ = tasks.sleep(1s)
    rows = protect(edit silent, job, if is_at_tie { "{last_tie}" } else { "" })
    disperse(crowd)
  })

  with_server(memory: "1G", port => {
    var caller = connect(port, patience: 60s)
    _ = caller.ask("SMOOTH 0 {last_tie} 20")
    if protect(edit caller, 1, if is_at_tie { "{last_tie}" } else { "" }) != rows {
      panic("seed {seed} was answered differently")
    }
  })
}

// Long replies that don't all fit at once take turns, so long as their callers read them.
fn report_to_many_at_once(port: net.Port) {
  var caller = connect(port, patience: 60s)
  _ = caller.ask("SMOOTH 0 19999 20")

  var crowd = gather_crowd(port, 40, () => "REPORT 1\n")
  _ = tasks.sleep(1s)
  tasks.each(edit crowd, (_, reader) => { _ = reader.read_reply() })
}

fn main() {
  with_server(memory: "48M", port => report_to_many_at_once(port))

  limits: List<Setting> = ["16M", "20M", "32M", "48M", "64M", "128M"]
  for seed in 0..12 { stop_behind_a_random_crowd(limits[seed % limits.size], seed) }

  for stop in ["STOP 1", "STOP 1 19999"] {
    with_server(memory: "64M", port => stop_behind_a_crowd(port, stop))
  }

  with_server(memory: "128M", port => stop_behind_unread_replies(port, 700))
  with_server(memory: "64M", port => stop_behind_unread_replies(port, 300))
  with_server(memory: "16M", port => stop_behind_unread_replies(port, 30))
  for is_new_caller in [false, true] {
    with_server(
      memory: "128M",
      port => stop_behind_readers(port, 1500, "STOP 21", 18, is_new_caller),
    )
  }

  with_server(
    memory: "128M",
    port => stop_behind_readers(port, 1200, "STOP 21 19999", 19_949, false),
  )
}
