// Has one caller fill the built server's memory, and then end its jobs. A scene can't, since it has
// no limit.
import net
import ./built { Caller, connect, with_server }
import ./pressure { file_reports }

// Returns how many jobs it took.
fn fill_with_reports(edit caller: Caller, last_tie: Int, goal: Str = "") -> Int {
  jobs = file_reports(edit caller, most: 25, start: "SMOOTH 0 {last_tie} 20", steps: 50, goal)
  if jobs == 25 { panic("the memory never filled") }
  jobs
}

// A job may be refused for lack of memory, but one that has started can be ended.
fn stop_every_job_that_starts(port: net.Port) {
  var caller = connect(port)
  var jobs = fill_with_reports(edit caller, 19_999)
  if jobs < 10 { panic("a job was refused while there was room") }

  // Short jobs still fit, and once their reports have pushed out the long ones, so does a long job.
  for last in List.filled(20, 99) + [19_999] {
    jobs += 1
    for request in ["SMOOTH 0 {last} 20", "STOP {jobs}"] { _ = caller.ask(request) }
  }
}

// That goes for a stop at a tie too, whose reply can have a row for the whole line.
fn stop_every_job_at_its_last_tie(port: net.Port) {
  var caller = connect(port)
  jobs = fill_with_reports(edit caller, 19_999, goal: "19999")
  if jobs < 10 { panic("a job was refused while there was room") }
}

// Targets that are uploaded during a job mustn't take the room that it needs, or keep out a cable.
fn stop_after_a_flood_of_targets(port: net.Port) {
  var caller = connect(port)
  job = fill_with_reports(edit caller, 1_999) + 1
  for request in ["SMOOTH 0 99 20", "STEP {job} 50"] { _ = caller.ask(request) }
  for tie in 0..20_000 {
    if caller.ask_unless_full("TARGET {tie} 10 0") is none { break }
  }

  for request in ["OBSTACLE 0 19999", "STOP {job}"] { _ = caller.ask(request) }
}

// There's no room for the report, but the mark and the stop behind it still run.
fn stop_behind_a_refusal(port: net.Port, closes_sending_side: Bool) {
  var caller = connect(port, patience: 60s)
  for request in ["SMOOTH 0 1000 20", "STEP 1 50"] { _ = caller.ask(request) }

  caller.send("REPORT 1\nMEASURE 0 19999\nOBSTACLE 20 20\nSTOP 1")
  if closes_sending_side { caller.close_sending_side() }
  _ = caller.read_unless_full()
  if caller.read_unless_full() is not none { panic("memory wasn't short") }
  if caller.read_reply() != ["OK 0"] { panic("the mark was lost") }
  if caller.read_reply()[0] != "OK 18 job=1 machine=idle" { panic("the stop was lost") }
}

fn main() {
  for closes_sending_side in [true, false] {
    with_server(memory: "16M", port => stop_behind_a_refusal(port, closes_sending_side))
  }

  with_server(memory: "64M", port => stop_every_job_that_starts(port))
  with_server(memory: "64M", port => stop_every_job_at_its_last_tie(port))
  with_server(memory: "20M", port => stop_after_a_flood_of_targets(port))
}
