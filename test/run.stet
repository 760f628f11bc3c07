// Tries the built server on real sockets, with the longest line that it allows.
import net
import tasks
import ./built { Caller, connect, with_server }

// Job 1 has a target for every tie, and a cable in the middle.
fn work_the_whole_line(edit caller: Caller) {
  for tie in 0..20_000 { _ = caller.ask("TARGET {tie} 10 0") }
  for request in ["FIX 0 19999 1000 1000 1000", "OBSTACLE 10000 10000", "PLAN 0 19999"] {
    _ = caller.ask(request)
  }

  steps = caller.ask("STEP 1 20000")[1..]
  if not steps[10_000].ends_with(" tools=raised") { panic("the cable was hit") }

  rows = caller.ask("REPORT 1")[1..]
  if not rows[10_000].contains(" after=10.0,0.0 ") { panic("the cable held its tie back") }
  if not rows[10_000].ends_with(" pack=by_hand") { panic("the cable's tie wasn't listed") }
  on_target = rows.count(row => row.contains(" after=10.0,0.0 "))
  if on_target < 19_000 { panic("only {on_target} ties reached their targets") }
}

// Job 2 raises the line by a meter, so its run-out takes about a thousand ties.
fn stop_halfway(edit caller: Caller) {
  _ = caller.ask("SMOOTH 0 19999 1000")
  _ = caller.ask("STEP 2 5000")
  from = refused_from(edit caller, "FIX 0 19999 500 1000 1000")
  if caller.ask("STOP 2").size < 990 { panic("the run-out is too steep") }
  if not caller.ask("REPORT 2")[0].contains("outcome=stopped") { panic("it didn't stop") }

  // The fixed point could have begun where the run-out came down to its allowance.
  lifts = values(caller.ask("MEASURE {from - 1} {from}")[1..], "moved")
    .map(moved => moved.cut(',').0.to_float() else panic("a lift isn't a number"))
  if not lifts[0] > 500.0 >= lifts[1] { panic("tie {from} isn't the first that can be protected") }
}

// Sends a FIX that has to be refused promptly, and returns the tie that it could begin at.
fn refused_from(edit caller: Caller, request: Str) -> Int {
  sent = Clock.monotonic()
  caller.send(request)
  reply = caller.read_line()
  if Clock.monotonic() - sent > 2s { panic("the refusal was slow") }
  values([reply], "from")[0].to_int() else panic("no tie can be protected")
}

// In job 3, each of 100 callers steps once.
fn step_from_many_connections(edit caller: Caller, port: net.Port) {
  _ = caller.ask("PLAN 100 199")
  rows = tasks.map_index(100, _ => {
    var other = connect(port)
    other.ask("STEP 3")[1]
  })

  if Set.of(rows).size != 100 { panic("a tie was worked twice") }
  if not caller.ask("STATUS")[0].ends_with("machine=idle") { panic("a tie was missed") }
}

// A cable along the whole line outlasts the targets, and job 4 lifts it without a plunge.
fn protect_the_whole_line(edit caller: Caller) {
  for request in ["OBSTACLE 0 19999", "FORGET 0 19999"] { _ = caller.ask(request) }

  before = caller.ask("MEASURE 0 19999")[1..]
  if not before.all(row => row.ends_with(" allowance=1000.0,1000.0,1000.0 obstacle=yes")) {
    panic("a mark is missing")
  }

  if before.any(row => row.contains("target=")) { panic("a target wasn't forgotten") }
  for request in ["SMOOTH 0 19999 1000", "STEP 4 20000"] { _ = caller.ask(request) }
  after = caller.ask("MEASURE 0 19999")[1..]
  if values(after, "plunges") != values(before, "plunges") { panic("the cable was hit") }

  (was_at, is_at) = (values(before, "at"), values(after, "at"))
  if is_at == was_at { panic("the cable held the track back") }
  for tie, row in caller.ask("REPORT 4")[1..] {
    if row.ends_with(" pack=by_hand") != (is_at[tie] != was_at[tie]) {
      panic("tie {tie} is wrongly listed or left out")
    }
  }
}

// The whole line is lifted by a meter, a millimeter at a time, with a cable found on the way.
fn work_a_thousand_passes(edit caller: Caller) {
  for request in [
    "TARGET 0 1000 900",
    "TARGET 19999 1000 -900",
    "PLAN 0 19999 1 1",
    "STEP 1 15000",
    "OBSTACLE 10000 10000",
  ] {
    _ = ask_promptly(edit caller, request)
  }

  planned = ask_promptly(edit caller, "PASSES 1")[1..]
  if planned.size < 1000 { panic("there are only {planned.size} passes") }
  if values(planned[..2], "hand_pack") != ["0", "1"] { panic("the cable was miscounted") }

  _ = caller.ask("STEP 1 5000")
  for pass in 2..1000 {
    rows = ask_promptly(edit caller, "STEP 1 20000")[1..]
    plunged = rows.count(row => row.ends_with(" tools=plunged"))
    if not planned[pass - 1].contains(" ties={plunged + 1} ") {
      panic("pass {pass} isn't as planned")
    }
  }

  _ = refused_from(edit caller, "FIX 0 19999 500 1000 1000")
  for request in ["STEP 1 12000", "FIX 0 19999 1000 1000 1000", "STATUS", "REPORT 1", "STOP 1"] {
    _ = ask_promptly(edit caller, request)
  }

  worked = ask_promptly(edit caller, "PASSES 1")[1..]
  if worked.size != 1000 or worked[..999] != planned[..999] { panic("the passes were rewritten") }
}

// There's room for all the reports that are kept, when each has hundreds of passes.
fn keep_long_reports(edit caller: Caller) {
  _ = caller.ask("TARGET 0 1000 -1000")
  for job in 2..=25 {
    for request in [
      "PLAN 0 19999 1 1",
      "STEP {job} 20000",
      "PASSES {job}",
      "STOP {job}",
      "REPORT {job}",
    ] {
      _ = ask_promptly(edit caller, request)
    }
  }
}

// With all those reports kept, job 26 is stopped a whole line away, and job 27 in its second pass.
fn stop_at_a_far_tie(edit caller: Caller) {
  for tie in [0, 19_999] { _ = caller.ask("TARGET {tie} 1000 1000") }
  for (job, goal) in [(26, 19_999), (27, 19_000)] {
    _ = caller.ask("PLAN 0 19999 1 1")
    if job == 27 { _ = caller.ask("STEP 27 20000") }

    before = caller.ask("MEASURE {goal} 19999")[1..]
    rows = ask_promptly(edit caller, "STOP {job} {goal}")[1..]
    if rows.size != goal { panic("the stop has {rows.size} rows") }

    after = caller.ask("MEASURE {goal} 19999")[1..]
    if values(after, "at") != values(before, "at") { panic("the stop went too far") }
  }
}

fn ask_promptly(edit caller: Caller, request: Str) -> List<Text> {
  sent = Clock.monotonic()
  reply = caller.ask(request)
  if Clock.monotonic() - sent > 2s { panic("a reply was slow") }
  reply
}

// Each row's value for this key.
fn values(rows: [Text], key: Str) -> List<Text> {
  rows.map(row => {
    rest = row.cut_text(" {key}=").1 else panic("a row has no {key}")
    Text(rest.cut(' ').0)
  })
}

fn main() {
  with_server(memory: "1G", port => {
    var caller = connect(port)
    if caller.ask("MEASURE 0 19999").size != 20_001 { panic("ties are missing") }

    work_the_whole_line(edit caller)
    stop_halfway(edit caller)
    step_from_many_connections(edit caller, port)
    protect_the_whole_line(edit caller)
  })

  // This is the memory that README.md gives.
  with_server(memory: "128M", port => {
    var caller = connect(port)
    work_a_thousand_passes(edit caller)
    keep_long_reports(edit caller)
    stop_at_a_far_tie(edit caller)
  })
}
