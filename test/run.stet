// Tries the built server on real sockets, with the longest line that it allows.
import net
import tasks
import server/listener
import ./built { ask, with_server }

// Job 1 has a target for every tie, and a cable in the middle.
fn work_the_whole_line(edit connection: listener.Connection) {
  for tie in 0..20_000 { _ = ask(edit connection, "TARGET {tie} 10 0") }
  for request in ["FIX 0 19999 1000 1000 1000", "OBSTACLE 10000 10000", "PLAN 0 19999"] {
    _ = ask(edit connection, request)
  }

  steps = ask(edit connection, "STEP 1 20000")[1..]
  if not steps[10_000].ends_with(" tools=raised") { panic("the cable was hit") }

  rows = ask(edit connection, "REPORT 1")[1..]
  if not rows[10_000].contains(" after=10.0,0.0 ") { panic("the cable held its tie back") }
  if not rows[10_000].ends_with(" pack=by_hand") { panic("the cable's tie wasn't listed") }
  on_target = rows.count(row => row.contains(" after=10.0,0.0 "))
  if on_target < 19_000 { panic("only {on_target} ties reached their targets") }
}

// Job 2 raises the line by a meter, so its run-out takes about a thousand ties.
fn stop_halfway(edit connection: listener.Connection) {
  _ = ask(edit connection, "SMOOTH 0 19999 1000")
  _ = ask(edit connection, "STEP 2 5000")
  from = refused_from(edit connection, "FIX 0 19999 500 1000 1000")
  if ask(edit connection, "STOP 2").size < 990 { panic("the run-out is too steep") }
  if not ask(edit connection, "REPORT 2")[0].contains("outcome=stopped") { panic("it didn't stop") }

  // The fixed point could have begun where the run-out came down to its allowance.
  lifts = values(ask(edit connection, "MEASURE {from - 1} {from}")[1..], "moved")
    .map(moved => moved.cut(',').0.to_float() else panic("a lift isn't a number"))
  if not lifts[0] > 500.0 >= lifts[1] { panic("tie {from} isn't the first that can be protected") }
}

// Sends a FIX that has to be refused promptly, and returns the tie that it could begin at.
fn refused_from(edit connection: listener.Connection, request: Str) -> Int {
  sent = Clock.monotonic()
  connection.send("{request}\n")
  reply = connection.read_line(1000).utf8_lossy()
  if Clock.monotonic() - sent > 2s { panic("the refusal was slow") }
  values([reply], "from")[0].to_int() else panic("no tie can be protected")
}

// In job 3, each of 100 callers steps once.
fn step_from_many_connections(edit connection: listener.Connection, port: net.Port) {
  _ = ask(edit connection, "PLAN 100 199")
  rows = tasks.map_index(100, _ => {
    socket = net.connect("127.0.0.1", port)
    var caller = listener.wrap_outgoing(socket.id(), 30s)
    ask(edit caller, "STEP 3")[1]
  })

  if Set.of(rows).size != 100 { panic("a tie was worked twice") }
  if not ask(edit connection, "STATUS")[0].ends_with("machine=idle") { panic("a tie was missed") }
}

// A cable along the whole line outlasts the targets, and job 4 lifts it without a plunge.
fn protect_the_whole_line(edit connection: listener.Connection) {
  for request in ["OBSTACLE 0 19999", "FORGET 0 19999"] { _ = ask(edit connection, request) }

  before = ask(edit connection, "MEASURE 0 19999")[1..]
  if not before.all(row => row.ends_with(" allowance=1000.0,1000.0,1000.0 obstacle=yes")) {
    panic("a mark is missing")
  }

  if before.any(row => row.contains("target=")) { panic("a target wasn't forgotten") }
  for request in ["SMOOTH 0 19999 1000", "STEP 4 20000"] { _ = ask(edit connection, request) }
  after = ask(edit connection, "MEASURE 0 19999")[1..]
  if values(after, "plunges") != values(before, "plunges") { panic("the cable was hit") }

  (was_at, is_at) = (values(before, "at"), values(after, "at"))
  if is_at == was_at { panic("the cable held the track back") }
  for tie, row in ask(edit connection, "REPORT 4")[1..] {
    if row.ends_with(" pack=by_hand") != (is_at[tie] != was_at[tie]) {
      panic("tie {tie} is wrongly listed or left out")
    }
  }
}

// The whole line is lifted by a meter, a millimeter at a time, with a cable found on the way.
fn work_a_thousand_passes(edit connection: listener.Connection) {
  for request in [
    "TARGET 0 1000 900",
    "TARGET 19999 1000 -900",
    "PLAN 0 19999 1 1",
    "STEP 1 15000",
    "OBSTACLE 10000 10000",
  ] {
    _ = ask_promptly(edit connection, request)
  }

  planned = ask_promptly(edit connection, "PASSES 1")[1..]
  if planned.size < 1000 { panic("there are only {planned.size} passes") }
  if values(planned[..2], "hand_pack") != ["0", "1"] { panic("the cable was miscounted") }

  _ = ask(edit connection, "STEP 1 5000")
  for pass in 2..1000 {
    rows = ask_promptly(edit connection, "STEP 1 20000")[1..]
    plunged = rows.count(row => row.ends_with(" tools=plunged"))
    if not planned[pass - 1].contains(" ties={plunged + 1} ") {
      panic("pass {pass} isn't as planned")
    }
  }

  _ = refused_from(edit connection, "FIX 0 19999 500 1000 1000")
  for request in ["STEP 1 12000", "FIX 0 19999 1000 1000 1000", "STATUS", "REPORT 1", "STOP 1"] {
    _ = ask_promptly(edit connection, request)
  }

  worked = ask_promptly(edit connection, "PASSES 1")[1..]
  if worked.size != 1000 or worked[..999] != planned[..999] { panic("the passes were rewritten") }
}

// There's room for all the reports that are kept, when each has hundreds of passes.
fn keep_long_reports(edit connection: listener.Connection) {
  _ = ask(edit connection, "TARGET 0 1000 -1000")
  for job in 2..=25 {
    for request in [
      "PLAN 0 19999 1 1",
      "STEP {job} 20000",
      "PASSES {job}",
      "STOP {job}",
      "REPORT {job}",
    ] {
      _ = ask_promptly(edit connection, request)
    }
  }
}

// With all those reports kept, job 26 is stopped a whole line away, and job 27 in its second pass.
fn stop_at_a_far_tie(edit connection: listener.Connection) {
  for tie in [0, 19_999] { _ = ask(edit connection, "TARGET {tie} 1000 1000") }
  for (job, goal) in [(26, 19_999), (27, 19_000)] {
    _ = ask(edit connection, "PLAN 0 19999 1 1")
    if job == 27 { _ = ask(edit connection, "STEP 27 20000") }

    before = ask(edit connection, "MEASURE {goal} 19999")[1..]
    rows = ask_promptly(edit connection, "STOP {job} {goal}")[1..]
    if rows.size != goal { panic("the stop has {rows.size} rows") }

    after = ask(edit connection, "MEASURE {goal} 19999")[1..]
    if values(after, "at") != values(before, "at") { panic("the stop went too far") }
  }
}

fn ask_promptly(edit connection: listener.Connection, request: Str) -> List<Text> {
  sent = Clock.monotonic()
  reply = ask(edit connection, request)
  if Clock.monotonic() - sent > 2s { panic("a reply was slow") }
  reply
}

// Each row's value for this key.
fn values(rows: [Text], key: Str) -> List<Text> {
  rows.map(row => {
    rest = row.cut_text(" {key}=").1 else panic("a row has no {key}")
    Text(rest.cut(' ').0)
  })
}

fn main() {
  with_server(memory: "1G", port => {
    socket = net.connect("127.0.0.1", port)
    var connection = listener.wrap_outgoing(socket.id(), 30s)
    if ask(edit connection, "MEASURE 0 19999").size != 20_001 { panic("ties are missing") }

    work_the_whole_line(edit connection)
    stop_halfway(edit connection)
    step_from_many_connections(edit connection, port)
    protect_the_whole_line(edit connection)
  })

  // This is the memory that README.md gives.
  with_server(memory: "128M", port => {
    socket = net.connect("127.0.0.1", port)
    var connection = listener.wrap_outgoing(socket.id(), 30s)
    work_a_thousand_passes(edit connection)
    keep_long_reports(edit connection)
    stop_at_a_far_tie(edit connection)
  })
}
