// Sends random requests, and checks the rules in NOTES.md from the text of the replies alone.
import ./geometry { Offset }
import ./line
import ./machine { Machine }

const ties = 24

type TieNumber = Int where 0 <= it < ties
type Margin = Int where 0 <= it <= 6

// These are in tenths of a millimeter.
type RampLimit = Int where 1 <= it <= 30
type Position = Int where -120 <= it <= 120
type Room = Int where 0 <= it <= 60
type Limit = Int where 10 <= it <= 40

data Limits { lift: Limit, shift: Limit }

data Stretch { first: TieNumber, more: TieNumber }

fn Stretch.last(self) -> Int { min(@first + @more, ties - 1) }

type Action =
  | target(TieNumber, Position, Position)
  | forget(Stretch)
  | fix(Stretch, Room, Room, Room)
  | obstacle(Stretch)
  | plan(Margin, Margin, Limits?)  // how many ties to leave out at each end of the line
  | smooth(Margin, Margin, Room, Limits?)
  | step(TieNumber)
  | finish_pass
  | stop
  | stop_at(TieNumber)

fn Action.request(self, job: Int) -> Text {
  match self {
    :target(tie, up, right) => "TARGET {tie} {millimeters([up, right])}"
    :forget(stretch) => "FORGET {stretch.first} {stretch.last()}"
    :fix(stretch, up, left, right) =>
      "FIX {stretch.first} {stretch.last()} {millimeters([up, left, right])}"
    :obstacle(stretch) => "OBSTACLE {stretch.first} {stretch.last()}"
    :plan(first, skipped, limits) => "PLAN {first} {ties - 1 - skipped} {words(limits)}"
    :smooth(first, skipped, raise, limits) =>
      "SMOOTH {first} {ties - 1 - skipped} {millimeters([raise])} {words(limits)}"
    :step(count) => "STEP {job} {count}"
    :finish_pass => "STEP {job} {ties}"
    :stop => "STOP {job}"
    :stop_at(tie) => "STOP {job} {tie}"
  }
}

fn words(limits: Limits?) -> Text {
  if limits is some(most) { millimeters([most.lift, most.shift]) } else { "" }
}

fn millimeters(distances: [Int]) -> Text {
  distances.map(tenths => (F64(tenths) / 10.0).to_fixed(1)).join(" ")
}

// The rows of the reply, or none if the request was refused.
fn ask(edit state: State, request: Str) -> List<Text>? {
  reply = match protocol.parse(request) catch _ { panic("the test sent a bad request") } {
    :query(query) => answer(state, query) catch _ { return none }
    :command(command) => run(edit state, command) catch _ { return none }
  }

  reply.lines()[1..].map(row => Text(row))
}

fn field(row: Str, key: Str) -> Str? {
  row.words().filter_map(word => word.strip_prefix("{key}=")).first()
}

fn number(row: Str, key: Str) -> Int { field(row, key)?.to_int() else panic("it isn't a number") }

fn tie_of(row: Str) -> Int { number(row, "tie") }

// A field such as "at=-1.5,2.0", in tenths.
fn pair(row: Str, key: Str) -> List<Int> {
  text = field(row, key) else "0,0"
  text.replace(".", "").split(',').map(part => part.to_int() else panic("it isn't a distance"))
}

fn with_a_target_at_each_end(seed: Int, ramp: RampLimit) -> State {
  var state = State(Machine(line.make_up(seed, ties), ramp))
  for tie in [0, ties - 1] { _ = ask(edit state, "TARGET {tie} 3 0") }

  state
}

fn measure_line(state: State) -> List<Text> {
  rows_if_asked(state, "MEASURE 0 {state.machine.ties.size - 1}") else panic("it's on the line")
}

fn expect_gentle_ramps(ramp: Int, before: [Text], after: [Text]) {
  for axis in 0..2 {
    moves =
      List.filled_by(ties, tie => pair(after[tie], "at")[axis] - pair(before[tie], "at")[axis])
    for tie in 1..ties { expect (moves[tie] - moves[tie - 1]).abs() <= ramp }
  }
}

fn expect_within_limits(limits: Limits?, before: [Text], after: [Text]) {
  most = limits else return
  for tie in 0..ties {
    for axis, limit in [most.lift, most.shift] {
      expect (pair(after[tie], "at")[axis] - pair(before[tie], "at")[axis]).abs() <= limit
    }
  }
}

fn expect_mark_honored(mark: Action, origin: [Text], before: [Text], after: [Text]) {
  if mark is :obstacle(stretch) {
    for tie in stretch.first..=stretch.last() {
      expect field(after[tie], "obstacle") == "yes"
      expect field(after[tie], "plunges") == field(before[tie], "plunges")
    }
  }

  if mark is :fix(stretch, up, left, right) {
    for tie in stretch.first..=stretch.last() {
      expect field(after[tie], "allowance") is not none
      expect pair(after[tie], "at")[0] - pair(origin[tie], "at")[0] <= up
      expect -left <= pair(after[tie], "at")[1] - pair(origin[tie], "at")[1] <= right
    }
  }
}

fn expect_only_targets_forgotten(stretch: Stretch, before: [Text], after: [Text]) {
  for tie in 0..ties {
    is_forgotten = stretch.first <= tie <= stretch.last()
    kept = before[tie].words().filter(word => not (is_forgotten and word.starts_with("target=")))
    expect after[tie] == kept.join(" ")
  }
}

// A tie has changed by just what its row says, and not at all if it has no row.
fn expect_rows_show_the_work(rows: [Text], before: [Text], after: [Text]) {
  for tie in 0..ties {
    row = rows.first_where(each => tie_of(each) == tie) else "tools=raised"
    plunges = number(after[tie], "plunges") - number(before[tie], "plunges")
    expect (field(row, "tools"), plunges) is (some("raised"), 0) | (some("plunged"), 1)
    for axis in 0..2 {
      expect pair(row, "move")[axis] == pair(after[tie], "at")[axis] - pair(before[tie], "at")[axis]
    }
  }
}

// The ties that were moved without a plunge between two measurements, no more than a pass apart.
fn left_unpacked(before: [Text], after: [Text]) -> List<Int> {
  List.filled_by(ties, tie => tie).filter(tie => {
    pair(after[tie], "at") != pair(before[tie], "at")
      and number(after[tie], "plunges") == number(before[tie], "plunges")
  })
}

fn expect_true_report(rows: [Text], before: [Text], after: [Text], unpacked: [Int]) {
  var reported = Set<Int>()
  for row in rows {
    tie = tie_of(row)
    reported.add(tie)
    expect pair(row, "before") == pair(before[tie], "at")
      and pair(row, "after") == pair(after[tie], "at")
    expect pair(row, "bump_before") == pair(before[tie], "bump")
    expect pair(row, "bump_after") == pair(after[tie], "bump")
    expect row.ends_with(" pack=by_hand") == unpacked.has(tie)
    for axis in 0..2 {
      // What's left to do is never against what was done, so the tie didn't overshoot.
      made = pair(row, "after")[axis] - pair(row, "before")[axis]
      expect made * pair(row, "unmade")[axis] >= 0
    }
  }

  for tie in 0..ties {
    expect reported.has(tie) or pair(before[tie], "at") == pair(after[tie], "at")
  }
}

// What's made and what's reported as unmade add up to the target.
fn expect_targets_accounted_for(rows: [Text], before: [Text]) {
  for row in rows {
    measured = before[tie_of(row)]
    if field(measured, "target") is none { continue }
    for axis in 0..2 {
      expect pair(row, "after")[axis] + pair(row, "unmade")[axis] == pair(measured, "target")[axis]
    }
  }
}

// A request that was accepted, and what callers could see around it.
data Turn {
  action: Action,
  rows: List<Text>,    // of its reply
  before: List<Text>,  // the whole line, as it was measured
  after: List<Text>,
  status: Text,
  report: List<Text>,  // the rows of the latest job's
}

fn Turn.is_idle(self) -> Bool { @status.contains("machine=idle") }

// Sends each action, and returns each job's turns, from its start up to the next job's.
fn play(take state: State, actions: [Action]) -> List<List<Turn>> {
  var jobs = List<List<Turn>>()
  for action in actions {
    before = measure_line(state)
    reply = ask(edit state, action.request(jobs.size))
    after = measure_line(state)
    rows = reply else {
      expect after == before
      continue
    }

    if action is :plan(..) | :smooth(..) { jobs.push([]) }
    status = answer(state, :status)
    report = ask(edit state, "REPORT {jobs.size}") else panic("the latest job has a report")
    jobs[jobs.size - 1].push(Turn { action, rows, before, after, status, report })
  }

  jobs
}

fn expect_ties_cared_for(turns: [Turn], origin: [Text]) {
  var marks = List<Action>()
  for turn in turns {
    Turn { action, rows, before, after, .. } = turn
    expect_rows_show_the_work(rows, before, after)
    for tie in 0..ties {
      expect pair(after[tie], "at")[0] >= pair(before[tie], "at")[0]
    }

    if action is :forget(stretch) { expect_only_targets_forgotten(stretch, before, after) }
    if action is :fix(..) | :obstacle(_) { marks.push(action) }
    for mark in marks { expect_mark_honored(mark, origin, before, after) }
  }
}

// Trains run whenever the machine is idle, or has just begun a pass.
fn expect_track_fit_for_trains(job: [Turn], origin: [Text], ramp: Int) {
  :plan(_, _, limits) | :smooth(_, _, _, limits) = job[0].action else panic("it starts a job")
  var before_pass = copy job[0].before, pass: Str? = none
  for turn in job {
    expect_within_limits(limits, before_pass, turn.after)
    if turn.is_idle() or field(turn.status, "pass") != pass {
      for start in [before_pass, job[0].before, origin] {
        expect_gentle_ramps(ramp, start, turn.after)
      }

      (pass, before_pass) = (field(turn.status, "pass"), turn.after)
    }
  }
}

fn expect_true_reports(job: [Turn]) {
  if job[0].action is :plan(..) { expect_targets_accounted_for(job[0].report, job[0].before) }
  for index in 1..job.size { expect_settled_rows_kept(job[index - 1], job[index]) }

  unpacked = job.flat_map(turn => left_unpacked(turn.before, turn.after))
  expect job[job.size - 1].is_idle()
  for turn in job {
    if turn.is_idle() {
      expect_true_report(turn.report, job[0].before, turn.after, unpacked)
    }
  }
}

// What became of a tie is settled once the last pass has gone by, whatever happens afterward.
fn expect_settled_rows_kept(earlier: Turn, later: Turn) {
  is_in_last_pass = field(earlier.status, "pass") == field(earlier.status, "passes")
  for index, row in earlier.report {
    if earlier.is_idle() or (is_in_last_pass and tie_of(row) < number(earlier.status, "next")) {
      for key in ["before", "after", "unmade", "why", "pack"] {
        expect field(later.report[index], key) == field(row, key)
      }
    }
  }
}

test "whatever callers ask for, the rules hold" (
  seed: u8,
  ramp: RampLimit,
  first_limits: Limits?,
  actions: List<Action>,
) {
  state = with_a_target_at_each_end(seed, ramp)
  origin = measure_line(state)
  jobs = play(state, with_a_job(first_limits, actions))
  expect_ties_cared_for(jobs.flat_map(job => job), origin)
  for job in jobs {
    expect_track_fit_for_trains(job, origin, ramp)
    expect_true_reports(job)
  }
}

test "a job's aims are always those of the targets that have been acknowledged" (
  surveyed: List<(TieNumber, Position)>,
  stretch: Stretch,
  limits: Limits?,
  actions: List<Action>,
) {
  var state = State(Machine(line.make_up(1, ties), 10))
  for (tie, up) in [(0, 30), (ties - 1, 30)] + surveyed {
    _ = ask(edit state, Action.target(tie, up, 0).request(0))
  }

  plan = "PLAN {stretch.first} {stretch.last()} {words(limits)}"
  expect ask(edit state, plan) is not none
  for action in actions {
    _ = ask(edit state, action.request(1))
    if not state.machine.is_working() { return }

    // If the job were stopped and planned again, it would have the same aims.
    var again = copy state
    for request in ["STOP 1", plan] { expect ask(edit again, request) is not none }
    expect aims_of(again, job: 2) == aims_of(state, job: 1)
  }
}

fn aims_of(state: State, job: Int) -> List<(Int, Int)> {
  rows = rows_if_asked(state, "REPORT {job}") else panic("the job has a report")
  rows.map(row => {
    (after, unmade) = (pair(row, "after"), pair(row, "unmade"))
    (after[0] + unmade[0], after[1] + unmade[1])
  })
}

test "no bump that a job changes, anywhere on the line, is worse than its report's worst" (
  seed: u8,
  ramp: RampLimit,
  first: TieNumber,
  more: TieNumber,
  raise: Room,
  limits: Limits?,
  steps_before_stop: TieNumber?,
) {
  var state = State(Machine(line.make_up(seed, 3 * ties), ramp))
  before = measure_line(state)
  _ = ask(
    edit state,
    "SMOOTH {2 * first} {2 * first + more} {millimeters([raise])} {words(limits)}",
  )
  if steps_before_stop is some(count) {
    for request in ["STEP 1 {count}", "STOP 1"] { _ = ask(edit state, request) }
  }

  while state.machine.is_working() { _ = ask(edit state, "STEP 1 {ties}") }

  after = measure_line(state)
  summary = answer(state, :report(1)).lines()[0]
  for tie in 0..3 * ties {
    if pair(before[tie], "bump") == pair(after[tie], "bump") { continue }
    for axis in 0..2 {
      expect pair(before[tie], "bump")[axis].abs() <= pair(summary, "worst_bump_before")[axis]
      expect pair(after[tie], "bump")[axis].abs() <= pair(summary, "worst_bump_after")[axis]
    }
  }
}

test "obstacles make no difference to where the track goes" (
  seed: u8,
  ramp: RampLimit,
  first_limits: Limits?,
  actions: List<Action>,
) {
  var state = with_a_target_at_each_end(seed, ramp)
  var never_told = copy state
  for action in with_a_job(first_limits, actions) {
    request = action.request(state.latest_job)
    is_accepted = ask(edit state, request) is not none
    expect is_accepted == (action is :obstacle(_) or ask(edit never_told, request) is not none)
    expect state.machine.track() == never_told.machine.track()
  }
}

test "a job that runs to its end leaves what it would without limits, whatever came before" (
  seed: u8,
  ramp: RampLimit,
  actions: List<Action>,
  raise: Room?,
  limits: Limits,
) {
  var state = with_a_target_at_each_end(seed, ramp)
  for action in with_a_job(none, actions) { _ = ask(edit state, action.request(state.latest_job)) }

  for tie in [0, ties - 1] { _ = ask(edit state, "TARGET {tie} 20 -9") }

  request = if raise is some(up) {
    "SMOOTH 0 {ties - 1} {millimeters([up])}"
  } else {
    "PLAN 0 {ties - 1}"
  }

  expect run_to_end(state, "{request} {words(limits)}") == run_to_end(state, request)
}

test "a stop at a tie spares it and those beyond, and gives no tie more than its pass would" (
  seed: u8,
  ramp: RampLimit,
  first_limits: Limits?,
  actions: List<Action>,
) {
  var state = with_a_target_at_each_end(seed, ramp)
  for action in with_a_job(first_limits, actions) {
    _ = ask(edit state, action.request(state.latest_job))
    if state.machine.is_working() { expect_safe_stops(state) }
  }
}

// Tries a stop at each tie. Only one that a plain stop would overrun may be refused.
fn expect_safe_stops(state: State) {
  status = answer(state, :status)
  planned = rows_if_asked(state, "STEP {state.latest_job} {ties}") else panic("it's under way")
  run_out = rows_if_asked(state, "STOP {state.latest_job}") else panic("it's under way")
  next = number(status, "next")
  for goal in next..=number(status, "last") {
    reply = rows_if_asked(state, "STOP {state.latest_job} {goal}")
    expect (reply is none) == (goal < next + run_out.size)
    rows = reply else continue
    for index, row in rows {
      expect tie_of(row) == next + index and tie_of(row) < goal
      for axis in 0..2 {
        (move, most) = (pair(row, "move")[axis], pair(planned[index], "move")[axis])
        expect min(most, 0) <= move <= max(most, 0)
      }
    }
  }
}

fn rows_if_asked(take state: State, request: Str) -> List<Text>? { ask(edit state, request) }

// Where a job leaves the track, and the rows of its report.
fn run_to_end(take state: State, request: Str) -> (List<Offset>, List<Text>?) {
  expect ask(edit state, request) is not none
  while state.machine.is_working() { _ = ask(edit state, "STEP {state.latest_job} 7") }

  (state.machine.track(), ask(edit state, "REPORT {state.latest_job}"))
}

// Every run has a job that gets under way, and ends with none that is.
fn with_a_job(limits: Limits?, actions: [Action]) -> List<Action> {
  opening: List<Action> = [:plan(0, 0, limits), :step(5)]
  closing: List<Action> = [:stop]
  opening + actions + closing
}
