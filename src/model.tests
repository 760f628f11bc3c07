// A slow, plain version of the server, written from README.md and NOTES.md. It shares no code with
// the real one, and has to stay that way. Distances are in tenths, and a pair is [up, right].

pub type Pair = [Int; 2]

pub type Request =
  | status
  | measure(first: Int, last: Int)
  | target(tie: Int, up: Int, right: Int)
  | forget(first: Int, last: Int)
  | fix(first: Int, last: Int, up: Int, left: Int, right: Int)
  | obstacle(first: Int, last: Int)
  | plan(first: Int, last: Int, limits: Pair?)
  | smooth(first: Int, last: Int, raise: Int, limits: Pair?)
  | step(job: Int, ties: Int)
  | stop(job: Int)
  | stop_at(job: Int, tie: Int)
  | report(job: Int)
  | passes(job: Int)

pub fn Request.line(self) -> Text {
  match self {
    :status => "STATUS"
    :measure(first, last) => "MEASURE {first} {last}"
    :target(tie, up, right) => "TARGET {tie} {mm(up)} {mm(right)}"
    :forget(first, last) => "FORGET {first} {last}"
    :fix(first, last, up, left, right) => "FIX {first} {last} {mm(up)} {mm(left)} {mm(right)}"
    :obstacle(first, last) => "OBSTACLE {first} {last}"
    :plan(first, last, limits) => "PLAN {first} {last}{limits_words(limits)}"
    :smooth(first, last, raise, limits) => "SMOOTH {first} {last} {mm(raise)}{limits_words(limits)}"
    :step(job, ties) => "STEP {job} {ties}"
    :stop(job) => "STOP {job}"
    :stop_at(job, tie) => "STOP {job} {tie}"
    :report(job) => "REPORT {job}"
    :passes(job) => "PASSES {job}"
  }
}

fn limits_words(limits: Pair?) -> Text {
  if limits is some([lift, shift]) { " {mm(lift)} {mm(shift)}" } else { "" }
}

data Tie {
  origin: Pair,
  moved: Pair = [0, 0],
  plunges: Int = 0,
  target: Pair? = none,
  allowance: [Int; 3]? = none,  // up, left and right
  has_obstacle: Bool = false,
}

// What one pass does at one tie.
data Visit { tie: Int, move: Pair, is_plunged: Bool }

fn Visit.is_left_unpacked(self) -> Bool { @move != [0, 0] and not @is_plunged }

// Its lists of pairs have an item for every tie on the line.
data Job {
  first: Int,
  last: Int,
  is_toward_targets: Bool,
  earlier: List<Pair>,  // how far each tie had been moved before the job
  wanted: List<Pair>,
  moves: List<Pair>,
  made: List<Pair>,  // how much of each move has been made so far
  limits: Pair?,
  passes: List<List<Visit>> = [[]],    // what's been done, up to the present pass
  left_behind: Map<Int, Tie> = Map(),  // each tie as it was before a fixed point came too late
  plan_when_stopped: List<Pair>? = none,
}

pub type Model {
  ramp: Int,
  ties: List<Tie>,
  job: Job? = none,  // the one that's under way
  pub readonly next: Int = 0,
  pub readonly latest_job: Int = 0,
  records: List<Record> = [],  // one for each job that has ended
}

// The replies to REPORT and PASSES.
data Record { report: Text, passes: Text }

type Refused { reason: Text }

pub fn Model.new(origins: [(Int, Int)], ramp: Int) -> Model {
  Model { ramp, ties: origins.map(((up, right)) => Tie { origin: [up, right] }) }
}

pub fn Model.is_working(self) -> Bool { @job is not none }

pub fn Model.moved(self, tie: Int) -> Pair { @ties[tie].moved }

// The whole reply, but for a refusal's explanation.
pub fn Model.reply(edit self, request: Request) -> Text {
  var draft = copy self
  reply = draft.carry_out(request) catch refused {
    if refused.reason is "too_close" | "already_beyond" {
      return "ERR {refused.reason} from={@first_accepted(request)}"
    }

    return "ERR {refused.reason}"
  }

  self = draft
  reply
}

// Tries a fixed point from each of its ties in turn, or a stop at each tie of the line.
fn Model.first_accepted(self, request: Request) -> Text {
  tries: List<(Int, Request)> = match request {
    :fix(first, last, up, left, right) => List.filled_by(
      last - first + 1,
      i => (first + i, Request.fix(first + i, last, up, left, right)),
    )
    :stop_at(job, _) => List.filled_by(@ties.size, tie => (tie, Request.stop_at(job, tie)))
    else => panic("only a FIX or a STOP is refused like that")
  }

  for (from, other) in tries {
    var draft = copy self
    _ = draft.carry_out(other) catch _ { continue }
    return "{from}"
  }

  "none"
}

fn Model.carry_out(edit self, request: Request) -> Text {
  match request {
    :status => return ok("ties={@ties.size} ramp={mm(@ramp)} {@progress()}")
    :measure(first, last) => return ok(rows: @stretch(first, last).map(tie => @measure(tie)))
    :target(number, up, right) => @resurvey(@stretch(number, number), [up, right])
    :forget(first, last) => @resurvey(@stretch(first, last), none)
    :fix(first, last, up, left, right) => @fix(@stretch(first, last), [up, left, right])
    :obstacle(first, last) => for tie in @stretch(first, last) { @ties[tie].has_obstacle = true }
    :plan(first, last, limits) => return @start(
      first,
      @stretch(first, last).map(tie => @aim(tie)),
      limits,
      is_toward_targets: true,
    )
    :smooth(first, last, raise, limits) => {
      var track = @track()
      for tie in @stretch(first, last) { track[tie] = chord(track, tie) }
      return @start(
        first,
        track[first..=last].map(aim => plus(aim, [raise, 0])),
        limits,
        is_toward_targets: false,
      )
    }
    :step(job, ties) => {
      last = @under_way(job).last
      return @work(min(@next + ties, last + 1), last)
    }
    :stop(job) => return @stop(job)
    :stop_at(job, tie) => return @stop_at(job, tie)
    :report(job) => return @record(job).report
    :passes(job) => return @record(job).passes
  }

  ok()
}

fn Model.stretch(self, first: Int, last: Int) -> List<Int> {
  if last >= @ties.size { fail Refused { reason: "off_line" } }
  List.filled_by(last - first + 1, index => first + index)
}

fn Model.track(self) -> List<Pair> { @ties.map(tie => plus(tie.origin, tie.moved)) }

fn Model.progress(self) -> Text {
  job = @job else return "job={@latest_job} machine=idle"
  text = "job={@latest_job} machine=working next={@next} last={job.last}"
  if job.limits is none {
    text
  } else {
    "{text} pass={job.passes.size} passes={@all_passes(job).size}"
  }
}

fn Model.measure(self, number: Int) -> Text {
  tie = @ties[number]
  track = @track()
  var row = "tie={number} at={pair(track[number])} bump={pair(bump(track, number))}"
  row.add(" moved={pair(tie.moved)} plunges={tie.plunges}")
  if tie.target is some(target) { row.add(" target={pair(target)}") }
  if tie.allowance is some([up, left, right]) {
    row.add(" allowance={mm(up)},{mm(left)},{mm(right)}")
  }

  if tie.has_obstacle { row.add(" obstacle=yes") }
  row
}

fn Model.resurvey(edit self, ties: [Int], target: Pair?) {
  if ties.any(tie => @ties[tie].target != target and @is_closed(tie)) {
    fail Refused { reason: "busy" }
  }

  for tie in ties { @ties[tie].target = target }
}

// A tie is outside a job's survey if there's a target between it and the job, or at that end of it.
fn Model.is_closed(self, tie: Int) -> Bool {
  job = @job else return false
  job.is_toward_targets
    and not (tie < job.first and @ties[tie + 1..=job.first].any(each => each.target is not none))
    and not (tie > job.last and @ties[job.last..tie].any(each => each.target is not none))
}

fn Model.fix(edit self, ties: [Int], allowance: [Int; 3]) {
  before = copy self
  for tie in ties { @ties[tie].fix(allowance) }

  var job = copy @job else return
  var stopped = copy before
  _ = stopped.stop(@latest_job)
  for tie in ties {
    if not @ties[tie].is_allowed(stopped.ties[tie].moved) { fail Refused { reason: "too_close" } }
  }

  if before.all_passes(job).size == job.passes.size {
    for tie in ties.filter(each => each < @next) {
      _ = job.left_behind.get_or_insert(tie, before.ties[tie])
    }
  }

  @job = job
  @taper_afresh()
}

fn Tie.fix(edit self, allowance: [Int; 3]) {
  present = @allowance else allowance
  @allowance = [
    min(present[0], allowance[0]),
    min(present[1], allowance[1]),
    min(present[2], allowance[2]),
  ]
  if not @is_allowed(@moved) { fail Refused { reason: "already_beyond" } }
}

fn Tie.is_allowed(self, total: Pair) -> Bool { @has_room(0, total[0]) and @has_room(1, total[1]) }

// Whether the allowance lets the tie lie this far from where it began.
fn Tie.has_room(self, axis: Int, total: Int) -> Bool {
  [up, left, right] = @allowance else return true
  if axis == 0 { total <= up } else { -left <= total <= right }
}

fn Model.aim(self, tie: Int) -> Pair {
  behind = @ties[..=tie].find_last_where(each => each.target is not none)
  distance = @ties[tie..].find_where(each => each.target is not none)
  (some(from), some(ahead)) = (behind, distance) else fail Refused { reason: "no_targets" }
  [some(start), some(end)] =
    [@ties[from].target, @ties[tie + ahead].target] else panic("both were found by their targets")
  if ahead == 0 { end } else { along(start, end, tie - from, tie + ahead - from) }
}

fn Model.start(
  edit self,
  first: Int,
  aims: [Pair],
  limits: Pair?,
  is_toward_targets: Bool,
) -> Text {
  if @is_working() { fail Refused { reason: "busy" } }
  last = first + aims.size - 1
  track = @track()
  wanted = List.filled_by(track.size, tie => {
    if first <= tie <= last { minus(aims[tie - first], track[tie]) } else { [0, 0] }
  })

  var moves = copy wanted
  for end in [first, last] { moves[end] = [0, 0] }
  made = List.filled(track.size, [0, 0])
  @job = Job {
    first,
    last,
    is_toward_targets,
    earlier: @ties.map(tie => tie.moved),
    wanted,
    moves,
    made,
    limits,
  }

  @next = first
  @latest_job += 1
  @taper_afresh()
  ok(@progress())
}

// Each tie in turn keeps as much of its move as leaves a safe way to end the job.
fn Model.taper_afresh(edit self) {
  var job = copy @job else return
  for axis in 0..2 {
    for tie in job.first..=job.last {
      while not @is_safe(job, axis, tie, job.moves[tie][axis]) {
        if job.moves[tie][axis] == job.made[tie][axis] { panic("a stop would have been safe") }
        job.moves[tie][axis] -= job.moves[tie][axis].sign()
      }
    }
  }

  @job = job
}

// Whether a tie can have this move, if those after it then ramp down as fast as they can.
fn Model.is_safe(self, job: Job, axis: Int, from: Int, first_move: Int) -> Bool {
  if from > 0 and not @is_gentle(job, axis, from, job.moves[from - 1][axis], first_move) {
    return false
  }

  var move = first_move, tie = from
  while move != job.made[tie][axis] {
    most = job.moves[tie][axis]
    if move * most < 0 or move.abs() > most.abs() or (axis == 0 and move < 0) { return false }
    if not @ties[tie].has_room(axis, job.earlier[tie][axis] + move) { return false }

    tie += 1
    move = @least_move(job, axis, tie, move)
  }

  true
}

fn Model.is_gentle(self, job: Job, axis: Int, tie: Int, previous: Int, move: Int) -> Bool {
  slope = job.earlier[tie][axis] - job.earlier[tie - 1][axis]
  (move - previous).abs() <= @ramp and (slope + move - previous).abs() <= @ramp
}

fn Model.least_move(self, job: Job, axis: Int, tie: Int, previous: Int) -> Int {
  made = job.made[tie][axis]
  var move = previous
  while move != made and @is_gentle(job, axis, tie, previous, move + (made - move).sign()) {
    move += (made - move).sign()
  }

  move
}

fn Model.under_way(self, number: Int) -> Job {
  if not 1 <= number <= @latest_job { fail Refused { reason: "no_job" } }
  if number == @latest_job and @job is some(job) { return job }
  fail Refused { reason: "job_over" }
}

fn Model.stop(edit self, number: Int) -> Text {
  var job = @under_way(number), last = @next - 1
  job.plan_when_stopped = job.moves
  job.moves = job.made
  for tie in max(@next, 1)..=job.last {
    for axis in 0..2 {
      job.moves[tie][axis] = @least_move(job, axis, tie, job.moves[tie - 1][axis])
    }

    if job.moves[tie] != job.made[tie] { last = tie }
  }

  @job = job
  @work(last + 1, last)
}

// The ties on the way are offered what this pass had planned, and the others nothing more.
fn Model.stop_at(edit self, number: Int, goal: Int) -> Text {
  var job = @under_way(number)
  if not @next <= goal <= job.last { fail Refused { reason: "not_ahead" } }
  var as_planned = copy job
  for tie in @next..goal { _ = as_planned.visit(tie, has_obstacle: false) }

  job.plan_when_stopped = job.moves
  job.moves = as_planned.made
  for axis in 0..2 {
    least = if @next == 0 { 0 } else { @least_move(job, axis, @next, job.made[@next - 1][axis]) }
    if not @is_safe(job, axis, @next, least) { fail Refused { reason: "too_close" } }
  }

  @job = job
  @taper_afresh()
  tapered = @under_way(number)
  var last = @next - 1
  for tie in @next..goal {
    if tapered.moves[tie] != tapered.made[tie] { last = tie }
  }

  @work(last + 1, last)
}

// Works the ties before `goal`. The pass is over once it has worked `last`.
fn Model.work(edit self, goal: Int, last: Int) -> Text {
  var job = copy @job else panic("a job is under way")
  var rows = List<Text>()
  for tie in @next..goal {
    visit = job.visit(tie, @ties[tie].has_obstacle)
    @ties[tie].moved = plus(@ties[tie].moved, visit.move)
    if visit.is_plunged { @ties[tie].plunges += 1 }
    tools = if visit.is_plunged { "plunged" } else { "raised" }
    rows.push("tie={tie} move={pair(visit.move)} tools={tools}")
  }

  @next = goal
  if goal <= last {
    @job = job
  } else if job.made != job.moves {
    job.passes.push([])
    @next = job.first
    @job = job
  } else {
    outcome = if job.plan_when_stopped is none { "finished" } else { "stopped" }
    @records.push(@write_up(job, job.passes, outcome))
    @job = none
  }

  ok(@progress(), rows)
}

// Makes as much of what's left at a tie as the limits allow.
fn Job.visit(edit self, tie: Int, has_obstacle: Bool) -> Visit {
  var move = minus(@moves[tie], @made[tie])
  if @limits is some(most) {
    move = by_axis(axis => move[axis].clamp(-most[axis], most[axis]))
  }

  @made[tie] = plus(@made[tie], move)
  visit = Visit { tie, move, is_plunged: move != [0, 0] and not has_obstacle }
  @passes[@passes.size - 1].push(visit)
  visit
}

// Plays the job that's under way to its end.
fn Model.all_passes(self, under_way: Job) -> List<List<Visit>> {
  var job = copy under_way, from = @next
  loop {
    for tie in from..=job.last { _ = job.visit(tie, @ties[tie].has_obstacle) }

    if job.made == job.moves { return job.passes }
    job.passes.push([])
    from = job.first
  }
}

fn Model.record(self, number: Int) -> Record {
  if not 1 <= number <= @latest_job { fail Refused { reason: "no_job" } }
  if number == @latest_job and @job is some(job) {
    return @write_up(job, @all_passes(job), "working")
  }

  if number <= @records.size - 20 { fail Refused { reason: "report_gone" } }
  @records[number - 1]
}

fn Model.write_up(self, job: Job, passes: [List<Visit>], outcome: Str) -> Record {
  var rows = List<Text>()
  for index, visits in passes {
    moved = visits.count(visit => visit.move != [0, 0])
    most = pair(by_axis(axis => visits.map(visit => visit.move[axis].abs()).max() else 0))
    unpacked = visits.count(visit => visit.is_left_unpacked())
    rows.push("pass={index + 1} ties={moved} most={most} hand_pack={unpacked}")
  }

  Record { report: @describe(job, passes, outcome), passes: ok("job={@latest_job}", rows) }
}

fn Model.describe(self, job: Job, passes: [List<Visit>], outcome: Str) -> Text {
  unpacked = passes
    .flat_map(visits => visits.filter(visit => visit.is_left_unpacked()))
    .map(visit => visit.tie)
  before = List.filled_by(@ties.size, tie => plus(@ties[tie].origin, job.earlier[tie]))
  after = List.filled_by(@ties.size, tie => plus(before[tie], job.moves[tie]))
  var rows = List<Text>(), bumps_before = List<Pair>(), bumps_after = List<Pair>(), short = 0
  for tie in job.first..=job.last {
    bumps_before.push(bump(before, tie))
    bumps_after.push(bump(after, tie))
    var row = "tie={tie} before={pair(before[tie])} after={pair(after[tie])}"
    row.add(" bump_before={pair(bump(before, tie))} bump_after={pair(bump(after, tie))}")
    if job.moves[tie] != job.wanted[tie] {
      short += 1
      row.add(" unmade={pair(minus(job.wanted[tie], job.moves[tie]))}")
      row.add(" why={@why(job, 0, tie)},{@why(job, 1, tie)}")
    }

    if unpacked.has(tie) { row.add(" pack=by_hand") }
    rows.push(row)
  }

  var summary = "job={@latest_job} outcome={outcome}"
  if job.limits is not none { summary.add(" passes={passes.size}") }
  summary.add(" ties_short={short}")
  summary.add(" mean_bump_before={mean(bumps_before)} mean_bump_after={mean(bumps_after)}")
  nearby =
    List.filled_by(@ties.size, tie => tie).filter(tie => job.first - 16 <= tie <= job.last + 8)
  summary.add(" worst_bump_before={worst(nearby.map(tie => bump(before, tie)))}")
  summary.add(" worst_bump_after={worst(nearby.map(tie => bump(after, tie)))}")
  summary.add(" hand_pack={rows.count(row => row.ends_with("by_hand"))}")
  ok(summary, rows)
}

// What stood in the way of one tenth more.
fn Model.why(self, job: Job, axis: Int, tie: Int) -> Text {
  made = job.moves[tie][axis]
  more = made + (job.wanted[tie][axis] - made).sign()
  if more == made { return "-" }
  if axis == 0 and more < 0 { return "downward" }
  found = job.left_behind.get(tie) else @ties[tie]
  if not found.has_room(axis, job.earlier[tie][axis] + more) { return "fixed_point" }
  if job.plan_when_stopped is some(plan) and plan[tie][axis] != made { "stopped" } else { "ramp" }
}

fn mean(bumps: [Pair]) -> Text {
  pair(by_axis(axis => divide(bumps.sum(each => each[axis].abs()), bumps.size)))
}

fn worst(bumps: [Pair]) -> Text {
  pair(by_axis(axis => bumps.map(each => each[axis].abs()).max() else panic("a job has a tie")))
}

// The straight line between the wheels, where it passes a tie.
fn chord(track: [Pair], tie: Int) -> Pair {
  along(track[max(tie - 8, 0)], track[min(tie + 16, track.size - 1)], 8, 24)
}

fn bump(track: [Pair], tie: Int) -> Pair { minus(track[tie], chord(track, tie)) }

fn along(from: Pair, to: Pair, part: Int, whole: Int) -> Pair {
  by_axis(axis => from[axis] + divide((to[axis] - from[axis]) * part, whole))
}

// Rounds to the nearest, and a half to the even one.
fn divide(amount: Int, by: Int) -> Int {
  lower = amount.floor_div(by)
  twice_rest = 2 * (amount - lower * by)
  if twice_rest > by or (twice_rest == by and lower % 2 != 0) { lower + 1 } else { lower }
}

fn by_axis(value: fn(Int) -> Int) -> Pair { [value(0), value(1)] }

fn plus(a: Pair, b: Pair) -> Pair { by_axis(axis => a[axis] + b[axis]) }

fn minus(a: Pair, b: Pair) -> Pair { by_axis(axis => a[axis] - b[axis]) }

pub fn mm(tenths: Int) -> Text {
  "{if tenths < 0 { "-" } else { "" }}{tenths.abs() / 10}.{tenths.abs() % 10}"
}

fn pair(distances: Pair) -> Text { "{mm(distances[0])},{mm(distances[1])}" }

fn ok(summary: Str = "", rows: [Text] = []) -> Text {
  heading: List<Text> = ["OK {rows.size} {summary}".trim_end()]
  (heading + rows).join("\n")
}
