// Sends random requests to the whole server, and compares each reply with that of src/model.tests.
import random
import server/scenarios { kill, start, write_bytes }
import ../line
import ../model { Model, Pair, Request, mm }
import ../main { with_options }
import ./helpers { send }

with scenarios

// Mostly a request that has some effect. Marks can't be removed, so most of them are short.
fn random_request(edit rng: random.Rng, model: Model, ties: Int) -> Request {
  first = if model.is_working() and rng.below(3) > 0 {
    model.next + rng.below(6)
  } else {
    rng.below(ties)
  }

  near = first + if rng.below(8) == 0 { rng.below(ties) } else { rng.below(3) }
  (from, to) = (rng.below(ties / 3 + 1), ties - rng.below(ties / 3 + 2))
  last = max(from, to)
  job = if rng.below(10) == 0 { rng.below(model.latest_job + 2) } else { model.latest_job }
  match rng.below(if model.is_working() { 20 } else { 14 }) {
    0 => if rng.below(2) == 0 { :status } else { :measure(first, near) }
    1 => :forget(first, near)
    2..=4 => :target(rng.below(ties + 1), rng.between(-150, 150), rng.between(-100, 100))
    5 => :fix(first, near, rng.below(80), rng.below(50), rng.below(50))
    6 => :obstacle(first, near)
    7..=9 => :plan(from, last, none)
    10 | 11 => :smooth(from, last, rng.below(60), none)
    12 => :report(job)
    13 => :stop(job)
    else => :step(job, rng.below(ties / 3 + 2))
  }
}

// The same, but most jobs have limits, and there are more fixed points and longer steps, so that
// things happen in the later passes too.
fn random_request_with_limits(edit rng: random.Rng, model: Model, ties: Int) -> Request {
  if model.is_working() and rng.below(2) == 0 {
    if rng.below(2) == 0 { return :step(model.latest_job, rng.below(ties + 2)) }

    // A report can only blame an allowance that's used up, so many are just behind the machine, and
    // leave a tie no more room. Those are short, or soon nothing could move.
    is_tight = rng.below(2) == 0
    first = if is_tight { max(model.next - 1 - rng.below(4), 0) } else { rng.below(ties) }
    [up, right] = model.moved(first)
    (last, room) = if is_tight {
      (first, 0)
    } else {
      (first + rng.below(ties - first), rng.below(150))
    }

    return :fix(first, last, up + room, max(-right, 0) + room, max(right, 0) + room)
  }

  limits: Pair? = if rng.below(5) > 0 { [10 + rng.below(40), 10 + rng.below(20)] } else { none }
  match random_request(edit rng, model, ties) {
    :plan(first, last, _) => :plan(first, last, limits)
    :smooth(first, last, raise, _) => :smooth(first, last, raise, limits)
    :report(job) => :passes(job)
    other => other
  }
}

// Half of these ties are just ahead, where the machine may be too close to stop.
fn random_stop_at_tie(edit rng: random.Rng, model: Model, ties: Int) -> Request {
  tie = if rng.below(2) == 0 { model.next + rng.below(6) } else { rng.below(ties + 1) }
  :stop_at(model.latest_job, tie)
}

fn expect_agreement(edit model: Model, request: Request) {
  reply = send("a", request.line())
  shown = match reply.words().list() {
    ["ERR", reason, from, ..] if from.starts_with("from=") => "ERR {reason} {from}"
    ["ERR", reason, ..] => "ERR {reason}"
    else => reply
  }

  expect "{request.line()}\n{shown}" == "{request.line()}\n{model.reply(request)}"
}

// Which requests are sent. Each mix adds to the one before it.
type Mix = single_passes | several_passes | stops_at_ties

fn random_request_in(mix: Mix, edit rng: random.Rng, model: Model, ties: Int) -> Request {
  match mix {
    :single_passes => random_request(edit rng, model, ties)
    :several_passes => random_request_with_limits(edit rng, model, ties)
    :stops_at_ties => if rng.below(if model.is_working() { 4 } else { 20 }) == 0 {
      random_stop_at_tie(edit rng, model, ties)
    } else {
      random_request_with_limits(edit rng, model, ties)
    }
  }
}

fn play_against_model(mix: Mix, seed: Int, ties: Size, ramp: Int, requests: Int) {
  with_options(["--seed", "{seed}", "--ties", "{ties}", "--ramp", mm(ramp)], () => {
    var model = model_of_line(seed, ties, ramp)
    var rng = random.new(seed)
    for tie in [0, ties - 1] { expect_agreement(edit model, :target(tie, 50, 0)) }
    for _ in 0..requests {
      request = random_request_in(mix, edit rng, model, ties)
      expect_agreement(edit model, request)
      if request is not :status | :measure(..) | :report(_) | :passes(_) | :target(..) {
        expect_agreement(edit model, :report(model.latest_job))
        if mix is not :single_passes { expect_agreement(edit model, :passes(model.latest_job)) }
      }
    }

    expect_agreement(edit model, :measure(0, ties - 1))
    for job in 1..=model.latest_job { expect_agreement(edit model, :report(job)) }
  })
}

fn model_of_line(seed: Int, ties: Size, ramp: Int) -> Model {
  Model(line.make_up(seed, ties).map(origin => (origin.up, origin.right)), ramp)
}

type GentleRamp = Int where 1 <= it <= 30  // in tenths of a millimeter

test "single passes agree with the model on short random lines" (seed: u32, ramp: GentleRamp) {
  set_time_limit(120s)
  play_against_model(:single_passes, seed, ties: 1 + seed % 40, ramp, requests: 60)
}

test "single passes agree with the model on long lines, at steep ramps and after many jobs" {
  set_time_limit(120s)
  (ties, ramp, requests) = each((400, 3, 80), (400, 10_000, 80), (12, 10, 500))
  play_against_model(:single_passes, seed: 7, ties, ramp, requests)
}

test "several passes agree with the model on short random lines" (seed: u32, ramp: GentleRamp) {
  set_time_limit(120s)
  play_against_model(:several_passes, seed, ties: 1 + seed % 40, ramp, requests: 60)
}

test "several passes agree with the model on long lines, at steep ramps and after many jobs" {
  set_time_limit(120s)
  (ties, ramp, requests) = each((200, 3, 80), (200, 10_000, 80), (12, 30, 500))
  play_against_model(:several_passes, seed: 7, ties, ramp, requests)
}

test "stops at a tie agree with the model on short random lines" (seed: u32, ramp: GentleRamp) {
  set_time_limit(120s)
  play_against_model(:stops_at_ties, seed, ties: 1 + seed % 40, ramp, requests: 60)
}

test "stops at a tie agree with the model on long lines, at steep ramps and after many jobs" {
  set_time_limit(120s)
  (ties, ramp, requests) = each((200, 3, 80), (200, 10_000, 80), (20, 10, 500))
  play_against_model(:stops_at_ties, seed: 7, ties, ramp, requests)
}

// Lines that change nothing, and give no reason to doubt the ones behind them.
const harmless_lines = ["", " ", "\t", " \t \t", "STATUS", "STOP", "STOP 99", "OBSTACLE 9 99"]

test "lines that are sent together are answered as if each request had been sent alone" (
  seed: u32,
) {
  with_options(["--ties", "30"], () => {
    var model = model_of_line(seed: 1, ties: 30, ramp: 10)
    var rng = random.new(seed), lines = List<Text>()
    for _ in 0..12 {
      lines.push(harmless_lines[rng.below(harmless_lines.size)])
      request = random_request(edit rng, model, 30)
      _ = model.reply(request)
      lines.push(request.line())
    }

    batch = lines.map(text => text + if rng.below(2) == 0 { "\n" } else { "\r\n" }).join("")
    cut = rng.below(batch.size)
    together = [batch[..cut], batch[cut..]].map(part => write_bytes("a", part, 1s).bytes())

    kill()
    start(["--listen", "127.0.0.1:8090", "--ties", "30"])
    alone = lines.filter(text => not text.is_blank()).map(text => "{send("b", text)}\n")
    expect together.join("").utf8_lossy() == alone.join("")
  })
}
