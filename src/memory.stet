// Shares out the server's memory, so that a mark or a stop always has room. Requests are carried
// out one at a time, so only what lasts from one to the next can take that room: the state, the
// connections, and the replies that are still being sent. The sizes here were measured, and
// test/crowds.stet tries them.
import runtime
import tasks
import server/config
import ./protocol { Request }
import ./state { State }

const per_change = 230  // for each tie of the line, since a change copies the machine twice
const per_row = 250     // of a reply, or of a report along with the reply that ends its job
const per_job_tie = 80  // for what a job keeps while it's under way
const per_target = 80   // that there is already, since one more can double their table

// A connection takes up to this much, so long as it holds back only a little of its replies.
pub const per_connection = 40 << 10
pub const most_held_back = 4 << 10

// So a reply that short needs no room of its own. These allow each row more than its widest text,
// which leaves enough for the first line.
const measure_row_bytes = 160
const step_row_bytes = 54
const most_rows_in_short_measure = most_held_back / measure_row_bytes  // 25
const most_rows_in_short_step = most_held_back / step_row_bytes        // 75

// The listener takes up to this much to turn a flood of new callers away.
const for_turning_away = 2_304 << 10

// Connections get an eighth of what's left after the first 10 MB.
fn for_connections(limit: Int) -> Int { max((limit - (10 << 20)) / 8, per_connection) }

pub fn most_connections() -> Int? {
  runtime.read(:memory_limit).map(limit => for_connections(limit) / per_connection)
}

// What a request wants memory for, beyond what has been set aside for it.
pub type Demand =
  | measure(ties: Int)
  | step(ties: Int)
  | report(job: Int)
  | new_job(ties: Int)
  | target

// A request that has no demand is never refused as `full`. A short reply is part of its
// connection's share, and a change works in the room that's kept for a mark or a stop.
pub fn demand_of(request: Request) -> Demand? {
  match request {
    :query(:status) | :command(:forget(_) | :mark(..) | :stop(..)) => none
    :query(:measure(span)) if span.size() <= most_rows_in_short_measure => none
    :command(:step(_, ties)) if ties <= most_rows_in_short_step => none
    :query(:measure(span)) => :measure(span.size())
    :command(:step(_, ties)) => :step(ties)
    :query(:report(job) | :passes(job)) => :report(job)
    :command(:plan(span, _) | :smooth(span, _, _)) => :new_job(span.size())
    :command(:target(..)) => :target
  }
}

// How many bytes have to be free to meet a demand, and still leave room for a mark or a stop.
pub fn needed_for(demand: Demand, state: State) -> Int {
  machine = state.machine
  line_ties = machine.ties.size
  job_ties = if machine.is_working() { machine.end - machine.first } else { 0 }
  to_mark_or_stop = per_change * line_ties + per_row * job_ties
  to_mark_or_stop + match demand {
    :measure(ties) => per_row * min(ties, line_ties)
    :step(ties) => per_row * min(ties, machine.end - machine.next)
    :report(job) => per_row * state.report_size(job)
    :new_job(ties) => (per_row + per_job_tie) * min(ties, line_ties)
    :target => per_target * state.targets.count()
  }
}

// Whether this much is free, beside the replies that are still being sent.
pub fn is_free_now(bytes: Int) -> Bool { is_free_once_replies_are_sent(bytes + Unsent.total()) }

// Past two thirds of the limit, the runtime may stop a task that copies the machine. That's a
// thirtieth sooner than has_memory_for_growth allows for.
pub fn is_free_once_replies_are_sent(bytes: Int) -> Bool {
  limit = runtime.read(:memory_limit) else return true
  config.has_memory_for_growth(bytes + for_connections(limit) + for_turning_away + limit / 30)
}

// This is woken whenever a reply has been sent or given up on.
pub const freed = tasks.Notify.new()

pub shared port Unsent = Replies { add, remove, total }

pub type Replies { sizes: Map<Int, Size> = Map(), bytes: Int = 0, last_id: Int = 0 }

// A reply counts against the memory for as long as this is kept.
pub unique type Hold { id: Int } cleanup release(id)

fn release(id: Int) {
  Unsent.remove(id)
  freed.wake_all()
}

pub fn Replies.new() -> Replies { Replies {} }

fn Replies.add(edit self, size: Size) -> Hold {
  @last_id += 1
  @sizes[@last_id] = size
  @bytes += size
  Hold { id: @last_id }
}

fn Replies.remove(edit self, id: Int) {
  if @sizes.swap_remove(id) is some(size) { @bytes -= size }
}

fn Replies.total(self) -> Int { @bytes }
