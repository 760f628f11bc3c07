// Works out a job's before and after geometry, the corrections that it couldn't make, and the ties
// that it left unpacked.
import ./geometry { Offset, is_no_worse }
import ./job { Job, is_job_of, is_left_behind, knows_its_ties, times_moved }
import ./machine { Machine }
import ./passes
import ./tie { Allowance }

pub type Outcome = working | finished | stopped

// Why a correction wasn't made in full.
pub type Cause =
  | downward     // The tie is above where it's wanted, and the machine can't lower it.
  | fixed_point  // The tie has used all of its allowance.
  | ramp         // The tie is on a taper toward the job's end, or toward a tie that moves less.
  | stopped      // The job was ended early.

pub data Geometry { position: Offset, bump: Offset }

pub data Row {
  tie: Size,
  before: Geometry,
  after: Geometry,
  unmade: Offset,
  lift_cause: Cause?,
  shift_cause: Cause?,
  needs_hand_packing: Bool,
}

// How many ties a pass moves, the sizes of its largest lift and shift, and how many of those ties
// it moves with the tools raised.
pub data Pass { ties: Int, most: Offset, ties_to_hand_pack: Int }

pub data Report {
  outcome: Outcome,
  has_limits: Bool,
  passes: List<Pass>,
  rows: List<Row>,

  // These also cover the ties on either side whose bumps the job can change.
  worst_bump_before: Offset,
  worst_bump_after: Offset,
}

pub spec fn is_true_report(report: Report, job: Job, machine: Machine) -> Bool {
  report.rows.size == job.wanted.size
    and report.rows.size == job.allowances.size
    and report.rows.size == job.earlier_plunges.size
    and (report.outcome is :working) == (machine.next < machine.end)
    and hides_no_bump(report, machine.track_before_job(), machine.track_after_job())
    and every index, row in report.rows {
      row.tie == job.span.first + index
        and row.tie < machine.ties.size
        and has_true_positions(row, job.wanted[index], machine)
        and has_true_causes(
          row,
          machine.ties[row.tie].origin,
          job.allowances[index],
          report.outcome,
        )
        and has_true_packing(row, job.earlier_plunges[index], machine)
    }
}

// **Bumps.** None that the job changes, anywhere on the line, is worse than the report's worst.
spec fn hides_no_bump(report: Report, before: [Offset], after: [Offset]) -> Bool {
  every tie in 0..before.size {
    if geometry.bump(before, tie) returns was
        and geometry.bump(after, tie) returns left
        and was != left {
      is_no_worse(was, report.worst_bump_before) and is_no_worse(left, report.worst_bump_after)
    }
  }
}

spec fn has_true_positions(row: Row, wanted: Offset, machine: Machine) -> Bool {
  tie = machine.ties[row.tie]
  before = row.before.position
  after = row.after.position
  has_passed = is_left_behind(machine, row.tie) or machine.next == machine.end
  before.up == tie.origin.up + machine.lifts.earlier[row.tie]
    and before.right == tie.origin.right + machine.shifts.earlier[row.tie]
    and after.up == before.up + machine.lifts.moves[row.tie]
    and after.right == before.right + machine.shifts.moves[row.tie]
    // Once the last pass has gone by, "after" is where the tie really lies.
    and (not has_passed
      or (after.up == tie.origin.up + tie.moved.up
        and after.right == tie.origin.right + tie.moved.right))
    // What was made and what wasn't add up to what was wanted.
    and after.up - before.up + row.unmade.up == wanted.up
    and after.right - before.right + row.unmade.right == wanted.right
}

// Every shortfall has a cause, and nothing is blamed that wasn't there when the machine last came.
spec fn has_true_causes(row: Row, origin: Offset, known: Allowance?, outcome: Outcome) -> Bool {
  lift = row.after.position.up - origin.up
  shift = row.after.position.right - origin.right
  is_lift_true = match row.lift_cause {
    none => row.unmade.up == 0
    some(:downward) => row.unmade.up < 0
    some(:fixed_point) => row.unmade.up > 0 and known?.up == lift
    some(:stopped) => row.unmade.up > 0 and outcome is not :finished
    some(:ramp) => row.unmade.up > 0 and known?.up != lift
  }

  is_at_side = known is some(allowance)
    and shift == if row.unmade.right > 0 { allowance.right } else { -allowance.left }
  is_shift_true = match row.shift_cause {
    none => row.unmade.right == 0
    some(:downward) => false
    some(:fixed_point) => row.unmade.right != 0 and is_at_side
    some(:stopped) => row.unmade.right != 0 and outcome is not :finished
    some(:ramp) => row.unmade.right != 0 and not is_at_side
  }

  is_lift_true and is_shift_true
}

// **Packing by hand.** A tie is listed just when the job has moved it more often than it has
// plunged there, or is going to move it where the tools can't go.
spec fn has_true_packing(row: Row, earlier_plunges: Int, machine: Machine) -> Bool {
  tie = machine.ties[row.tie]
  has_more_to_go = row.after.position.up != tie.origin.up + tie.moved.up
    or row.after.position.right != tie.origin.right + tie.moved.right
  row.needs_hand_packing
    == (tie.plunges - earlier_plunges < times_moved(machine, row.tie)
      or (tie.has_obstacle and has_more_to_go))
}

// The job has to be the machine's latest. While it's under way, "after" is what its plan will
// leave. If it was stopped, `dropped_plan` has the span's moves as they stood then.
pub fn Report.of(job: Job, machine: Machine, dropped_plan: List<Offset>? = none) -> Report {
  proved require is_job_of(job, machine) and knows_its_ties(job, machine)
  claim is_true_report(result, job, machine)

  before = machine.track_before_job()
  after = machine.track_after_job()
  rows = List.filled_by(job.wanted.size, index => {
    tie = job.span.first + index
    wanted = job.wanted[index]
    made = machine.move_at(tie)
    planned = if dropped_plan is some(plan) { plan[index] } else { made }
    allowance = job.allowances[index]
    total = after[tie].minus(machine.ties[tie].origin)
    Row {
      tie,
      before: geometry_at(before, tie),
      after: geometry_at(after, tie),
      unmade: wanted.minus(made),
      lift_cause: lift_cause(allowance, total, wanted, planned, made),
      shift_cause: shift_cause(allowance, total, wanted, planned, made),
      needs_hand_packing: job.plunges_at(tie, machine) < passes.needed(made, machine.limits),
    }
  })

  ending: Outcome = if dropped_plan is none { :finished } else { :stopped }
  Report {
    outcome: if machine.is_working() { :working } else { ending },
    has_limits: machine.limits is not none,
    passes: sum_up_passes(job, machine),
    rows,
    worst_bump_before: geometry.worst_bump_near(before, job.span.first, job.span.last),
    worst_bump_after: geometry.worst_bump_near(after, job.span.first, job.span.last),
  }
}

// This visits each tie once, and not once for each pass, as there can be thousands of both.
fn sum_up_passes(job: Job, machine: Machine) -> List<Pass> {
  count = machine.passes()

  // How many ties are moved, or have a plunge, in just this many passes.
  var by_moves = List.filled(count + 1, 0), by_plunges = List.filled(count + 1, 0)
  var largest = Offset {}
  for tie in job.span.first..job.span.last + 1 {
    move = machine.move_at(tie)
    by_moves[passes.needed(move, machine.limits)] += 1
    by_plunges[job.plunges_at(tie, machine)] += 1
    largest = Offset { up: max(largest.up, move.up), right: max(largest.right, move.right.abs()) }
  }

  var summaries = List<Pass>(), moved = job.span.size(), plunged = job.span.size()
  for done in 0..count {
    moved -= by_moves[done]
    plunged -= by_plunges[done]
    most = passes.move_in(done + 1, largest, machine.limits)
    summaries.push(Pass { ties: moved, most, ties_to_hand_pack: moved - plunged })
  }

  summaries
}

fn geometry_at(track: [Offset], tie: Size) -> Geometry {
  Geometry { position: track[tie], bump: geometry.bump(track, tie) }
}

fn lift_cause(
  allowance: Allowance?,
  total: Offset,
  wanted: Offset,
  planned: Offset,
  made: Offset,
) -> Cause? {
  if made.up == wanted.up { return none }
  if wanted.up < 0 { return :downward }
  is_at_allowance = allowance?.up == total.up
  cause(is_at_allowance, is_as_planned: made.up == planned.up)
}

fn shift_cause(
  allowance: Allowance?,
  total: Offset,
  wanted: Offset,
  planned: Offset,
  made: Offset,
) -> Cause? {
  if made.right == wanted.right { return none }
  is_at_allowance = if wanted.right > 0 {
    allowance?.right == total.right
  } else {
    allowance?.left == -total.right
  }

  cause(is_at_allowance, is_as_planned: made.right == planned.right)
}

fn cause(is_at_allowance: Bool, is_as_planned: Bool) -> Cause {
  if is_at_allowance { return :fixed_point }
  if is_as_planned { :ramp } else { :stopped }
}

// How many ties are left with a correction still to make.
pub fn Report.ties_short(self) -> Int { @rows.count(row => row.unmade != Offset {}) }

pub fn Report.ties_to_hand_pack(self) -> Int { @rows.count(row => row.needs_hand_packing) }

// The average size of a bump in each direction. The worst one is often a taper's, so this says more
// about the job as a whole.
pub fn Report.mean_bump(self, side: fn(Row) -> Geometry) -> Offset {
  bumps = @rows.map(row => side(row).bump)
  Offset {
    up: mean(bumps.map(bump => bump.up.abs())),
    right: mean(bumps.map(bump => bump.right.abs())),
  }
}

fn mean(sizes: [Int]) -> Int {
  sizes.sum().mul_div(1, sizes.size, :half_even) else panic("a job has at least one tie")
}
