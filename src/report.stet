// Works out a job's before and after geometry, the corrections that it couldn't make, and the ties
// that it left unpacked.
import ./geometry { Offset }
import ./line { Span }
import ./machine { Machine }
import ./tie { Tie, is_part_of, is_safe_change, permits, plunges_for }

// What the machine was asked to do. The lists have an item for each tie of the span.
pub data Job {
  span: Span,
  wanted: List<Offset>,
  ties: List<Tie>,  // as the machine found them, or will, so without any marks that came too late
}

pub type Outcome = working | finished | stopped

// Why a correction wasn't made in full.
pub type Cause =
  | downward     // The tie is above where it's wanted, and the machine can't lower it.
  | fixed_point  // The tie has used all of its allowance.
  | ramp         // The tie is on a taper toward the job's end, or toward a tie that moves less.
  | stopped      // The job was ended early.

pub data Geometry { position: Offset, bump: Offset }

pub data Row {
  tie: Size,
  before: Geometry,
  after: Geometry,
  unmade: Offset,
  lift_cause: Cause?,
  shift_cause: Cause?,
  needs_hand_packing: Bool,
}

pub data Report { outcome: Outcome, rows: List<Row> }

// The machine's moves are this job's: none is outside it, overshoots or goes the wrong way.
pub spec fn is_job_of(job: Job, machine: Machine) -> Bool {
  job.span.last < machine.ties.size
    and job.wanted.size == job.span.last - job.span.first + 1
    and every tie in 0..machine.ties.size {
      if job.span.first < tie < job.span.last {
        is_part_of(machine.lifts.moves[tie], job.wanted[tie - job.span.first].up)
          and is_part_of(machine.shifts.moves[tie], job.wanted[tie - job.span.first].right)
      } else {
        machine.lifts.moves[tie] == 0 and machine.shifts.moves[tie] == 0
      }
    }
}

// The job knows of every mark that's ahead of the machine, and of none that isn't really there.
// Behind the machine, what it knows of a tie is what the tools went by.
pub spec fn knows_its_ties(job: Job, machine: Machine) -> Bool {
  job.span.last < machine.ties.size
    and job.ties.size == job.span.last - job.span.first + 1
    and every tie in job.span.first..=job.span.last {
      known = job.ties[tie - job.span.first]
      lift = machine.lifts.moves[tie]
      shift = machine.shifts.moves[tie]
      is_safe_change(known, machine.ties[tie])
        and permits(known, lift, shift)
        and if tie < machine.next {
          machine.ties[tie].plunges == known.plunges + plunges_for(known, lift, shift)
        } else {
          known == machine.ties[tie]
        }
    }
}

// They differ at most in what they know of the ties from `next` on.
pub spec fn is_same_job(job: Job, other: Job, next: Int) -> Bool {
  job.span == other.span
    and job.wanted == other.wanted
    and job.ties.size == other.ties.size
    and every index in 0..job.ties.size {
      job.span.first + index >= next or job.ties[index] == other.ties[index]
    }
}

// A mark that's behind the machine came too late to affect the work, so the job ignores it.
pub fn Job.note_marks_ahead(edit self, machine: Machine) {
  for tie in max(machine.next, @span.first)..@span.last + 1 {
    @ties[tie - @span.first] = machine.ties[tie]
  }
}

pub spec fn is_true_report(report: Report, job: Job, machine: Machine) -> Bool {
  report.rows.size == job.wanted.size
    and report.rows.size == job.ties.size
    and (report.outcome is :working) == (machine.next < machine.end)
    and every index, row in report.rows {
      row.tie == job.span.first + index
        and row.tie < machine.ties.size
        and has_true_positions(row, job.wanted[index], machine)
        and has_true_causes(row, job.ties[index], report.outcome)
        and has_true_packing(row, job.ties[index], machine)
    }
}

spec fn has_true_positions(row: Row, wanted: Offset, machine: Machine) -> Bool {
  tie = machine.ties[row.tie]
  before = row.before.position
  after = row.after.position
  has_passed = row.tie < machine.next or machine.next == machine.end
  before.up == tie.origin.up + machine.lifts.earlier[row.tie]
    and before.right == tie.origin.right + machine.shifts.earlier[row.tie]
    and after.up == before.up + machine.lifts.moves[row.tie]
    and after.right == before.right + machine.shifts.moves[row.tie]
    // Once the machine has passed, "after" is where the tie really lies.
    and (not has_passed
      or (after.up == tie.origin.up + tie.moved.up
        and after.right == tie.origin.right + tie.moved.right))
    // What was made and what wasn't add up to what was wanted.
    and after.up - before.up + row.unmade.up == wanted.up
    and after.right - before.right + row.unmade.right == wanted.right
}

// Every shortfall has a cause, and nothing is blamed that wasn't there when the machine came.
spec fn has_true_causes(row: Row, tie: Tie, outcome: Outcome) -> Bool {
  lift = row.after.position.up - tie.origin.up
  shift = row.after.position.right - tie.origin.right
  is_lift_true = match row.lift_cause {
    none => row.unmade.up == 0
    some(:downward) => row.unmade.up < 0
    some(:fixed_point) => row.unmade.up > 0 and tie.allowance?.up == lift
    some(:stopped) => row.unmade.up > 0 and outcome is not :finished
    some(:ramp) => row.unmade.up > 0 and tie.allowance?.up != lift
  }

  is_at_side = tie.allowance is some(allowance)
    and shift == if row.unmade.right > 0 { allowance.right } else { -allowance.left }
  is_shift_true = match row.shift_cause {
    none => row.unmade.right == 0
    some(:downward) => false
    some(:fixed_point) => row.unmade.right != 0 and is_at_side
    some(:stopped) => row.unmade.right != 0 and outcome is not :finished
    some(:ramp) => row.unmade.right != 0 and not is_at_side
  }

  is_lift_true and is_shift_true
}

// **Packing by hand.** A tie is listed just when the job has moved it without a plunge, or is going
// to move it where the tools can't go.
spec fn has_true_packing(row: Row, found: Tie, machine: Machine) -> Bool {
  tie = machine.ties[row.tie]
  is_unpacked = if row.tie < machine.next { tie.plunges == found.plunges } else { tie.has_obstacle }
  row.needs_hand_packing == (row.after.position != row.before.position and is_unpacked)
}

// The job has to be the machine's latest. While it's under way, "after" is what its plan will
// leave. If it was stopped, `dropped_plan` has the span's moves as they stood then.
pub fn Report.of(job: Job, machine: Machine, dropped_plan: List<Offset>? = none) -> Report {
  proved require is_job_of(job, machine) and knows_its_ties(job, machine)
  claim is_true_report(result, job, machine)

  before = machine.track_before_job()
  after = List.filled_by(before.size, tie => before[tie].plus(machine.move_at(tie)))
  rows = List.filled_by(job.wanted.size, index => {
    tie = job.span.first + index
    wanted = job.wanted[index]
    made = machine.move_at(tie)
    planned = if dropped_plan is some(plan) { plan[index] } else { made }
    Row {
      tie,
      before: geometry_at(before, tie),
      after: geometry_at(after, tie),
      unmade: wanted.minus(made),
      lift_cause: lift_cause(job.ties[index], after[tie], wanted, planned, made),
      shift_cause: shift_cause(job.ties[index], after[tie], wanted, planned, made),
      needs_hand_packing: made != Offset {} and not job.ties[index].takes_plunge(made),
    }
  })

  if machine.is_working() { return Report { outcome: :working, rows } }
  Report { outcome: if dropped_plan is none { :finished } else { :stopped }, rows }
}

fn geometry_at(track: [Offset], tie: Size) -> Geometry {
  Geometry { position: track[tie], bump: geometry.bump(track, tie) }
}

fn lift_cause(tie: Tie, after: Offset, wanted: Offset, planned: Offset, made: Offset) -> Cause? {
  if made.up == wanted.up { return none }
  if wanted.up < 0 { return :downward }
  is_at_allowance = tie.allowance?.up == after.up - tie.origin.up
  cause(is_at_allowance, is_as_planned: made.up == planned.up)
}

fn shift_cause(tie: Tie, after: Offset, wanted: Offset, planned: Offset, made: Offset) -> Cause? {
  if made.right == wanted.right { return none }
  total = after.right - tie.origin.right
  is_at_allowance = if wanted.right > 0 {
    tie.allowance?.right == total
  } else {
    tie.allowance?.left == -total
  }

  cause(is_at_allowance, is_as_planned: made.right == planned.right)
}

fn cause(is_at_allowance: Bool, is_as_planned: Bool) -> Cause {
  if is_at_allowance { return :fixed_point }
  if is_as_planned { :ramp } else { :stopped }
}

// How many ties are left with a correction still to make.
pub fn Report.ties_short(self) -> Int { @rows.count(row => row.unmade != Offset {}) }

pub fn Report.ties_to_hand_pack(self) -> Int { @rows.count(row => row.needs_hand_packing) }

// The size of the largest bump in each direction.
pub fn Report.worst_bump(self, side: fn(Row) -> Geometry) -> Offset {
  var worst = Offset {}
  for row in @rows {
    bump = side(row).bump
    worst = Offset { up: max(worst.up, bump.up.abs()), right: max(worst.right, bump.right.abs()) }
  }

  worst
}

// The average size of a bump in each direction. The worst one is often a taper's, so this says more
// about the job as a whole.
pub fn Report.mean_bump(self, side: fn(Row) -> Geometry) -> Offset {
  bumps = @rows.map(row => side(row).bump)
  Offset {
    up: mean(bumps.map(bump => bump.up.abs())),
    right: mean(bumps.map(bump => bump.right.abs())),
  }
}

fn mean(sizes: [Int]) -> Int {
  sizes.sum().mul_div(1, sizes.size, :half_even) else panic("a job has at least one tie")
}
