// What's remembered of a job while it's under way, beyond the moves that the machine has. That's
// its survey, which is closed meanwhile, and all that its report will need.
import ./geometry { Offset }
import ./line { Span }
import ./machine { Machine, is_in_last_pass }
import ./passes { passes_for }
import ./tie { Allowance, is_no_wider, is_part_of }

// What the machine was asked to do. The lists have an item for each tie of the span.
pub data Job {
  span: Span,
  survey: Span?,  // where the targets that it's working toward are, unless it's smoothing
  wanted: List<Offset>,
  earlier_plunges: List<Int>,
  allowances: List<Allowance?>,  // without any fixed points that came too late
}

pub fn Job.new(span: Span, wanted: [Offset], machine: Machine, survey: Span?) -> Job {
  ties = machine.ties[span.first..=span.last]
  Job {
    span,
    survey,
    wanted,
    earlier_plunges: ties.map(tie => tie.plunges),
    allowances: ties.map(tie => tie.allowance),
  }
}

// The machine's moves are this job's: none is outside it, overshoots or goes the wrong way.
pub spec fn is_job_of(job: Job, machine: Machine) -> Bool {
  job.span.first == machine.first
    and job.span.last < machine.ties.size
    and job.wanted.size == job.span.last - job.span.first + 1
    and every tie in 0..machine.ties.size {
      if job.span.first < tie < job.span.last {
        is_part_of(machine.lifts.moves[tie], job.wanted[tie - job.span.first].up)
          and is_part_of(machine.shifts.moves[tie], job.wanted[tie - job.span.first].right)
      } else {
        machine.lifts.moves[tie] == 0 and machine.shifts.moves[tie] == 0
      }
    }
}

// The job knows of every fixed point that the machine is still to pass, and of none that isn't
// really there. Each pass that has moved a tie plunged there, unless it has an obstacle.
pub spec fn knows_its_ties(job: Job, machine: Machine) -> Bool {
  job.span.last < machine.ties.size
    and job.allowances.size == job.span.last - job.span.first + 1
    and job.earlier_plunges.size == job.allowances.size
    and every tie in job.span.first..=job.span.last {
      real = machine.ties[tie]
      known = job.allowances[tie - job.span.first]
      plunges = real.plunges - job.earlier_plunges[tie - job.span.first]
      is_no_wider(real.allowance, known)
        and (known == real.allowance or is_left_behind(machine, tie))
        and 0 <= plunges <= times_moved(machine, tie)
        and (real.has_obstacle or plunges == times_moved(machine, tie))
    }
}

// The machine has passed this tie, and won't come back to it.
pub spec fn is_left_behind(machine: Machine, tie: Int) -> Bool {
  tie < machine.next and is_in_last_pass(machine)
}

// How many passes have moved this tie so far.
pub spec fn times_moved(machine: Machine, tie: Int) -> Int {
  if not 0 <= tie < machine.ties.size { return 0 }
  moved = machine.ties[tie].moved
  max(
    passes_for(moved.up - machine.lifts.earlier[tie], machine.limits?.lift),
    passes_for(moved.right - machine.shifts.earlier[tie], machine.limits?.shift),
  )
}

// They differ at most in the allowances of ties that the machine is still to pass.
pub spec fn is_same_job(job: Job, other: Job, machine: Machine) -> Bool {
  job.span == other.span
    and job.survey == other.survey
    and job.wanted == other.wanted
    and job.earlier_plunges == other.earlier_plunges
    and job.allowances.size == other.allowances.size
    and every index in 0..job.allowances.size {
      job.allowances[index] == other.allowances[index]
        or not is_left_behind(machine, job.span.first + index)
    }
}

// A fixed point before `from` came too late to affect the work, so the job ignores it.
pub fn Job.note_fixed_points(edit self, machine: Machine, from: Size) {
  for tie in from..@span.last + 1 { @allowances[tie - @span.first] = machine.ties[tie].allowance }
}

// How many passes plunge at a tie, or are going to. They're the first ones, since an obstacle keeps
// the tools out for good.
pub fn Job.plunges_at(self, tie: Size, machine: Machine) -> Int {
  if machine.ties[tie].has_obstacle {
    machine.ties[tie].plunges - @earlier_plunges[tie - @span.first]
  } else {
    passes.needed(machine.move_at(tie), machine.limits)
  }
}
