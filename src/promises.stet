// What each command promises its caller. `commands.run` is proved to keep all of these. `before` is
// the state that the command found, and `after` is the one that it left.
import ./geometry { Offset, Tenths }
import ./line { Span }
import ./machine {
  Machine, can_honor, can_stop_at, is_marked, is_nearest_stop, is_stepped_to, is_stopped_at,
  is_true_refusal, is_worked, only_runs_out,
}
import ./passes { PassLimits, is_within_limits, made_in }
import ./protocol { Command }
import ./refusal { Refusal }
import ./smoothing
import ./state { State }
import ./tie { Mark, is_part_of }

// **Limits.** No command moves a tie further than one pass may, whatever the plan says.
pub spec fn keeps_to_pass_limits(before: Machine, after: Machine) -> Bool {
  after.ties.size == before.ties.size and every tie in 0..after.ties.size {
    (from, to) = (before.ties[tie].moved, after.ties[tie].moved)
    is_within_limits(to.up - from.up, to.right - from.right, before.limits)
  }
}

// **A closed survey.** It stays closed, and its targets stay as they are, until its job is over.
pub spec fn keeps_survey_closed(before: State, after: State) -> Bool {
  if before.machine.is_working() and before.closed_survey() is some(survey) {
    after.targets.is_same_in(survey, before.targets)
      and (after.closed_survey() == survey or not after.machine.is_working())
  }
}

// Only TARGET and FORGET change a target, only STEP and STOP move the track, and only PLAN closes a
// survey. A mark moves nothing, as `is_marked` says.
pub spec fn leaves_the_rest_alone(command: Command, before: State, after: State) -> Bool {
  has_same_targets = identical(after.targets, before.targets)
  closes_no_survey =
    after.closed_survey() is none or after.closed_survey() == before.closed_survey()
  match command {
    :target(..) | :forget(_) =>
      after.machine == before.machine and after.has_same_jobs_as(before) and closes_no_survey
    :mark(..) => has_same_targets and after.has_same_jobs_as(before) and closes_no_survey
    :plan(..) | :smooth(..) => has_same_targets and after.machine.ties == before.machine.ties
    :step(..) | :stop(..) => has_same_targets and closes_no_survey
  }
}

// What a command has done, if it's acknowledged.
pub spec fn is_carried_out(command: Command, before: State, after: State) -> Bool {
  match command {
    :target(tie, position) => has_set_target(before, after, tie, position)
    :forget(span) => has_forgotten(before, after, span)
    :mark(span, mark) => has_marked(before.machine, after.machine, span, mark)
    :plan(span, limits) => has_planned(before, after, span, limits)
    :smooth(span, raise, limits) => has_planned_smoothing(before, after, span, raise, limits)
    :step(job, ties) => is_under_way(before, job) and has_stepped(before, after, ties)
    :stop(job, goal) => is_under_way(before, job) and has_stopped(before, after, goal)
  }
}

// The only grounds on which each command is refused.
pub spec fn may_refuse(command: Command, before: State, refusal: Refusal) -> Bool {
  machine = before.machine
  match command {
    :target(tie, position) =>
      tie >= machine.ties.size or (refusal is :busy and sets_closed_target(before, tie, position))
    :forget(span) =>
      is_off_line(machine, span) or (refusal is :busy and forgets_closed_target(before, span))
    :mark(span, :obstacle) => is_off_line(machine, span)
    :mark(span, :fixed_point(allowance)) => is_off_line(machine, span)
      or (not can_honor(machine, span.first, span.last, allowance)
        and is_true_refusal(refusal, machine, span, allowance))
    :plan(span, _) => machine.is_working() or not (before.targets.aims(span) returns _)
    :smooth(span, _, _) => machine.is_working() or is_off_line(machine, span)
    :step(job, _) | :stop(job, none) => not is_under_way(before, job)
    :stop(job, some(goal)) =>
      not is_under_way(before, job) or may_refuse_stop_at(machine, goal, refusal)
  }
}

spec fn is_off_line(machine: Machine, span: Span) -> Bool { span.last >= machine.ties.size }

spec fn is_under_way(state: State, job: Int) -> Bool {
  job == state.latest_job and state.machine.is_working()
}

// **Targets.** TARGET and FORGET change just those that they name.
spec fn has_set_target(before: State, after: State, tie: Size, position: Offset) -> Bool {
  after.targets.get(tie) == position and every other: Size {
    other == tie or after.targets.get(other) == before.targets.get(other)
  }
}

spec fn has_forgotten(before: State, after: State, span: Span) -> Bool {
  every tie: Size {
    after.targets.get(tie) == if span.has(tie) { none } else { before.targets.get(tie) }
  }
}

spec fn sets_closed_target(state: State, tie: Size, position: Offset) -> Bool {
  state.closed_survey() is some(survey) and survey.has(tie) and state.targets.get(tie) != position
}

spec fn forgets_closed_target(state: State, span: Span) -> Bool {
  state.closed_survey() is some(survey) and any tie: Size {
    span.has(tie) and survey.has(tie) and state.targets.get(tie) is not none
  }
}

// **Marks.** One is put on every tie that it names. An obstacle changes no move, and a fixed point
// is only taken if the job can keep to it.
spec fn has_marked(before: Machine, after: Machine, span: Span, mark: Mark) -> Bool {
  is_marked(before, after, span, mark) and match mark {
    :obstacle => after.lifts == before.lifts and after.shifts == before.shifts
    :fixed_point(allowance) => can_honor(before, span.first, span.last, allowance)
  }
}

// **Plans.** PLAN aims for the targets, and closes just the survey of its span. SMOOTH closes none.
spec fn has_planned(before: State, after: State, span: Span, limits: PassLimits?) -> Bool {
  has_begun_next_job(before, after)
    and before.targets.aims(span) returns aims
    and after.is_planned_for(span, aims, limits)
    and after.closed_survey() is some(survey)
    and after.targets.is_survey_for(span, survey)
}

spec fn has_planned_smoothing(
  before: State,
  after: State,
  span: Span,
  raise: Tenths,
  limits: PassLimits?,
) -> Bool {
  has_begun_next_job(before, after)
    and after.is_planned_for(span, smoothing.aims(before.machine.track(), span, raise), limits)
    and after.closed_survey() is none
}

// A new job never takes the place of one that's under way, and has the next number.
spec fn has_begun_next_job(before: State, after: State) -> Bool {
  not before.machine.is_working() and after.latest_job == before.latest_job + 1
}

// **Stepping.** It goes no further than the end of the pass. It leaves the plan alone, so a
// report's "after" is what the job goes on to leave.
spec fn has_stepped(before: State, after: State, ties: Int) -> Bool {
  is_worked(before.machine, after.machine)
    and is_stepped_to(
      before.machine,
      after.machine,
      min(before.machine.next + ties, before.machine.end),
    )
    and after.is_accounted_for(before, :finished)
}

// **Stopping.** A plain stop goes no further than it must. One at a tie makes all that there's room
// for.
spec fn has_stopped(before: State, after: State, goal: Size?) -> Bool {
  is_worked(before.machine, after.machine)
    and after.machine.next == after.machine.end
    and after.is_accounted_for(before, :stopped)
    and match goal {
      none => only_runs_out(before.machine, after.machine)
      some(tie) => can_stop_at(before.machine, tie)
        and is_stopped_at(before.machine, after.machine, tie)
        and spares_ties_from(before.machine, after.machine, tie)
    }
}

// It touches no tie from the named one on, and gives none more than its pass had planned.
spec fn spares_ties_from(before: Machine, after: Machine, goal: Int) -> Bool {
  after.ties.size == before.ties.size and every tie in 0..after.ties.size {
    (from, to) = (before.ties[tie].moved, after.ties[tie].moved)
    planned_lift = made_in(before.pass, before.lifts.moves[tie], before.limits?.lift)
    planned_shift = made_in(before.pass, before.shifts.moves[tie], before.limits?.shift)
    (tie < goal or after.ties[tie] == before.ties[tie])
      and is_part_of(to.up - from.up, planned_lift)
      and is_part_of(to.right - from.right, planned_shift)
  }
}

spec fn may_refuse_stop_at(machine: Machine, goal: Int, refusal: Refusal) -> Bool {
  not can_stop_at(machine, goal)
    and if machine.next <= goal < machine.end {
      refusal is :stop_too_close(from) and is_nearest_stop(machine, from)
    } else {
      refusal is :not_ahead
    }
}
