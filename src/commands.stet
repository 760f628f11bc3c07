// Carries out each request, and gives its reply. Nothing here waits.
import ./machine {
  can_honor, can_stop_at, does_no_harm, is_marked, is_nearest_stop, is_stepped_to, is_stopped_at,
  is_true_refusal, is_worked, must_accept, only_runs_out,
}
import ./passes { is_within_limits, made_in }
import ./protocol { Command, Query }
import ./refusal { Refusal }
import ./replies { ok, passes_text, progress, report_text, work_done_since, work_rows }
import ./smoothing
import ./state { State }
import ./tie { is_part_of }

pub fn answer(state: State, query: Query) -> Text {
  claim if query is :report(job) and state.report(job) returns report {
    succeeds and result == report_text(job, report)
  }

  claim if query is :passes(job) and state.report(job) returns report {
    succeeds and result == passes_text(job, report)
  }

  match query {
    :status => replies.status(state)
    :measure(span) => {
      state.machine.check_on_line(span)
      replies.measure(state, span)
    }
    :report(job) => report_text(job, state.report(job))
    :passes(job) => passes_text(job, state.report(job))
  }
}

pub fn run(edit state: State, command: Command) -> Text {
  // **No harm.** State's own claim only covers its methods, and this could replace it altogether.
  claim does_no_harm(old state.machine, state.machine)
  claim if fails { identical(state, old state) } else { state.keeps_reports_of(old state) }

  // Surveying leaves the machine and its jobs alone, and nothing else touches the targets.
  claim if command is :target(..) | :forget(_) {
    state.machine == old state.machine and state.has_same_jobs_as(old state)
  } else {
    identical(state.targets, old state.targets)
  }

  claim if succeeds and command is :target(tie, position) {
    state.targets.get(tie) == position and every other: Size {
      other == tie or state.targets.get(other) == (old state.targets).get(other)
    }
  }

  claim if succeeds and command is :forget(span) {
    every tie: Size {
      state.targets.get(tie) == if span.has(tie) { none } else { (old state.targets).get(tie) }
    }
  }

  // **A closed survey.** It stays closed, and its targets stay as they are, until its job is over.
  claim if old state.machine.is_working() and (old state).closed_survey() is some(survey) {
    state.targets.is_same_in(survey, old state.targets)
      and (state.closed_survey() == survey or not state.machine.is_working())
  }

  // PLAN closes just the survey of its span, and nothing else closes any.
  claim if succeeds and command is :plan(span, _) {
    state.closed_survey() is some(survey) and state.targets.is_survey_for(span, survey)
  } else if succeeds and command is :smooth(..) {
    state.closed_survey() is none
  } else {
    state.closed_survey() is none or state.closed_survey() == (old state).closed_survey()
  }

  // On the line, a TARGET or a FORGET is only refused if it would change a closed survey.
  claim if command is :target(tie, position) and tie < old state.machine.ties.size and fails {
    fails Refusal.busy
      and (old state).closed_survey() is some(survey)
      and survey.has(tie)
      and (old state.targets).get(tie) != position
  }

  claim if command is :forget(span) and span.last < old state.machine.ties.size and fails {
    fails Refusal.busy and (old state).closed_survey() is some(survey) and any tie: Size {
      span.has(tie) and survey.has(tie) and (old state.targets).get(tie) is not none
    }
  }

  // **Marks.** One that's acknowledged is on every tie that it names.
  claim if command is :mark(span, mark) {
    if succeeds {
      is_marked(old state.machine, state.machine, span, mark) and state.has_same_jobs_as(old state)
    } else {
      not must_accept(old state.machine, span, mark)
    }
  }

  // **Obstacles.** One that's on the line is taken wherever the machine is, and changes no move.
  claim if command is :mark(span, :obstacle) and span.last < old state.machine.ties.size {
    succeeds
      and state.machine.lifts == old state.machine.lifts
      and state.machine.shifts == old state.machine.shifts
  }

  // **Fixed points.** One is only refused if it has to be, and then says where it could begin.
  claim if command is :mark(span, :fixed_point(allowance))
      and span.last < old state.machine.ties.size {
    if can_honor(old state.machine, span.first, span.last, allowance) {
      succeeds
    } else {
      fails Refusal(refusal) and is_true_refusal(refusal, old state.machine, span, allowance)
    }
  }

  // **Plans.** Between jobs, one that has its aims is accepted, and is planned toward those.
  claim if command is :plan(span, limits) and (old state.targets).aims(span) returns aims {
    if old state.machine.is_working() {
      fails
    } else {
      succeeds and state.is_planned_for(span, aims, limits)
    }
  }

  claim if succeeds and command is :plan(span, _) { (old state.targets).aims(span) returns _ }

  // A new job never takes the place of one that's under way, and has the next number.
  claim if succeeds and command is :plan(..) | :smooth(..) {
    not old state.machine.is_working() and state.latest_job == old state.latest_job + 1
  }

  claim if succeeds and command is :smooth(span, raise, limits) {
    state.is_planned_for(span, smoothing.aims((old state.machine).track(), span, raise), limits)
  }

  // **Work.** Only STEP and STOP move the track, and their rows say just what was done to it.
  claim if command is :plan(..) | :smooth(..) { state.machine.ties == old state.machine.ties }
  claim if succeeds and command is :step(..) | :stop(..) {
    is_worked(old state.machine, state.machine)
      and result == ok(
        progress(state),
        work_rows(state.machine, old state.machine.pass, old state.machine.next),
      )
      and state.is_accounted_for(old state, if command is :stop(..) { :stopped } else { :finished })
  }

  // **Limits.** No command moves a tie further than one pass may, whatever the plan says.
  claim every tie in 0..state.machine.ties.size {
    (before, after) = ((old state.machine).ties[tie].moved, state.machine.ties[tie].moved)
    is_within_limits(after.up - before.up, after.right - before.right, old state.machine.limits)
  }

  // A request only drives the job that it names, and only while that's under way.
  claim if succeeds and command is :step(job, _) | :stop(job, _) {
    job == old state.latest_job and old state.machine.is_working()
  }

  // Stepping leaves the plan alone, so a report's "after" is what the job goes on to leave.
  claim if command is :step(..) {
    state.machine.lifts == old state.machine.lifts
      and state.machine.shifts == old state.machine.shifts
      and state.machine.end == old state.machine.end
  }

  // A job that's under way can always be stepped, as far as the end of its pass.
  claim if command is :step(job, ties)
      and job == old state.latest_job
      and old state.machine.is_working() {
    succeeds
      and is_stepped_to(
        old state.machine,
        state.machine,
        min(old state.machine.next + ties, old state.machine.end),
      )
  }

  // **Stopping.** A job that's under way can always be stopped, and goes no further than it must.
  claim if command is :stop(job, none)
      and job == old state.latest_job
      and old state.machine.is_working() {
    succeeds
      and state.machine.next == state.machine.end
      and only_runs_out(old state.machine, state.machine)
  }

  // **Stopping at a tie.** It makes all that there's room for, and is only refused if it has to be.
  claim if command is :stop(job, some(goal))
      and job == old state.latest_job
      and old state.machine.is_working() {
    if can_stop_at(old state.machine, goal) {
      succeeds
        and state.machine.next == state.machine.end
        and is_stopped_at(old state.machine, state.machine, goal)
    } else if old state.machine.next <= goal < old state.machine.end {
      fails Refusal.stop_too_close(from) and is_nearest_stop(old state.machine, from)
    } else {
      fails Refusal.not_ahead
    }
  }

  // It touches no tie from the named one on, and gives none more than its pass had planned.
  claim if command is :stop(_, some(goal)) {
    every tie in 0..state.machine.ties.size {
      planned = old state.machine
      (before, after) = (planned.ties[tie], state.machine.ties[tie])
      (tie < goal or after == before)
        and is_part_of(
          after.moved.up - before.moved.up,
          made_in(planned.pass, planned.lifts.moves[tie], planned.limits?.lift),
        )
        and is_part_of(
          after.moved.right - before.moved.right,
          made_in(planned.pass, planned.shifts.moves[tie], planned.limits?.shift),
        )
    }
  }

  match command {
    :mark(span, mark) => {
      state.add_mark(span, mark)
      ok()
    }
    :target(tie, position) => {
      state.set_target(tie, position)
      ok()
    }
    :forget(span) => {
      state.forget_targets(span)
      ok()
    }
    :plan(span, limits) => {
      state.plan(span, limits)
      ok(progress(state))
    }
    :smooth(span, raise, limits) => {
      state.smooth(span, raise, limits)
      ok(progress(state))
    }
    :step(job, ties) => {
      (pass, from) = (state.machine.pass, state.machine.next)
      state.step(job, ties)
      work_done_since(state, pass, from)
    }
    :stop(job, tie) => {
      (pass, from) = (state.machine.pass, state.machine.next)
      state.stop(job, tie)
      work_done_since(state, pass, from)
    }
  }
}
