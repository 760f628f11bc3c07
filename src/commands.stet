// Carries out each request, and gives its reply. Nothing here waits.
import ./machine { does_no_harm }
import ./promises {
  is_carried_out, keeps_survey_closed, keeps_to_pass_limits, leaves_the_rest_alone, may_refuse,
}
import ./protocol { Command, Query }
import ./refusal { Refusal }
import ./replies { ok, passes_text, progress, report_text, work_done_since, work_rows }
import ./state { State }

pub fn answer(state: State, query: Query) -> Text {
  claim if query is :report(job) and state.report(job) returns report {
    succeeds and result == report_text(job, report)
  }

  claim if query is :passes(job) and state.report(job) returns report {
    succeeds and result == passes_text(job, report)
  }

  match query {
    :status => replies.status(state)
    :measure(span) => {
      state.machine.check_on_line(span)
      replies.measure(state, span)
    }
    :report(job) => report_text(job, state.report(job))
    :passes(job) => passes_text(job, state.report(job))
  }
}

pub fn run(edit state: State, command: Command) -> Text {
  // **No harm.** State's own claim only covers its methods, and this could replace it altogether.
  claim does_no_harm(old state.machine, state.machine)
  claim keeps_to_pass_limits(old state.machine, state.machine)
  claim keeps_survey_closed(old state, state)

  // **Refusals.** A command is only refused if it has to be, and then it changes nothing.
  claim if fails {
    fails Refusal(refusal) and may_refuse(command, old state, refusal)
  }

  claim if fails { identical(state, old state) }

  // **Acknowledgments.** The command has done all that it promises, and nothing else.
  claim if succeeds { is_carried_out(command, old state, state) }
  claim if succeeds { leaves_the_rest_alone(command, old state, state) }
  claim if succeeds { state.keeps_reports_of(old state) }

  // PLAN never guesses at aims that the targets don't give.
  claim if succeeds and command is :plan(span, _) { (old state.targets).aims(span) returns _ }

  // **Work.** The rows of a STEP or a STOP say just what was done to the track.
  claim if succeeds and command is :step(..) | :stop(..) {
    result == ok(
      progress(state),
      work_rows(state.machine, old state.machine.pass, old state.machine.next),
    )
  }

  match command {
    :mark(span, mark) => {
      state.add_mark(span, mark)
      ok()
    }
    :target(tie, position) => {
      state.set_target(tie, position)
      ok()
    }
    :forget(span) => {
      state.forget_targets(span)
      ok()
    }
    :plan(span, limits) => {
      state.plan(span, limits)
      ok(progress(state))
    }
    :smooth(span, raise, limits) => {
      state.smooth(span, raise, limits)
      ok(progress(state))
    }
    :step(job, ties) => {
      (pass, from) = (state.machine.pass, state.machine.next)
      state.step(job, ties)
      work_done_since(state, pass, from)
    }
    :stop(job, tie) => {
      (pass, from) = (state.machine.pass, state.machine.next)
      state.stop(job, tie)
      work_done_since(state, pass, from)
    }
  }
}
