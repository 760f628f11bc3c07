// The state that all connections share. A change runs on a draft, so if it fails or panics, the
// state stays as it was and the other connections carry on.
import shared_state { SharedState, Table, Visitor }
import ./geometry { Offset, Tenths }
import ./job { Job, is_job_of, is_same_job, knows_its_ties }
import ./line { Span }
import ./machine {
  Machine, can_stop_at, does_no_harm, has_fullest_lifts, has_planned_moves, is_at_start,
  is_stepped_to, is_stopped_at, leaves_last_tie, only_runs_out,
}
import ./passes { PassLimits }
import ./refusal { Refusal }
import ./report { Outcome, Report, is_true_report }
import ./smoothing
import ./targets { Targets }
import ./tie { Mark }

const kept_reports = 20

pub shared port Shared = SharedState<State>

// Jobs are numbered from 1. A request names its job, so that a caller whose own job has ended can't
// drive someone else's by mistake.
pub type State {
  pub readonly machine: Frozen<Machine>,  // so that a draft only copies it if it changes
  pub readonly targets: Targets,
  pub readonly latest_job: Int = 0,
  under_way: Frozen<Job>? = none,
  reports: Table<Int, Report> = Table(),  // for the jobs that have ended
}
  claim if @machine.next < @machine.end { @under_way is not none }
  claim leaves_last_tie(@machine)
  claim @targets.ties == @machine.ties.size

  // **Only what was asked for.** However a job is stepped, stopped or tapered afresh.
  claim if @under_way is some(job) { is_job_of(job, @machine) }
  claim if @under_way is some(job) { knows_its_ties(job, @machine) }

  // No command gets round the machine's rules, as it could by replacing the machine.
  claim every method { does_no_harm(old @machine, @machine) }

pub fn State.visit_tables(edit self, edit visitor: Visitor) {
  @targets.visit_tables(edit visitor)
  @reports.visit(edit visitor)
}

pub fn State.new(take machine: Machine) -> State {
  proved require not machine.is_working()
  claim result.machine == old machine

  State { targets: Targets(machine.ties.size), machine: Frozen.of(machine) }
}

// Both have the same job, at the same tie, and the same reports.
pub spec fn State.has_same_jobs_as(self, other: State) -> Bool {
  is_same_under_way = match (@under_way, other.under_way) {
    (some(job), some(other_job)) => is_same_job(job, other_job, other.machine)
    (none, none) => true
    else => false
  }

  @machine.limits == other.machine.limits
    and @machine.pass == other.machine.pass
    and @machine.first == other.machine.first
    and @machine.next == other.machine.next
    and @machine.end == other.machine.end
    and @latest_job == other.latest_job
    and is_same_under_way
    and identical(@reports, other.reports)
}

// The report of a job that had ended hasn't been rewritten, and stays until 20 more have begun.
pub spec fn State.keeps_reports_of(self, before: State) -> Bool {
  last_ended = if before.under_way is none { before.latest_job } else { before.latest_job - 1 }
  every job: Int {
    job > last_ended
      or @reports.get(job) == before.reports.get(job)
      or (job <= @latest_job - 20 and @reports.get(job) is none)
  }
}

pub fn State.add_mark(edit self, span: Span, mark: Mark) {
  from = @machine.first_tie_to_come()  // This comes first, as the mark may take passes away.
  @machine.edit_value(machine => machine.add_mark(span, mark))
  if edit @under_way is some(current) {
    current.edit_value(job => job.note_fixed_points(@machine, from))
  }
}

// The targets here can't be changed, since the job that's under way is working toward them.
pub fn State.closed_survey(self) -> Span? { @under_way?.survey }

pub fn State.set_target(edit self, tie: Size, position: Offset) {
  @targets.set(tie, position, @closed_survey())
}

pub fn State.forget_targets(edit self, span: Span) { @targets.forget(span, @closed_survey()) }

// Starts a job that brings the track toward its targets.
pub fn State.plan(edit self, span: Span, limits: PassLimits?) {
  aims = @targets.aims(span)
  @start_job(span, aims, limits, @targets.survey_for(span))
}

// Starts a job that evens out the bumps that the machine measures, and ignores the targets.
pub fn State.smooth(edit self, span: Span, raise: Tenths, limits: PassLimits?) {
  @machine.check_on_line(span)
  @start_job(span, smoothing.aims(@machine.track(), span, raise), limits, survey: none)
}

// A new job is about to bring the span toward these aims, from where its ties lie now.
pub spec fn State.is_planned_for(self, span: Span, aims: [Offset], limits: PassLimits?) -> Bool {
  job = @under_way else return false
  job.span == span
    and is_at_start(@machine, span, limits)
    and is_job_of(job, @machine)
    and has_fullest_lifts(@machine, span, job.wanted)
    and has_planned_moves(@machine, span, job.wanted)
    and job.wanted.size == aims.size
    and every index, aim in aims {
      tie = @machine.ties[span.first + index]
      job.wanted[index].up == aim.up - tie.origin.up - tie.moved.up
        and job.wanted[index].right == aim.right - tie.origin.right - tie.moved.right
    }
}

fn State.start_job(edit self, span: Span, aims: [Offset], limits: PassLimits?, survey: Span?) {
  claim if succeeds {
    @is_planned_for(span, aims, limits) and @closed_survey() == survey
  }

  track = @machine.track()
  wanted = List.filled_by(aims.size, index => aims[index].minus(track[span.first + index]))
  @machine.edit_value(machine => machine.start(span, wanted, limits))
  @latest_job += 1
  @under_way = Frozen.of(Job(span, wanted, @machine, survey))
}

// Works this many ties, or as many as the pass has left.
pub fn State.step(edit self, job: Int, ties: Size) {
  claim succeeds == (old self).is_under_way(job)
  claim if succeeds {
    is_stepped_to(old @machine, @machine, min(old @machine.next + ties, old @machine.end))
  }

  claim if succeeds { @is_accounted_for(old self, :finished) }

  @check_under_way(job)
  @machine.edit_value(machine => machine.work(ties))
  if not @machine.is_working() { @file_report() }
}

// Ends a job early, once the machine has worked a ramp down to what the earlier passes left. The
// ramp ends at the goal if there is one, and otherwise as soon as it can.
pub fn State.stop(edit self, job: Int, goal: Size?) {
  // **Stopping.** A job can be stopped wherever the machine is.
  claim succeeds
    == ((old self).is_under_way(job) and (goal is not some(tie) or can_stop_at(old @machine, tie)))
  claim if succeeds {
    @machine.next == @machine.end and @is_accounted_for(old self, :stopped)
  }

  claim if succeeds and goal is none { only_runs_out(old @machine, @machine) }
  claim if succeeds and goal is some(tie) { is_stopped_at(old @machine, @machine, tie) }

  @check_under_way(job)
  current = @under_way else panic("the machine is working")
  plan = List.filled_by(current.wanted.size, index => @machine.move_at(current.span.first + index))
  @machine.edit_value(machine => {
    machine.cut_short(goal)
    machine.work(machine.ties.size)
  })

  @file_report(dropped_plan: plan)
}

// The job that was under way is still as it was asked for, or else its true report has been filed
// with this outcome.
pub spec fn State.is_accounted_for(self, before: State, outcome: Outcome) -> Bool {
  job = before.under_way else return false
  if @latest_job != before.latest_job { return false }
  if @machine.next < @machine.end { return @under_way == before.under_way }
  @under_way is none
    and is_job_of(job, @machine)
    and @reports.get(@latest_job) is some(report)
    and report.outcome == outcome
    and is_true_report(report, job, @machine)
}

fn State.file_report(edit self, dropped_plan: List<Offset>? = none) {
  proved require not @machine.is_working()

  job = @under_way.take() else panic("a job has just ended")
  @reports.put(@latest_job, Report.of(job, @machine, dropped_plan))
  @reports.remove(@latest_job - kept_reports)
}

pub fn State.report(self, job: Int) -> Report {
  claim if 1 <= job <= @latest_job {
    if job == @latest_job and @under_way is some(current) {
      succeeds and is_true_report(result, current, @machine)
    } else if @reports.get(job) is some(filed) {
      succeeds and result == filed
    } else {
      fails
    }
  }

  if not 1 <= job <= @latest_job { fail Refusal.no_job }
  if job == @latest_job and @under_way is some(current) { return Report.of(current, @machine) }
  @reports.get(job) else fail Refusal.report_gone
}

// How many ties and passes a job's report has, without working it out. It's 0 if there's none.
pub fn State.report_size(self, job: Int) -> Int {
  if @is_under_way(job) { return @machine.end - @machine.first + @machine.passes() }
  report = @reports.get(job) else return 0
  report.rows.size + report.passes.size
}

fn State.is_under_way(self, job: Int) -> Bool { job == @latest_job and @machine.is_working() }

fn State.check_under_way(self, job: Int) {
  if @is_under_way(job) { return }
  fail if 1 <= job <= @latest_job { Refusal.job_over } else { Refusal.no_job }
}
