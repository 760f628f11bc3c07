// The state that all connections share. A change runs on a draft, so if it fails or panics, the
// state stays as it was and the other connections carry on.
import shared_state { SharedState }
import ./line { Span }
import ./machine { Machine }
import ./refusal { Refusal }
import ./targets { Targets }
import ./tie { Mark }

pub shared port Shared = SharedState<State>

// Jobs are numbered from 1. A request names its job, so that a caller whose own job has ended can't
// drive someone else's by mistake.
pub type State {
  pub readonly machine: Machine,
  pub targets: Targets,
  pub readonly latest_job: Int = 0,
}

pub fn State.new(take machine: Machine) -> State {
  State { targets: Targets(machine.ties.size), machine }
}

pub fn State.add_mark(edit self, span: Span, mark: Mark) { @machine.add_mark(span, mark) }

// Starts a job that brings the track toward its targets.
pub fn State.plan(edit self, span: Span) {
  aims = @targets.aims(span)
  track = @machine.track()
  wanted = List.filled_by(aims.size, index => aims[index].minus(track[span.first + index]))
  @machine.start(span, wanted)
  @latest_job += 1
}

// Works this many ties, or as many as the job has left.
pub fn State.step(edit self, job: Int, ties: Size) {
  claim succeeds == (old self).is_under_way(job)
  claim if succeeds {
    @machine.next == min(old @machine.next + ties, old @machine.end)
  }

  @check_under_way(job)
  @machine.work(ties)
}

// Ends a job early, once the machine has worked a ramp down to the untouched track.
pub fn State.stop(edit self, job: Int) {
  // **Stopping.** A job can be stopped at any tie.
  claim succeeds == (old self).is_under_way(job)
  claim if succeeds { @machine.next == @machine.end }

  @check_under_way(job)
  @machine.cut_short()
  @machine.work(@machine.ties.size)
}

fn State.is_under_way(self, job: Int) -> Bool { job == @latest_job and @machine.is_working() }

fn State.check_under_way(self, job: Int) {
  if @is_under_way(job) { return }
  fail if 1 <= job <= @latest_job { Refusal.job_over } else { Refusal.no_job }
}
