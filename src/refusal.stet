// Every reason for which a request can be refused, and what the caller is told.
pub type Refusal =
  | unknown
  | bad_arguments
  | off_line
  | busy
  | no_job
  | report_gone
  | job_over
  | not_ahead
  | no_targets
  | too_long
  | full
  | stop_too_close(from: Size)   // the nearest tie that the machine could stop at
  | fix_too_close(from: Size?)   // the lowest of the FIX's ties from which it would be accepted
  | already_beyond(from: Size?)  // the same

// The reason's name in the protocol, and its explanation.
pub table wording(refusal: Refusal) -> (Str, Str) {
  :unknown           => ("unknown", "there's no such command")
  :bad_arguments     => ("bad_arguments", "an argument is missing, extra, malformed or out of range")
  :off_line          => ("off_line", "the line has no such tie")
  :busy              => ("busy", "a job is under way, so finish it or stop it first")
  :no_job            => ("no_job", "there's no such job")
  :report_gone       => ("report_gone", "only the reports of the latest jobs are kept")
  :job_over          => ("job_over", "that job has ended")
  :not_ahead         => ("not_ahead", "the tie has to be from the job's next tie to its last")
  :no_targets        => ("no_targets", "the job has to lie between two targets")
  :too_long          => ("too_long", "the request is too long")
  :full              => ("full", "the server has no room, so try again later")
  :stop_too_close(_) => ("too_close", "the machine is too close to ramp down in time, so the job is still under way")
  :fix_too_close(_)  => ("too_close", "the machine is too close to ramp down in time, so nothing was marked")
  :already_beyond(_) => ("already_beyond", "the track has already been moved further than that, so nothing was marked")
}
