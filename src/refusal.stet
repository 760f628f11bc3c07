// Why a request was refused. The caller gets "ERR", the case's name and its explanation.
pub table Refusal | explanation: Str {
  unknown         | "there's no such command"
  bad_arguments   | "an argument is missing, extra, malformed or out of range"
  off_line        | "the line has no such tie"
  busy            | "a job is under way, so finish it or stop it first"
  no_job          | "there's no such job"
  report_gone     | "only the reports of the latest jobs are kept"
  job_over        | "that job has ended"
  not_ahead       | "the tie has to be from the job's next tie to its last"
  no_targets      | "the job has to lie between two targets"
  too_long        | "the request is too long"
  full            | "the server has no room, so try again later"
}

pub table FixReason | explanation: Str {
  too_close         | "the machine is too close to ramp down in time, so nothing was marked"
  already_beyond    | "the track has already been moved further than that, so nothing was marked"
}

// Why a fixed point was refused, and the lowest of its ties from which it would be accepted.
pub data FixRefusal { reason: FixReason, from: Size? }

// The machine is too close to a tie to stop there. This is the nearest one that it could stop at.
pub data StopRefusal { from: Size }
