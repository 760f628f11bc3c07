// The two ways in which a script presses on the server's memory: with a crowd, and with reports.
import net
import ./built { Caller, connect }

// Each of these callers sends its text, and has read nothing yet.
pub fn gather_crowd(port: net.Port, size: Int, text: fn() -> Text) -> List<Caller> {
  List.filled_by(size, _ => {
    caller = connect(port, patience: 60s)
    caller.try_to_write(text())
    caller
  })
}

pub fn disperse(take crowd: List<Caller>) {
  for caller in take crowd { caller.reset() }
}

// Starts a fresh server's first jobs with this request, and stops each, after any steps and at any
// goal. It returns how many reports that filed, which is fewer than `most` if memory ran short.
pub fn file_reports(
  edit caller: Caller,
  most: Int,
  start: Str,
  steps: Int? = none,
  goal: Str = "",
) -> Int {
  for job in 1..=most {
    if caller.ask_unless_full(start) is none { return job - 1 }
    if steps is some(ties) { _ = caller.ask("STEP {job} {ties}") }
    _ = caller.ask("STOP {job} {goal}")
  }

  most
}
