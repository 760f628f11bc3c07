// Words every reply. README.md describes the protocol.
import ./geometry { Offset, Tenths }
import ./line { Span }
import ./machine { Machine, is_worked }
import ./protocol { Millimeters }
import ./refusal { Refusal, wording }
import ./report { Report, Row }
import ./state { State }

// Every reply that isn't a refusal says how many rows follow its first line.
pub fn ok(summary: Str = "", rows: [Text] = []) -> Text {
  var reply = if summary.is_empty() { "OK {rows.size}\n" } else { "OK {rows.size} {summary}\n" }
  reply.reserve(rows.sum(row => row.size + 1))  // so that it takes no more memory than its size
  for row in rows { reply.add("{row}\n") }

  reply
}

pub fn refused(refusal: Refusal) -> Text {
  (reason, explanation) = wording(refusal)
  from = match refusal {
    :stop_too_close(tie) | :fix_too_close(some(tie)) | :already_beyond(some(tie)) => " from={tie}"
    :fix_too_close(none) | :already_beyond(none) => " from=none"
    else => ""
  }

  "ERR {reason}{from} {explanation}\n"
}

pub fn status(state: State) -> Text {
  machine = state.machine
  ok("ties={machine.ties.size} ramp={distance_text(machine.ramp())} {progress(state)}")
}

pub fn progress(state: State) -> Text {
  machine = state.machine
  if not machine.is_working() { return "job={state.latest_job} machine=idle" }
  var text = "job={state.latest_job} machine=working next={machine.next} last={machine.end - 1}"
  if machine.limits is not none { text.add(" pass={machine.pass} passes={machine.passes()}") }
  text
}

pub fn work_done_since(state: State, pass: Int, from: Size) -> Text {
  ok(progress(state), work_rows(state.machine, pass, from))
}

pub fn work_rows(machine: Machine, pass: Int, from: Size) -> List<Text> {
  require from <= machine.reached_in(pass)

  // Each row is just what the tie itself shows of the work.
  claim result.size == machine.reached_in(pass) - from
  claim every before: Machine {
    if before.pass == pass and before.next == from and is_worked(before, machine) {
      every tie in from..machine.reached_in(pass) {
        result[tie - from] == work_row(
          tie,
          machine.ties[tie].moved.minus(before.ties[tie].moved),
          has_plunged: machine.ties[tie].plunges != before.ties[tie].plunges,
        )
      }
    }
  }

  List.filled_by(machine.reached_in(pass) - from, index => {
    tie = from + index
    move = machine.move_in(pass, tie)
    work_row(tie, move, has_plunged: machine.ties[tie].takes_plunge(move))
  })
}

fn work_row(tie: Size, move: Offset, has_plunged: Bool) -> Text {
  "tie={tie} move={offset_text(move)} tools={if has_plunged { "plunged" } else { "raised" }}"
}

pub fn measure(state: State, span: Span) -> Text {
  require span.last < state.machine.ties.size

  track = state.machine.track()
  var rows = List<Text>()
  for number in span.first..=span.last {
    tie = state.machine.ties[number]
    bump = geometry.bump(track, number)
    var row = "tie={number} at={offset_text(tie.position())} bump={offset_text(bump)}"
    row.add(" moved={offset_text(tie.moved)} plunges={tie.plunges}")
    if state.targets.get(number) is some(target) { row.add(" target={offset_text(target)}") }
    if tie.allowance is some(allowance) {
      clearances = [allowance.up, allowance.left, allowance.right]
      row.add(" allowance={clearances.map(clearance => distance_text(clearance)).join(",")}")
    }

    if tie.has_obstacle { row.add(" obstacle=yes") }
    rows.push(row)
  }

  ok(rows: rows)
}

pub fn report_text(job: Int, report: Report) -> Text {
  var summary = "job={job} outcome={report.outcome.name}"
  if report.has_limits { summary.add(" passes={report.passes.size}") }
  summary.add(" ties_short={report.ties_short()}")
  summary.add(" mean_bump_before={offset_text(report.mean_bump(row => row.before))}")
  summary.add(" mean_bump_after={offset_text(report.mean_bump(row => row.after))}")
  summary.add(" worst_bump_before={offset_text(report.worst_bump_before)}")
  summary.add(" worst_bump_after={offset_text(report.worst_bump_after)}")
  summary.add(" hand_pack={report.ties_to_hand_pack()}")
  ok(summary, report.rows.map(row => row_text(row)))
}

fn row_text(row: Row) -> Text {
  var text = "tie={row.tie}"
  text.add(" before={offset_text(row.before.position)} after={offset_text(row.after.position)}")
  text.add(" bump_before={offset_text(row.before.bump)} bump_after={offset_text(row.after.bump)}")
  if row.unmade != Offset {} {
    text.add(" unmade={offset_text(row.unmade)}")
    text.add(" why={row.lift_cause?.name else "-"},{row.shift_cause?.name else "-"}")
  }

  if row.needs_hand_packing { text.add(" pack=by_hand") }
  text
}

pub fn passes_text(job: Int, report: Report) -> Text {
  rows = List.filled_by(report.passes.size, index => {
    pass = report.passes[index]
    "pass={index + 1} ties={pass.ties} most={offset_text(pass.most)} hand_pack={pass.ties_to_hand_pack}"
  })

  ok("job={job}", rows)
}

fn distance_text(distance: Tenths) -> Text { "{Millimeters.units(distance)}" }

fn offset_text(offset: Offset) -> Text {
  "{distance_text(offset.up)},{distance_text(offset.right)}"
}
