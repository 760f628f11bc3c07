import ./line { Span }
import ./passes { PassLimits }

// Starts a job on 9 ties of straight track, with a platform at ties 2 and 3, a cable at ties 5 and
// 6, and tie 6 held still.
fn started(wanted: Offset, limits: PassLimits? = none) -> (Job, Machine) {
  var machine = Machine(List.filled(9, Offset { up: -7, right: 3 }), 10)
  machine.add_mark(Span { first: 5, last: 6 }, :obstacle)
  machine.add_mark(Span { first: 6, last: 6 }, :fixed_point(Allowance { up: 0, left: 0, right: 0 }))
  machine.add_mark(Span { first: 2, last: 3 }, :fixed_point(Allowance {
    up: 12,
    left: 0,
    right: 15,
  }))

  job = Job(Span { first: 0, last: 8 }, List.filled(9, wanted), machine, survey: none)
  machine.start(job.span, job.wanted, limits)
  (job, machine)
}

fn names(causes: [Cause?]) -> Text { causes.map(cause => Text(cause?.name else "-")).join(" ") }

test "each correction that isn't made has its size and its cause" {
  (job, machine) = started(Offset { up: 20, right: 12 })
  report = Report.of(job, machine)
  expect report.rows.map(row => row.unmade.up) == [20, 10, 8, 8, 0, 10, 20, 10, 20]
  expect names(report.rows.map(row => row.lift_cause))
    == "ramp ramp fixed_point fixed_point - ramp fixed_point ramp ramp"
  expect names(report.rows.map(row => row.shift_cause))
    == "ramp ramp - - - ramp fixed_point ramp ramp"
  expect report.ties_short() == 8
}

test "a platform is only blamed for a shift toward it, and lowering is never made" {
  (job, machine) = started(Offset { up: -1, right: -10 })
  rows = Report.of(job, machine).rows
  expect rows.all(row => row.lift_cause == :downward and row.unmade.up == -1)
  expect names(rows.map(row => row.shift_cause))
    == "ramp - fixed_point fixed_point - - fixed_point - ramp"
}

test "a tie at a cable is packed by hand if it's lifted or shifted, but not if it's held still" {
  (job, machine) = started(each(Offset { up: 1 }, Offset { right: -1 }))
  expect Report.of(job, machine).rows.filter(row => row.needs_hand_packing).map(row => row.tie)
    == [5]
}

test "the plan's report is what the job then leaves" {
  (job, planned) = started(Offset { up: 20, right: 12 })
  var machine = copy planned
  machine.work(9)
  report = Report.of(job, machine)
  expect Report.of(job, planned) == Report { ..report, outcome: :working }
  expect report.outcome == :finished
  expect report.rows.map(row => row.after.position) == machine.track()
  expect report.mean_bump(row => row.after) == Offset { up: 8, right: 7 }  // 74/9 and 66/9
  expect report.worst_bump_before == Offset {}
  expect report.worst_bump_after == Offset { up: 20, right: 12 }
}

test "a cable behind the machine leaves its tie packed, and its shortfall down to the ramp" {
  (asked, planned) = started(Offset { up: 20 })
  var job = asked, machine = planned
  machine.work(3)
  machine.add_mark(Span { first: 1, last: 1 }, :obstacle)
  job.note_fixed_points(machine, machine.first_tie_to_come())
  row = Report.of(job, machine).rows[1]
  expect row.lift_cause == :ramp and not row.needs_hand_packing
}

test "a cable behind the machine leaves both causes alone where a tie was only moved one way" {
  // The first job uses up the ramp in one direction, so the second only moves tie 1 in the other.
  first = each(Offset { up: 20 }, Offset { right: 20 })
  var machine = Machine(List.filled(3, Offset {}), 10)
  span = Span { first: 0, last: 2 }
  machine.start(span, List.filled(3, first))
  machine.work(3)
  var job = Job(span, List.filled(3, Offset { up: 5, right: 5 }), machine, survey: none)
  machine.start(job.span, job.wanted)
  machine.work(2)
  machine.add_mark(Span { first: 1, last: 1 }, :obstacle)
  job.note_fixed_points(machine, machine.first_tie_to_come())
  row = Report.of(job, machine).rows[1]
  expect names([row.lift_cause, row.shift_cause]) == if first.up > 0 { "ramp -" } else { "- ramp" }
}

test "a report covers the whole job, whichever pass it's in" {
  wanted = Offset { up: 20, right: 12 }
  (job, in_one_pass) = started(wanted)
  var machine = started(wanted, PassLimits { lift: 7, shift: 5 }).1
  while machine.is_working() {
    machine.work(1)
    report = Report.of(job, machine)
    expect report.rows == Report.of(job, in_one_pass).rows and report.passes.size == 3
  }
}

test "a cable behind the machine means packing by hand only if a later pass moves its tie" {
  (job, planned) = started(Offset { up: 20 }, PassLimits { lift: 10, shift: 10 })
  var machine = copy planned
  machine.work(5)
  machine.add_mark(Span { first: 1, last: 2 }, :obstacle)  // These are to be lifted by 10 and 12.
  expect Report.of(job, machine).rows.filter(row => row.needs_hand_packing).map(row => row.tie)
    == [2, 5]
}
