// A machine on a line of straight track, whose ramp limit is 1 mm a tie.
fn on_straight_track(ties: Size) -> Machine { Machine(List.filled(ties, Offset {}), 10) }

fn Machine.start_evenly(edit self, first: Size, last: Size, wanted: Offset) {
  span = Span { first, last }
  @start(span, List.filled(span.size(), wanted))
}

fn Machine.finish(edit self) {
  while @is_working() { @advance() }
}

fn Machine.levels(self) -> List<Int> { @track().map(position => position.up) }

fn Machine.alignment(self) -> List<Int> { @track().map(position => position.right) }

test "a job is worked one tie at a time, and tapered at both ends" {
  var machine = on_straight_track(9)
  machine.start_evenly(1, 7, Offset { up: 25, right: -15 })
  expect machine.levels() == [0, 0, 0, 0, 0, 0, 0, 0, 0]

  for _ in 0..3 { machine.advance() }
  expect machine.levels() == [0, 0, 10, 20, 0, 0, 0, 0, 0]

  machine.finish()
  expect machine.levels() == [0, 0, 10, 20, 25, 20, 10, 0, 0]
  expect machine.alignment() == [0, 0, -10, -15, -15, -15, -10, 0, 0]
  expect machine.ties.map(tie => tie.plunges) == [0, 0, 1, 1, 1, 1, 1, 0, 0]
}

test "track that's wanted lower is only shifted" {
  var machine = on_straight_track(3)
  machine.start_evenly(0, 2, Offset { up: -5, right: 5 })
  machine.finish()
  expect machine.track() == [Offset {}, Offset { right: 5 }, Offset {}]
}

test "repeating a job doesn't steepen its ramps" {
  var machine = on_straight_track(7)
  for _ in 0..3 {
    machine.start_evenly(0, 6, Offset { up: 20 })
    machine.finish()
  }

  expect machine.levels() == [0, 10, 20, 30, 20, 10, 0]
}

test "a job is refused if it's off the line, or another is under way" {
  var machine = on_straight_track(5)
  expect machine.start_evenly(0, 5, Offset {}) fails :off_line
  machine.start_evenly(0, 4, Offset {})
  expect machine.start_evenly(0, 4, Offset {}) fails :busy
}

test "a job that's cut short ramps down, and ends with the longer of its two ramps" {
  var machine = on_straight_track(12)
  machine.start_evenly(0, 11, Offset { up: 15, right: -35 })
  for _ in 0..5 { machine.advance() }

  machine.cut_short()
  machine.finish()
  expect machine.levels() == [0, 10, 15, 15, 15, 5, 0, 0, 0, 0, 0, 0]
  expect machine.alignment() == [0, -10, -20, -30, -35, -25, -15, -5, 0, 0, 0, 0]
  expect machine.end == 8
}

test "a job that's cut short before it has moved anything is over at once" {
  var machine = on_straight_track(9)
  machine.start_evenly(each(0, 2), 8, Offset { up: 15 })
  machine.cut_short()
  expect not machine.is_working()
}

test "a job that's cut short at a tie goes on as planned, and dies away to end there" {
  var machine = on_straight_track(12)
  machine.start_evenly(0, 11, Offset { up: 15, right: -35 })
  machine.work(3)
  machine.cut_short(9)
  machine.finish()
  expect machine.levels() == [0, 10, 15, 15, 15, 15, 15, 15, 10, 0, 0, 0]
  expect machine.alignment() == [0, -10, -20, -30, -35, -35, -30, -20, -10, 0, 0, 0]
  expect machine.end == 9
}

test "a job can only be cut short at a tie that's ahead, and that both ramps can end by" {
  var machine = on_straight_track(14)
  machine.start_evenly(0, 11, each(Offset { up: 15, right: -35 }, Offset { up: 35, right: 15 }))
  machine.work(5)
  for tie in [0, 4, 12, 14] { expect machine.cut_short(tie) fails Refusal.not_ahead }
  for tie in 5..8 { expect machine.cut_short(tie) fails StopRefusal { from: 8 } }

  // The longer ramp falls at once, and the shorter one still has room to go on as planned.
  machine.cut_short(8)
  machine.finish()
  expect [machine.levels()[4..=8], machine.alignment()[4..=8]] is [
    [15, 15, 15, 10, 0],
    [-35, -30, -20, -10, 0],
  ] | [[35, 30, 20, 10, 0], [15, 15, 15, 10, 0]]
}

test "a stop at a tie dies away sooner where an earlier job's ramp already falls at the limit" {
  var machine = on_straight_track(12)
  machine.start_evenly(0, 8, Offset { up: 20 })
  machine.finish()
  machine.start_evenly(0, 11, Offset { up: 10 })
  machine.cut_short(8)
  machine.finish()
  expect machine.levels() == [0, 10, 20, 30, 30, 30, 20, 10, 0, 0, 0, 0]
  expect machine.end == 6
}

test "a second job can fill in what a short one left" {
  var machine = on_straight_track(10)
  machine.start_evenly(0, 9, Offset { up: 30 })
  for _ in 0..4 { machine.advance() }

  machine.cut_short()
  machine.finish()
  machine.start(Span { first: 0, last: 9 }, machine.levels()
    .map(level => Offset { up: 30 - level }))
  machine.finish()
  expect machine.levels() == [0, 10, 20, 30, 30, 30, 30, 20, 10, 0]
}

fn only(tie: Size) -> Span { Span { first: tie, last: tie } }

fn allowing(up: Size, left: Size, right: Size) -> Mark {
  :fixed_point(tie.Allowance { up, left, right })
}

const held_still: Mark = allowing(up: 0, left: 0, right: 0)

test "a job tapers down to a bridge's allowance, and to nothing at a tie that's held still" {
  var machine = on_straight_track(14)
  machine.add_mark(Span { first: 4, last: 5 }, allowing(up: 15, left: 5, right: 99))
  machine.add_mark(only(10), held_still)
  machine.start_evenly(0, 13, Offset { up: 40, right: -20 })
  machine.finish()
  expect machine.levels() == [0, 10, 20, 25, 15, 15, 25, 30, 20, 10, 0, 10, 10, 0]
  expect machine.alignment() == [0, -10, -20, -15, -5, -5, -15, -20, -20, -10, 0, -10, -10, 0]
  expect machine.ties[10].plunges == 0
}

test "a tie can be held still during a job if there's room to ramp down" {
  var machine = on_straight_track(12)
  machine.start_evenly(0, 11, Offset { up: 30 })
  for _ in 0..4 { machine.advance() }

  expect machine.add_mark(only(each(4, 5)), held_still) fails FixRefusal {
    reason: :too_close,
    from: none,
  }

  machine.add_mark(only(6), held_still)
  machine.add_mark(only(3), :obstacle)  // This one is behind the machine.
  machine.finish()
  expect machine.levels() == [0, 10, 20, 30, 20, 10, 0, 10, 20, 20, 10, 0]
}

test "a cable at the very next tie is taken, and the job goes on over it with the tools raised" {
  var machine = on_straight_track(9)
  machine.start_evenly(0, 8, Offset { up: 30 })
  machine.work(4)
  machine.add_mark(Span { first: 3, last: 5 }, :obstacle)
  machine.finish()
  expect machine.levels() == [0, 10, 20, 30, 30, 30, 20, 10, 0]
  expect machine.ties.map(tie => tie.plunges) == [0, 1, 1, 1, 0, 0, 1, 1, 0]
}

test "a shift can be too close to a new platform, as a lift can" {
  var machine = on_straight_track(12)
  machine.start_evenly(0, 11, Offset { right: 30 })
  for _ in 0..4 { machine.advance() }

  expect machine.add_mark(only(4), allowing(up: 0, left: 0, right: 19)) fails FixRefusal {
    reason: :too_close,
    from: none,
  }

  machine.add_mark(only(4), allowing(up: 0, left: 0, right: 20))
  machine.finish()
  expect machine.alignment() == [0, 10, 20, 30, 20, 30, 30, 30, 30, 20, 10, 0]
}

test "a fixed point is refused whole if one of its ties is already beyond it" {
  var machine = on_straight_track(5)
  machine.start_evenly(0, 4, Offset { up: 30 })
  machine.finish()
  span = Span { first: 0, last: 4 }
  expect machine.add_mark(span, allowing(up: 19, left: 0, right: 0)) fails FixRefusal {
    reason: :already_beyond,
    from: some(3),
  }

  expect machine.ties.all(tie => tie.allowance is none)
  expect machine.add_mark(only(5), :obstacle) fails :off_line
}

// A job on 11 ties that lifts by 15 in each pass, so the middle's 40 takes three.
fn in_passes() -> Machine {
  var machine = on_straight_track(11)
  span = Span { first: 0, last: 10 }
  machine.start(span, List.filled(11, Offset { up: 40, right: -20 }), PassLimits {
    lift: 15,
    shift: 10,
  })

  machine
}

test "a job with limits is worked in passes, and waits at its first tie between them" {
  var machine = in_passes()
  machine.work(99)
  expect machine.levels() == [0, 10, 15, 15, 15, 15, 15, 15, 15, 10, 0]
  expect machine.alignment() == [0, -10, -10, -10, -10, -10, -10, -10, -10, -10, 0]
  expect (machine.pass, machine.passes(), machine.next) == (2, 3, 0) and machine.is_working()

  machine.finish()
  expect machine.levels() == [0, 10, 20, 30, 40, 40, 40, 30, 20, 10, 0]
  expect machine.ties.map(tie => tie.plunges) == [0, 1, 2, 2, 3, 3, 3, 2, 2, 1, 0]
}

test "a stop ramps down to what the earlier passes left, and drops the later ones" {
  var machine = in_passes()
  for ties in [11, 4] { machine.work(ties) }

  machine.cut_short()
  machine.work(99)
  expect machine.levels() == [0, 10, 20, 30, 20, 15, 15, 15, 15, 10, 0]
  expect (machine.passes(), machine.end) == (2, 5) and not machine.is_working()
}

test "a stop at a tie gives no more than the present pass, and ends on what the earlier ones left" {
  var machine = in_passes()
  for ties in [11, 2] { machine.work(ties) }

  machine.cut_short(7)
  machine.work(99)
  expect machine.levels() == [0, 10, 20, 30, 30, 30, 25, 15, 15, 10, 0]
  expect (machine.passes(), machine.end) == (2, 7) and not machine.is_working()
}

test "a fixed point behind the machine tapers the passes that are left" {
  var machine = in_passes()
  machine.work(8)
  expect machine.add_mark(only(5), allowing(up: 14, left: 99, right: 0)) fails FixRefusal {
    reason: :already_beyond,
    from: none,
  }

  machine.add_mark(only(5), allowing(up: 15, left: 99, right: 0))
  expect machine.passes() == 2

  machine.finish()
  expect machine.levels() == [0, 10, 20, 30, 25, 15, 25, 30, 20, 10, 0]
}

test "a fixed point that leaves a pass nothing to do doesn't end the job" {
  var machine = in_passes()
  machine.work(11)
  machine.add_mark(Span { first: 0, last: 10 }, allowing(up: 15, left: 10, right: 0))
  expect (machine.pass, machine.passes()) == (2, 2) and machine.is_working()

  before = copy machine.ties
  machine.work(11)
  expect machine.ties == before and not machine.is_working()
}
