fn only(tie: Size) -> Span { Span { first: tie, last: tie } }

fn allowing(up: Size, left: Size, right: Size) -> Mark {
  :fixed_point(tie.Allowance { up, left, right })
}

const held_still: Mark = allowing(up: 0, left: 0, right: 0)

test "a job tapers down to a bridge's allowance, and to nothing at a tie that's held still" {
  var machine = on_straight_track(14)
  machine.add_mark(Span { first: 4, last: 5 }, allowing(up: 15, left: 5, right: 99))
  machine.add_mark(only(10), held_still)
  machine.start_evenly(0, 13, Offset { up: 40, right: -20 })
  machine.finish()
  expect machine.levels() == [0, 10, 20, 25, 15, 15, 25, 30, 20, 10, 0, 10, 10, 0]
  expect machine.alignment() == [0, -10, -20, -15, -5, -5, -15, -20, -20, -10, 0, -10, -10, 0]
  expect machine.ties[10].plunges == 0
}

test "a tie can be held still during a job if there's room to ramp down" {
  var machine = on_straight_track(12)
  machine.start_evenly(0, 11, Offset { up: 30 })
  for _ in 0..4 { machine.advance() }

  expect machine.add_mark(only(each(4, 5)), held_still) fails :fix_too_close(none)

  machine.add_mark(only(6), held_still)
  machine.add_mark(only(3), :obstacle)  // This one is behind the machine.
  machine.finish()
  expect machine.levels() == [0, 10, 20, 30, 20, 10, 0, 10, 20, 20, 10, 0]
}

test "a cable at the very next tie is taken, and the job goes on over it with the tools raised" {
  var machine = on_straight_track(9)
  machine.start_evenly(0, 8, Offset { up: 30 })
  machine.work(4)
  machine.add_mark(Span { first: 3, last: 5 }, :obstacle)
  machine.finish()
  expect machine.levels() == [0, 10, 20, 30, 30, 30, 20, 10, 0]
  expect machine.ties.map(tie => tie.plunges) == [0, 1, 1, 1, 0, 0, 1, 1, 0]
}

test "a shift can be too close to a new platform, as a lift can" {
  var machine = on_straight_track(12)
  machine.start_evenly(0, 11, Offset { right: 30 })
  for _ in 0..4 { machine.advance() }

  expect machine.add_mark(only(4), allowing(up: 0, left: 0, right: 19)) fails :fix_too_close(none)

  machine.add_mark(only(4), allowing(up: 0, left: 0, right: 20))
  machine.finish()
  expect machine.alignment() == [0, 10, 20, 30, 20, 30, 30, 30, 30, 20, 10, 0]
}

test "a fixed point is refused whole if one of its ties is already beyond it" {
  var machine = on_straight_track(5)
  machine.start_evenly(0, 4, Offset { up: 30 })
  machine.finish()
  span = Span { first: 0, last: 4 }
  expect machine.add_mark(span, allowing(up: 19, left: 0, right: 0)) fails :already_beyond(some(3))

  expect machine.ties.all(tie => tie.allowance is none)
  expect machine.add_mark(only(5), :obstacle) fails :off_line
}

test "a fixed point behind the machine tapers the passes that are left" {
  var machine = in_passes()
  machine.work(8)
  expect machine.add_mark(only(5), allowing(up: 14, left: 99, right: 0)) fails :already_beyond(none)

  machine.add_mark(only(5), allowing(up: 15, left: 99, right: 0))
  expect machine.passes() == 2

  machine.finish()
  expect machine.levels() == [0, 10, 20, 30, 25, 15, 25, 30, 20, 10, 0]
}

test "a fixed point that leaves a pass nothing to do doesn't end the job" {
  var machine = in_passes()
  machine.work(11)
  machine.add_mark(Span { first: 0, last: 10 }, allowing(up: 15, left: 10, right: 0))
  expect (machine.pass, machine.passes()) == (2, 2) and machine.is_working()

  before = copy machine.ties
  machine.work(11)
  expect machine.ties == before and not machine.is_working()
}
