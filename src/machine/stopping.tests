test "a job that's cut short ramps down, and ends with the longer of its two ramps" {
  var machine = on_straight_track(12)
  machine.start_evenly(0, 11, Offset { up: 15, right: -35 })
  for _ in 0..5 { machine.advance() }

  machine.cut_short()
  machine.finish()
  expect machine.levels() == [0, 10, 15, 15, 15, 5, 0, 0, 0, 0, 0, 0]
  expect machine.alignment() == [0, -10, -20, -30, -35, -25, -15, -5, 0, 0, 0, 0]
  expect machine.end == 8
}

test "a job that's cut short before it has moved anything is over at once" {
  var machine = on_straight_track(9)
  machine.start_evenly(each(0, 2), 8, Offset { up: 15 })
  machine.cut_short()
  expect not machine.is_working()
}

test "a job that's cut short at a tie goes on as planned, and dies away to end there" {
  var machine = on_straight_track(12)
  machine.start_evenly(0, 11, Offset { up: 15, right: -35 })
  machine.work(3)
  machine.cut_short(9)
  machine.finish()
  expect machine.levels() == [0, 10, 15, 15, 15, 15, 15, 15, 10, 0, 0, 0]
  expect machine.alignment() == [0, -10, -20, -30, -35, -35, -30, -20, -10, 0, 0, 0]
  expect machine.end == 9
}

test "a job can only be cut short at a tie that's ahead, and that both ramps can end by" {
  var machine = on_straight_track(14)
  machine.start_evenly(0, 11, each(Offset { up: 15, right: -35 }, Offset { up: 35, right: 15 }))
  machine.work(5)
  for tie in [0, 4, 12, 14] { expect machine.cut_short(tie) fails Refusal.not_ahead }
  for tie in 5..8 { expect machine.cut_short(tie) fails :stop_too_close(8) }

  // The longer ramp falls at once, and the shorter one still has room to go on as planned.
  machine.cut_short(8)
  machine.finish()
  expect [machine.levels()[4..=8], machine.alignment()[4..=8]] is [
    [15, 15, 15, 10, 0],
    [-35, -30, -20, -10, 0],
  ] | [[35, 30, 20, 10, 0], [15, 15, 15, 10, 0]]
}

test "a stop at a tie dies away sooner where an earlier job's ramp already falls at the limit" {
  var machine = on_straight_track(12)
  machine.start_evenly(0, 8, Offset { up: 20 })
  machine.finish()
  machine.start_evenly(0, 11, Offset { up: 10 })
  machine.cut_short(8)
  machine.finish()
  expect machine.levels() == [0, 10, 20, 30, 30, 30, 20, 10, 0, 0, 0, 0]
  expect machine.end == 6
}

test "a stop ramps down to what the earlier passes left, and drops the later ones" {
  var machine = in_passes()
  for ties in [11, 4] { machine.work(ties) }

  machine.cut_short()
  machine.work(99)
  expect machine.levels() == [0, 10, 20, 30, 20, 15, 15, 15, 15, 10, 0]
  expect (machine.passes(), machine.end) == (2, 5) and not machine.is_working()
}

test "a stop at a tie gives no more than the present pass, and ends on what the earlier ones left" {
  var machine = in_passes()
  for ties in [11, 2] { machine.work(ties) }

  machine.cut_short(7)
  machine.work(99)
  expect machine.levels() == [0, 10, 20, 30, 30, 30, 25, 15, 15, 10, 0]
  expect (machine.passes(), machine.end) == (2, 7) and not machine.is_working()
}
