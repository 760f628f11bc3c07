test "a job is worked one tie at a time, and tapered at both ends" {
  var machine = on_straight_track(9)
  machine.start_evenly(1, 7, Offset { up: 25, right: -15 })
  expect machine.levels() == [0, 0, 0, 0, 0, 0, 0, 0, 0]

  for _ in 0..3 { machine.advance() }
  expect machine.levels() == [0, 0, 10, 20, 0, 0, 0, 0, 0]

  machine.finish()
  expect machine.levels() == [0, 0, 10, 20, 25, 20, 10, 0, 0]
  expect machine.alignment() == [0, 0, -10, -15, -15, -15, -10, 0, 0]
  expect machine.ties.map(tie => tie.plunges) == [0, 0, 1, 1, 1, 1, 1, 0, 0]
}

test "a job with limits is worked in passes, and waits at its first tie between them" {
  var machine = in_passes()
  machine.work(99)
  expect machine.levels() == [0, 10, 15, 15, 15, 15, 15, 15, 15, 10, 0]
  expect machine.alignment() == [0, -10, -10, -10, -10, -10, -10, -10, -10, -10, 0]
  expect (machine.pass, machine.passes(), machine.next) == (2, 3, 0) and machine.is_working()

  machine.finish()
  expect machine.levels() == [0, 10, 20, 30, 40, 40, 40, 30, 20, 10, 0]
  expect machine.ties.map(tie => tie.plunges) == [0, 1, 2, 2, 3, 3, 3, 2, 2, 1, 0]
}
