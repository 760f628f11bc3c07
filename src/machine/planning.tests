test "track that's wanted lower is only shifted" {
  var machine = on_straight_track(3)
  machine.start_evenly(0, 2, Offset { up: -5, right: 5 })
  machine.finish()
  expect machine.track() == [Offset {}, Offset { right: 5 }, Offset {}]
}

test "repeating a job doesn't steepen its ramps" {
  var machine = on_straight_track(7)
  for _ in 0..3 {
    machine.start_evenly(0, 6, Offset { up: 20 })
    machine.finish()
  }

  expect machine.levels() == [0, 10, 20, 30, 20, 10, 0]
}

test "a job is refused if it's off the line, or another is under way" {
  var machine = on_straight_track(5)
  expect machine.start_evenly(0, 5, Offset {}) fails :off_line
  machine.start_evenly(0, 4, Offset {})
  expect machine.start_evenly(0, 4, Offset {}) fails :busy
}

test "a second job can fill in what a short one left" {
  var machine = on_straight_track(10)
  machine.start_evenly(0, 9, Offset { up: 30 })
  for _ in 0..4 { machine.advance() }

  machine.cut_short()
  machine.finish()
  machine.start(Span { first: 0, last: 9 }, machine.levels()
    .map(level => Offset { up: 30 - level }))
  machine.finish()
  expect machine.levels() == [0, 10, 20, 30, 30, 30, 30, 20, 10, 0]
}
