// A machine on a line of straight track, whose ramp limit is 1 mm a tie.
fn on_straight_track(ties: Size) -> Machine { Machine(List.filled(ties, Offset {}), 10) }

fn Machine.start_evenly(edit self, first: Size, last: Size, wanted: Offset) {
  span = Span { first, last }
  @start(span, List.filled(span.size(), wanted))
}

fn Machine.finish(edit self) {
  while @is_working() { @advance() }
}

fn Machine.levels(self) -> List<Int> { @track().map(position => position.up) }

fn Machine.alignment(self) -> List<Int> { @track().map(position => position.right) }

test "a job is worked one tie at a time, and tapered at both ends" {
  var machine = on_straight_track(9)
  machine.start_evenly(1, 7, Offset { up: 25, right: -15 })
  expect machine.levels() == [0, 0, 0, 0, 0, 0, 0, 0, 0]

  for _ in 0..3 { machine.advance() }
  expect machine.levels() == [0, 0, 10, 20, 0, 0, 0, 0, 0]

  machine.finish()
  expect machine.levels() == [0, 0, 10, 20, 25, 20, 10, 0, 0]
  expect machine.alignment() == [0, 0, -10, -15, -15, -15, -10, 0, 0]
  expect machine.ties.map(tie => tie.plunges) == [0, 0, 1, 1, 1, 1, 1, 0, 0]
}

test "track that's wanted lower is only shifted" {
  var machine = on_straight_track(3)
  machine.start_evenly(0, 2, Offset { up: -5, right: 5 })
  machine.finish()
  expect machine.track() == [Offset {}, Offset { right: 5 }, Offset {}]
}

test "repeating a job doesn't steepen its ramps" {
  var machine = on_straight_track(7)
  for _ in 0..3 {
    machine.start_evenly(0, 6, Offset { up: 20 })
    machine.finish()
  }

  expect machine.levels() == [0, 10, 20, 30, 20, 10, 0]
}

test "a job is refused if it's off the line, or another is under way" {
  var machine = on_straight_track(5)
  expect machine.start_evenly(0, 5, Offset {}) fails :off_line
  machine.start_evenly(0, 4, Offset {})
  expect machine.start_evenly(0, 4, Offset {}) fails :busy
}
