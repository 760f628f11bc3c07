// Helpers for the tests of the machine's parts, which are in src/machine/.

// A machine on a line of straight track, whose ramp limit is 1 mm a tie.
fn on_straight_track(ties: Size) -> Machine { Machine(List.filled(ties, Offset {}), 10) }

fn Machine.start_evenly(edit self, first: Size, last: Size, wanted: Offset) {
  span = Span { first, last }
  @start(span, List.filled(span.size(), wanted))
}

fn Machine.finish(edit self) {
  while @is_working() { @advance() }
}

fn Machine.levels(self) -> List<Int> { @track().map(position => position.up) }

fn Machine.alignment(self) -> List<Int> { @track().map(position => position.right) }

// A job on 11 ties that lifts by 15 in each pass, so the middle's 40 takes three.
fn in_passes() -> Machine {
  var machine = on_straight_track(11)
  span = Span { first: 0, last: 10 }
  machine.start(span, List.filled(11, Offset { up: 40, right: -20 }), PassLimits {
    lift: 15,
    shift: 10,
  })

  machine
}
