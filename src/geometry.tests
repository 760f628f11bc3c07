test "straight track has no bumps, whatever its grade" (rise: i8, drift: i8) {
  track = List.filled_by(60, tie => Offset { up: 7 + tie * rise, right: tie * drift })
  for tie in 8..44 { expect bump(track, tie) == Offset {} }
}

test "one high tie is felt under the tools and under each wheel" {
  var track = List.filled(60, Offset {})
  track[30] = Offset { up: 30, right: -60 }
  for tie in 0..60 {
    expected = match tie {
      14 => Offset { up: -10, right: 20 }
      30 => Offset { up: 30, right: -60 }
      38 => Offset { up: -20, right: 40 }
      else => Offset {}
    }

    expect bump(track, tie) == expected
  }
}

test "a wheel that's off the end of the line is level with the last tie" {
  track = [Offset { up: 0 }, Offset { up: 5 }, Offset { up: 30 }]
  expect List.filled_by(3, tie => bump(track, tie).up) == [-10, -5, 20]
}
