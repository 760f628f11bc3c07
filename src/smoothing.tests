test "straight track only needs the raise" {
  track = List.filled_by(60, tie => Offset { up: 2 * tie, right: -tie })
  expect aims(track, Span { first: 10, last: 40 }, 15)
    == track[10..=40].map(position => position.plus(Offset { up: 15 }))
}

test "a dip is filled, so the rear wheel doesn't copy it to a later tie" {
  var track = List.filled(60, Offset {})
  track[30] = Offset { up: -90 }
  heights = aims(track, Span { first: 20, last: 43 }, 0).map(aim => aim.up)
  expect heights == List.filled(24, 0)
}

test "smoothing takes out over a third of a made-up line's bumps" {
  track = line.make_up(each(1..=5), 1000)
  smoothed = aims(track, Span { first: 0, last: 999 }, 0)
  expect 3 * total_bumps(smoothed) < 2 * total_bumps(track)
}

fn total_bumps(track: [Offset]) -> Int {
  bumps = List.filled_by(track.size, tie => geometry.bump(track, tie))
  bumps.sum(bump => bump.up.abs() + bump.right.abs())
}
