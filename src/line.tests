test "a seed always gives the same line, and another seed gives another" {
  expect make_up(1, 200) == make_up(1, 200)
  expect make_up(1, 200) != make_up(2, 200)
}

test "a line is crooked, but has no steps" (seed: Int) {
  track = make_up(seed, 300)
  expect any tie in 0..300 { geometry.bump(track, tie).up.abs() >= 10 }
  for tie in 1..300 {
    step = track[tie].minus(track[tie - 1])
    expect step.up.abs() <= 20 and step.right.abs() <= 20
  }
}
