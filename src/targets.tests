fn surveyed() -> Targets {
  var targets = Targets(12)
  for (tie, up) in [(9, 0), (2, 0), (6, 99), (6, 20)] {
    targets.set(tie, Offset { up, right: -up }, closed: none)
  }

  targets
}

test "ties between targets aim for a straight line, whichever part of it a span covers" {
  heights = [0, 5, 10, 15, 20, 13, 7, 0]
  first = each(2..10)
  last = each(2..10)
  if first > last { return }
  expect surveyed().aims(Span { first, last })
    == heights[first - 2..=last - 2].map(up => Offset { up, right: -up })
}

test "a survey runs out to the nearest target at or beyond each end of its span" {
  (span, survey) = each(((2, 6), (2, 6)), ((3, 5), (2, 6)), ((6, 6), (6, 6)), ((5, 7), (2, 9)))
  expect surveyed().survey_for(Span { first: span.0, last: span.1 })
    == Span { first: survey.0, last: survey.1 }
}

test "a span has to lie between targets" {
  (first, last) = each((1, 9), (2, 10), (0, 0), (11, 11))
  expect surveyed().aims(Span { first, last }) fails :no_targets
}

test "a target that's forgotten no longer bends the line" {
  var targets = surveyed()
  targets.forget(Span { first: 3, last: 6 }, closed: none)
  expect targets.aims(Span { first: 2, last: 9 }).all(aim => aim == Offset {})
}

test "ties that are off the line are refused" {
  var targets = surveyed()
  expect targets.set(12, Offset {}, closed: none) fails :off_line
  expect targets.forget(Span { first: 0, last: 12 }, closed: none) fails :off_line
  expect targets.aims(Span { first: 2, last: 12 }) fails :off_line
}
