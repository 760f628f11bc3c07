fn marked(marks: [Mark]) -> Tie {
  var tie = Tie(Offset { up: -100, right: 20 })
  for mark in marks { tie.add_mark(mark) }

  tie
}

const platform: Mark = :fixed_point(Allowance { up: 50, left: 0, right: 30 })

test "a free tie takes any move but a downward one" {
  expect marked([]).limit(Offset { up: 900, right: -900 }) == Offset { up: 900, right: -900 }
  expect marked([]).limit(Offset { up: -1, right: 4 }) == Offset { up: 0, right: 4 }
}

test "a tie with an obstacle moves like any other, but takes no plunge" (wanted: Offset) {
  var tie = marked([:obstacle])
  tie.tamp(tie.limit(wanted))
  expect tie.moved == marked([]).limit(wanted) and tie.plunges == 0
}

test "an allowance is shared by all the moves, and sending it again doesn't renew it" {
  var tie = marked([platform])
  tie.tamp(tie.limit(Offset { up: 30, right: 40 }))
  expect tie.position() == Offset { up: -70, right: 50 } and tie.plunges == 1

  tie.add_mark(platform)
  expect tie.limit(Offset { up: 99, right: 99 }) == Offset { up: 20, right: 0 }
  expect tie.limit(Offset { right: -99 }) == Offset { right: -30 }
}

test "overlapping fixed points leave the tighter allowance in each direction" {
  bridge: Mark = :fixed_point(Allowance { up: 10, left: 80, right: 80 })
  tie = marked(each([platform, bridge], [bridge, platform]))
  expect tie.allowance == Allowance { up: 10, left: 0, right: 30 }
}

test "a tie that's already beyond an allowance doesn't accept it" {
  var tie = marked([])
  tie.tamp(Offset { up: 50 })
  expect tie.accepts(platform)
  tie.tamp(Offset { right: -1 })
  expect not tie.accepts(platform) and tie.accepts(:obstacle)
}
