fn moves(whole: Offset, limits: PassLimits?) -> List<Offset> {
  List.filled_by(needed(whole, limits), index => move_in(index + 1, whole, limits))
}

test "each pass makes as much as it may, for lift and shift separately" {
  expect moves(Offset { up: 1112, right: -67 }, PassLimits { lift: 500, shift: 50 })
    == [Offset { up: 500, right: -50 }, Offset { up: 500, right: -17 }, Offset { up: 112 }]
}

test "a move that's just at the limits takes one pass, and so does any move without limits" {
  whole = Offset { up: 500, right: -50 }
  expect moves(whole, PassLimits { lift: 500, shift: 50 }) == [whole]
  expect moves(whole, none) == [whole]
}

type Move = Int where -10_000 <= it <= 10_000
type Limit = Int where 10 <= it <= 10_000

test "the passes that a move needs all do something, and add up to it" (
  up: Move,
  right: Move,
  lift: Limit,
  shift: Limit,
) {
  whole = Offset { up, right }
  limits = PassLimits { lift, shift }
  parts = moves(whole, limits)
  expect not parts.has(Offset {})
  expect parts.sum(part => part.up) == up and parts.sum(part => part.right) == right
  expect move_in(parts.size + 1, whole, limits) == Offset {}
}
