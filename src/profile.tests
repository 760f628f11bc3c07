fn fit_afresh(largest: [Tenths]) -> List<Tenths> {
  Profile.fit(10, List.filled(largest.size, 0), largest).moves
}

expect fit_afresh([]) == []
expect fit_afresh([77]) == [77]

test "a move is tapered at both ends, and around a tie that can't move" {
  expect fit_afresh([0, 25, 25, 25, 25, 25, 25, 0]) == [0, 10, 20, 25, 25, 20, 10, 0]
  expect fit_afresh([30, 30, 30, 0, 30, 30, 30]) == [30, 20, 10, 0, 10, 20, 30]
  expect fit_afresh([0, -25, -25, -25, -25, -25, 0]) == [0, -10, -20, -25, -20, -10, 0]
}

test "a shift changes sides without going the wrong way" {
  expect fit_afresh([30, 30, 30, -30, -30, -30]) == [30, 20, 10, 0, -10, -20]
}

test "a second job doesn't steepen the first one's ramps" {
  profile = Profile.fit(10, [0, 10, 20, 20, 20, 20, 20, 10, 0], [0, 99, 99, 99, 99, 99, 99, 99, 0])
  expect profile.moves == [0, 0, 0, 10, 20, 10, 0, 0, 0]
}

test "a job that undoes an earlier ramp still keeps to the limit itself" {
  expect Profile.fit(10, [20, 10, 0], [0, 99, 99]).moves == [0, 10, 20]
}

// Starts from the full lifts, and shaves any that's too far above a neighbor until none is.
fn shave(ramp: Int, earlier: [Int], largest: [Int]) -> List<Int> {
  var lifts = copy largest
  loop {
    before = copy lifts
    for tie in 0..lifts.size {
      for other in max(tie - 1, 0)..min(tie + 2, lifts.size) {
        step = lifts[tie] - lifts[other]
        if step > ramp or step + earlier[tie] - earlier[other] > ramp { lifts[tie] -= 1 }
      }
    }

    if lifts == before { return lifts }
  }
}

type Slope = Int where -5 <= it <= 5
type Lift = Int where 0 <= it <= 30

test "moves to one side are as large as they can be" (ties: List<(Slope, Lift)>) {
  var earlier = List<Int>()
  for (slope, _) in ties { earlier.push((earlier.last() else 0) + slope) }

  largest = ties.map(((_, lift)) => Int(lift))
  expected = shave(5, earlier, largest)
  expect Profile.fit(5, earlier, largest).moves == expected

  mirrored = Profile.fit(5, earlier.map(move => -move), largest.map(move => -move))
  expect mirrored.moves == expected.map(move => -move)
}

test "a run-out falls as fast as it may, and the moves don't pick up again" {
  var profile = Profile.fit(10, List.filled(9, 0), [0, -25, -25, -25, -25, -25, -25, 25, 0])
  profile.run_out([0, -10, -20, 0, 0, 0, 0, 0, 0])
  expect profile.moves == [0, -10, -20, -10, 0, 0, 0, 0, 0]
}

test "a run-out waits where an earlier job's ramp already falls at the limit" {
  var profile = Profile.fit(10, [20, 20, 20, 10, 0, 0, 0, 0], [0, 10, 10, 10, 10, 10, 10, 0])
  profile.run_out([0, 10, 10, 0, 0, 0, 0, 0])
  expect profile.moves == [0, 10, 10, 10, 10, 0, 0, 0]
}

test "a run-out goes no lower than what's been made ahead" {
  var profile = Profile.fit(10, List.filled(11, 0), [0, 50, 50, 50, 50, 50, 50, 50, 50, 50, 0])
  profile.run_out([0, 10, 20, 30, 40, 15, 15, 15, 15, 10, 0])
  expect profile.moves == [0, 10, 20, 30, 40, 30, 20, 15, 15, 10, 0]
}
