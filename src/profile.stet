// Tapers a job's moves in one direction, either its lifts or its shifts.
import ./geometry { Tenths }
import ./tie { is_part_of }

// The most that neighboring ties' moves may differ by.
pub type Ramp = Tenths where it > 0

// Both lists have an item for every tie on the line.
pub type Profile {
  pub readonly ramp: Ramp,
  pub readonly earlier: List<Tenths>,  // the total of the earlier jobs' moves
  pub readonly moves: List<Tenths>,    // this job's moves
}
  claim @moves.size == @earlier.size
  claim is_gentle(@earlier, @ramp) and is_tapered(@moves, @earlier, @ramp)

pub spec fn is_within(a: Int, b: Int, ramp: Int) -> Bool { -ramp <= a - b <= ramp }

pub spec fn is_gentle(moves: [Int], ramp: Int) -> Bool {
  every tie in 1..moves.size { is_within(moves[tie], moves[tie - 1], ramp) }
}

// The moves keep to the ramp, both by themselves and on top of the earlier ones.
pub spec fn is_tapered(moves: [Int], earlier: [Int], ramp: Int) -> Bool {
  moves.size == earlier.size
    and every tie in 1..moves.size { is_tapered_at(moves, earlier, ramp, tie) }
}

pub spec fn is_tapered_at(moves: [Int], earlier: [Int], ramp: Int, tie: Int) -> Bool {
  1 <= tie < moves.size
    and tie < earlier.size
    and is_within(moves[tie], moves[tie - 1], ramp)
    and is_within(earlier[tie] + moves[tie], earlier[tie - 1] + moves[tie - 1], ramp)
}

pub spec fn fits_in(moves: [Int], largest: [Int]) -> Bool {
  moves.size == largest.size and every tie in 0..moves.size { is_part_of(moves[tie], largest[tie]) }
}

// The ties' largest moves never change sides faster than the ramp allows, so no tie has to give way
// to another. That's true of all lifts, and of any moves that are part of a taper.
pub spec fn has_no_sudden_turn(largest: [Int], earlier: [Int], ramp: Int) -> Bool {
  every tie in 1..largest.size {
    is_turn = largest[tie - 1] < 0 < largest[tie] or largest[tie] < 0 < largest[tie - 1]
    not is_turn or is_tapered_at(largest, earlier, ramp, tie)
  }
}

// Unless the largest moves turn suddenly, no other taper within them gives any tie more.
pub spec fn is_fullest(moves: [Int], largest: [Int], earlier: [Int], ramp: Int) -> Bool {
  if not has_no_sudden_turn(largest, earlier, ramp) { return true }
  every other: [Int] {
    if fits_in(other, largest) and is_tapered(other, earlier, ramp) { fits_in(other, moves) }
  }
}

// How far a tie's move may be above or below the one before it. An earlier job's ramp uses up some
// of the limit, but neither of these is ever negative.
data Slack { rise: Tenths, fall: Tenths }

fn slack_at(earlier: [Tenths], ramp: Ramp, tie: Int) -> Slack {
  slope = earlier[tie] - earlier[tie - 1]
  Slack { rise: ramp - max(slope, 0), fall: ramp + min(slope, 0) }
}

// Cuts each tie's move down from its largest, just enough to keep to the ramp. Where shifts change
// sides too suddenly, the tie that the machine reaches first has its way.
pub fn Profile.fit(ramp: Ramp, take earlier: List<Tenths>, largest: [Tenths]) -> Profile {
  proved require earlier.size == largest.size and is_gentle(earlier, ramp)
  claim result.ramp == ramp and result.earlier == old earlier
  claim fits_in(result.moves, largest) and is_fullest(result.moves, largest, old earlier, ramp)

  // Moves that already keep to the ramp are made in full.
  claim if is_tapered(largest, old earlier, ramp) { result.moves == largest }

  moves = ramp_up(earlier, ramp, ramp_down(earlier, ramp, largest))
  Profile { ramp, earlier, moves }
}

// It's a taper of the same job within these moves, and no other gives any tie more.
pub spec fn is_cut_down(profile: Profile, planned: Profile, largest: [Int]) -> Bool {
  profile.ramp == planned.ramp
    and profile.earlier == planned.earlier
    and fits_in(profile.moves, largest)
    and every other: [Int] {
      if fits_in(other, largest) and is_tapered(other, planned.earlier, planned.ramp) {
        fits_in(other, profile.moves)
      }
    }
}

// Tapers the job afresh, when some ties can only have a part of their moves.
pub fn Profile.cut_down(self, largest: [Tenths]) -> Profile {
  proved require fits_in(largest, @moves)
  claim is_cut_down(result, self, largest)

  // Parts of a taper never turn suddenly, which is why the fit is the fullest.
  prove has_no_sudden_turn(largest, @earlier, @ramp)
  Profile.fit(@ramp, @earlier, largest)
}

// Whatever part of its move each tie is given, the next tie can follow with a part of its own.
spec fn can_follow_at(moves: [Int], earlier: [Int], ramp: Int, tie: Int) -> Bool {
  if not (1 <= tie < moves.size and tie < earlier.size) { return false }
  slope = earlier[tie] - earlier[tie - 1]
  min(moves[tie], 0) - (ramp - max(slope, 0))
    <= moves[tie - 1]
    <= max(moves[tie], 0) + ramp + min(slope, 0)
}

// Works backward, so that a move begins to die away in time for whatever is ahead.
fn ramp_down(earlier: [Tenths], ramp: Ramp, largest: [Tenths]) -> List<Tenths> {
  proved require earlier.size == largest.size and is_gentle(earlier, ramp)
  claim fits_in(result, largest) and is_fullest(result, largest, earlier, ramp)
  claim every tie in 1..result.size { can_follow_at(result, earlier, ramp, tie) }
  claim every other: [Int] {
    if fits_in(other, largest) and is_tapered(other, earlier, ramp) { fits_in(other, result) }
  }

  claim if is_tapered(largest, earlier, ramp) { result == largest }

  var moves = copy largest
  for tie in reverse 1..moves.size {
    slack = slack_at(earlier, ramp, tie)
    next = moves[tie]
    moves[tie - 1] = moves[tie - 1].clamp(min(next, 0) - slack.rise, max(next, 0) + slack.fall)
  }

  moves
}

// Works forward, so that each move is within reach of the one before.
fn ramp_up(earlier: [Tenths], ramp: Ramp, largest: [Tenths]) -> List<Tenths> {
  proved require earlier.size == largest.size and is_gentle(earlier, ramp)
  proved require every tie in 1..largest.size { can_follow_at(largest, earlier, ramp, tie) }
  claim fits_in(result, largest) and is_fullest(result, largest, earlier, ramp)
  claim is_tapered(result, earlier, ramp)
  claim if is_tapered(largest, earlier, ramp) { result == largest }

  var moves = copy largest
  for tie in 1..moves.size {
    slack = slack_at(earlier, ramp, tie)
    previous = moves[tie - 1]
    moves[tie] = largest[tie].clamp(previous - slack.fall, previous + slack.rise)
  }

  moves
}

// Each move is either just what's been made, or can't be a tenth smaller and keep to the ramp.
pub spec fn is_least(profile: Profile, made: [Int]) -> Bool {
  Profile { ramp, earlier, moves } = profile
  made.size == moves.size and every tie in 1..moves.size {
    smaller = if moves[tie] > 0 { moves[tie] - 1 } else { moves[tie] + 1 }
    moves[tie] == made[tie]
      or not is_within(smaller, moves[tie - 1], ramp)
      or not is_within(earlier[tie] + smaller, earlier[tie - 1] + moves[tie - 1], ramp)
  }
}

// The job could have these moves instead. They keep to the ramp and to what's been made, and none
// is larger.
pub spec fn is_way_to_end(moves: [Int], profile: Profile, made: [Int]) -> Bool {
  fits_in(made, moves)
    and fits_in(moves, profile.moves)
    and is_tapered(moves, profile.earlier, profile.ramp)
}

// What's been made may fall away suddenly, as it does under the machine, but never grows too fast.
pub spec fn can_run_out(profile: Profile, made: [Int]) -> Bool {
  fits_in(made, profile.moves) and every tie in 1..made.size {
    slope = profile.earlier[tie] - profile.earlier[tie - 1]
    min(made[tie - 1], 0) - (profile.ramp + min(slope, 0))
      <= made[tie]
      <= max(made[tie - 1], 0) + profile.ramp - max(slope, 0)
  }
}

// It's a way to end the planned job, and no other moves any tie less.
pub spec fn is_run_out(profile: Profile, planned: Profile, made: [Int]) -> Bool {
  profile.ramp == planned.ramp
    and profile.earlier == planned.earlier
    and is_least(profile, made)
    and is_way_to_end(profile.moves, planned, made)
    and every other: [Int] {
      if is_way_to_end(other, planned, made) { fits_in(profile.moves, other) }
    }
}

// How far a tie will have been moved, by this job and the earlier ones.
pub fn Profile.total_at(self, tie: Size) -> Tenths { @earlier[tie] + @moves[tie] }

// Cuts the moves down to what's been made so far, and the steepest ramp down from it that the limit
// allows.
pub fn Profile.run_out(edit self, made: [Tenths]) {
  proved require can_run_out(self, made)
  claim is_run_out(self, old self, made)

  var moves = copy made
  for tie in 1..moves.size {
    slack = slack_at(@earlier, @ramp, tie)
    previous = moves[tie - 1]
    moves[tie] = made[tie].clamp(previous - slack.fall, previous + slack.rise)
  }

  @moves = moves
}
