// Splits a tie's whole move into passes. Each makes as much of what's left as the limits allow.
import ./geometry { Offset, Tenths }

pub type PassLimit = Tenths where it > 0

// The most that one pass may lift a tie, and shift it either way. A job that has none makes its
// whole moves in one pass.
pub data PassLimits { lift: PassLimit, shift: PassLimit }

// How much of a whole lift or shift has been made after this many passes.
pub spec fn made_after(passes: Int, whole: Int, limit: PassLimit?) -> Int {
  if passes <= 0 { return 0 }
  most = limit else return whole
  max(-passes * most, min(whole, passes * most))
}

// How much of it one pass makes. The first pass is number 1.
pub spec fn made_in(pass: Int, whole: Int, limit: PassLimit?) -> Int {
  made_after(pass, whole, limit) - made_after(pass - 1, whole, limit)
}

// How many passes it takes.
pub spec fn passes_for(whole: Int, limit: PassLimit?) -> Int {
  if whole == 0 { return 0 }
  most = limit else return 1
  (whole.abs() + most - 1) / most
}

pub spec fn is_within_limits(lift: Int, shift: Int, limits: PassLimits?) -> Bool {
  most = limits else return true
  lift <= most.lift and -most.shift <= shift <= most.shift
}

// The part of a whole move that falls to this pass.
pub fn move_in(pass: Int, whole: Offset, limits: PassLimits?) -> Offset {
  require pass >= 1
  claim result.up == made_in(pass, whole.up, limits?.lift)
  claim result.right == made_in(pass, whole.right, limits?.shift)
  claim is_within_limits(result.up, result.right, limits)

  most = limits else return if pass == 1 { whole } else { Offset {} }
  Offset { up: share(pass, whole.up, most.lift), right: share(pass, whole.right, most.shift) }
}

fn share(pass: Int, whole: Tenths, limit: PassLimit) -> Tenths {
  size = (whole.abs() - (pass - 1) * limit).clamp(0, limit)
  if whole < 0 { -size } else { size }
}

// A tie moves in each of this many passes from the first on, and in no later one.
pub fn needed(whole: Offset, limits: PassLimits?) -> Size {
  claim result == max(passes_for(whole.up, limits?.lift), passes_for(whole.right, limits?.shift))

  most = limits else return if whole == Offset {} { 0 } else { 1 }
  max(whole.up.abs().ceil_div(most.lift), whole.right.abs().ceil_div(most.shift))
}

// A move is finished by the last pass that it needs, and each pass up to that one adds to it.
pub proof fn counts_passes(passes: Int, whole: Int, limit: PassLimit?) {
  require passes >= 0

  about made_after(passes, whole, limit)
  claim (made_after(passes, whole, limit) == whole) == (passes_for(whole, limit) <= passes)
  claim passes_for(made_after(passes, whole, limit), limit) == min(passes, passes_for(whole, limit))
}
