// Distances across the track, and how the machine measures a bump.

// A distance in tenths of a millimeter.
pub type Tenths = Int

// A displacement across the track, facing the way that the machine works. It serves both for where
// a tie lies, measured from the design line, and for a move.
pub data Offset { up: Tenths = 0, right: Tenths = 0 }

pub fn Offset.plus(self, other: Offset) -> Offset {
  Offset { up: @up + other.up, right: @right + other.right }
}

pub fn Offset.minus(self, other: Offset) -> Offset {
  Offset { up: @up - other.up, right: @right - other.right }
}

// The point on a straight line that's `along` ties past `from`, where `to` is `span` ties past it.
pub fn between(from: Offset, to: Offset, along: Int, span: Int) -> Offset {
  require 0 <= along <= span and span > 0

  Offset {
    up: interpolate(from.up, to.up, along, span),
    right: interpolate(from.right, to.right, along, span),
  }
}

fn interpolate(from: Tenths, to: Tenths, along: Int, span: Int) -> Tenths {
  rise = (to - from).mul_div(along, span, :half_even) else panic("it's only part of the whole rise")
  from + rise
}

// How many ties the machine's wheels are behind and ahead of its tools.
const rear_wheel = 8
const front_wheel = 16

// Where the straight reference between the machine's wheels passes a tie. Beyond either end of the
// line, a wheel is taken to be level and in line with the last tie.
pub fn reference(track: [Offset], tie: Size) -> Offset {
  require tie < track.size

  rear = track[max(tie - rear_wheel, 0)]
  front = track[min(tie + front_wheel, track.size - 1)]
  between(rear, front, rear_wheel, rear_wheel + front_wheel)
}

// How far a tie lies from the reference. A hump is positive, and a dip is negative.
pub fn bump(track: [Offset], tie: Size) -> Offset { track[tie].minus(reference(track, tie)) }

// The size of the largest bump in each direction, among all those that moving ties `first` to
// `last` can change. A bump also changes when one of those ties is under a wheel.
pub fn worst_bump_near(track: [Offset], first: Size, last: Size) -> Offset {
  claim every tie in max(first - 16, 0)..min(last + 9, track.size) {
    is_no_worse(bump(track, tie), result)
  }

  var worst = Offset {}
  for tie in max(first - front_wheel, 0)..min(last + rear_wheel + 1, track.size) {
    Offset { up, right } = bump(track, tie)
    worst = Offset { up: max(worst.up, up.abs()), right: max(worst.right, right.abs()) }
  }

  worst
}

pub spec fn is_no_worse(found: Offset, worst: Offset) -> Bool {
  found.up.abs() <= worst.up and found.right.abs() <= worst.right
}
