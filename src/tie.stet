// One tie, and what may be done to it. Only `Tie.tamp` moves a tie or plunges the tools.
import ./geometry { Offset, Tenths }

pub type Clearance = Tenths where it >= 0

// How far a fixed point, such as a bridge or a platform, lets a tie move from where it first lay.
pub data Allowance { up: Clearance, left: Clearance, right: Clearance }

pub fn Allowance.covers(self, moved: Offset) -> Bool {
  moved.up <= @up and -@left <= moved.right <= @right
}

// What a caller can tell the machine about a tie.
pub type Mark = fixed_point(Allowance) | obstacle

pub type Tie {
  pub readonly origin: Offset,             // where it lay when the server started
  pub readonly moved: Offset = Offset {},  // the total of every move since
  pub readonly plunges: Int = 0,
  pub readonly allowance: Allowance? = none,
  pub readonly has_obstacle: Bool = false,
}
  // **Allowances.** A tie is never beyond its allowance.
  claim if @allowance is some(allowance) { allowance.covers(@moved) }
  claim every method { is_safe_change(old self, self) }

pub spec fn is_safe_change(before: Tie, after: Tie) -> Bool {
  // **Never downward.**
  after.origin == before.origin
    and after.moved.up >= before.moved.up
    // **Obstacles.** The tools stay out, and the mark stays on.
    and (not before.has_obstacle or (after.has_obstacle and after.plunges == before.plunges))
    and is_no_wider(after.allowance, before.allowance)
}

pub spec fn is_no_wider(allowance: Allowance?, other: Allowance?) -> Bool {
  wide = other else return true
  narrow = allowance else return false
  narrow.up <= wide.up and narrow.left <= wide.left and narrow.right <= wide.right
}

pub fn Tie.new(origin: Offset) -> Tie { Tie { origin } }

pub fn Tie.position(self) -> Offset { @origin.plus(@moved) }

pub spec fn permits(tie: Tie, lift: Int, shift: Int) -> Bool {
  allowance = tie.allowance else return lift >= 0
  0 <= lift <= allowance.up - tie.moved.up
    and -allowance.left <= tie.moved.right + shift <= allowance.right
}

// Whether `part` is none of `whole`, all of it, or anything between.
pub spec fn is_part_of(part: Int, whole: Int) -> Bool { 0 <= part <= whole or whole <= part <= 0 }

// As much of a wanted move as this tie permits, if its neighbors are left out of account.
pub fn Tie.limit(self, wanted: Offset) -> Offset {
  claim permits(self, result.up, result.right)
  claim is_part_of(result.up, wanted.up) and is_part_of(result.right, wanted.right)
  claim if permits(self, wanted.up, wanted.right) { result == wanted }

  lift = max(wanted.up, 0)
  allowance = @allowance else return Offset { up: lift, right: wanted.right }
  Offset {
    up: min(lift, allowance.up - @moved.up),
    right: wanted.right.clamp(-allowance.left - @moved.right, allowance.right - @moved.right),
  }
}

// The tools plunge once, unless there's nothing to do or an obstacle is in the way.
pub spec fn plunges_for(tie: Tie, lift: Int, shift: Int) -> Int {
  if (lift == 0 and shift == 0) or tie.has_obstacle { 0 } else { 1 }
}

// The tie has had this move and its plunge, if any, and keeps its marks.
pub spec fn is_tamped(before: Tie, after: Tie, lift: Int, shift: Int) -> Bool {
  after.moved.up == before.moved.up + lift
    and after.moved.right == before.moved.right + shift
    and after.plunges == before.plunges + plunges_for(before, lift, shift)
    and after.allowance == before.allowance
    and after.has_obstacle == before.has_obstacle
}

// Whether the tools plunge to pack the tie after this move. At an obstacle, the tie goes with the
// rails and the tools skip it.
pub fn Tie.takes_plunge(self, move: Offset) -> Bool { move != Offset {} and not @has_obstacle }

// Moves the tie, and packs it there if the tools may.
pub fn Tie.tamp(edit self, move: Offset) {
  proved require permits(self, move.up, move.right)
  claim is_tamped(old self, self, move.up, move.right)

  if @takes_plunge(move) { @plunges += 1 }
  @moved = @moved.plus(move)
}

// A fixed point can't be put on a tie that has already been moved further than it allows.
pub fn Tie.accepts(self, mark: Mark) -> Bool {
  match mark {
    :fixed_point(allowance) => allowance.covers(@moved)
    :obstacle => true
  }
}

pub spec fn carries(tie: Tie, mark: Mark) -> Bool {
  match mark {
    :fixed_point(allowance) => is_no_wider(tie.allowance, allowance)
    :obstacle => tie.has_obstacle
  }
}

// The tie is as it was, and is held back by nothing but its old marks and this one.
pub spec fn adds_only(before: Tie, after: Tie, mark: Mark) -> Bool {
  if after.moved != before.moved or after.plunges != before.plunges { return false }
  :fixed_point(added) = mark else return after.allowance == before.allowance
  if after.has_obstacle != before.has_obstacle { return false }
  present = before.allowance else return after.allowance == added
  after.allowance is some(allowance)
    and (allowance.up == present.up or allowance.up == added.up)
    and (allowance.left == present.left or allowance.left == added.left)
    and (allowance.right == present.right or allowance.right == added.right)
}

// Where fixed points overlap, the tighter one holds in each direction.
pub fn Tie.add_mark(edit self, mark: Mark) {
  proved require @accepts(mark)
  claim carries(self, mark) and adds_only(old self, self, mark)

  match mark {
    :fixed_point(added) => {
      present = @allowance else added
      @allowance = Allowance {
        up: min(present.up, added.up),
        left: min(present.left, added.left),
        right: min(present.right, added.right),
      }
    }
    :obstacle => @has_obstacle = true
  }
}
