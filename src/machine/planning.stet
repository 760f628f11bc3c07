// Plans a job's whole moves, and tapers them afresh when a stop or a fixed point cuts them down.
part of machine

// Plans a job, given the move that's wanted at each tie of the span. The span's first and last ties
// stay where they are, so that the tapers lie inside it.
pub fn Machine.start(edit self, span: Span, wanted: [Offset], limits: PassLimits? = none) {
  require wanted.size == span.size()
  claim succeeds == (old @next == old @end and span.last < @ties.size)
  claim @ties == old @ties
  claim if fails { self == old self } else { is_at_start(self, span, limits) }

  // **The same moves.** The limits on a pass have no say in them.
  claim if succeeds { has_planned_moves(self, span, wanted) }

  // **Only what was asked for.** No move overshoots, goes the wrong way or is outside the span.
  claim if succeeds {
    every tie in 0..@ties.size {
      if span.first < tie < span.last {
        is_part_of(@lifts.moves[tie], wanted[tie - span.first].up)
          and is_part_of(@shifts.moves[tie], wanted[tie - span.first].right)
      } else {
        @lifts.moves[tie] == 0 and @shifts.moves[tie] == 0
      }
    }
  }

  // **As much lift as possible.** No safe plan would lift any tie further toward what's wanted.
  claim if succeeds { has_fullest_lifts(self, span, wanted) }

  @check_on_line(span)
  if @is_working() { fail Refusal.busy }

  (@lifts, @shifts) = plan_moves(@ties, @ramp(), span, wanted)
  @limits = limits
  @pass = 1
  @first = span.first
  @next = span.first
  @end = span.last + 1
}

pub spec fn is_at_start(machine: Machine, span: Span, limits: PassLimits?) -> Bool {
  machine.limits == limits
    and machine.pass == 1
    and machine.first == span.first
    and machine.next == span.first
    and machine.end == span.last + 1
}

pub spec fn has_planned_moves(machine: Machine, span: Span, wanted: [Offset]) -> Bool {
  machine.next == machine.first
    and (machine.lifts, machine.shifts)
      == plan_moves(machine.ties, machine.lifts.ramp, span, wanted)
}

// A new job's whole lifts and shifts.
fn plan_moves(ties: [Tie], ramp: Ramp, span: Span, wanted: [Offset]) -> (Profile, Profile) {
  proved require is_gentle(ties.map(tie => tie.moved.up), ramp)
  proved require is_gentle(ties.map(tie => tie.moved.right), ramp)

  permitted = List.filled_by(ties.size, tie => {
    if span.first < tie < span.last { ties[tie].limit(wanted[tie - span.first]) } else { Offset {} }
  })

  prove has_no_sudden_turn(permitted.map(move => move.up), ties.map(tie => tie.moved.up), ramp)
  lifts = Profile.fit(ramp, ties.map(tie => tie.moved.up), permitted.map(move => move.up))
  shifts = Profile.fit(ramp, ties.map(tie => tie.moved.right), permitted.map(move => move.right))
  (lifts, shifts)
}

pub spec fn has_fullest_lifts(machine: Machine, span: Span, wanted: [Offset]) -> Bool {
  every other: [Int] {
    if are_safe_lifts(other, machine, span, wanted) { fits_in(other, machine.lifts.moves) }
  }
}

spec fn are_safe_lifts(lifts: [Int], machine: Machine, span: Span, wanted: [Offset]) -> Bool {
  is_tapered(lifts, machine.lifts.earlier, machine.lifts.ramp) and every tie in 0..lifts.size {
    if span.first < tie < span.last and tie - span.first < wanted.size {
      is_part_of(lifts[tie], wanted[tie - span.first].up)
        and permits(machine.ties[tie], lifts[tie], 0)
    } else {
      lifts[tie] == 0
    }
  }
}

// The job's lifts and shifts, cut down so that no tie's whole move is larger than the one given.
fn Machine.tapered_afresh(self, largest_moves: [Offset]) -> (Profile, Profile) {
  proved require fits_in(lifts_of(largest_moves), @lifts.moves)
  proved require fits_in(shifts_of(largest_moves), @shifts.moves)
  claim is_cut_down(result.0, @lifts, lifts_of(largest_moves))
  claim is_cut_down(result.1, @shifts, shifts_of(largest_moves))

  lifts = @lifts.cut_down(largest_moves.map(move => move.up))
  shifts = @shifts.cut_down(largest_moves.map(move => move.right))
  (lifts, shifts)
}

spec fn lifts_of(moves: [Offset]) -> [Int] { moves.map(move => move.up) }

spec fn shifts_of(moves: [Offset]) -> [Int] { moves.map(move => move.right) }
