// Puts obstacles and fixed points on the ties, even while a job is under way.
part of machine

pub fn Machine.add_mark(edit self, span: Span, mark: Mark) {
  claim @pass == old @pass and @next == old @next and @end == old @end
  claim if fails { self == old self } else { is_marked(old self, self, span, mark) }
  claim if mark is :obstacle {
    succeeds == (span.last < @ties.size) and @lifts == old @lifts and @shifts == old @shifts
  }

  claim if mark is :fixed_point(allowance) and span.last < @ties.size {
    succeeds == can_honor(old self, span.first, span.last, allowance)
      and (succeeds
        or (fails Refusal(refusal) and is_true_refusal(refusal, old self, span, allowance)))
  }

  @check_on_line(span)
  match mark {
    :fixed_point(allowance) => @add_fixed_point(span, allowance)
    :obstacle => @ties = with_mark(@ties, span, mark)
  }
}

// If a job is under way, its whole moves are tapered afresh to respect the allowance.
fn Machine.add_fixed_point(edit self, span: Span, allowance: Allowance) {
  require span.last < @ties.size
  claim @pass == old @pass and @next == old @next and @end == old @end
  claim if fails {
    self == old self
  } else {
    is_marked(old self, self, span, :fixed_point(allowance))
  }

  claim succeeds == can_honor(old self, span.first, span.last, allowance)
  claim if fails {
    fails Refusal(refusal) and is_true_refusal(refusal, old self, span, allowance)
  }

  @check_can_honor(span, allowance)
  ties = with_mark(@ties, span, :fixed_point(allowance))
  largest_moves = List.filled_by(ties.size, tie => {
    made = @made_at(tie)
    made.plus(ties[tie].limit(@move_at(tie).minus(made)))
  })

  (lifts, shifts) = @tapered_afresh(largest_moves)

  // There's a way to end the job that honors it, so the new taper keeps all that's been made.
  prove every up: [Int] {
    every right: [Int] {
      if honors(up, right, self, span.first, span.last, allowance) {
        fits_in(up, lifts.moves) and fits_in(right, shifts.moves)
      }
    }
  } by {
    prove fits_in(up, lifts_of(largest_moves)) and fits_in(right, shifts_of(largest_moves))
  }

  prove fits_in(lifts_made(self), lifts.moves) and fits_in(shifts_made(self), shifts.moves)
  prove every tie in 0..ties.size {
    ties[tie].moved == @ties[tie].moved
      and is_part_of(@ties[tie].moved.up - @lifts.earlier[tie], lifts.moves[tie])
      and is_part_of(@ties[tie].moved.right - @shifts.earlier[tie], shifts.moves[tie])
  }

  (@ties, @lifts, @shifts) = (ties, lifts, shifts)
}

// These ties are within the allowance now, and there's a way to end the job that keeps them so.
pub spec fn can_honor(machine: Machine, first: Int, last: Int, allowance: Allowance) -> Bool {
  any lifts: [Int] {
    any shifts: [Int] { honors(lifts, shifts, machine, first, last, allowance) }
  }
}

spec fn honors(
  lifts: [Int],
  shifts: [Int],
  machine: Machine,
  first: Int,
  last: Int,
  allowance: Allowance,
) -> Bool {
  0 <= first
    and last < machine.ties.size
    and is_way_to_end(lifts, machine.lifts, lifts_made(machine))
    and is_way_to_end(shifts, machine.shifts, shifts_made(machine))
    and every tie in first..=last {
      allowance.covers(machine.ties[tie].moved)
        and machine.lifts.earlier[tie] + lifts[tie] <= allowance.up
        and -allowance.left <= machine.shifts.earlier[tie] + shifts[tie] <= allowance.right
    }
}

// It has the right reason, and the lowest tie from which the rest of the span can be honored.
pub spec fn is_true_refusal(
  refusal: Refusal,
  machine: Machine,
  span: Span,
  allowance: Allowance,
) -> Bool {
  if span.last >= machine.ties.size { return false }
  is_within_now = every tie in span.first..=span.last { allowance.covers(machine.ties[tie].moved) }
  :fix_too_close(offered) | :already_beyond(offered) = refusal else return false
  if (refusal is :fix_too_close(_)) != is_within_now { return false }
  from = offered else return every first in span.first..=span.last {
    not can_honor(machine, first, span.last, allowance)
  }

  span.first < from <= span.last
    and can_honor(machine, from, span.last, allowance)
    and every first in span.first..from { not can_honor(machine, first, span.last, allowance) }
}

// No way of ending the job moves a tie less than a stop would. So a tie can be kept within an
// allowance just when it's within it now, and still would be after a stop.
fn Machine.check_can_honor(self, span: Span, allowance: Allowance) {
  require span.last < @ties.size
  claim succeeds == can_honor(self, span.first, span.last, allowance)
  claim if fails {
    fails Refusal(refusal) and is_true_refusal(refusal, self, span, allowance)
  }

  (lifts, shifts) = @moves_if_stopped()
  for tie in reverse span.first..span.last + 1 {
    after_stop = total_at(lifts, shifts, tie)
    if allowance.covers(@ties[tie].moved) and allowance.covers(after_stop) { continue }

    prove honors(lifts.moves, shifts.moves, self, tie + 1, span.last, allowance)
    is_within_now = @ties[span.first..=tie].all(each => allowance.covers(each.moved))
    from: Size? = if tie < span.last { tie + 1 } else { none }
    fail if is_within_now { Refusal.fix_too_close(from) } else { Refusal.already_beyond(from) }
  }
}

// The mark has been put on every tie of the span, and on no other.
pub spec fn is_marked(before: Machine, after: Machine, span: Span, mark: Mark) -> Bool {
  span.last < after.ties.size
    and after.ties.size == before.ties.size
    and every tie in 0..after.ties.size {
      if span.first <= tie <= span.last {
        carries(after.ties[tie], mark) and adds_only(before.ties[tie], after.ties[tie], mark)
      } else {
        after.ties[tie] == before.ties[tie]
      }
    }
}

fn with_mark(ties: [Tie], span: Span, mark: Mark) -> List<Tie> {
  require span.last < ties.size
  proved require every tie in span.first..=span.last { ties[tie].accepts(mark) }

  var marked = copy ties
  for tie in span.first..span.last + 1 { marked[tie].add_mark(mark) }

  marked
}

// The machine is still to pass every tie of the job from this one on. If there's another pass to
// come, that's the whole job.
pub fn Machine.first_tie_to_come(self) -> Size {
  if @pass < @passes() { @first } else { @next }
}
