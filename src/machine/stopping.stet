// Ends a job early, as soon as the ramp allows or at a given tie.
part of machine

// Cuts this pass down to a ramp, and drops the later ones. The ramp ends at the goal if there is
// one, and otherwise as soon as it can. The machine still has to work it.
pub fn Machine.cut_short(edit self, goal: Size? = none) {
  proved require goal is none or leaves_last_tie(self)
  claim @ties == old @ties and @next == old @next and @end <= old @end and @pass == old @pass
  claim if fails { self == old self } else { is_in_last_pass(self) }
  claim if goal is none { succeeds and only_runs_out(old self, self) }
  claim if goal is some(tie) {
    if can_stop_at(old self, tie) {
      succeeds and is_stopped_at(old self, self, tie)
    } else if old @next <= tie < old @end {
      fails Refusal.stop_too_close(from) and is_nearest_stop(old self, from)
    } else {
      fails Refusal.not_ahead
    }
  }

  (lifts, shifts) = if goal is some(tie) { @moves_if_stopped_at(tie) } else { @moves_if_stopped() }
  end = @end_of_work(lifts, shifts)
  (@lifts, @shifts, @end) = (lifts, shifts, end)
}

// The job has done no more since `before` than it has to in order to ramp down.
pub spec fn only_runs_out(before: Machine, after: Machine) -> Bool {
  is_least(after.lifts, lifts_made(before))
    and is_least(after.shifts, shifts_made(before))
    and ends_with_a_move(before, after)
}

// The job ends with the last tie that it has moved since `before`, or at once if there's none.
spec fn ends_with_a_move(before: Machine, after: Machine) -> Bool {
  last = after.end - 1
  last < before.next
    or after.lifts.moves[last] != lifts_made(before)[last]
    or after.shifts.moves[last] != shifts_made(before)[last]
}

// What will have been made of these whole moves once this pass is over.
spec fn after_pass(pass: Int, moves: [Int], limit: PassLimit?) -> [Int] {
  moves.map(whole => made_after(pass, whole, limit))
}

// The job's lifts and shifts, as a stop would leave them.
fn Machine.moves_if_stopped(self) -> (Profile, Profile) {
  claim is_run_out(result.0, @lifts, lifts_made(self))
  claim is_run_out(result.1, @shifts, shifts_made(self))
  claim fits_in(result.0.moves, after_pass(@pass, @lifts.moves, @limits?.lift))
  claim fits_in(result.1.moves, after_pass(@pass, @shifts.moves, @limits?.shift))

  var lifts = copy @lifts, shifts = copy @shifts
  made_up = List.filled_by(@ties.size, tie => @made_at(tie).up)
  made_right = List.filled_by(@ties.size, tie => @made_at(tie).right)
  prove made_up == lifts_made(self) and made_right == shifts_made(self)
  prove is_way_to_end(after_pass(@pass, @lifts.moves, @limits?.lift), @lifts, made_up)
  prove is_way_to_end(after_pass(@pass, @shifts.moves, @limits?.shift), @shifts, made_right)
  lifts.run_out(made_up)
  shifts.run_out(made_right)
  (lifts, shifts)
}

// A job that's under way doesn't move its last tie, so it can always stop there.
pub spec fn leaves_last_tie(machine: Machine) -> Bool {
  last = machine.end - 1
  last < machine.next or (machine.lifts.moves[last] == 0 and machine.shifts.moves[last] == 0)
}

// The job could end with these moves. They take no more than is left of this pass, and nothing from
// the goal on.
spec fn is_way_to_stop_at(lifts: [Int], shifts: [Int], machine: Machine, goal: Int) -> Bool {
  is_way_to_end(lifts, machine.lifts, lifts_made(machine))
    and is_way_to_end(shifts, machine.shifts, shifts_made(machine))
    and fits_in(lifts, after_pass(machine.pass, machine.lifts.moves, machine.limits?.lift))
    and fits_in(shifts, after_pass(machine.pass, machine.shifts.moves, machine.limits?.shift))
    and every tie in 0..machine.ties.size {
      tie < goal
        or (lifts[tie] == lifts_made(machine)[tie] and shifts[tie] == shifts_made(machine)[tie])
    }
}

pub spec fn can_stop_at(machine: Machine, goal: Int) -> Bool {
  machine.next <= goal < machine.end and any lifts: [Int] {
    any shifts: [Int] { is_way_to_stop_at(lifts, shifts, machine, goal) }
  }
}

pub spec fn is_nearest_stop(machine: Machine, goal: Int) -> Bool {
  can_stop_at(machine, goal) and every tie in 0..goal { not can_stop_at(machine, tie) }
}

// It's a way to stop at the goal, and no other gives any tie more.
spec fn is_fullest_stop(lifts: [Int], shifts: [Int], machine: Machine, goal: Int) -> Bool {
  is_way_to_stop_at(lifts, shifts, machine, goal) and every up: [Int] {
    every right: [Int] {
      if is_way_to_stop_at(up, right, machine, goal) {
        fits_in(up, lifts) and fits_in(right, shifts)
      }
    }
  }
}

// The job has done as much since `before` as it could, and still end by the goal.
pub spec fn is_stopped_at(before: Machine, after: Machine, goal: Int) -> Bool {
  is_fullest_stop(after.lifts.moves, after.shifts.moves, before, goal)
    and after.end <= goal
    and ends_with_a_move(before, after)
}

// The job's lifts and shifts, as a stop at this tie would leave them. No stop can end sooner than a
// plain one, without leaving a step in the track.
fn Machine.moves_if_stopped_at(self, goal: Size) -> (Profile, Profile) {
  proved require leaves_last_tie(self)
  claim succeeds == can_stop_at(self, goal)
  claim if succeeds {
    is_fullest_stop(result.0.moves, result.1.moves, self, goal)
      and result.0.ramp == @lifts.ramp
      and result.0.earlier == @lifts.earlier
      and result.1.ramp == @shifts.ramp
      and result.1.earlier == @shifts.earlier
  } else if @next <= goal < @end {
    fails Refusal.stop_too_close(from) and is_nearest_stop(self, from)
  } else {
    fails Refusal.not_ahead
  }

  if not @next <= goal < @end { fail Refusal.not_ahead }
  (least_lifts, least_shifts) = @moves_if_stopped()
  nearest = @end_of_work(least_lifts, least_shifts)
  prove is_way_to_stop_at(least_lifts.moves, least_shifts.moves, self, nearest)
  if goal < nearest { fail Refusal.stop_too_close(nearest) }

  largest_moves = List.filled_by(@ties.size, tie => {
    made = @made_at(tie)
    if @next <= tie < goal { made.plus(@move_in(@pass, tie)) } else { made }
  })

  prove fits_in(lifts_of(largest_moves), after_pass(@pass, @lifts.moves, @limits?.lift))
  prove fits_in(shifts_of(largest_moves), after_pass(@pass, @shifts.moves, @limits?.shift))
  (lifts, shifts) = @tapered_afresh(largest_moves)

  // No way to stop there has larger moves. A plain stop is one, so nothing that's made is lost.
  prove every up: [Int] {
    every right: [Int] {
      if is_way_to_stop_at(up, right, self, goal) {
        fits_in(up, lifts.moves) and fits_in(right, shifts.moves)
      }
    }
  } by {
    prove fits_in(up, lifts_of(largest_moves)) and fits_in(right, shifts_of(largest_moves))
  }

  prove is_way_to_stop_at(least_lifts.moves, least_shifts.moves, self, goal)
  prove fits_in(lifts_made(self), lifts.moves) and fits_in(shifts_made(self), shifts.moves)
  prove every tie in goal..@ties.size {
    lifts.moves[tie] == lifts_made(self)[tie] and shifts.moves[tie] == shifts_made(self)[tie]
  }

  prove is_way_to_stop_at(lifts.moves, shifts.moves, self, goal)
  (lifts, shifts)
}

// If the job had these moves, the machine would have nothing left to do from this tie on.
fn Machine.end_of_work(self, lifts: Profile, shifts: Profile) -> Size {
  require lifts.moves.size == @ties.size and shifts.moves.size == @ties.size
  claim @next <= result <= @end
  claim every tie in result..@end { @ties[tie].moved == total_at(lifts, shifts, tie) }
  claim result == @next or @ties[result - 1].moved != total_at(lifts, shifts, result - 1)

  var end = @end
  while end > @next and @ties[end - 1].moved == total_at(lifts, shifts, end - 1) { end -= 1 }

  end
}

// How far a tie will have been moved, once a job with these moves is over.
fn total_at(lifts: Profile, shifts: Profile, tie: Size) -> Offset {
  Offset { up: lifts.total_at(tie), right: shifts.total_at(tie) }
}
