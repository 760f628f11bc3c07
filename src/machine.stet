// The machine and the track under it. Whatever moves it's asked for, it makes only safe ones.
import ./geometry { Offset }
import ./line { Span }
import ./passes { PassLimit, PassLimits, is_within_limits, made_after, made_in }
import ./profile {
  Profile, Ramp, fits_in, has_no_sudden_turn, is_cut_down, is_gentle, is_least, is_run_out,
  is_tapered, is_way_to_end, is_within,
}
import ./refusal { FixRefusal, Refusal, StopRefusal }
import ./tie {
  Allowance, Mark, Tie, adds_only, carries, is_part_of, is_safe_change, is_tamped, permits,
}

// The profiles hold the latest job's whole moves. Each pass goes from `first` up to `end`, and the
// present one has been made at the ties before `next`. The job is over when `next` is at `end`.
pub type Machine {
  pub readonly ties: List<Tie>,
  pub readonly lifts: Profile,
  pub readonly shifts: Profile,
  pub readonly limits: PassLimits? = none,
  pub readonly pass: Int = 1,
  pub readonly first: Size = 0,
  pub readonly next: Size = 0,
  pub readonly end: Size = 0,
}
  claim @lifts.moves.size == @ties.size and @shifts.moves.size == @ties.size
  claim @lifts.ramp == @shifts.ramp and @first <= @next <= @end <= @ties.size
  claim @pass == 1 or (@pass > 1 and @limits is not none)

  // The track has had exactly the passes that are behind the machine.
  claim every tie in 0..@ties.size {
    worked = if tie < @next { @pass } else { @pass - 1 }
    @ties[tie].moved.up
        == @lifts.earlier[tie] + made_after(worked, @lifts.moves[tie], @limits?.lift)
      and @ties[tie].moved.right
        == @shifts.earlier[tie] + made_after(worked, @shifts.moves[tie], @limits?.shift)
  }

  claim every lift in @lifts.moves { lift >= 0 }

  // What's left of the moves is safe, lies inside the job, and has all been made once it's over.
  claim every tie in 0..@ties.size {
    lift = @lifts.earlier[tie] + @lifts.moves[tie] - @ties[tie].moved.up
    shift = @shifts.earlier[tie] + @shifts.moves[tie] - @ties[tie].moved.right
    permits(@ties[tie], lift, shift)
      and ((@first <= tie < @end and @next < @end) or (lift == 0 and shift == 0))
  }

  // **Ramps.** Between passes, and however a job ended, no ramp is steeper than the limit.
  claim if @next == @first or @next == @end { has_gentle_ramps(@ties, @lifts, @shifts) }

  // **No harm to any tie.** Nothing lowers one, plunges at an obstacle, or loosens a mark.
  claim every method { does_no_harm(old self, self) }

  // Once a job has been planned, its moves can only shrink.
  claim every method except [start] {
    fits_in(@lifts.moves, old @lifts.moves)
      and @lifts.earlier == old @lifts.earlier
      and fits_in(@shifts.moves, old @shifts.moves)
      and @shifts.earlier == old @shifts.earlier
      and @limits == old @limits
      and @first == old @first
  }

pub spec fn does_no_harm(before: Machine, after: Machine) -> Bool {
  after.ties.size == before.ties.size
    and after.lifts.ramp == before.lifts.ramp
    and every tie in 0..after.ties.size { is_safe_change(before.ties[tie], after.ties[tie]) }
}

// That goes for the total of all jobs, and for what the latest one has made.
spec fn has_gentle_ramps(ties: [Tie], lifts: Profile, shifts: Profile) -> Bool {
  lifts.earlier.size == ties.size
    and shifts.earlier.size == ties.size
    and every tie in 1..ties.size {
      (here, behind) = (ties[tie].moved, ties[tie - 1].moved)
      is_within(here.up, behind.up, lifts.ramp)
        and is_within(here.right, behind.right, lifts.ramp)
        and is_within(here.up - lifts.earlier[tie], behind.up - lifts.earlier[tie - 1], lifts.ramp)
        and is_within(
          here.right - shifts.earlier[tie],
          behind.right - shifts.earlier[tie - 1],
          lifts.ramp,
        )
    }
}

// **Ramps.** Each pass's own moves keep to the limit too, be it whole or cut short.
pub proof fn each_pass_is_gentle(machine: Machine, pass: Int) {
  require pass >= 1
  claim is_gentle(
    machine.lifts.moves.map(lift => made_in(pass, lift, machine.limits?.lift)),
    machine.lifts.ramp,
  )
  claim is_gentle(
    machine.shifts.moves.map(shift => made_in(pass, shift, machine.limits?.shift)),
    machine.lifts.ramp,
  )
}

pub fn Machine.new(track: [Offset], ramp: Ramp) -> Machine {
  claim result.lifts.ramp == ramp and result.next == result.end
  claim result.ties.size == track.size
  claim every tie in 0..track.size {
    result.ties[tie].origin == track[tie] and result.ties[tie].moved == Offset {}
  }

  no_moves = List.filled(track.size, 0)
  unworked = Profile.fit(ramp, no_moves, no_moves)
  Machine { ties: track.map(origin => Tie(origin)), lifts: unworked, shifts: unworked }
}

pub fn Machine.ramp(self) -> Ramp { @lifts.ramp }

pub fn Machine.is_working(self) -> Bool { @next < @end }

// How many passes the latest job has, which is never fewer than the number of the one that it's in.
pub fn Machine.passes(self) -> Int {
  claim result >= @pass and (result == @pass) == is_in_last_pass(self)

  if @limits is none { return 1 }
  var most = @pass
  for tie in @first..@end {
    invariant most >= @pass
    invariant (most == @pass) == every done in @first..tie { needs_no_later_pass(self, done) }

    most = max(most, passes.needed(@move_at(tie), @limits))
  }

  most
}

// The machine is still to pass every tie of the job from this one on. If there's another pass to
// come, that's the whole job.
pub fn Machine.first_tie_to_come(self) -> Size {
  if @pass < @passes() { @first } else { @next }
}

pub spec fn is_in_last_pass(machine: Machine) -> Bool {
  every tie in 0..machine.ties.size { needs_no_later_pass(machine, tie) }
}

spec fn needs_no_later_pass(machine: Machine, tie: Int) -> Bool {
  if not 0 <= tie < machine.ties.size { return true }
  (lift, shift) = (machine.lifts.moves[tie], machine.shifts.moves[tie])
  made_after(machine.pass, lift, machine.limits?.lift) == lift
    and made_after(machine.pass, shift, machine.limits?.shift) == shift
}

// Where each tie lies now.
pub fn Machine.track(self) -> List<Offset> { @ties.map(tie => tie.position()) }

// Where each tie lay before the latest job.
pub fn Machine.track_before_job(self) -> List<Offset> {
  List.filled_by(@ties.size, tie => {
    @ties[tie].origin.plus(Offset { up: @lifts.earlier[tie], right: @shifts.earlier[tie] })
  })
}

// Where the latest job has left each tie, or is going to.
pub fn Machine.track_after_job(self) -> List<Offset> {
  before = @track_before_job()
  List.filled_by(before.size, tie => before[tie].plus(@move_at(tie)))
}

// The whole move that the latest job has made at a tie, or is going to.
pub fn Machine.move_at(self, tie: Size) -> Offset {
  Offset { up: @lifts.moves[tie], right: @shifts.moves[tie] }
}

// The part of that move which falls to one pass.
pub fn Machine.move_in(self, pass: Int, tie: Size) -> Offset {
  passes.move_in(pass, @move_at(tie), @limits)
}

// How much of its whole move a tie has had so far.
fn Machine.made_at(self, tie: Size) -> Offset {
  @ties[tie].moved.minus(Offset { up: @lifts.earlier[tie], right: @shifts.earlier[tie] })
}

pub spec fn lifts_made(machine: Machine) -> [Int] {
  range_list(0, machine.ties.size)
    .map(tie => machine.ties[tie].moved.up - machine.lifts.earlier[tie])
}

pub spec fn shifts_made(machine: Machine) -> [Int] {
  range_list(0, machine.ties.size)
    .map(tie => machine.ties[tie].moved.right - machine.shifts.earlier[tie])
}

// The job's lifts and shifts, cut down so that no tie's whole move is larger than the one given.
fn Machine.tapered_afresh(self, largest_moves: [Offset]) -> (Profile, Profile) {
  proved require fits_in(lifts_of(largest_moves), @lifts.moves)
  proved require fits_in(shifts_of(largest_moves), @shifts.moves)
  claim is_cut_down(result.0, @lifts, lifts_of(largest_moves))
  claim is_cut_down(result.1, @shifts, shifts_of(largest_moves))

  lifts = @lifts.cut_down(largest_moves.map(move => move.up))
  shifts = @shifts.cut_down(largest_moves.map(move => move.right))
  (lifts, shifts)
}

spec fn lifts_of(moves: [Offset]) -> [Int] { moves.map(move => move.up) }

spec fn shifts_of(moves: [Offset]) -> [Int] { moves.map(move => move.right) }

pub fn Machine.check_on_line(self, span: Span) {
  if span.last >= @ties.size { fail Refusal.off_line }
}

// Plans a job, given the move that's wanted at each tie of the span. The span's first and last ties
// stay where they are, so that the tapers lie inside it.
pub fn Machine.start(edit self, span: Span, wanted: [Offset], limits: PassLimits? = none) {
  require wanted.size == span.size()
  claim succeeds == (old @next == old @end and span.last < @ties.size)
  claim @ties == old @ties
  claim if fails { self == old self } else { is_at_start(self, span, limits) }

  // **The same moves.** The limits on a pass have no say in them.
  claim if succeeds { has_planned_moves(self, span, wanted) }

  // **Only what was asked for.** No move overshoots, goes the wrong way or is outside the span.
  claim if succeeds {
    every tie in 0..@ties.size {
      if span.first < tie < span.last {
        is_part_of(@lifts.moves[tie], wanted[tie - span.first].up)
          and is_part_of(@shifts.moves[tie], wanted[tie - span.first].right)
      } else {
        @lifts.moves[tie] == 0 and @shifts.moves[tie] == 0
      }
    }
  }

  // **As much lift as possible.** No safe plan would lift any tie further toward what's wanted.
  claim if succeeds { has_fullest_lifts(self, span, wanted) }

  @check_on_line(span)
  if @is_working() { fail Refusal.busy }

  (@lifts, @shifts) = plan_moves(@ties, @ramp(), span, wanted)
  @limits = limits
  @pass = 1
  @first = span.first
  @next = span.first
  @end = span.last + 1
}

pub spec fn is_at_start(machine: Machine, span: Span, limits: PassLimits?) -> Bool {
  machine.limits == limits
    and machine.pass == 1
    and machine.first == span.first
    and machine.next == span.first
    and machine.end == span.last + 1
}

pub spec fn has_planned_moves(machine: Machine, span: Span, wanted: [Offset]) -> Bool {
  machine.next == machine.first
    and (machine.lifts, machine.shifts)
      == plan_moves(machine.ties, machine.lifts.ramp, span, wanted)
}

// A new job's whole lifts and shifts.
fn plan_moves(ties: [Tie], ramp: Ramp, span: Span, wanted: [Offset]) -> (Profile, Profile) {
  proved require is_gentle(ties.map(tie => tie.moved.up), ramp)
  proved require is_gentle(ties.map(tie => tie.moved.right), ramp)

  permitted = List.filled_by(ties.size, tie => {
    if span.first < tie < span.last { ties[tie].limit(wanted[tie - span.first]) } else { Offset {} }
  })

  prove has_no_sudden_turn(permitted.map(move => move.up), ties.map(tie => tie.moved.up), ramp)
  lifts = Profile.fit(ramp, ties.map(tie => tie.moved.up), permitted.map(move => move.up))
  shifts = Profile.fit(ramp, ties.map(tie => tie.moved.right), permitted.map(move => move.right))
  (lifts, shifts)
}

pub spec fn has_fullest_lifts(machine: Machine, span: Span, wanted: [Offset]) -> Bool {
  every other: [Int] {
    if are_safe_lifts(other, machine, span, wanted) { fits_in(other, machine.lifts.moves) }
  }
}

spec fn are_safe_lifts(lifts: [Int], machine: Machine, span: Span, wanted: [Offset]) -> Bool {
  is_tapered(lifts, machine.lifts.earlier, machine.lifts.ramp) and every tie in 0..lifts.size {
    if span.first < tie < span.last and tie - span.first < wanted.size {
      is_part_of(lifts[tie], wanted[tie - span.first].up)
        and permits(machine.ties[tie], lifts[tie], 0)
    } else {
      lifts[tie] == 0
    }
  }
}

// How far the machine has got in this pass, which is the present one or one that it has finished.
pub fn Machine.reached_in(self, pass: Int) -> Size {
  if pass == @pass { @next } else { @end }
}

// The machine has gone forward, and no further than the start of the next pass. Each tie that it
// passed was given that pass's move there, and no other was touched.
pub spec fn is_worked(before: Machine, after: Machine) -> Bool {
  reached = after.reached_in(before.pass)
  (after.pass == before.pass or (after.pass == before.pass + 1 and after.next == after.first))
    and before.next <= reached
    and after.limits == before.limits
    and after.ties.size == before.ties.size
    and every tie in 0..after.ties.size {
      if before.next <= tie < reached {
        lift = made_in(before.pass, after.lifts.moves[tie], before.limits?.lift)
        shift = made_in(before.pass, after.shifts.moves[tie], before.limits?.shift)
        is_tamped(before.ties[tie], after.ties[tie], lift, shift)
          and is_within_limits(lift, shift, before.limits)
      } else {
        after.ties[tie] == before.ties[tie]
      }
    }
}

// The machine has got this far in its pass, and has the same plan. If that's the end of a pass
// which isn't the last, it's waiting to begin the next.
pub spec fn is_stepped_to(before: Machine, after: Machine, goal: Int) -> Bool {
  after.lifts == before.lifts
    and after.shifts == before.shifts
    and after.end == before.end
    and if before.next < goal and goal == before.end and not is_in_last_pass(before) {
      after.pass == before.pass + 1 and after.next == before.first
    } else {
      after.pass == before.pass and after.next == goal
    }
}

// Works the tie that's under the tools, and moves on to the next.
fn Machine.advance(edit self) {
  proved require @next < @end
  claim is_stepped_to(old self, self, old @next + 1) and is_worked(old self, self)

  begins_again = @next + 1 == @end and @pass < @passes()
  move = @move_in(@pass, @next)
  @ties[@next].tamp(move)
  if begins_again {
    @pass += 1
    @next = @first
  } else {
    @next += 1
  }
}

// Advances by this many ties, or to the end of the pass.
pub fn Machine.work(edit self, ties: Size) {
  claim is_stepped_to(old self, self, min(old @next + ties, old @end))
  claim is_worked(old self, self)

  for _ in @next..min(@next + ties, @end) { @advance() }
}

// The job has done no more since `before` than it has to in order to ramp down.
pub spec fn only_runs_out(before: Machine, after: Machine) -> Bool {
  is_least(after.lifts, lifts_made(before))
    and is_least(after.shifts, shifts_made(before))
    and ends_with_a_move(before, after)
}

// The job ends with the last tie that it has moved since `before`, or at once if there's none.
spec fn ends_with_a_move(before: Machine, after: Machine) -> Bool {
  last = after.end - 1
  last < before.next
    or after.lifts.moves[last] != lifts_made(before)[last]
    or after.shifts.moves[last] != shifts_made(before)[last]
}

// What will have been made of these whole moves once this pass is over.
spec fn after_pass(pass: Int, moves: [Int], limit: PassLimit?) -> [Int] {
  moves.map(whole => made_after(pass, whole, limit))
}

// The job's lifts and shifts, as a stop would leave them.
fn Machine.moves_if_stopped(self) -> (Profile, Profile) {
  claim is_run_out(result.0, @lifts, lifts_made(self))
  claim is_run_out(result.1, @shifts, shifts_made(self))
  claim fits_in(result.0.moves, after_pass(@pass, @lifts.moves, @limits?.lift))
  claim fits_in(result.1.moves, after_pass(@pass, @shifts.moves, @limits?.shift))

  var lifts = copy @lifts, shifts = copy @shifts
  made_up = List.filled_by(@ties.size, tie => @made_at(tie).up)
  made_right = List.filled_by(@ties.size, tie => @made_at(tie).right)
  prove made_up == lifts_made(self) and made_right == shifts_made(self)
  prove is_way_to_end(after_pass(@pass, @lifts.moves, @limits?.lift), @lifts, made_up)
  prove is_way_to_end(after_pass(@pass, @shifts.moves, @limits?.shift), @shifts, made_right)
  lifts.run_out(made_up)
  shifts.run_out(made_right)
  (lifts, shifts)
}

// A job that's under way doesn't move its last tie, so it can always stop there.
pub spec fn leaves_last_tie(machine: Machine) -> Bool {
  last = machine.end - 1
  last < machine.next or (machine.lifts.moves[last] == 0 and machine.shifts.moves[last] == 0)
}

// The job could end with these moves. They take no more than is left of this pass, and nothing from
// the goal on.
spec fn is_way_to_stop_at(lifts: [Int], shifts: [Int], machine: Machine, goal: Int) -> Bool {
  is_way_to_end(lifts, machine.lifts, lifts_made(machine))
    and is_way_to_end(shifts, machine.shifts, shifts_made(machine))
    and fits_in(lifts, after_pass(machine.pass, machine.lifts.moves, machine.limits?.lift))
    and fits_in(shifts, after_pass(machine.pass, machine.shifts.moves, machine.limits?.shift))
    and every tie in 0..machine.ties.size {
      tie < goal
        or (lifts[tie] == lifts_made(machine)[tie] and shifts[tie] == shifts_made(machine)[tie])
    }
}

pub spec fn can_stop_at(machine: Machine, goal: Int) -> Bool {
  machine.next <= goal < machine.end and any lifts: [Int] {
    any shifts: [Int] { is_way_to_stop_at(lifts, shifts, machine, goal) }
  }
}

pub spec fn is_nearest_stop(machine: Machine, goal: Int) -> Bool {
  can_stop_at(machine, goal) and every tie in 0..goal { not can_stop_at(machine, tie) }
}

// It's a way to stop at the goal, and no other gives any tie more.
spec fn is_fullest_stop(lifts: [Int], shifts: [Int], machine: Machine, goal: Int) -> Bool {
  is_way_to_stop_at(lifts, shifts, machine, goal) and every up: [Int] {
    every right: [Int] {
      if is_way_to_stop_at(up, right, machine, goal) {
        fits_in(up, lifts) and fits_in(right, shifts)
      }
    }
  }
}

// The job has done as much since `before` as it could, and still end by the goal.
pub spec fn is_stopped_at(before: Machine, after: Machine, goal: Int) -> Bool {
  is_fullest_stop(after.lifts.moves, after.shifts.moves, before, goal)
    and after.end <= goal
    and ends_with_a_move(before, after)
}

// The job's lifts and shifts, as a stop at this tie would leave them. No stop can end sooner than a
// plain one, without leaving a step in the track.
fn Machine.moves_if_stopped_at(self, goal: Size) -> (Profile, Profile) {
  proved require leaves_last_tie(self)
  claim succeeds == can_stop_at(self, goal)
  claim if succeeds {
    is_fullest_stop(result.0.moves, result.1.moves, self, goal)
      and result.0.ramp == @lifts.ramp
      and result.0.earlier == @lifts.earlier
      and result.1.ramp == @shifts.ramp
      and result.1.earlier == @shifts.earlier
  } else if @next <= goal < @end {
    fails StopRefusal(refusal) and is_nearest_stop(self, refusal.from)
  } else {
    fails Refusal.not_ahead
  }

  if not @next <= goal < @end { fail Refusal.not_ahead }
  (least_lifts, least_shifts) = @moves_if_stopped()
  nearest = @end_of_work(least_lifts, least_shifts)
  prove is_way_to_stop_at(least_lifts.moves, least_shifts.moves, self, nearest)
  if goal < nearest { fail StopRefusal { from: nearest } }

  largest_moves = List.filled_by(@ties.size, tie => {
    made = @made_at(tie)
    if @next <= tie < goal { made.plus(@move_in(@pass, tie)) } else { made }
  })

  prove fits_in(lifts_of(largest_moves), after_pass(@pass, @lifts.moves, @limits?.lift))
  prove fits_in(shifts_of(largest_moves), after_pass(@pass, @shifts.moves, @limits?.shift))
  (lifts, shifts) = @tapered_afresh(largest_moves)

  // No way to stop there has larger moves. A plain stop is one, so nothing that's made is lost.
  prove every up: [Int] {
    every right: [Int] {
      if is_way_to_stop_at(up, right, self, goal) {
        fits_in(up, lifts.moves) and fits_in(right, shifts.moves)
      }
    }
  } by {
    prove fits_in(up, lifts_of(largest_moves)) and fits_in(right, shifts_of(largest_moves))
  }

  prove is_way_to_stop_at(least_lifts.moves, least_shifts.moves, self, goal)
  prove fits_in(lifts_made(self), lifts.moves) and fits_in(shifts_made(self), shifts.moves)
  prove every tie in goal..@ties.size {
    lifts.moves[tie] == lifts_made(self)[tie] and shifts.moves[tie] == shifts_made(self)[tie]
  }

  prove is_way_to_stop_at(lifts.moves, shifts.moves, self, goal)
  (lifts, shifts)
}

// Cuts this pass down to a ramp, and drops the later ones. The ramp ends at the goal if there is
// one, and otherwise as soon as it can. The machine still has to work it.
pub fn Machine.cut_short(edit self, goal: Size? = none) {
  proved require goal is none or leaves_last_tie(self)
  claim @ties == old @ties and @next == old @next and @end <= old @end and @pass == old @pass
  claim if fails { self == old self } else { is_in_last_pass(self) }
  claim if goal is none { succeeds and only_runs_out(old self, self) }
  claim if goal is some(tie) {
    if can_stop_at(old self, tie) {
      succeeds and is_stopped_at(old self, self, tie)
    } else if old @next <= tie < old @end {
      fails StopRefusal(refusal) and is_nearest_stop(old self, refusal.from)
    } else {
      fails Refusal.not_ahead
    }
  }

  (lifts, shifts) = if goal is some(tie) { @moves_if_stopped_at(tie) } else { @moves_if_stopped() }
  end = @end_of_work(lifts, shifts)
  (@lifts, @shifts, @end) = (lifts, shifts, end)
}

// If the job had these moves, the machine would have nothing left to do from this tie on.
fn Machine.end_of_work(self, lifts: Profile, shifts: Profile) -> Size {
  require lifts.moves.size == @ties.size and shifts.moves.size == @ties.size
  claim @next <= result <= @end
  claim every tie in result..@end { @ties[tie].moved == total_at(lifts, shifts, tie) }
  claim result == @next or @ties[result - 1].moved != total_at(lifts, shifts, result - 1)

  var end = @end
  while end > @next and @ties[end - 1].moved == total_at(lifts, shifts, end - 1) { end -= 1 }

  end
}

// How far a tie will have been moved, once a job with these moves is over.
fn total_at(lifts: Profile, shifts: Profile, tie: Size) -> Offset {
  Offset { up: lifts.total_at(tie), right: shifts.total_at(tie) }
}

pub fn Machine.add_mark(edit self, span: Span, mark: Mark) {
  claim @pass == old @pass and @next == old @next and @end == old @end
  claim if fails { self == old self } else { is_marked(old self, self, span, mark) }
  claim if must_accept(old self, span, mark) { succeeds }
  claim if mark is :obstacle { @lifts == old @lifts and @shifts == old @shifts }
  claim if mark is :fixed_point(allowance) and span.last < @ties.size {
    succeeds == can_honor(old self, span.first, span.last, allowance)
      and (succeeds
        or (fails FixRefusal(refusal) and is_true_refusal(refusal, old self, span, allowance)))
  }

  @check_on_line(span)
  match mark {
    :fixed_point(allowance) => @add_fixed_point(span, allowance)
    :obstacle => @ties = with_mark(@ties, span, mark)
  }
}

// If a job is under way, its whole moves are tapered afresh to respect the allowance.
fn Machine.add_fixed_point(edit self, span: Span, allowance: Allowance) {
  require span.last < @ties.size
  claim @pass == old @pass and @next == old @next and @end == old @end
  claim if fails {
    self == old self
  } else {
    is_marked(old self, self, span, :fixed_point(allowance))
  }

  claim succeeds == can_honor(old self, span.first, span.last, allowance)
  claim if fails {
    fails FixRefusal(refusal) and is_true_refusal(refusal, old self, span, allowance)
  }

  @check_can_honor(span, allowance)
  ties = with_mark(@ties, span, :fixed_point(allowance))
  largest_moves = List.filled_by(ties.size, tie => {
    made = @made_at(tie)
    made.plus(ties[tie].limit(@move_at(tie).minus(made)))
  })

  (lifts, shifts) = @tapered_afresh(largest_moves)

  // There's a way to end the job that honors it, so the new taper keeps all that's been made.
  prove every up: [Int] {
    every right: [Int] {
      if honors(up, right, self, span.first, span.last, allowance) {
        fits_in(up, lifts.moves) and fits_in(right, shifts.moves)
      }
    }
  } by {
    prove fits_in(up, lifts_of(largest_moves)) and fits_in(right, shifts_of(largest_moves))
  }

  prove fits_in(lifts_made(self), lifts.moves) and fits_in(shifts_made(self), shifts.moves)
  prove every tie in 0..ties.size {
    ties[tie].moved == @ties[tie].moved
      and is_part_of(@ties[tie].moved.up - @lifts.earlier[tie], lifts.moves[tie])
      and is_part_of(@ties[tie].moved.right - @shifts.earlier[tie], shifts.moves[tie])
  }

  (@ties, @lifts, @shifts) = (ties, lifts, shifts)
}

// These ties are within the allowance now, and there's a way to end the job that keeps them so.
pub spec fn can_honor(machine: Machine, first: Int, last: Int, allowance: Allowance) -> Bool {
  any lifts: [Int] {
    any shifts: [Int] { honors(lifts, shifts, machine, first, last, allowance) }
  }
}

spec fn honors(
  lifts: [Int],
  shifts: [Int],
  machine: Machine,
  first: Int,
  last: Int,
  allowance: Allowance,
) -> Bool {
  0 <= first
    and last < machine.ties.size
    and is_way_to_end(lifts, machine.lifts, lifts_made(machine))
    and is_way_to_end(shifts, machine.shifts, shifts_made(machine))
    and every tie in first..=last {
      allowance.covers(machine.ties[tie].moved)
        and machine.lifts.earlier[tie] + lifts[tie] <= allowance.up
        and -allowance.left <= machine.shifts.earlier[tie] + shifts[tie] <= allowance.right
    }
}

// It has the right reason, and the lowest tie from which the rest of the span can be honored.
pub spec fn is_true_refusal(
  refusal: FixRefusal,
  machine: Machine,
  span: Span,
  allowance: Allowance,
) -> Bool {
  if span.last >= machine.ties.size { return false }
  is_within_now = every tie in span.first..=span.last { allowance.covers(machine.ties[tie].moved) }
  if (refusal.reason is :too_close) != is_within_now { return false }
  from = refusal.from else return every first in span.first..=span.last {
    not can_honor(machine, first, span.last, allowance)
  }

  span.first < from <= span.last
    and can_honor(machine, from, span.last, allowance)
    and every first in span.first..from { not can_honor(machine, first, span.last, allowance) }
}

// No way of ending the job moves a tie less than a stop would. So a tie can be kept within an
// allowance just when it's within it now, and still would be after a stop.
fn Machine.check_can_honor(self, span: Span, allowance: Allowance) {
  require span.last < @ties.size
  claim succeeds == can_honor(self, span.first, span.last, allowance)
  claim if fails {
    fails FixRefusal(refusal) and is_true_refusal(refusal, self, span, allowance)
  }

  (lifts, shifts) = @moves_if_stopped()
  for tie in reverse span.first..span.last + 1 {
    after_stop = total_at(lifts, shifts, tie)
    if allowance.covers(@ties[tie].moved) and allowance.covers(after_stop) { continue }

    prove honors(lifts.moves, shifts.moves, self, tie + 1, span.last, allowance)
    is_within_now = @ties[span.first..=tie].all(each => allowance.covers(each.moved))
    fail FixRefusal {
      reason: if is_within_now { :too_close } else { :already_beyond },
      from: if tie < span.last { tie + 1 } else { none },
    }
  }
}

// The mark has been put on every tie of the span, and on no other.
pub spec fn is_marked(before: Machine, after: Machine, span: Span, mark: Mark) -> Bool {
  span.last < after.ties.size
    and after.ties.size == before.ties.size
    and every tie in 0..after.ties.size {
      if span.first <= tie <= span.last {
        carries(after.ties[tie], mark) and adds_only(before.ties[tie], after.ties[tie], mark)
      } else {
        after.ties[tie] == before.ties[tie]
      }
    }
}

// An obstacle can go anywhere on the line. Between jobs, so can a fixed point, unless a tie is
// already beyond its allowance.
pub spec fn must_accept(machine: Machine, span: Span, mark: Mark) -> Bool {
  if span.last >= machine.ties.size { return false }
  :fixed_point(allowance) = mark else return true
  if machine.next < machine.end { return false }
  every tie in span.first..=span.last { allowance.covers(machine.ties[tie].moved) }
}

fn with_mark(ties: [Tie], span: Span, mark: Mark) -> List<Tie> {
  require span.last < ties.size
  proved require every tie in span.first..=span.last { ties[tie].accepts(mark) }

  var marked = copy ties
  for tie in span.first..span.last + 1 { marked[tie].add_mark(mark) }

  marked
}
