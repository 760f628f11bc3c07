// The machine and the track under it. Whatever moves it's asked for, it makes only safe ones.
// This file has its state and the rules that always hold of it. The parts have what it does.
part machine/planning, machine/stepping, machine/stopping, machine/marking

import ./geometry { Offset }
import ./line { Span }
import ./passes { PassLimit, PassLimits, is_within_limits, made_after, made_in }
import ./profile {
  Profile, Ramp, fits_in, has_no_sudden_turn, is_cut_down, is_gentle, is_least, is_run_out,
  is_tapered, is_way_to_end, is_within,
}
import ./refusal { Refusal }
import ./tie {
  Allowance, Mark, Tie, adds_only, carries, is_part_of, is_safe_change, is_tamped, permits,
}

// The profiles hold the latest job's whole moves. Each pass goes from `first` up to `end`, and the
// present one has been made at the ties before `next`. The job is over when `next` is at `end`.
pub type Machine {
  pub readonly ties: List<Tie>,
  pub readonly lifts: Profile,
  pub readonly shifts: Profile,
  pub readonly limits: PassLimits? = none,
  pub readonly pass: Int = 1,
  pub readonly first: Size = 0,
  pub readonly next: Size = 0,
  pub readonly end: Size = 0,
}
  claim @lifts.moves.size == @ties.size and @shifts.moves.size == @ties.size
  claim @lifts.ramp == @shifts.ramp and @first <= @next <= @end <= @ties.size
  claim @pass == 1 or (@pass > 1 and @limits is not none)

  // The track has had exactly the passes that are behind the machine.
  claim every tie in 0..@ties.size {
    worked = if tie < @next { @pass } else { @pass - 1 }
    @ties[tie].moved.up
        == @lifts.earlier[tie] + made_after(worked, @lifts.moves[tie], @limits?.lift)
      and @ties[tie].moved.right
        == @shifts.earlier[tie] + made_after(worked, @shifts.moves[tie], @limits?.shift)
  }

  claim every lift in @lifts.moves { lift >= 0 }

  // What's left of the moves is safe, lies inside the job, and has all been made once it's over.
  claim every tie in 0..@ties.size {
    lift = @lifts.earlier[tie] + @lifts.moves[tie] - @ties[tie].moved.up
    shift = @shifts.earlier[tie] + @shifts.moves[tie] - @ties[tie].moved.right
    permits(@ties[tie], lift, shift)
      and ((@first <= tie < @end and @next < @end) or (lift == 0 and shift == 0))
  }

  // **Ramps.** Between passes, and however a job ended, no ramp is steeper than the limit.
  claim if @next == @first or @next == @end { has_gentle_ramps(@ties, @lifts, @shifts) }

  // **No harm to any tie.** Nothing lowers one, plunges at an obstacle, or loosens a mark.
  claim every method { does_no_harm(old self, self) }

  // Once a job has been planned, its moves can only shrink.
  claim every method except [start] {
    fits_in(@lifts.moves, old @lifts.moves)
      and @lifts.earlier == old @lifts.earlier
      and fits_in(@shifts.moves, old @shifts.moves)
      and @shifts.earlier == old @shifts.earlier
      and @limits == old @limits
      and @first == old @first
  }

pub spec fn does_no_harm(before: Machine, after: Machine) -> Bool {
  after.ties.size == before.ties.size
    and after.lifts.ramp == before.lifts.ramp
    and every tie in 0..after.ties.size { is_safe_change(before.ties[tie], after.ties[tie]) }
}

// That goes for the total of all jobs, and for what the latest one has made.
spec fn has_gentle_ramps(ties: [Tie], lifts: Profile, shifts: Profile) -> Bool {
  lifts.earlier.size == ties.size
    and shifts.earlier.size == ties.size
    and every tie in 1..ties.size {
      (here, behind) = (ties[tie].moved, ties[tie - 1].moved)
      is_within(here.up, behind.up, lifts.ramp)
        and is_within(here.right, behind.right, lifts.ramp)
        and is_within(here.up - lifts.earlier[tie], behind.up - lifts.earlier[tie - 1], lifts.ramp)
        and is_within(
          here.right - shifts.earlier[tie],
          behind.right - shifts.earlier[tie - 1],
          lifts.ramp,
        )
    }
}

// **Ramps.** Each pass's own moves keep to the limit too, be it whole or cut short.
pub proof fn each_pass_is_gentle(machine: Machine, pass: Int) {
  require pass >= 1
  claim is_gentle(
    machine.lifts.moves.map(lift => made_in(pass, lift, machine.limits?.lift)),
    machine.lifts.ramp,
  )
  claim is_gentle(
    machine.shifts.moves.map(shift => made_in(pass, shift, machine.limits?.shift)),
    machine.lifts.ramp,
  )
}

pub fn Machine.new(track: [Offset], ramp: Ramp) -> Machine {
  claim result.lifts.ramp == ramp and result.next == result.end
  claim result.ties.size == track.size
  claim every tie in 0..track.size {
    result.ties[tie].origin == track[tie] and result.ties[tie].moved == Offset {}
  }

  no_moves = List.filled(track.size, 0)
  unworked = Profile.fit(ramp, no_moves, no_moves)
  Machine { ties: track.map(origin => Tie(origin)), lifts: unworked, shifts: unworked }
}

pub fn Machine.ramp(self) -> Ramp { @lifts.ramp }

pub fn Machine.is_working(self) -> Bool { @next < @end }

// How many passes the latest job has, which is never fewer than the number of the one that it's in.
pub fn Machine.passes(self) -> Int {
  claim result >= @pass and (result == @pass) == is_in_last_pass(self)

  if @limits is none { return 1 }
  var most = @pass
  for tie in @first..@end {
    invariant most >= @pass
    invariant (most == @pass) == every done in @first..tie { needs_no_later_pass(self, done) }

    most = max(most, passes.needed(@move_at(tie), @limits))
  }

  most
}

pub spec fn is_in_last_pass(machine: Machine) -> Bool {
  every tie in 0..machine.ties.size { needs_no_later_pass(machine, tie) }
}

spec fn needs_no_later_pass(machine: Machine, tie: Int) -> Bool {
  if not 0 <= tie < machine.ties.size { return true }
  (lift, shift) = (machine.lifts.moves[tie], machine.shifts.moves[tie])
  made_after(machine.pass, lift, machine.limits?.lift) == lift
    and made_after(machine.pass, shift, machine.limits?.shift) == shift
}

// Where each tie lies now.
pub fn Machine.track(self) -> List<Offset> { @ties.map(tie => tie.position()) }

// Where each tie lay before the latest job.
pub fn Machine.track_before_job(self) -> List<Offset> {
  List.filled_by(@ties.size, tie => {
    @ties[tie].origin.plus(Offset { up: @lifts.earlier[tie], right: @shifts.earlier[tie] })
  })
}

// Where the latest job has left each tie, or is going to.
pub fn Machine.track_after_job(self) -> List<Offset> {
  before = @track_before_job()
  List.filled_by(before.size, tie => before[tie].plus(@move_at(tie)))
}

// The whole move that the latest job has made at a tie, or is going to.
pub fn Machine.move_at(self, tie: Size) -> Offset {
  Offset { up: @lifts.moves[tie], right: @shifts.moves[tie] }
}

// The part of that move which falls to one pass.
pub fn Machine.move_in(self, pass: Int, tie: Size) -> Offset {
  passes.move_in(pass, @move_at(tie), @limits)
}

// How much of its whole move a tie has had so far.
fn Machine.made_at(self, tie: Size) -> Offset {
  @ties[tie].moved.minus(Offset { up: @lifts.earlier[tie], right: @shifts.earlier[tie] })
}

pub spec fn lifts_made(machine: Machine) -> [Int] {
  range_list(0, machine.ties.size)
    .map(tie => machine.ties[tie].moved.up - machine.lifts.earlier[tie])
}

pub spec fn shifts_made(machine: Machine) -> [Int] {
  range_list(0, machine.ties.size)
    .map(tie => machine.ties[tie].moved.right - machine.shifts.earlier[tie])
}

pub fn Machine.check_on_line(self, span: Span) {
  if span.last >= @ties.size { fail Refusal.off_line }
}
