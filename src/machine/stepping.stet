// Works a job as it's planned, a tie at a time and pass by pass.
part of machine

// How far the machine has got in this pass, which is the present one or one that it has finished.
pub fn Machine.reached_in(self, pass: Int) -> Size {
  if pass == @pass { @next } else { @end }
}

// The machine has gone forward, and no further than the start of the next pass. Each tie that it
// passed was given that pass's move there, and no other was touched.
pub spec fn is_worked(before: Machine, after: Machine) -> Bool {
  reached = after.reached_in(before.pass)
  (after.pass == before.pass or (after.pass == before.pass + 1 and after.next == after.first))
    and before.next <= reached
    and after.limits == before.limits
    and after.ties.size == before.ties.size
    and every tie in 0..after.ties.size {
      if before.next <= tie < reached {
        lift = made_in(before.pass, after.lifts.moves[tie], before.limits?.lift)
        shift = made_in(before.pass, after.shifts.moves[tie], before.limits?.shift)
        is_tamped(before.ties[tie], after.ties[tie], lift, shift)
          and is_within_limits(lift, shift, before.limits)
      } else {
        after.ties[tie] == before.ties[tie]
      }
    }
}

// The machine has got this far in its pass, and has the same plan. If that's the end of a pass
// which isn't the last, it's waiting to begin the next.
pub spec fn is_stepped_to(before: Machine, after: Machine, goal: Int) -> Bool {
  after.lifts == before.lifts
    and after.shifts == before.shifts
    and after.end == before.end
    and if before.next < goal and goal == before.end and not is_in_last_pass(before) {
      after.pass == before.pass + 1 and after.next == before.first
    } else {
      after.pass == before.pass and after.next == goal
    }
}

// Works the tie that's under the tools, and moves on to the next.
fn Machine.advance(edit self) {
  proved require @next < @end
  claim is_stepped_to(old self, self, old @next + 1) and is_worked(old self, self)

  begins_again = @next + 1 == @end and @pass < @passes()
  move = @move_in(@pass, @next)
  @ties[@next].tamp(move)
  if begins_again {
    @pass += 1
    @next = @first
  } else {
    @next += 1
  }
}

// Advances by this many ties, or to the end of the pass.
pub fn Machine.work(edit self, ties: Size) {
  claim is_stepped_to(old self, self, min(old @next + ties, old @end))
  claim is_worked(old self, self)

  for _ in @next..min(@next + ties, @end) { @advance() }
}
