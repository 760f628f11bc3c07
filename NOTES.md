# Notes

## Rules that must always hold
Trains run between passes, so these hold after every pass, and after a stop in any pass, unless a rule says otherwise.

1. Track is never commanded downward, or beyond a fixed point's allowance.
2. Once an obstacle on the line has been reported, the tools never plunge there, however close the machine was.
3. A job leaves no ramp steeper than the limit, in its lifts or its shifts, anywhere along it, even if it's ended early.
4. No tie is moved past its job's own aim for it or away from that, and no tie outside the job is moved at all.
5. No pass lifts or shifts a tie by more than its job's limits. Unless it's stopped or a fixed point is marked on the way, the job still leaves the track exactly where it would without them.
6. A stop at a tie moves neither that tie nor any beyond it, and gives no tie more than its pass had planned.
7. The targets that a job is working toward can't change while it's under way.
8. No caller can keep another who's connected from stopping a job or making a mark.
9. A report tells the truth. It shows the track as it was and as it is, and every correction that wasn't made. It lists for packing by hand every tie that its job moved without packing it, and no other.
10. No bump that a job changes is worse than its report's worst. This is only about the track before the first pass and after the last, so a bump between passes can be worse.

## Other rules
**The track**
- The track is one center line. There's no cant, twist or curve, and a tie stays exactly where it's put.
- Beyond either end of the line, a wheel is taken to be level and in line with the last tie.
- A point on a straight line is found by rounding its rise from the earlier end to a tenth, with a half going to the even tenth. A mean bump is rounded the same way.

**Jobs**
- A PLAN or a SMOOTH is only refused as `busy` if it isn't `off_line` or `no_targets`.
- The ramp limit is on what the machine adds, and not on the slope that the track already had. So a dip that's steeper than the limit is only partly filled, and a taper can itself measure as a bump.
- Where a shift has to change sides faster than the ramp allows, the tie that the machine reaches first has its way.
- SMOOTH takes the rear wheel to be on track that has reached its aim, less `raise`, even where it can't. So a tie's correction isn't just its measured bump, and one that gets all of it can still show a bump.
- A tie's lift and its shift are split into passes separately. A job has as many passes as its moves need, but never fewer than the number of the pass that it's in. So a stop or a fixed point can leave it with a last pass that moves nothing.

**Marks**
- A mark that runs past the end of the line is refused whole, even an obstacle.
- Where fixed points overlap, the tighter allowance holds in each direction.
- An allowance counts the moves of every job, so `FIX first last 0 0 0` is refused at a tie that has been moved, and no mark holds a tie just where it lies now.
- A new fixed point affects a job that's under way: the whole moves are tapered afresh, also behind the machine, and the remaining passes follow from them. No move grows, or drops below what's been made. Where a shift changes sides, a few ties can then get less than a fresh plan would give them, which is reported as `ramp`.
- An obstacle that's marked behind the machine counts from the next pass.

**Reports**
- What a stop costs is reported as `stopped`, even behind the machine. The job counts as stopped even if that cost nothing.
- A report ignores a fixed point as too late at the ties that were behind the machine, in what was the last pass when the FIX came. So one that itself makes the present pass the last is in time, and so is one whose pass only a later stop makes the last.
- The server is never told that a tie has been packed by hand. A later job that moves the tie lists it again.

**Connections**
- A blank line of over 256 bytes is `too_long`, like any other line of that length, and closes the connection.
- A request that's cut off before the end of its line isn't run.
- A connection that's silent for 10 minutes is closed with no reply, and so is one that takes over 30 seconds to finish a line. None is closed to make room for a new caller, even if it has sent nothing yet.
