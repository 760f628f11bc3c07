# Notes

## Open questions about the spec
- **Should a report also give the worst bump between passes?** Trains run then, and a bump can be worse than at either end of the job. `SMOOTH 100 200 20 5 5` reports `worst_bump_after=7.2,1.5`, but leaves a bump of 8.4 after its third pass. Taken as: the two figures stay those from before the first pass and after the last, like the rest of the report, and README warns of it. The alternative is a worst bump in each row of PASSES.
- **Is a blank line of over 256 bytes skipped, or too long?** Taken as too long, like any other line of that length, so it closes the connection.

## Rules that must always hold
1. Track is never commanded downward.
2. Track is never moved beyond a fixed point's allowance.
3. Once an obstacle on the line has been reported, the tools never plunge there, however close the machine was.
4. A job leaves no ramp steeper than the limit, even if it's ended early.
5. No tie is moved past its job's own aim for it or away from that, and no tie outside the job is moved at all.
6. The report tells the truth: it shows the track as it was and as it is, and every correction that wasn't made.
7. Every tie that a job moved without packing it is listed in that job's report for packing by hand, and no other tie is.
8. No pass lifts or shifts a tie by more than its job's limits.
9. Unless it's stopped or a fixed point is marked on the way, a job leaves the track exactly where it would without limits.
10. Trains run between passes, so all of these rules hold after every pass, and after a stop in any pass.
11. A stop at a tie moves neither that tie nor any beyond it.
12. A stop at a tie gives no tie more than its pass had planned.
13. No caller can keep another who's connected from stopping a job or making a mark.
14. The targets that a job is working toward can't change while it's under way.
15. No bump that a job changes is worse than its report's worst. Despite rule 10, this is only about the track before the first pass and after the last (see the open questions).

## Other rules
- The track is one center line. There's no cant, twist or curve, and a tie stays exactly where it's put.
- The ramp limit holds for shifts as well as lifts, and anywhere in a job, not only at its ends.
- Ramps and allowances count all that has been done since the server started, and don't start afresh with each job. So `FIX first last 0 0 0` is refused at a tie that has been moved, and no mark holds a tie just where it lies now.
- The ramp limit is on what the machine adds, and not on the slope that the track already had. So a dip that's steeper than the limit is only partly filled, and a taper can itself measure as a bump.
- A job's first and last ties don't move, so that its tapers lie inside it.
- Where a shift has to change sides faster than the ramp allows, the tie that the machine reaches first has its way.
- Each pass makes as much of what's left of a tie's whole move as the job's limits allow, for lift and shift separately. It goes from the job's first tie to its last, even where it has nothing to do.
- A job has as many passes as its moves need, but never fewer than the number of the pass that it's in. So a stop or a fixed point can leave it with a last pass that moves nothing.
- A stop ramps the present pass down to what the earlier ones left, and drops the later ones. What that costs is reported as `stopped`, even behind the machine.
- A stop at a tie gives each tie on the way as much of the present pass as still lets it ramp down by the named one. It leaves no mark. Its job counts as stopped even if that cost nothing.
- There's one job at a time. It only advances when it's asked to, and waits where it is if its caller disconnects. Any caller can step it or stop it.
- A new fixed point affects a job that's under way: the whole moves are tapered afresh, also behind the machine, and the remaining passes follow from them. No move grows, or drops below what's been made. Where a shift changes sides, a few ties can then get less than a fresh plan would give them, which is reported as `ramp`.
- An obstacle keeps the tools out, and changes no move. Its tie goes with the rails, and is packed by hand. One that's marked behind the machine counts from the next pass.
- A list of ties to pack by hand goes with its report, and the server is never told that a tie has been packed. A later job that moves the tie lists it again.
- SMOOTH takes the rear wheel to be on track that has reached its aim, less `raise`, even where it can't. So a tie's correction isn't just its measured bump, and one that gets all of it can still show a bump.
- Marks can't be removed. Where fixed points overlap, the tighter allowance holds in each direction.
- A fixed point is refused whole if one of its ties has already been moved further than it allows, or else if one would be after a stop. The refusal gives the lowest of its ties from which it would be accepted right now.
- A mark that runs past the end of the line is refused whole, even an obstacle.
- A point on a straight line is found by rounding its rise from the earlier end to a tenth, with a half going to the even tenth. A mean bump is rounded the same way.
- Beyond either end of the line, a wheel is taken to be level and in line with the last tie.
- A report only blames a fixed point where its allowance is used up. It ignores one as too late at the ties that were behind the machine, in what was then the last pass. That goes by the job as the FIX found it, so one that itself makes the present pass the last is in time.
- The reports of the last 20 jobs to end are kept.
- A request that's cut off before the end of its line isn't run.
- A connection that's silent for 10 minutes is closed, and so is one that takes over 30 seconds to finish a line. None is closed to make room for a new caller, even if it has sent nothing yet.
