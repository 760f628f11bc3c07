# Notes

## Open questions about the spec
- **Should a list of ties to pack by hand outlast its report?** Taken as no. It goes with the report, once 20 more jobs have ended, and the server is never told that a tie has been packed. A later job that moves the tie lists it again. The alternative is a list for the whole line, which callers tick off.
- **How is a tie held still once an earlier job has moved it?** Allowances count all jobs, so `FIX first last 0 0 0` is then refused as `already_beyond`. Taken as intended. The caller can allow just what MEASURE shows as `moved`, which stops any more lift, but lets the tie be shifted back toward where it first lay. The alternative is a mark that holds a tie where it lies now.

## Rules that must always hold
1. Track is never commanded downward.
2. Track is never moved beyond a fixed point's allowance.
3. Once an obstacle on the line has been reported, the tools never plunge there, however close the machine was.
4. A job leaves no ramp steeper than the limit, even if it's ended early.
5. No tie is moved past its target or away from it, and no tie outside the job is moved at all.
6. The report tells the truth: it shows the track as it was and as it is, and every correction that wasn't made.
7. Every tie that a job moved without packing it is listed in that job's report for packing by hand, and no other tie is.

## Other rules
- The track is one center line. There's no cant, twist or curve, and a tie stays exactly where it's put.
- The ramp limit holds for shifts as well as lifts, and anywhere in a job, not only at its ends.
- Ramps and allowances count all that has been done since the server started, and don't start afresh with each job.
- The ramp limit is on what the machine adds, and not on the slope that the track already had. So a dip that's steeper than the limit is only partly filled, and a taper can itself measure as a bump.
- A job's first and last ties don't move, so that its tapers lie inside it.
- Where a shift has to change sides faster than the ramp allows, the tie that the machine reaches first has its way.
- There's one job at a time. It only advances when it's asked to, and waits where it is if its caller disconnects. Any caller can step it or stop it.
- A change of targets doesn't affect a job that's under way. A new fixed point does: the rest of the job is tapered afresh, and no move gets larger. Where a shift changes sides, a few ties can then get less than a fresh plan would give them, which is reported as `ramp`.
- An obstacle keeps the tools out, and changes no move. Its tie goes with the rails, and is packed by hand.
- SMOOTH takes the rear wheel to be on track that has reached its aim, less `raise`, even where it can't. So a tie's correction isn't just its measured bump, and one that gets all of it can still show a bump.
- Marks can't be removed. Where fixed points overlap, the tighter allowance holds in each direction.
- A fixed point is refused whole if one of its ties has already been moved further than it allows, or else if the machine can't ramp down in time. The refusal gives the lowest of its ties from which it would be accepted right now.
- A mark that runs past the end of the line is refused whole, even an obstacle.
- A point on a straight line is found by rounding its rise from the earlier end to a tenth, with a half going to the even tenth. A mean bump is rounded the same way.
- Beyond either end of the line, a wheel is taken to be level and in line with the last tie.
- A report goes by the marks that a tie had when the machine reached it, and only blames a fixed point where its allowance is used up.
- The reports of the last 20 jobs to end are kept.
- A request that's cut off before the end of its line isn't run.
- A connection that's silent for 10 minutes is closed, and so is one that takes over 30 seconds to finish a line.
