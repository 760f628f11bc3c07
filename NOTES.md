# Notes

## Open questions about the spec
- **What is "the limit" on a ramp?** Taken as 1 mm from one tie to the next (1 in 600), unless the server is started with another. It holds for shifts as well as lifts, and anywhere in a job, not only at its ends.
- **Do ramps and allowances start afresh with each job?** Taken as no. They count all that has been done since the server started, or running one job twice would double a ramp, or push the track into a platform.
- **May a tie with an obstacle be lifted without being packed?** Taken as no, since it would hang in the air. It stays where it is, and its neighbors taper down to it.
- **What if a mark is too close in front of a working machine to ramp down for?** The mark and the ramp can't both be honored. The mark is refused, so the caller knows that the tie isn't protected. The job carries on, and even a STOP's run-out plunges there. The alternative is to take the mark, and leave a ramp that's too steep.
- **Should a mark be refused whole for the sake of one tie?** Taken as yes, so that a refusal changes nothing. If one tie is too close to the machine, or already beyond a new allowance, the rest of the stretch is unprotected until it's marked again. The alternative is to mark the ties that can be, and list the others.
- **Does a caller who disconnects end the job?** Taken as no. The track has a step in it at the machine, until someone steps or stops the job, and a server with no room for another connection lets nobody new in to do that. The alternative is to stop a job that has been left for some time.
- **May a mark during a job make any move larger?** Taken as no, so no tie moves further than an earlier REPORT showed. Where a shift changes sides, a few ties can then get less than a fresh plan would give them, which is reported as `ramp`. The alternative is to plan the rest of the job again.
- **Should anything be saved, or callers sign in?** Taken as no. A restart lays the line afresh, and anyone who can connect may do anything.

## Rules that must always hold
1. Track is never commanded downward.
2. Track is never moved beyond a fixed point's allowance.
3. The tools never plunge at a tie that's marked as having an obstacle.
4. A job leaves no ramp steeper than the limit, even if it's ended early.
5. No tie is moved past its target or away from it, and no tie outside the job is moved at all.
6. The report tells the truth: it shows the track as it was and as it is, and every correction that wasn't made.

## Other rules
- The track is one center line. There's no cant, twist or curve, and a tie stays exactly where it's put.
- The ramp limit is on what the machine adds, and not on the slope that the track already had. So a dip that's steeper than the limit is only partly filled, and a taper can itself measure as a bump.
- A job's first and last ties don't move, so that its tapers lie inside it.
- Where a shift has to change sides faster than the ramp allows, the tie that the machine reaches first has its way.
- There's one job at a time. It only advances when it's asked to, and waits where it is if its caller disconnects. Any caller can step it or stop it.
- A change of targets doesn't affect a job that's under way. A new mark does: the rest of the job is tapered afresh.
- SMOOTH takes the rear wheel to be on track that has reached its aim, less `raise`, even where it can't. So a tie's correction isn't just its measured bump, and one that gets all of it can still show a bump.
- Marks can't be removed. Where fixed points overlap, the tighter allowance holds in each direction.
- A fixed point is refused if one of its ties has already been moved further than it allows.
- A point on a straight line is found by rounding its rise from the earlier end to a tenth, with a half going to the even tenth. A mean bump is rounded the same way.
- Beyond either end of the line, a wheel is taken to be level and in line with the last tie.
- A report only blames a mark that was there when the machine reached the tie, and a fixed point only where its allowance is used up.
- The reports of the last 20 jobs to end are kept.
- A request that's cut off before the end of its line isn't run.
- A connection that's silent for 10 minutes is closed, and so is one that takes over 30 seconds to finish a line.
