# Track tamping machine

Railway track settles and goes crooked. A *tamper* is the machine that puts it right. It goes along the track one *tie* (or sleeper) at a time, lifts the rails and shifts them sideways, and *plunges* its tools into the stone to pack it under the tie. It can't lower track. It also has to *ramp* its moves up and down gradually, so that it leaves no step for a train to hit.

This program is a TCP server that plays a tamper on a made-up line. You tell it where the track should be, and where bridges, platforms and cables are in the way. It works out the moves that it can safely make, and makes them when you ask. It then reports the track before and after, every correction that it couldn't make, and every tie that's left to pack by hand.

## Run a job
Build the server and start it.

    stet build
    tmp/main --listen 127.0.0.1:7412

Connect with any client that sends lines, such as `nc 127.0.0.1 7412`. This job fills a dip between ties 1740 and 1746. What you type follows `>`.

    > TARGET 1740 -18.3 3.5
    OK 0
    > TARGET 1746 -19.7 2.9
    OK 0
    > PLAN 1740 1746
    OK 0 job=1 machine=working next=1740 last=1746
    > STEP 1 7
    OK 7 job=1 machine=idle
    tie=1740 move=0.0,0.0 tools=raised
    tie=1741 move=0.7,0.2 tools=plunged
    tie=1742 move=1.0,0.2 tools=plunged
    tie=1743 move=1.2,0.3 tools=plunged
    tie=1744 move=1.0,0.3 tools=plunged
    tie=1745 move=0.6,0.2 tools=plunged
    tie=1746 move=0.0,0.0 tools=raised
    > REPORT 1
    OK 7 job=1 outcome=finished ties_short=0 mean_bump_before=2.8,0.3 mean_bump_after=2.2,0.2 worst_bump_before=3.8,1.3 worst_bump_after=3.0,1.3 hand_pack=0
    tie=1740 before=-18.3,3.5 after=-18.3,3.5 bump_before=-0.9,-0.2 bump_after=-0.9,-0.2
    tie=1741 before=-19.2,3.2 after=-18.5,3.4 bump_before=-2.0,-0.5 bump_after=-1.3,-0.3
    tie=1742 before=-19.8,3.1 after=-18.8,3.3 bump_before=-2.9,-0.5 bump_after=-1.9,-0.3
    tie=1743 before=-20.2,2.9 after=-19.0,3.2 bump_before=-3.7,-0.5 bump_after=-2.5,-0.2
    tie=1744 before=-20.2,2.8 after=-19.2,3.1 bump_before=-3.8,-0.4 bump_after=-2.8,-0.1
    tie=1745 before=-20.1,2.8 after=-19.5,3.0 bump_before=-3.6,-0.2 bump_after=-3.0,0.0
    tie=1746 before=-19.7,2.9 after=-19.7,2.9 bump_before=-2.9,0.1 bump_after=-2.9,0.1

Each TARGET says where a tie should lie, in millimeters up and to the right of the design line, and the ties between aim for the straight line that joins the two. PLAN starts job 1, and STEP works its seven ties. The report shows that tie 1743 came up by 1.2 mm, and `ties_short=0` says that every tie reached its aim. A *bump* is how far a tie lies from the straight line between the machine's wheels, which are 8 ties behind it and 16 ahead.

`--seed N` picks another line, and `--ties N` sets its length (2,000 by default, and up to 20,000). `--ramp MM` sets the *ramp limit*, which is how much neighboring ties' moves may differ (1.0 by default).

## Before you rely on it
- All callers share one machine, which has one job at a time. Any caller can step that job or stop it. There's no sign-in, so listen only where you trust them all.
- A job only advances when it's asked to, and waits where it is if its caller disconnects. Partway through a pass, that can leave a step in the track until someone steps or stops the job.
- Nothing is saved. A restart forgets the targets and the marks, and numbers the jobs from 1 again.
- Only the reports of the last 20 jobs to end are kept, and a list of ties to pack by hand goes with its report.
- A server that's full turns new callers away, so stay connected if you may have to stop a job (see "Memory").

## Protect the track, and stop early
There are two kinds of *mark*, and neither can be removed. FIX marks a *fixed point*, such as a bridge or a platform, whose ties may only move as far as its *allowance*. OBSTACLE marks a cable or the like, where the tools must stay out. A FIX that's refused protects nothing, and the job stays under way.

This job, on a fresh server, has both kinds, and is stopped early.

    > MEASURE 52 52
    OK 1
    tie=52 at=-8.8,6.3 bump=-0.6,0.5 moved=0.0,0.0 plunges=0
    > TARGET 50 -5 6
    OK 0
    > TARGET 60 -5 6
    OK 0
    > FIX 53 54 1.5 0 10
    OK 0
    > PLAN 50 60
    OK 0 job=1 machine=working next=50 last=60
    > STEP 1 3
    OK 3 job=1 machine=working next=53 last=60
    tie=50 move=0.0,0.0 tools=raised
    tie=51 move=1.0,-0.2 tools=plunged
    tie=52 move=2.0,-0.3 tools=plunged
    > FIX 53 60 0 0 0
    ERR too_close from=54 the machine is too close to ramp down in time, so nothing was marked
    > OBSTACLE 53 53
    OK 0
    > STOP 1
    OK 1 job=1 machine=idle
    tie=53 move=1.0,0.0 tools=raised
    > REPORT 1
    OK 11 job=1 outcome=stopped ties_short=11 mean_bump_before=1.5,0.4 mean_bump_after=1.7,0.3 worst_bump_before=2.4,1.6 worst_bump_after=3.6,1.6 hand_pack=1
    …
    tie=53 before=-9.4,6.2 after=-8.4,6.2 bump_before=-1.0,0.1 bump_after=0.0,0.1 unmade=3.4,-0.2 why=stopped,fixed_point pack=by_hand
    …

## The protocol
A request is a line of words. The reply is `OK n …` followed by n rows, or `ERR reason explanation` (src/refusal.stet lists them). A refused request changes nothing, and the lines behind it run in order, even if it's refused as `full`. A line that's empty, or only spaces and tabs, is skipped with no reply.

Any other line that isn't a command, and any line of over 256 bytes, is refused and closes the connection. **Nothing behind it runs,** not even a mark or a STOP.

**Read every reply before you hang up.** Otherwise the requests that the server hasn't reached yet can be lost: of 1,000 marks that are sent like that, only about half are made. Count on a mark or a STOP only when you have its `OK`.

A FIX that's refused as `too_close` or `already_beyond` has `from=N` before its explanation. That's the lowest of its ties from which the same FIX would be accepted right now, or `none`.

Ties are numbered from 0, and `first last` includes both. Distances are millimeters, to a tenth, and up to 1,000 in a request. A pair is `up,right`, and a position is measured from the design line, which is straight and level.

| Request | What it does |
|-|-|
| `STATUS` | Gives the line's length, the ramp limit and the latest job. |
| `MEASURE first last` | Gives each tie's position, bump, total movement and count of plunges, and its target and marks if it has any. |
| `TARGET tie up right` | Sets the position that's wanted at a tie. Ties between two targets aim for the straight line that joins them. |
| `FORGET first last` | Removes targets. |
| `FIX first last up left right` | Marks a fixed point, such as a bridge or a platform. These ties may move no further than this from where they lay when the server started. |
| `OBSTACLE first last` | Marks cables or the like, wherever the machine is. The tools stay out of these ties from then on, but the ties still move with the rails. To hold one still that hasn't been moved yet, use `FIX first last 0 0 0`. |
| `PLAN first last [lift shift]` | Starts a job toward the targets, and gives its number. The job has to lie between two targets. |
| `SMOOTH first last raise [lift shift]` | Starts a job that needs no targets. Each tie aims for the line between the wheels, plus `raise`, which helps to level out humps. It ignores any targets, and can lift track past them. |
| `STEP job [ties]` | Advances by one tie, or by this many, up to the end of the pass. |
| `STOP job` | Ends the job early. The machine goes on just far enough to ramp the present pass down, and drops any later ones. |
| `STOP job tie` | The same, but the present pass goes on as planned, and dies away so as to end at this tie. |
| `REPORT job` | Gives each tie's position and bump before the first pass and after the last. Until the job ends, "after" is what its plan will leave. |
| `PASSES job` | Gives a row for each pass, worked or still planned, of any job whose report is on hand. |

Where a correction falls short, its row has `unmade`, and `why` for the lift and the shift: `downward`, `fixed_point`, `ramp`, `stopped`, or `-` if that part was made.

`worst_bump_before` and `worst_bump_after` cover the job's ties, the 16 before them and the 8 after, as far as the line goes, since a job changes those bumps too. The rows, means and counts cover only the job's ties. Between passes, a bump can be worse than either figure, so MEASURE the track before trains run on it.

A row ends with `pack=by_hand` if any pass lifted or shifted that tie with the tools raised, or is going to. The report's first line ends with `hand_pack`, which counts those rows.

### Correcting a target
While a PLAN job is under way, in any pass, its *survey* is closed. That runs from the last target at or before the job's first tie to the first target at or after its last, and includes both. A TARGET or FORGET that would add, change or remove a target there is refused whole as `busy`, unless it's `bad_arguments` or `off_line`. Stop the job, correct the target, and plan again. One that changes nothing there is accepted, and so is any during a SMOOTH job.

### Several passes
A large correction is made in several *passes* over the same ties, and trains run between them. `lift` and `shift` are the most that one pass may lift a tie, and shift it either way. Give both or neither, each from 1 to 1,000 mm. Without them, a job has one pass. Each tie's whole move is planned in the same way, and every pass makes as much of what's left as the limits allow. This example begins on a fresh server.

    > TARGET 100 100 0
    OK 0
    > TARGET 500 100 0
    OK 0
    > PLAN 100 500 50 5
    OK 0 job=1 machine=working next=100 last=500 pass=1 passes=3
    > STEP 1 1000
    OK 401 job=1 machine=working next=100 last=500 pass=2 passes=3
    …
    tie=300 move=50.0,3.8 tools=plunged
    …
    > OBSTACLE 300 300
    OK 0
    > PASSES 1
    OK 3 job=1
    pass=1 ties=399 most=50.0,5.0 hand_pack=0
    pass=2 ties=299 most=50.0,1.7 hand_pack=1
    pass=3 ties=199 most=16.7,0.0 hand_pack=1

Every pass goes from the job's first tie to its last, and the rows of STEP and STOP show that pass's move. Between passes the machine waits at the first tie, and the job is still under way, so the next STEP begins the next pass. While a job with limits is under way, PLAN, SMOOTH, STEP and STATUS give its `pass` and `passes`. Its report has `passes` too.

In a row of PASSES, `ties` counts the ties that the pass moves, and `hand_pack` those of them with the tools raised. `most` is its largest lift and its largest shift, without a sign.

### Stopping at a tie
`STOP job tie` works on toward the tie and ends the job, in one request. It moves neither that tie nor any beyond it, and leaves no mark, so a later job can move them. Its rows run from `next` to the last tie that it moves. On a fresh server, with the same targets:

    > PLAN 100 500
    OK 0 job=1 machine=working next=100 last=500
    > STEP 1 50
    OK 50 job=1 machine=working next=150 last=500
    …
    > STOP 1 180
    ERR too_close from=198 the machine is too close to ramp down in time, so the job is still under way
    > STOP 1 300
    OK 150 job=1 machine=idle
    tie=150 move=50.0,-0.9 tools=plunged
    …
    tie=299 move=1.0,1.0 tools=plunged

The tie has to be from `next` to `last`, or the stop is refused as `not_ahead`. It's refused as `too_close` if even a plain STOP would have to move that tie or one beyond it, and `from` is then the nearest tie that would be accepted.

### Memory
128 MB of memory (`STET_MEMORY=128M`) is enough for the longest line and its reports, however many passes they have, and serves about 375 callers at once. 64 MB serves about 170, and 16 MB about 20. Any more are turned away with `full`, whatever they came to ask, so stay connected if you may have to stop a job.

Room is always kept for a mark or a STOP from a caller who's connected, whatever the others do. To keep it, the server may answer `full` to a new job, a TARGET, a REPORT, a PASSES, a MEASURE of over 25 ties or a STEP of over 75. If the room that such a request needs is only taken up by replies that are still being sent, it first waits for up to 30 seconds, or until another line arrives behind it.

## What's proved
The compiler proves the rules below from claims in the code, most of which are in src/machine.stet, src/promises.stet and src/report.stet. They hold for every sequence of commands. Nothing but a command can change the state, and one that's acknowledged has been carried out just as it was read. Where a rule says that a request is accepted, it takes for granted that the server has the memory for it (see "Where the proofs stop").

**The track**
- No tie is ever lowered.
- No tie is ever beyond its allowance, and an allowance is never widened or lost.
- An obstacle on the line is always accepted, wherever the machine is, and leaves the plan as it was. Its ties stay marked, and the tools never plunge there again.
- After every pass, and after a stop in any pass, neighboring ties' moves differ by no more than the ramp limit that the server was started with. That goes for the pass's own moves, for the job's, and for the total of all jobs. Partway through a pass there can be a step under the machine, which stays until someone steps or stops the job.
- No tie moves further than the correction that was wanted for it, or the other way, or at all if it's outside the job. That correction is the tie's aim, less where it lay when the job was planned. This is about a job's own aims, and a SMOOTH job's take no account of the targets.
- A job's first and last ties don't move.

**Passes**
- No pass lifts or shifts a tie by more than the limits that its job was given. Each makes as much of what's left of the whole move as they allow.
- Unless it's stopped or a fixed point is marked on the way, a job leaves the track exactly where it would without limits. A stop or a fixed point can only make its moves smaller.
- A STEP never goes beyond the end of a pass. The machine then begins another just when some move still needs one.
- The tools never plunge where a pass has nothing to do.

**Commands**
- A command that's refused changes nothing.
- A mark that's acknowledged is put on every tie that it names, and on no other, and restricts no more than it says.
- A fixed point on the line is refused just when one of its ties is `already_beyond` it, or else the machine is `too_close`: no way of making the job's remaining moves smaller would keep to both the allowance and the ramp. The refusal's `from` is the lowest of its ties from which it would be accepted, and is `none` only if there's no such tie.
- TARGET and FORGET leave the track, the marks and the jobs alone, and no other command changes a target. TARGET only changes the one that it names, and FORGET removes just those that it names.
- While a PLAN job is under way, no target in its survey is added, changed or removed. A TARGET or FORGET on the line is refused just when it would do that, and then as `busy`.
- A job only starts when none is under way, and gets the next number. STEP and STOP only drive the job that they name, and STEP never changes its plan.
- When a job is planned, no other plan within these rules would lift any tie further.
- Wherever the machine is, a job that's under way can be stepped, or ended by a plain STOP. That stop ramps down to what the earlier passes left, as fast as the limit allows, and goes no further.
- Once it has been read, a STOP or a mark is tried at once, and never waits for memory.
- Only STEP and STOP move the track. They give a row for each tie that the machine passed, with the move that the tie had and whether the tools plunged there.

**Stopping at a tie**
- It touches neither that tie nor any beyond it, gives no tie more than its pass had planned, and changes no mark.
- Each tie on the way gets as much lift and shift as that rule and the ramp limit leave room for. The job is then over, and the reply's last row, if it has any, is a tie that was moved.
- In a job that's under way, it's refused just when the tie is `not_ahead`, or else the machine is `too_close`: there's no way to ramp down by that tie. The refusal's `from` is the nearest tie at which it would be accepted.

**Reports**
- A report has a row for each tie of its job, with where the tie lay before, and where the job has left it or will leave it. What was made and what's `unmade` add up to the correction that was wanted.
- Each shortfall has a cause. It's `downward` just when the tie was wanted lower, and `fixed_point` only where the allowance is used up. A FIX that comes during what is then the last pass is never blamed at a tie that the machine has already passed. The cause is never `stopped` in a job that finished.
- A row is listed for packing by hand just when a pass moved its tie without a plunge, or one is going to move it at an obstacle.
- If a job leaves a bump changed, anywhere on the line, that bump was no worse than `worst_bump_before`, and is no worse than `worst_bump_after`.
- Once a job has ended, its report says truly whether it finished or was stopped, and is never rewritten.

## Where the proofs stop
They begin with a request that has been parsed, and end with the values in its reply. They're about calls that return. Overflow and indexes are checked at run time, and a panic ends one connection, and leaves the machine as it was. A server that has no room for another connection turns it away with `full`, whatever it came to ask. The machine then waits where it is.

They don't cover running out of memory. It's proved that each request that may be refused as `full` only runs after a check for room. That the check leaves enough for a STOP or a mark rests on sizes that were measured (src/memory.stet), and is only tested.

## What's only tested
Tests check the following, and no proof covers it.
- Requests are parsed correctly, values are written correctly as text, and replies are sent. That includes all that MEASURE and STATUS show.
- Each tie's aim is found correctly, from the targets or by smoothing, and targets outside a job's survey have no say in its aims.
- The line is made up and a bump is measured as described. A report's `ties_short`, `hand_pack` and mean bumps are right, and its worst bumps are no higher than the real ones.
- The counts in `passes` are right, and so is all that PASSES shows.
- A plan's shifts are as full as they can be, and a fixed point during a job takes no more from the job than it must.
- An obstacle takes nothing from the shifts of a job that's planned later.
- A shortfall is rightly put down to `ramp` or to `stopped`, and the last 20 reports stay on hand.
- A STOP or a mark has the memory that it needs, behind any crowd of callers.
- The server copes with callers who act at once, and with connections that are cut off or silent.

The tests in src/scenes/ run the whole server on a simulated network, with a file for each subject. Some of them send random requests, at random ramp limits, and compare every reply with that of a plain model, src/model.tests. Those in src/commands.tests send random requests too, and check the rules from the replies alone. Three scripts in test/ run the built server on the longest line. One of them works 1,000 passes within 128 MB, one has too little memory, and one marks and stops behind random crowds, with 16 to 128 MB.

To check it all, run `stet prove --thorough` and then `stet test --thorough --scripts`.
