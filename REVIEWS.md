# Reviews

## 2027-01-09, of ac97a9e
I found one bug, which only shows when memory is short. I found no wrong move and no wrong report.

### Bug: callers who don't read their replies can keep a STOP or a mark from going through
**Input.** Start the server with `STET_MEMORY=128M` and `--ties 20000`.
1. Caller A sends `SMOOTH 0 1000 20` and `STEP 1 50`.
2. Open 700 more connections. Each sends the line `MEASURE 0 120` 1,000 times, and reads nothing.
3. Three seconds later, A sends `STOP 1`.

**The right answer** is `OK 18 job=1 machine=idle` and its rows. README says that 128 MB is enough for this line, and that even when memory is short, "a STOP or a mark goes through". It does go through behind 300 callers who leave `REPORT` or `MEASURE 0 19999` unread.

**What it did.** A's connection was reset with no reply, not even `ERR full`, and the job stayed at `machine=working next=50`. The log has `task stopped: Memory`, inside the stop. STOP failed on new connections too, for about a minute.

With less room, it takes fewer callers, and marks fail too:

| Memory | Such callers | What was reset, and not carried out |
|-|-|-|
| 128M, with 20 whole-line reports kept | 300 (200 did no harm) | STOP |
| 64M | 300 | STOP, `OBSTACLE 500 500` and `FIX 700 800 5 5 5` |
| 16M | 30 | the same three |

With no limit set, on a machine with 24 GB, 900 such callers did no harm.

### For the owner to decide
These look deliberate, and README or NOTES names most of them. I tried each, and it could hurt a user. The first four begin with `TARGET 100 100 0`, `TARGET 500 100 0` and `PLAN 100 500`.
1. **A refused FIX protects nothing, and the job goes on.** After `STEP 1 50`, `FIX 160 300 0 0 0` gives `too_close from=198`. Unless the caller sends it again from there, `STEP 1 401` lifts tie 250 by 106.1 mm. Should the ties that can still be protected be marked, or the job be held?
2. **A stop at a tie that's too close doesn't stop the job.** After `STEP 1 150`, `STOP 1 260` gives `too_close from=356`, and the next `STEP 1 20` works straight past tie 260. This is NOTES's open question.
3. **A job that's abandoned leaves a step in the track.** Disconnect after `STEP 1 150`, and tie 249 stays lifted by 106.5 mm, and tie 250 by nothing, until someone steps or stops the job. Should it be ramped down after a while?
4. **A list of ties to pack by hand can be lost unread.** After `OBSTACLE 300 300` and `STEP 1 401`, tie 300 is 111.2 mm up and unpacked. Twenty more jobs, even ones that move nothing, make `REPORT 1` answer `report_gone`. Only MEASURE's `moved` and `plunges` then hint at it.
5. **A restart forgets the marks, and uses the job numbers again.** Mark a cable at tie 300, start job 1, and restart the server. Another caller's `SMOOTH 200 400 20` is job 1 too, so the first caller's `STEP 1 101` drives it, and plunges at tie 300. No reply shows that there was a restart.
6. **A mark or a STOP is dropped if it's sent behind a line that closes the connection.** A blank line is enough, as in a file of marks. So is a request that waits 30 seconds for memory and gets `full`, which README doesn't list as closing it: at 16M, `REPORT 1`, `OBSTACLE 20 20` and `STOP 1`, sent together, get that one refusal, and the job stays under way.
7. **A mistyped FIX can't be put right without a restart.** After `FIX 100 500 0 0 0`, `FIX 100 500 50 50 50` answers `OK 0` and changes nothing.

### What I tried
- About 196,000 random requests on 975 lines, at ramps from 0.1 to 1,000 mm, against a checker of my own that sees only the replies. It covered aims, bumps, ramps, allowances, obstacles, limits, both kinds of stop, each `from`, `why=stopped`, the report's summary and PASSES. All agreed.
- Odd numbers and text, lines of 256 and 257 bytes, cut-off lines, half-closed connections, both timeouts, a line of one tie and a job of one tie. All were as described, except that a STOP's tie of 20 digits is `bad_arguments` and not `not_ahead`, which harms nobody.
- The longest line, with 20,000 targets, 20,000 single steps (4 s) and thousands of marks, while a second caller sent marks. That caller waited 1.7 s at most.
- Memory limits from 16 to 128 MB, filled with reports and targets. With a single caller, every mark and every stop went through.

## 2027-01-09, of 74735d3
The code hasn't changed since the review above, so its bug is still open, and I looked where it didn't. I found one more way to break the same promise, again only under a memory limit. I found no wrong move and no wrong report.

### Bug: callers who read all their replies can keep a STOP or a mark from going through too
**Input.** Start the server with `STET_MEMORY=128M` and `--ties 20000`.
1. Send `SMOOTH 0 19999 5` and `STOP n`, for n from 1 to 20. Then send `SMOOTH 0 19999 20` and `STEP 21 50`.
2. Open 1,500 more connections. Once a second, each sends one `MEASURE 0 120`, and reads the whole reply.
3. After each such round, send `STOP 21` on a new connection.

**The right answer** is `OK 18 job=21 machine=idle` and its rows. README says that 128 MB is enough for this line and its reports, and that "a STOP or a mark goes through". Its warning is about callers who leave replies unread, and here nobody pipelines or leaves anything unread.

**What it did.** All 60 STOPs, over the minute that I tried, were reset with no reply. So were `OBSTACLE 500 500` and `FIX 700 800 5 5 5`. STATUS still answered, with `machine=working next=50`. The log has `task stopped: Memory`.

One round is enough, and a STOP on a connection that was already open fails too. It then clears in about 2 seconds. After one round, `STOP 21 19999` fails with 1,200 callers. At about 1,900, the MEASUREs themselves are reset, and don't get `full`. 1,000 callers did no harm, and nor did 9,000 with no memory limit.

### For the owner to decide
An owner could have wanted each of these, but I tried them, and they could hurt a user. Each begins on a fresh server with the default options.
1. **A long file of marks is cut short if its sender hangs up without reading.** I put `OBSTACLE i i`, for i from 0 to 999, in a file, and sent it with bash's `cat FILE > /dev/tcp/127.0.0.1/PORT`, which succeeded. Only 494 ties were marked, and `SMOOTH 800 1000 20` and `STEP 1 101` then plunged at tie 900. A file of 100 lines works, which makes the habit look safe, and so does any file if the replies are read. README does say to count on a mark only when you have its `OK`.
2. **Correcting a target doesn't reach the job that's under way, and nothing says so.** After `TARGET 100 100 0`, `TARGET 500 100 0` and `PLAN 100 500`, set ties 100, 300 and 500 to `10 0`. Each gets `OK 0`. `STEP 1 401` leaves tie 300 at `at=100.0,0.0 … target=10.0,0.0`, which can't be lowered, and its row in the report shows nothing amiss. NOTES gives this rule, but README doesn't. Should TARGET warn, or be refused as `busy`?
3. **SMOOTH lifts surveyed track past its targets.** Set ties 100, 300 and 500 to `0 0`, and work `PLAN 100 500`, which puts tie 300 on its target. Working `SMOOTH 100 500 20` then leaves it at `at=19.9,0.1 … target=0.0,0.0`. The code means to ignore targets, but README only says that SMOOTH needs none, and NOTES's rule 5 says "No tie is moved past its target or away from it". Is that rule only about a job's own aims?
4. **A report leaves out the bumps that a job makes just outside itself.** `SMOOTH 1320 1370 5` and `STEP 1 51` report `worst_bump_after=3.9,0.5`. But the job deepened the bump at tie 1374 from -2.8 to -5.0, since the rear wheel is on lifted track there. In 64 of 450 smoothing jobs of up to 200 ties, such a bump was worse than the reported worst. Should the summary cover the 16 ties before the job and the 8 after it?
5. **A STEP that's sent twice works the next pass.** With the first two targets of item 2, send `PLAN 100 500 50 5`, and then `STEP 1 1000` twice, as after a lost reply. The second works all of pass 2, though trains run between passes. Should it take a request of its own to begin a pass?

### What I tried
- Odd and extreme values of each option. Each command as a connection's first line, whole and a byte at a time. HTTP requests with a mark inside, which marked nothing.
- One caller's batches of up to 100,000 requests, lasting up to 45 s, and eight batches at once. A FIX, an obstacle and a FORGET for each of 20,000 ties took 14 s at most. A caller who took a minute to read its replies got them all.
- At 128 MB, 3,000 jobs in a row, most on the whole line, with no growth in memory. Also jobs of over 10,000 passes, one of them worked to its end, with PASSES just as it had been planned.
- At 128 MB, with 20 long reports and 20,000 targets, up to 500 callers who kept fetching reports or measurements while another marked and stopped. Every mark and stop went through.
- Filling 16 to 128 MB with reports, after which a short job could always still start. Running out of connections, and SIGTERM amid long replies, which all arrived whole.
- Planning again after a stop, and a fixed point behind the machine followed by a stop.
