# Reviews

## 2027-01-09, of ac97a9e
I found one bug, which only shows when memory is short. I found no wrong move and no wrong report.

### Bug: callers who don't read their replies can keep a STOP or a mark from going through
**Input.** Start the server with `STET_MEMORY=128M` and `--ties 20000`.
1. Caller A sends `SMOOTH 0 1000 20` and `STEP 1 50`.
2. Open 700 more connections. Each sends the line `MEASURE 0 120` 1,000 times, and reads nothing.
3. Three seconds later, A sends `STOP 1`.

**The right answer** is `OK 18 job=1 machine=idle` and its rows. README says that 128 MB is enough for this line, and that even when memory is short, "a STOP or a mark goes through". It does go through behind 300 callers who leave `REPORT` or `MEASURE 0 19999` unread.

**What it did.** A's connection was reset with no reply, not even `ERR full`, and the job stayed at `machine=working next=50`. The log has `task stopped: Memory`, inside the stop. STOP failed on new connections too, for about a minute.

With less room, it takes fewer callers, and marks fail too:

| Memory | Such callers | What was reset, and not carried out |
|-|-|-|
| 128M, with 20 whole-line reports kept | 300 (200 did no harm) | STOP |
| 64M | 300 | STOP, `OBSTACLE 500 500` and `FIX 700 800 5 5 5` |
| 16M | 30 | the same three |

With no limit set, on a machine with 24 GB, 900 such callers did no harm.

### For the owner to decide
These look deliberate, and README or NOTES names most of them. I tried each, and it could hurt a user. The first four begin with `TARGET 100 100 0`, `TARGET 500 100 0` and `PLAN 100 500`.
1. **A refused FIX protects nothing, and the job goes on.** After `STEP 1 50`, `FIX 160 300 0 0 0` gives `too_close from=198`. Unless the caller sends it again from there, `STEP 1 401` lifts tie 250 by 106.1 mm. Should the ties that can still be protected be marked, or the job be held?
2. **A stop at a tie that's too close doesn't stop the job.** After `STEP 1 150`, `STOP 1 260` gives `too_close from=356`, and the next `STEP 1 20` works straight past tie 260. This is NOTES's open question.
3. **A job that's abandoned leaves a step in the track.** Disconnect after `STEP 1 150`, and tie 249 stays lifted by 106.5 mm, and tie 250 by nothing, until someone steps or stops the job. Should it be ramped down after a while?
4. **A list of ties to pack by hand can be lost unread.** After `OBSTACLE 300 300` and `STEP 1 401`, tie 300 is 111.2 mm up and unpacked. Twenty more jobs, even ones that move nothing, make `REPORT 1` answer `report_gone`. Only MEASURE's `moved` and `plunges` then hint at it.
5. **A restart forgets the marks, and uses the job numbers again.** Mark a cable at tie 300, start job 1, and restart the server. Another caller's `SMOOTH 200 400 20` is job 1 too, so the first caller's `STEP 1 101` drives it, and plunges at tie 300. No reply shows that there was a restart.
6. **A mark or a STOP is dropped if it's sent behind a line that closes the connection.** A blank line is enough, as in a file of marks. So is a request that waits 30 seconds for memory and gets `full`, which README doesn't list as closing it: at 16M, `REPORT 1`, `OBSTACLE 20 20` and `STOP 1`, sent together, get that one refusal, and the job stays under way.
7. **A mistyped FIX can't be put right without a restart.** After `FIX 100 500 0 0 0`, `FIX 100 500 50 50 50` answers `OK 0` and changes nothing.

### What I tried
- About 196,000 random requests on 975 lines, at ramps from 0.1 to 1,000 mm, against a checker of my own that sees only the replies. It covered aims, bumps, ramps, allowances, obstacles, limits, both kinds of stop, each `from`, `why=stopped`, the report's summary and PASSES. All agreed.
- Odd numbers and text, lines of 256 and 257 bytes, cut-off lines, half-closed connections, both timeouts, a line of one tie and a job of one tie. All were as described, except that a STOP's tie of 20 digits is `bad_arguments` and not `not_ahead`, which harms nobody.
- The longest line, with 20,000 targets, 20,000 single steps (4 s) and thousands of marks, while a second caller sent marks. That caller waited 1.7 s at most.
- Memory limits from 16 to 128 MB, filled with reports and targets. With a single caller, every mark and every stop went through.
