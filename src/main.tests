// These tests run the real main on a simulated network and clock.
import random
import runtime
import tasks
import server/scenarios {
  checkpoint, close, kill, run_command, send_sigterm, start, wait, write_bytes,
}
import ./model { Model, Pair, Request, mm }

with scenarios

fn on_the_default_line(scenario: fn()) { with_options([], scenario) }

fn on_a_short_line(scenario: fn()) { with_options(["--ties", "200"], scenario) }

fn with_options(options: [Str], scenario: fn()) {
  listen: List<Str> = ["--listen", "127.0.0.1:8090"]
  scenarios.run(main, settings: listen + options, scenario)
}

// Sends a request on the named connection, which stays open, and returns the reply.
fn send(connection: Str, request: Str) -> Text {
  write_bytes(connection, "{request}\n", 1s).bytes().utf8_lossy().trim_end()
}

test "the machine measures the line" {
  on_a_short_line(() => {
    expect send("a", "MEASURE 50 51") == """
      OK 2
      tie=50 at=-7.9,6.3 bump=0.4,1.1 moved=0.0,0.0 plunges=0
      tie=51 at=-8.3,6.2 bump=0.0,0.7 moved=0.0,0.0 plunges=0
      """
    expect send("a", "MEASURE 199 200") == "ERR off_line the line has no such tie"
    expect send("a", "MEASURE 199 199\r").starts_with("OK 1\ntie=199 ")
  })
}

test "one caller's marks are seen by another" {
  on_a_short_line(() => {
    expect send("a", "FIX 50 50 5 0 12.5") == "OK 0"
    expect send("a", "OBSTACLE 50 51") == "OK 0"
    expect send("b", "MEASURE 50 50").ends_with("plunges=0 allowance=5.0,0.0,12.5 obstacle=yes")
    expect send("b", "MEASURE 51 51").ends_with("plunges=0 obstacle=yes")
    expect send("b", "MEASURE 52 52").ends_with("plunges=0")
  })
}

test "a target is kept until it's forgotten" {
  on_a_short_line(() => {
    expect send("a", "TARGET 50 2 -0.5") == "OK 0"
    expect send("b", "MEASURE 50 50").ends_with("plunges=0 target=2.0,-0.5")
    expect send("a", "FORGET 0 50") == "OK 0"
    expect send("b", "MEASURE 50 50").ends_with("plunges=0")
  })
}

// Plans job 1, which wants ties 50 to 60 far higher, and about where they are from side to side.
fn plan_job_on_ties_50_to_60() {
  for request in ["TARGET 50 40 0", "TARGET 60 40 0", "FIX 50 60 99 0 0"] {
    expect send("a", request) == "OK 0"
  }

  expect send("a", "PLAN 50 60") == "OK 0 job=1 machine=working next=50 last=60"
}

test "the machine advances a tie at a time, and ramps down when it's stopped" {
  on_a_short_line(() => {
    expect send("a", "STATUS") == "OK 0 ties=200 ramp=1.0 job=0 machine=idle"
    expect send("a", "PLAN 50 60").starts_with("ERR no_targets ")
    plan_job_on_ties_50_to_60()
    expect send("a", "STEP 1")
      == "OK 1 job=1 machine=working next=51 last=60\ntie=50 move=0.0,0.0 tools=raised"
    expect send("a", "STEP 1 3").ends_with("\ntie=53 move=3.0,0.0 tools=plunged")
    expect send("a", "STOP 1") == """
      OK 2 job=1 machine=idle
      tie=54 move=2.0,0.0 tools=plunged
      tie=55 move=1.0,0.0 tools=plunged
      """
    expect send("a", "STOP 1").starts_with("ERR job_over ")
  })
}

test "the tools plunge at a tie that's shifted but not lifted" {
  on_a_short_line(() => {
    for request in ["TARGET 50 -40 40", "TARGET 60 -40 40", "PLAN 50 60", "STEP 1"] {
      expect send("a", request).starts_with("OK ")
    }

    expect send("a", "STEP 1 2").ends_with("\ntie=52 move=0.0,2.0 tools=plunged")
    expect send("a", "STOP 1").ends_with("\ntie=53 move=0.0,1.0 tools=plunged")
    expect send("a", "MEASURE 53 53").ends_with("moved=0.0,1.0 plunges=1")
  })
}

test "a job ramps up and down at the limit that the server was started with" {
  (ramp, twice) = each(("0.1", "0.2"), ("0.9", "1.8"), ("2.5", "5.0"))
  with_options(["--ramp", ramp], () => {
    expect send("a", "STATUS") == "OK 0 ties=2000 ramp={ramp} job=0 machine=idle"
    plan_job_on_ties_50_to_60()
    expect send("a", "STEP 1 3")
      .ends_with("move={ramp},0.0 tools=plunged\ntie=52 move={twice},0.0 tools=plunged")
    expect send("a", "STOP 1") == "OK 1 job=1 machine=idle\ntie=53 move={ramp},0.0 tools=plunged"
  })
}

test "an option that's out of range is refused, and not rounded or ignored" {
  option =
    each("--ramp 0", "--ramp 0.05", "--ramp 0.15", "--ramp 1000.1", "--ties 0", "--ties 20001")
  scenarios.run(main, autostart: false, () => {
    expect run_command("--listen 127.0.0.1:8090 {option}").exit_code == 2
  })
}

test "a stopped job's report says what was left, and later work doesn't change it" {
  on_a_short_line(() => {
    plan_job_on_ties_50_to_60()
    expect send("a", "REPORT 1").starts_with("OK 11 job=1 outcome=working ")
    for request in ["STEP 1 2", "STOP 1"] { expect send("a", request).starts_with("OK ") }

    report = send("a", "REPORT 1")
    expect report.lines().first_items(4).join("\n") == """
      OK 11 job=1 outcome=stopped ties_short=11 mean_bump_before=1.5,0.4 mean_bump_after=1.6,0.4 worst_bump_before=2.4,1.6 worst_bump_after=3.0,1.6 hand_pack=0
      tie=50 before=-7.9,6.3 after=-7.9,6.3 bump_before=0.4,1.1 bump_after=0.4,1.1 unmade=47.9,-6.3 why=ramp,fixed_point
      tie=51 before=-8.3,6.2 after=-7.3,6.2 bump_before=0.0,0.7 bump_after=1.0,0.7 unmade=47.3,-6.2 why=ramp,fixed_point
      tie=52 before=-8.8,6.3 after=-8.8,6.3 bump_before=-0.6,0.5 bump_after=-0.6,0.5 unmade=48.8,-6.3 why=stopped,fixed_point
      """

    for request in ["OBSTACLE 52 52", "PLAN 50 60", "STEP 2 99"] {
      expect send("b", request).starts_with("OK ")
    }

    expect send("a", "REPORT 1") == report
    expect send("a", "REPORT 2").starts_with("OK 11 job=2 outcome=finished ")
    expect send("a", "REPORT 3").starts_with("ERR no_job ")
  })
}

test "a mark that's made behind the machine isn't blamed for what the ramp held back" {
  mark = each("OBSTACLE 50 50", "FIX 51 51 1 0 0")
  on_a_short_line(() => {
    plan_job_on_ties_50_to_60()
    expect send("a", "STEP 1 3").starts_with("OK 3 ")
    expect send("a", mark) == "OK 0"
    for request in ["STEP 1", "STOP 1"] {
      expect send("a", request).starts_with("OK ")
      for row in send("a", "REPORT 1").lines()[1..=2] {
        expect row.ends_with("why=ramp,fixed_point")
      }
    }
  })
}

// A fresh server with the default options, where ties 100 to 300 are wanted at 10 mm up.
fn with_targets_10_mm_up(scenario: fn()) {
  on_the_default_line(() => {
    send_all(["TARGET 100 10 0", "TARGET 300 10 0"])
    scenario()
  })
}

// Job 1 is working toward those targets, and its next tie is 200.
fn with_job_halfway(scenario: fn()) {
  with_targets_10_mm_up(() => {
    send_all(["PLAN 100 300", "STEP 1 100"])
    scenario()
  })
}

fn send_all(requests: [Str]) {
  for request in requests { expect send("a", request).starts_with("OK ") }
}

// The ties that a report lists for packing by hand, which its first line has to count.
fn packed_by_hand(report: Str) -> List<Int> {
  rows = report.lines().filter(row => row.ends_with(" pack=by_hand"))
  expect report.lines()[0].ends_with(" hand_pack={rows.size}")
  rows.map(row => row.cut(' ').0.trim_prefix("tie=").to_int() else panic("a row has no tie"))
}

fn ties_from(first: Int, last: Int) -> List<Int> {
  List.filled_by(last - first + 1, i => first + i)
}

test "a cable that's found just ahead keeps the tools out of a stop's run-out" {
  with_job_halfway(() => {
    expect send("a", "OBSTACLE 205 205") == "OK 0"
    run_out = send("a", "STOP 1")
    expect run_out.starts_with("OK 24 ")
    expect run_out.lines()[5..=7].join("\n") == """
      tie=204 move=19.2,0.0 tools=plunged
      tie=205 move=18.2,0.0 tools=raised
      tie=206 move=17.2,0.0 tools=plunged
      """
    expect send("a", "MEASURE 205 205")
      == "OK 1\ntie=205 at=5.3,0.1 bump=1.9,0.6 moved=18.2,0.0 plunges=0 obstacle=yes"

    report = send("a", "REPORT 1")
    expect packed_by_hand(report) == [205]
    expect report.lines()[106].ends_with(" unmade=4.7,-0.1 why=stopped,stopped pack=by_hand")
  })
}

test "a cable under the machine only adds the ties ahead to the report, for packing by hand" {
  with_job_halfway(() => {
    before = send("a", "REPORT 1")
    expect packed_by_hand(before) == []
    expect send("a", "OBSTACLE 198 260") == "OK 0"

    after = send("a", "REPORT 1")
    expect packed_by_hand(after) == ties_from(200, 260)
    expect after.replace(" pack=by_hand", "") == before.replace("hand_pack=0", "hand_pack=61")

    steps = send("a", "STEP 1 200").lines()
    expect steps[1] == "tie=200 move=24.1,0.6 tools=raised"
    expect steps[61] == "tie=260 move=18.2,5.0 tools=raised"
    expect steps[62] == "tie=261 move=18.5,4.9 tools=plunged"
    expect packed_by_hand(send("a", "REPORT 1")) == ties_from(200, 260)
  })
}

test "a stop takes the ties beyond its run-out off the list for packing by hand" {
  with_job_halfway(() => {
    send_all(["OBSTACLE 198 260", "STOP 1"])
    expect packed_by_hand(send("a", "REPORT 1")) == ties_from(200, 223)
  })
}

test "a tie that's held still at a cable needs no packing" {
  with_targets_10_mm_up(() => {
    send_all(["OBSTACLE 200 200", "FIX 200 200 0 0 0", "PLAN 100 300"])
    expect send("a", "STEP 1 201").lines()[101] == "tie=200 move=0.0,0.0 tools=raised"

    report = send("a", "REPORT 1")
    expect packed_by_hand(report) == []
    expect report.lines()[101].ends_with(" unmade=24.1,0.6 why=fixed_point,fixed_point")
  })
}

test "a cable that's marked in good time leaves no dip in the track" {
  with_targets_10_mm_up(() => {
    send_all(["OBSTACLE 100 100", "OBSTACLE 200 200", "PLAN 100 300", "STEP 1 201"])
    report = send("a", "REPORT 1")
    expect report.lines()[0]
      == "OK 201 job=1 outcome=finished ties_short=38 mean_bump_before=1.0,0.8 mean_bump_after=1.0,0.2 worst_bump_before=3.6,2.9 worst_bump_after=6.6,2.7 hand_pack=1"
    expect report.lines()[1].ends_with(" unmade=18.2,-4.0 why=ramp,ramp")
    expect report.lines()[101]
      == "tie=200 before=-14.1,-0.6 after=10.0,0.0 bump_before=0.6,1.1 bump_after=0.0,0.0 pack=by_hand"
  })
}

test "a fixed point that's refused says which tie it would be accepted from" {
  with_job_halfway(() => {
    before = [send("a", "MEASURE 100 300"), send("a", "REPORT 1")]
    expect send("a", "FIX 205 260 0 0 0")
      == "ERR too_close from=224 the machine is too close to ramp down in time, so nothing was marked"
    expect send("a", "FIX 190 260 0 0 0").starts_with("ERR already_beyond from=224 the track ")
    expect send("a", "FIX 205 210 0 0 0").starts_with("ERR too_close from=none the machine ")
    expect send("a", "FIX 205 260 15 15 15").starts_with("ERR too_close from=209 ")
    expect send("a", "FIX 223 224 0 0 0").starts_with("ERR too_close from=224 ")
    expect [send("a", "MEASURE 100 300"), send("a", "REPORT 1")] == before
    expect send("a", "FIX 224 260 0 0 0") == "OK 0"
  })
}

test "between jobs, a fixed point is accepted from just past the last tie that's beyond it" {
  with_targets_10_mm_up(() => {
    send_all(["PLAN 100 300", "STEP 1 201"])
    expect send("a", "FIX 280 320 5 5 5").starts_with("ERR already_beyond from=295 ")
    expect send("a", "FIX 0 320 5 5 5").starts_with("ERR already_beyond from=295 ")
    expect send("a", "FIX 295 320 5 5 5") == "OK 0"
  })
}

// A fresh server with the default options, where ties 100 to 500 are wanted at 100 mm up.
fn with_targets_100_mm_up(scenario: fn()) {
  on_the_default_line(() => {
    send_all(["TARGET 100 100 0", "TARGET 500 100 0"])
    scenario()
  })
}

// Job 1 has been planned toward those targets, and takes three passes.
fn with_job_of_three_passes(scenario: fn()) {
  with_targets_100_mm_up(() => {
    expect send("a", "PLAN 100 500 50 5")
      == "OK 0 job=1 machine=working next=100 last=500 pass=1 passes=3"
    scenario()
  })
}

fn row_for(tie: Int, reply: Str) -> Text {
  reply.lines().first_where(row => row.starts_with("tie={tie} ")) else panic("the tie has no row")
}

test "the passes can be listed before they're worked, and afterward" {
  with_job_of_three_passes(() => {
    for _ in 0..4 {
      expect send("a", "PASSES 1") == """
        OK 3 job=1
        pass=1 ties=399 most=50.0,5.0 hand_pack=0
        pass=2 ties=299 most=50.0,1.7 hand_pack=0
        pass=3 ties=199 most=16.7,0.0 hand_pack=0
        """
      _ = send("a", "STEP 1 401")
    }
  })
}

test "a job without limits has one pass" {
  with_targets_100_mm_up(() => {
    send_all(["PLAN 100 500"])
    expect send("a", "PASSES 1") == "OK 1 job=1\npass=1 ties=399 most=116.7,6.7 hand_pack=0"
  })
}

test "a big correction is made in passes, and leaves what a single one would" {
  var plain_report = ""
  with_targets_100_mm_up(() => {
    expect send("a", "PLAN 100 500") == "OK 0 job=1 machine=working next=100 last=500"
    send_all(["STEP 1 1000"])
    plain_report = send("a", "REPORT 1")
  })

  with_job_of_three_passes(() => {
    first = send("a", "STEP 1 1000")
    expect first.lines()[0] == "OK 401 job=1 machine=working next=100 last=500 pass=2 passes=3"
    expect row_for(120, first) == "tie=120 move=20.0,-1.1 tools=plunged"
    expect row_for(300, first) == "tie=300 move=50.0,3.8 tools=plunged"

    second = send("a", "STEP 1 1000")
    expect row_for(120, second) == "tie=120 move=0.0,0.0 tools=raised"
    expect row_for(300, second) == "tie=300 move=50.0,0.0 tools=plunged"

    third = send("a", "STEP 1 1000")
    expect third.lines()[0] == "OK 401 job=1 machine=idle"
    expect row_for(300, third) == "tie=300 move=11.2,0.0 tools=plunged"
    expect send("a", "MEASURE 300 300")
      == "OK 1\ntie=300 at=100.0,0.0 bump=0.0,0.0 moved=111.2,3.8 plunges=3"

    report = send("a", "REPORT 1")
    expect report.starts_with("OK 401 job=1 outcome=finished passes=3 ties_short=229 ")
    expect report.replace(" passes=3", "") == plain_report
  })
}

test "a stop ramps the present pass down, and is blamed for the later ones" {
  with_job_of_three_passes(() => {
    send_all(["STEP 1 401", "STEP 1 200"])
    run_out = send("a", "STOP 1").lines()
    expect run_out[0] == "OK 49 job=1 machine=idle"
    expect run_out[1] == "tie=300 move=49.0,0.0 tools=plunged"
    expect run_out[49] == "tie=348 move=1.0,0.0 tools=plunged"

    report = send("a", "REPORT 1")
    expect report.starts_with("OK 401 job=1 outcome=stopped passes=2 ")
    expect row_for(250, report).ends_with(" unmade=6.1,0.0 why=stopped,-")
    expect row_for(400, report).ends_with(" unmade=68.9,0.0 why=stopped,-")
    expect send("a", "PASSES 1").lines()[2..] == ["pass=2 ties=198 most=50.0,1.7 hand_pack=0"]
  })
}

test "a job that's stopped between passes is over at once" {
  with_job_of_three_passes(() => {
    send_all(["STEP 1 401"])
    expect send("a", "STOP 1") == "OK 0 job=1 machine=idle"
    expect send("a", "REPORT 1").starts_with("OK 401 job=1 outcome=stopped passes=2 ")
    expect send("a", "PASSES 1").ends_with("\npass=2 ties=0 most=0.0,0.0 hand_pack=0")
  })
}

test "a cable keeps the tools out in later passes, even if it's marked behind the machine" {
  with_job_of_three_passes(() => {
    send_all(["STEP 1 200", "OBSTACLE 120 120", "OBSTACLE 250 250", "OBSTACLE 300 300"])
    expect send("a", "PASSES 1").lines()[1..].map(row => row.cut_last(' ').1 else "")
      == ["hand_pack=1", "hand_pack=2", "hand_pack=2"]
    expect packed_by_hand(send("a", "REPORT 1")) == [250, 300]
    expect send("a", "STEP 1 401").starts_with("OK 201 ")
    expect row_for(250, send("a", "STEP 1 401")) == "tie=250 move=50.0,1.4 tools=raised"

    send_all(["STEP 1 401"])
    expect send("a", "MEASURE 250 250").contains(" plunges=1 ")
    expect send("a", "MEASURE 300 300").contains(" plunges=0 ")
    expect packed_by_hand(send("a", "REPORT 1")) == [250, 300]
  })
}

test "a fixed point tapers the later passes, also behind the machine" {
  with_job_of_three_passes(() => {
    send_all(["STEP 1 200"])
    expect send("a", "FIX 240 360 40 20 20").starts_with("ERR already_beyond from=309 ")
    expect send("a", "FIX 240 360 60 20 20") == "OK 0"
    expect send("a", "STATUS").ends_with(" next=300 last=500 pass=1 passes=2")

    report = send("a", "REPORT 1")
    expect row_for(230, report).ends_with(" unmade=41.3,0.0 why=ramp,-")
    expect row_for(250, report).ends_with(" unmade=46.1,0.0 why=fixed_point,-")
  })
}

test "a fixed point that makes this pass the last is blamed, but the next one is too late" {
  with_job_of_three_passes(() => {
    send_all(["STEP 1 200", "FIX 150 500 50 5 5"])
    expect send("a", "STATUS").ends_with(" pass=1 passes=1")

    send_all(["FIX 120 120 20 5 5"])
    report = send("a", "REPORT 1")
    expect row_for(250, report).contains(" why=fixed_point,")
    expect row_for(120, report).ends_with(" why=ramp,-")
  })
}

test "a fixed point behind the machine is blamed if only a later stop makes its pass the last" {
  (plan, cause) = each(("PLAN 100 500 50 5", "fixed_point"), ("PLAN 100 500", "ramp"))
  with_targets_100_mm_up(() => {
    send_all([plan, "STEP 1 200", "FIX 120 120 20 5 5", "STOP 1"])
    report = send("a", "REPORT 1")
    expect report.contains(" outcome=stopped passes=1 ") == (cause == "fixed_point")
    expect row_for(120, report).ends_with(" unmade=86.5,0.0 why={cause},-")
  })
}

test "a smoothing job can take more passes for its shifts than for its lifts" {
  with_targets_100_mm_up(() => {
    expect send("a", "SMOOTH 100 500 30 20 1")
      == "OK 0 job=1 machine=working next=100 last=500 pass=1 passes=4"
    expect send("a", "PASSES 1") == """
      OK 4 job=1
      pass=1 ties=399 most=20.0,1.0 hand_pack=0
      pass=2 ties=359 most=13.5,1.0 hand_pack=0
      pass=3 ties=16 most=0.0,1.0 hand_pack=0
      pass=4 ties=4 most=0.0,0.4 hand_pack=0
      """
  })
}

test "a job needs both limits or neither, each from 1 to 1,000 mm" {
  with_targets_100_mm_up(() => {
    for request in [
      "PLAN 100 500 50",
      "PLAN 100 500 0.9 5",
      "PLAN 100 500 50 -5",
      "SMOOTH 100 500 5 50 1000.1",
    ] {
      expect send("a", request).starts_with("ERR bad_arguments ")
    }

    expect send("a", "PASSES 1").starts_with("ERR no_job ")
  })
}

test "of callers who step at once at the end of a pass, only one finishes it" {
  with_job_of_three_passes(() => {
    send_all(["STEP 1 400"])
    replies = simulate(only: [], () => tasks.map_index(3, i => send("caller-{i}", "STEP 1 2")))
    expect replies.map(reply => Text(reply.lines()[0])).sorted() == [
      "OK 1 job=1 machine=working next=100 last=500 pass=2 passes=3",
      "OK 2 job=1 machine=working next=102 last=500 pass=2 passes=3",
      "OK 2 job=1 machine=working next=104 last=500 pass=2 passes=3",
    ]
  })
}

test "a stop at a tie works on toward it, and leaves no mark for the next job" {
  with_targets_100_mm_up(() => {
    send_all(["PLAN 100 500", "STEP 1 50"])
    work = send("a", "STOP 1 300")
    expect work.starts_with("OK 150 job=1 machine=idle\ntie=150 move=50.0,-0.9 tools=plunged\n")
    expect row_for(200, work) == "tie=200 move=100.0,0.6 tools=plunged"
    expect row_for(250, work) == "tie=250 move=50.0,6.4 tools=plunged"
    expect work.ends_with("\ntie=299 move=1.0,1.0 tools=plunged")

    report = send("a", "REPORT 1")
    expect report.starts_with("OK 401 job=1 outcome=stopped ties_short=401 ")
    expect row_for(150, report).ends_with(" unmade=66.7,0.0 why=ramp,-")
    expect row_for(250, report).ends_with(" unmade=56.1,0.0 why=stopped,-")
    expect row_for(300, report).ends_with(" unmade=111.2,3.8 why=stopped,stopped")
    expect send("a", "MEASURE 300 300").ends_with(" moved=0.0,0.0 plunges=0")

    send_all(["PLAN 100 500", "STEP 2 401"])
    expect send("a", "MEASURE 300 300").ends_with(" moved=100.0,3.5 plunges=1")
  })
}

test "a stop at a tie in a later pass dies away to what the earlier ones left" {
  with_job_of_three_passes(() => {
    send_all(["STEP 1 401"])
    work = send("a", "STOP 1 300")
    expect work.starts_with("OK 200 job=1 machine=idle\ntie=100 move=0.0,0.0 tools=raised\n")
    expect row_for(250, work) == "tie=250 move=50.0,1.4 tools=plunged"
    expect row_for(280, work) == "tie=280 move=20.0,0.0 tools=plunged"
    expect work.ends_with("\ntie=299 move=1.0,0.0 tools=plunged")
    expect send("a", "MEASURE 300 300").ends_with(" moved=50.0,3.8 plunges=1")
    expect send("a", "REPORT 1").starts_with("OK 401 job=1 outcome=stopped passes=2 ")
    expect send("a", "PASSES 1").ends_with("\npass=2 ties=149 most=50.0,1.7 hand_pack=0")
  })
}

test "a stop at the last tie finishes the pass, and drops the later ones" {
  with_job_of_three_passes(() => {
    work = send("a", "STOP 1 500")
    expect work.starts_with("OK 400 job=1 machine=idle\n")
    expect row_for(300, work) == "tie=300 move=50.0,3.8 tools=plunged"
    expect work.ends_with("\ntie=499 move=1.0,-1.0 tools=plunged")

    report = send("a", "REPORT 1")
    expect report.starts_with("OK 401 job=1 outcome=stopped passes=1 ")
    expect row_for(300, report).ends_with(" unmade=61.2,0.0 why=stopped,-")
  })
}

test "a stop at the first tie moves nothing" {
  with_targets_100_mm_up(() => {
    send_all(["PLAN 100 500"])
    expect send("a", "STOP 1 100") == "OK 0 job=1 machine=idle"
    expect send("a", "REPORT 1").starts_with("OK 401 job=1 outcome=stopped ")
  })
}

test "a stop at a tie keeps the tools out of a cable on the way, and never reaches one beyond" {
  with_targets_100_mm_up(() => {
    send_all(["PLAN 100 500", "OBSTACLE 280 280", "OBSTACLE 320 320"])
    work = send("a", "STOP 1 300")
    expect work.starts_with("OK 200 job=1 machine=idle\n")
    expect row_for(280, work) == "tie=280 move=20.0,3.4 tools=raised"
    expect packed_by_hand(send("a", "REPORT 1")) == [280]
  })
}

test "a stop's tie has to be ahead of the machine, in a job that's under way" {
  with_targets_100_mm_up(() => {
    send_all(["PLAN 100 500", "STEP 1 50"])
    for tie in [149, 501, 2000, 2.pow(56)] {
      expect send("a", "STOP 1 {tie}").starts_with("ERR not_ahead ")
    }

    for request in ["STOP 1 -1", "STOP 1 300 301", "STOP 2 -1"] {
      expect send("a", request).starts_with("ERR bad_arguments ")
    }

    expect send("a", "STOP 2 9999").starts_with("ERR no_job ")
    expect send("a", "STATUS").ends_with(" job=1 machine=working next=150 last=500")

    send_all(["STOP 1"])
    for tie in [300, 9999] {
      expect send("a", "STOP 1 {tie}").starts_with("ERR job_over ")
    }
  })
}

test "a stop at a tie that's too close to ramp down by is refused, and gives the nearest" {
  with_targets_100_mm_up(() => {
    send_all(["PLAN 100 500", "STEP 1 50"])
    before = ["STATUS", "MEASURE 100 500", "REPORT 1"].map(query => send("a", query))
    for tie in [150, 197] {
      expect send("a", "STOP 1 {tie}")
        == "ERR too_close from=198 the machine is too close to ramp down in time, so the job is still under way"
    }

    expect ["STATUS", "MEASURE 100 500", "REPORT 1"].map(query => send("a", query)) == before
    work = send("a", "STOP 1 198")
    expect work.starts_with("OK 48 job=1 machine=idle\ntie=150 move=48.0,")
    expect row_for(197, work).starts_with("tie=197 move=1.0,")
  })
}

test "a refused stop, target and fixed point each say why, and the job can still be stopped" {
  with_targets_100_mm_up(() => {
    send_all(["PLAN 100 500", "STEP 1 50"])
    expect send("a", "STOP 1 180")
      == "ERR too_close from=198 the machine is too close to ramp down in time, so the job is still under way"
    expect send("a", "TARGET 300 10 0")
      == "ERR busy a job is under way, so finish it or stop it first"
    expect send("a", "FIX 140 160 0 0 0")
      == "ERR already_beyond from=none the track has already been moved further than that, so nothing was marked"
    expect send("a", "STOP 1 198").starts_with("OK 48 job=1 machine=idle\n")
    expect send("a", "TARGET 300 10 0") == "OK 0"
  })
}

test "a stop at a tie that's sent as another caller steps is either refused or kept to" {
  with_targets_100_mm_up(() => {
    send_all(["PLAN 100 500"])
    requests = ["STEP 1 150", "STOP 1 300"]
    replies = simulate(only: [], () => tasks.map(requests, request => send(request, request)))
    if replies[1].starts_with("OK 200 job=1 machine=idle\n") {
      expect replies[0].starts_with("ERR job_over ")
    } else {
      expect replies[0].starts_with("OK 150 ") and replies[1].starts_with("ERR too_close ")
    }

    expect send("a", "MEASURE 300 300").ends_with(" moved=0.0,0.0 plunges=0")
  })
}

test "an aim between targets is rounded in its rise from the earlier one, with a half to even" {
  on_the_default_line(() => {
    send_all(["TARGET 10 0.1 0.1", "TARGET 14 0.3 -0.1", "PLAN 10 14"])
    report = send("a", "REPORT 1")

    // `after` and `unmade` add up to the aims, which are 0.1,0.1 and 0.3,-0.1.
    for (tie, after, unmade) in [(11, "-9.0,-0.1", "9.1,0.2"), (13, "-8.0,-0.8", "8.3,0.7")] {
      row = row_for(tie, report)
      expect row.contains(" after={after} ") and row.contains(" unmade={unmade} ")
    }
  })
}

test "a target that a job is working toward can't be corrected until the job is over" {
  with_targets_100_mm_up(() => {
    send_all(["PLAN 150 400"])
    before = send("a", "MEASURE 0 1999")
    for request in ["TARGET 100 10 0", "TARGET 300 10 0", "TARGET 450 10 0", "FORGET 500 600"] {
      expect send("a", request).starts_with("ERR busy ")
    }

    expect send("a", "MEASURE 0 1999") == before
    for request in ["TARGET 2000 0 0", "FORGET 0 2000"] {
      expect send("a", request).starts_with("ERR off_line ")
    }

    for request in ["TARGET 500 100 0", "FORGET 101 499", "TARGET 99 10 0", "TARGET 501 10 0"] {
      expect send("a", request) == "OK 0"
    }

    send_all(["STOP 1", "TARGET 300 10 0", "SMOOTH 200 400 20", "TARGET 300 5 0"])
  })
}

test "a survey stays closed through every pass" {
  with_job_of_three_passes(() => {
    for _ in 0..3 {
      expect send("a", "TARGET 100 10 0").starts_with("ERR busy ")
      send_all(["STEP 1 401"])
    }

    expect send("a", "TARGET 100 10 0") == "OK 0"
  })
}

test "a target that's corrected as another caller plans is either worked toward or refused" {
  with_targets_100_mm_up(() => {
    requests = ["PLAN 100 500", "TARGET 300 90 0"]
    replies = simulate(only: [], () => tasks.map(requests, request => send(request, request)))
    send_all(["STEP 1 401"])
    height = if replies[1] == "OK 0" { "90.0" } else { "100.0" }
    expect send("a", "MEASURE 300 300").contains(" at={height},0.0 ")
  })
}

test "track can be smoothed without any targets" {
  on_a_short_line(() => {
    expect send("a", "SMOOTH 0 200 5").starts_with("ERR off_line ")
    expect send("a", "SMOOTH 0 199 5") == "OK 0 job=1 machine=working next=0 last=199"
    expect send("a", "STEP 1 200").starts_with("OK 200 job=1 machine=idle\n")
    expect send("a", "REPORT 1").lines()[0]
      == "OK 200 job=1 outcome=finished ties_short=13 mean_bump_before=1.0,1.0 mean_bump_after=0.7,0.4 worst_bump_before=3.6,2.9 worst_bump_after=4.6,1.9 hand_pack=0"
  })
}

test "a report's worst bump may lie just outside its job" {
  figures = "ties_short=8 mean_bump_before=0.9,0.7 mean_bump_after=1.3,0.2 worst_bump_before=2.8,2.4 worst_bump_after=5.0,1.9 hand_pack=0"
  on_the_default_line(() => {
    send_all(["SMOOTH 1320 1370 5"])
    expect send("a", "REPORT 1").lines()[0] == "OK 51 job=1 outcome=working {figures}"
    send_all(["STEP 1 51"])
    expect send("a", "REPORT 1").lines()[0] == "OK 51 job=1 outcome=finished {figures}"
    send_all(["SMOOTH 1371 1400 5", "STEP 2 30"])
    expect send("a", "REPORT 1").lines()[0] == "OK 51 job=1 outcome=finished {figures}"
  })
}

test "a report looks for its worst bump only as far as the line goes" {
  on_the_default_line(() => {
    send_all(["SMOOTH 0 5 5", "STEP 1 6", "SMOOTH 1995 1999 5", "STEP 2 5"])
    report = send("a", "REPORT 1")
    expect report.starts_with("OK 6 ") and report.lines().size == 7
    expect report.contains(" worst_bump_before=1.4,2.0 worst_bump_after=1.4,2.0 ")
    expect send("a", "REPORT 2").contains(" worst_bump_before=1.6,0.5 worst_bump_after=1.6,0.7 ")
  })
}

test "a bump between passes can be worse than the report's worst" {
  on_the_default_line(() => {
    send_all(["SMOOTH 100 200 20 5 5", "STEP 1 101", "STEP 1 101", "STEP 1 101"])
    expect send("a", "MEASURE 114 114")
      == "OK 1\ntie=114 at=8.3,2.1 bump=8.4,-0.1 moved=14.0,0.1 plunges=3"
    expect send("a", "REPORT 1").contains(" worst_bump_before=3.6,2.9 worst_bump_after=7.2,1.5 ")
  })
}

test "the reports of the last 20 jobs are kept" {
  on_a_short_line(() => {
    expect send("a", "TARGET 5 0 0") == "OK 0"
    for job in 1..=21 {
      expect send("a", "PLAN 5 5").starts_with("OK 0 job={job} ")
      expect send("a", "STEP {job}").starts_with("OK 1 ")
    }

    for request in ["REPORT", "PASSES"] {
      expect send("a", "{request} 1").starts_with("ERR report_gone ")
      expect send("a", "{request} 2").words().list()[..3] == ["OK", "1", "job=2"]
    }
  })
}

test "a job outlives its connection, and a late request doesn't drive the next job" {
  on_a_short_line(() => {
    plan_job_on_ties_50_to_60()
    expect send("a", "STEP 1 4").starts_with("OK 4 ")
    close("a")
    expect send("b", "PLAN 50 60").starts_with("ERR busy ")
    expect send("b", "STEP 1 999").starts_with("OK 7 job=1 machine=idle\n")
    expect send("b", "PLAN 50 60").starts_with("OK 0 job=2 ")
    expect send("a", "STEP 1").starts_with("ERR job_over ")
    for job in [0, 3] { expect send("a", "STOP {job}").starts_with("ERR no_job ") }
  })
}

test "a second job is only refused as busy if nothing else is wrong with it" {
  on_the_default_line(() => {
    send_all(["SMOOTH 100 200 20"])
    expect send("a", "PLAN 100 200").starts_with("ERR no_targets ")
    for request in ["PLAN 100 2000", "SMOOTH 100 2000 5"] {
      expect send("a", request).starts_with("ERR off_line ")
    }

    for tie in [100, 200] { expect send("a", "TARGET {tie} 0 0") == "OK 0" }
    expect send("a", "PLAN 100 200").starts_with("ERR busy ")
  })
}

test "a job on a line of one tie moves nothing, and reports that" {
  with_options(["--ties", "1"], () => {
    send_all(["SMOOTH 0 0 5"])
    expect send("a", "STEP 1") == "OK 1 job=1 machine=idle\ntie=0 move=0.0,0.0 tools=raised"
    expect send("a", "REPORT 1").lines()[1..] == [
      "tie=0 before=-12.6,1.2 after=-12.6,1.2 bump_before=0.0,0.0 bump_after=0.0,0.0 unmade=5.0,0.0 why=ramp,-",
    ]
    expect send("a", "PASSES 1") == "OK 1 job=1\npass=1 ties=0 most=0.0,0.0 hand_pack=0"
  })
}

test "of several callers who plan at once, one gets the machine" {
  on_a_short_line(() => {
    for tie in [0, 99] { expect send("a", "TARGET {tie} 0 0") == "OK 0" }
    replies = simulate(only: [], () => tasks.map_index(3, i => send("caller-{i}", "PLAN 0 99")))
    expect replies.count(reply => reply.starts_with("OK 0 job=1 ")) == 1
    expect replies.count(reply => reply.starts_with("ERR busy ")) == 2
  })
}

test "callers who step at once each get a different tie" {
  on_a_short_line(() => {
    plan_job_on_ties_50_to_60()
    replies = simulate(only: [], () => tasks.map_index(3, i => send("caller-{i}", "STEP 1")))
    expect replies.map(reply => reply.lines()[1].first_bytes(6)).sorted()
      == ["tie=50", "tie=51", "tie=52"]
  })
}

test "a cable that's marked ahead as another caller steps is always avoided" {
  on_a_short_line(() => {
    plan_job_on_ties_50_to_60()
    requests = ["STEP 1 6", "OBSTACLE 57 57"]
    replies = simulate(only: [], () => tasks.map(requests, request => send(request, request)))
    expect replies[1] == "OK 0"
    expect send("a", "STEP 1 999").starts_with("OK 5 ")

    tie = send("a", "MEASURE 57 57")
    expect tie.contains("moved=3.0,0.0 plunges=0") and tie.ends_with("obstacle=yes")
  })
}

test "if a cable is marked just as its tie is worked, the report says what the tools did" {
  on_a_short_line(() => {
    plan_job_on_ties_50_to_60()
    requests = ["STEP 1 6", "OBSTACLE 55 56"]
    replies = simulate(only: [], () => tasks.map(requests, request => send(request, request)))
    expect replies[1] == "OK 0"
    send_all(["STOP 1"])

    first_skipped = if replies[0].ends_with("tools=raised") { 55 } else { 56 }
    expect packed_by_hand(send("a", "REPORT 1")) == ties_from(first_skipped, 56)
  })
}

test "a fixed point that's marked as another caller steps is either refused or honored" {
  on_a_short_line(() => {
    plan_job_on_ties_50_to_60()
    requests = ["STEP 1 6", "FIX 57 57 0 0 0"]
    replies = simulate(only: [], () => tasks.map(requests, request => send(request, request)))
    expect send("a", "STEP 1 999").starts_with("OK 5 ")

    tie = send("a", "MEASURE 57 57")
    if replies[1] == "OK 0" {
      expect tie.ends_with("moved=0.0,0.0 plunges=0 allowance=0.0,0.0,0.0")
    } else {
      expect replies[1].starts_with("ERR too_close ") and tie.ends_with("allowance=99.0,0.0,0.0")
    }
  })
}

test "a line that isn't a command closes the connection, and the lines after it aren't run" {
  on_a_short_line(() => {
    reply = write_bytes("a", "HELLO\nMEASURE 0 0\n", 1s)
    expect reply.bytes() == "ERR unknown there's no such command\n"
    expect reply.is_closed()
  })
}

test "blank lines are skipped, and the marks behind them are made" {
  on_the_default_line(() => {
    reply = write_bytes("a", "\nOBSTACLE 200 200\n\n  \r\nOBSTACLE 300 300\n", 1s)
    expect reply.bytes() == "OK 0\nOK 0\n" and not reply.is_closed()

    send_all(["SMOOTH 100 400 20"])
    expect row_for(300, send("a", "STEP 1 301")) == "tie=300 move=20.8,0.1 tools=raised"
  })
}

test "a web page's request is refused, and the mark in its body isn't made" {
  ending = each("\n", "\r\n")
  on_the_default_line(() => {
    reply = write_bytes("a", ["POST / HTTP/1.1", "", "OBSTACLE 250 250", ""].join(ending), 1s)
    expect reply.bytes() == "ERR unknown there's no such command\n" and reply.is_closed()
    expect send("b", "MEASURE 250 250").ends_with(" plunges=0")
  })
}

test "a request that's cut off by a lost connection isn't run" {
  on_a_short_line(() => {
    plan_job_on_ties_50_to_60()
    _ = write_bytes("b", "STEP 1 2", 1s)
    close("b")
    wait(1s)
    expect send("a", "STATUS").ends_with(" next=50 last=60")
  })
}

test "the largest numbers are answered, and the connection stays open" {
  on_a_short_line(() => {
    plan_job_on_ties_50_to_60()
    most = 2.pow(56)
    for request in ["MEASURE", "OBSTACLE", "FORGET", "PLAN"] {
      expect send("a", "{request} 0 {most}").starts_with("ERR off_line ")
    }

    expect send("a", "REPORT {most}").starts_with("ERR no_job ")
    reply = write_bytes("a", "STEP 1 {most + 1}\nSTEP 1 {most}\n", 1s).bytes().utf8_lossy().lines()
    expect reply[0].starts_with("ERR bad_arguments ") and reply[1] == "OK 11 job=1 machine=idle"
  })
}

test "a connection that's silent for 10 minutes is closed, and its job waits" {
  on_a_short_line(() => {
    plan_job_on_ties_50_to_60()
    wait(9m + 50s)
    expect not write_bytes("a", "", 1s).is_closed()
    wait(20s)
    expect write_bytes("a", "", 1s).is_closed()
    expect send("b", "STATUS").ends_with(" machine=working next=50 last=60")
  })
}

test "a line that isn't finished in 30 seconds closes the connection, and isn't run" {
  on_the_default_line(() => {
    send_all(["STATUS"])
    waiting = write_bytes("a", "OBSTACLE 5 5", 29s)
    expect waiting.bytes().is_empty() and not waiting.is_closed()

    ended = write_bytes("a", "", 2s)
    expect ended.bytes().is_empty() and ended.is_closed()
    expect send("b", "MEASURE 5 5").ends_with(" plunges=0")
  })
}

test "a blank line doesn't start the time that a request has to arrive in" {
  on_a_short_line(() => {
    for part in ["\n", "STA"] {
      wait(5m)
      expect write_bytes("a", part, 1s).bytes().is_empty()
    }

    expect send("a", "TUS").starts_with("OK 0 ties=200 ")
  })
}

test "when memory is short, only a request that would take more is refused" {
  on_a_short_line(() => {
    plan_job_on_ties_50_to_60()
    runtime.simulate_memory_shortage(true)
    for request in ["REPORT 1", "PASSES 1", "MEASURE 0 25", "STEP 1 76", "TARGET 9 0 0"] {
      expect send("a", request) == "ERR full the server has no room, so try again later"
    }

    send_all(["STATUS", "MEASURE 0 24", "OBSTACLE 51 51", "FORGET 0 9", "STEP 1 2"])
  })
}

test "a request that's too long is refused" {
  on_a_short_line(() => {
    expect send("a", "MEASURE 0 {"0".repeat(300)}") == "ERR too_long the request is too long"
  })
}

test "a blank line is skipped up to 256 bytes, and a longer one closes the connection" {
  on_the_default_line(() => {
    expect send("a", "{" ".repeat(256)}\nSTATUS") == "OK 0 ties=2000 ramp=1.0 job=0 machine=idle"

    reply = write_bytes("a", "{" ".repeat(257)}\nOBSTACLE 250 250\n", 1s)
    expect reply.bytes() == "ERR too_long the request is too long\n" and reply.is_closed()
    expect send("b", "MEASURE 250 250").ends_with(" plunges=0")
  })
}

test "a shutdown doesn't wait for an idle caller" {
  on_a_short_line(() => {
    expect send("a", "MEASURE 0 0").starts_with("OK 1")
    since = checkpoint()
    send_sigterm()
    expect since.exit_codes() == [0]
    elapsed_ms = checkpoint().at - since.at
    expect elapsed_ms < 1000
  })
}

// Mostly a request that has some effect. Marks can't be removed, so most of them are short.
fn random_request(edit rng: random.Rng, model: Model, ties: Int) -> Request {
  first = if model.is_working() and rng.below(3) > 0 {
    model.next + rng.below(6)
  } else {
    rng.below(ties)
  }

  near = first + if rng.below(8) == 0 { rng.below(ties) } else { rng.below(3) }
  (from, to) = (rng.below(ties / 3 + 1), ties - rng.below(ties / 3 + 2))
  last = max(from, to)
  job = if rng.below(10) == 0 { rng.below(model.latest_job + 2) } else { model.latest_job }
  match rng.below(if model.is_working() { 20 } else { 14 }) {
    0 => if rng.below(2) == 0 { :status } else { :measure(first, near) }
    1 => :forget(first, near)
    2..=4 => :target(rng.below(ties + 1), rng.between(-150, 150), rng.between(-100, 100))
    5 => :fix(first, near, rng.below(80), rng.below(50), rng.below(50))
    6 => :obstacle(first, near)
    7..=9 => :plan(from, last, none)
    10 | 11 => :smooth(from, last, rng.below(60), none)
    12 => :report(job)
    13 => :stop(job)
    else => :step(job, rng.below(ties / 3 + 2))
  }
}

// The same, but most jobs have limits, and there are more fixed points and longer steps, so that
// things happen in the later passes too.
fn random_request_with_limits(edit rng: random.Rng, model: Model, ties: Int) -> Request {
  if model.is_working() and rng.below(2) == 0 {
    if rng.below(2) == 0 { return :step(model.latest_job, rng.below(ties + 2)) }

    // A report can only blame an allowance that's used up, so many are just behind the machine, and
    // leave a tie no more room. Those are short, or soon nothing could move.
    is_tight = rng.below(2) == 0
    first = if is_tight { max(model.next - 1 - rng.below(4), 0) } else { rng.below(ties) }
    [up, right] = model.moved(first)
    (last, room) = if is_tight {
      (first, 0)
    } else {
      (first + rng.below(ties - first), rng.below(150))
    }

    return :fix(first, last, up + room, max(-right, 0) + room, max(right, 0) + room)
  }

  limits: Pair? = if rng.below(5) > 0 { [10 + rng.below(40), 10 + rng.below(20)] } else { none }
  match random_request(edit rng, model, ties) {
    :plan(first, last, _) => :plan(first, last, limits)
    :smooth(first, last, raise, _) => :smooth(first, last, raise, limits)
    :report(job) => :passes(job)
    other => other
  }
}

// Half of these ties are just ahead, where the machine may be too close to stop.
fn random_stop_at_tie(edit rng: random.Rng, model: Model, ties: Int) -> Request {
  tie = if rng.below(2) == 0 { model.next + rng.below(6) } else { rng.below(ties + 1) }
  :stop_at(model.latest_job, tie)
}

fn expect_agreement(edit model: Model, request: Request) {
  reply = send("a", request.line())
  shown = match reply.words().list() {
    ["ERR", reason, from, ..] if from.starts_with("from=") => "ERR {reason} {from}"
    ["ERR", reason, ..] => "ERR {reason}"
    else => reply
  }

  expect "{request.line()}\n{shown}" == "{request.line()}\n{model.reply(request)}"
}

// Which requests are sent. Each mix adds to the one before it.
type Mix = single_passes | several_passes | stops_at_ties

fn random_request_in(mix: Mix, edit rng: random.Rng, model: Model, ties: Int) -> Request {
  match mix {
    :single_passes => random_request(edit rng, model, ties)
    :several_passes => random_request_with_limits(edit rng, model, ties)
    :stops_at_ties => if rng.below(if model.is_working() { 4 } else { 20 }) == 0 {
      random_stop_at_tie(edit rng, model, ties)
    } else {
      random_request_with_limits(edit rng, model, ties)
    }
  }
}

fn play_against_model(mix: Mix, seed: Int, ties: Size, ramp: Int, requests: Int) {
  with_options(["--seed", "{seed}", "--ties", "{ties}", "--ramp", mm(ramp)], () => {
    var model = model_of_line(seed, ties, ramp)
    var rng = random.new(seed)
    for tie in [0, ties - 1] { expect_agreement(edit model, :target(tie, 50, 0)) }
    for _ in 0..requests {
      request = random_request_in(mix, edit rng, model, ties)
      expect_agreement(edit model, request)
      if request is not :status | :measure(..) | :report(_) | :passes(_) | :target(..) {
        expect_agreement(edit model, :report(model.latest_job))
        if mix is not :single_passes { expect_agreement(edit model, :passes(model.latest_job)) }
      }
    }

    expect_agreement(edit model, :measure(0, ties - 1))
    for job in 1..=model.latest_job { expect_agreement(edit model, :report(job)) }
  })
}

fn model_of_line(seed: Int, ties: Size, ramp: Int) -> Model {
  Model(line.make_up(seed, ties).map(origin => (origin.up, origin.right)), ramp)
}

type GentleRamp = Int where 1 <= it <= 30  // in tenths of a millimeter

test "single passes agree with the model on short random lines" (seed: u32, ramp: GentleRamp) {
  set_time_limit(120s)
  play_against_model(:single_passes, seed, ties: 1 + seed % 40, ramp, requests: 60)
}

test "single passes agree with the model on long lines, at steep ramps and after many jobs" {
  set_time_limit(120s)
  (ties, ramp, requests) = each((400, 3, 80), (400, 10_000, 80), (12, 10, 500))
  play_against_model(:single_passes, seed: 7, ties, ramp, requests)
}

test "several passes agree with the model on short random lines" (seed: u32, ramp: GentleRamp) {
  set_time_limit(120s)
  play_against_model(:several_passes, seed, ties: 1 + seed % 40, ramp, requests: 60)
}

test "several passes agree with the model on long lines, at steep ramps and after many jobs" {
  set_time_limit(120s)
  (ties, ramp, requests) = each((200, 3, 80), (200, 10_000, 80), (12, 30, 500))
  play_against_model(:several_passes, seed: 7, ties, ramp, requests)
}

test "stops at a tie agree with the model on short random lines" (seed: u32, ramp: GentleRamp) {
  set_time_limit(120s)
  play_against_model(:stops_at_ties, seed, ties: 1 + seed % 40, ramp, requests: 60)
}

test "stops at a tie agree with the model on long lines, at steep ramps and after many jobs" {
  set_time_limit(120s)
  (ties, ramp, requests) = each((200, 3, 80), (200, 10_000, 80), (20, 10, 500))
  play_against_model(:stops_at_ties, seed: 7, ties, ramp, requests)
}

// Lines that change nothing, and give no reason to doubt the ones behind them.
const harmless_lines = ["", " ", "\t", " \t \t", "STATUS", "STOP", "STOP 99", "OBSTACLE 9 99"]

test "lines that are sent together are answered as if each request had been sent alone" (
  seed: u32,
) {
  with_options(["--ties", "30"], () => {
    var model = model_of_line(seed: 1, ties: 30, ramp: 10)
    var rng = random.new(seed), lines = List<Text>()
    for _ in 0..12 {
      lines.push(harmless_lines[rng.below(harmless_lines.size)])
      request = random_request(edit rng, model, 30)
      _ = model.reply(request)
      lines.push(request.line())
    }

    batch = lines.map(text => text + if rng.below(2) == 0 { "\n" } else { "\r\n" }).join("")
    cut = rng.below(batch.size)
    together = [batch[..cut], batch[cut..]].map(part => write_bytes("a", part, 1s).bytes())

    kill()
    start(["--listen", "127.0.0.1:8090", "--ties", "30"])
    alone = lines.filter(text => not text.is_blank()).map(text => "{send("b", text)}\n")
    expect together.join("").utf8_lossy() == alone.join("")
  })
}
