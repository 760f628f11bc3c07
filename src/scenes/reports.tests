// What a report blames, its worst bumps, and how long it's kept.
import server/scenarios
import ./helpers {
  on_a_short_line, on_the_default_line, plan_job_on_ties_50_to_60, row_for, send, send_all,
  with_job_of_three_passes, with_targets_100_mm_up,
}

with scenarios

test "a stopped job's report says what was left, and later work doesn't change it" {
  on_a_short_line(() => {
    plan_job_on_ties_50_to_60()
    expect send("a", "REPORT 1").starts_with("OK 11 job=1 outcome=working ")
    for request in ["STEP 1 2", "STOP 1"] { expect send("a", request).starts_with("OK ") }

    report = send("a", "REPORT 1")
    expect report.lines().first_items(4).join("\n") == """
      OK 11 job=1 outcome=stopped ties_short=11 mean_bump_before=1.5,0.4 mean_bump_after=1.6,0.4 worst_bump_before=2.4,1.6 worst_bump_after=3.0,1.6 hand_pack=0
      tie=50 before=-7.9,6.3 after=-7.9,6.3 bump_before=0.4,1.1 bump_after=0.4,1.1 unmade=47.9,-6.3 why=ramp,fixed_point
      tie=51 before=-8.3,6.2 after=-7.3,6.2 bump_before=0.0,0.7 bump_after=1.0,0.7 unmade=47.3,-6.2 why=ramp,fixed_point
      tie=52 before=-8.8,6.3 after=-8.8,6.3 bump_before=-0.6,0.5 bump_after=-0.6,0.5 unmade=48.8,-6.3 why=stopped,fixed_point
      """

    for request in ["OBSTACLE 52 52", "PLAN 50 60", "STEP 2 99"] {
      expect send("b", request).starts_with("OK ")
    }

    expect send("a", "REPORT 1") == report
    expect send("a", "REPORT 2").starts_with("OK 11 job=2 outcome=finished ")
    expect send("a", "REPORT 3").starts_with("ERR no_job ")
  })
}

test "the reports of the last 20 jobs are kept" {
  on_a_short_line(() => {
    expect send("a", "TARGET 5 0 0") == "OK 0"
    for job in 1..=21 {
      expect send("a", "PLAN 5 5").starts_with("OK 0 job={job} ")
      expect send("a", "STEP {job}").starts_with("OK 1 ")
    }

    for request in ["REPORT", "PASSES"] {
      expect send("a", "{request} 1").starts_with("ERR report_gone ")
      expect send("a", "{request} 2").words().list()[..3] == ["OK", "1", "job=2"]
    }
  })
}

test "what the ramp held back is still put down to it, after a mark behind the machine" {
  mark = each("OBSTACLE 50 50", "FIX 51 51 1 0 0")
  on_a_short_line(() => {
    plan_job_on_ties_50_to_60()
    expect send("a", "STEP 1 3").starts_with("OK 3 ")
    expect send("a", mark) == "OK 0"
    for request in ["STEP 1", "STOP 1"] {
      expect send("a", request).starts_with("OK ")
      for row in send("a", "REPORT 1").lines()[1..=2] {
        expect row.ends_with("why=ramp,fixed_point")
      }
    }
  })
}

test "a fixed point that makes this pass the last is blamed, but the next one is too late" {
  with_job_of_three_passes(() => {
    send_all(["STEP 1 200", "FIX 150 500 50 5 5"])
    expect send("a", "STATUS").ends_with(" pass=1 passes=1")

    send_all(["FIX 120 120 20 5 5"])
    report = send("a", "REPORT 1")
    expect row_for(250, report).contains(" why=fixed_point,")
    expect row_for(120, report).ends_with(" why=ramp,-")
  })
}

test "a fixed point behind the machine is blamed if only a later stop makes its pass the last" {
  (plan, cause) = each(("PLAN 100 500 50 5", "fixed_point"), ("PLAN 100 500", "ramp"))
  with_targets_100_mm_up(() => {
    send_all([plan, "STEP 1 200", "FIX 120 120 20 5 5", "STOP 1"])
    report = send("a", "REPORT 1")
    expect report.contains(" outcome=stopped passes=1 ") == (cause == "fixed_point")
    expect row_for(120, report).ends_with(" unmade=86.5,0.0 why={cause},-")
  })
}

test "a report's worst bump may lie just outside its job" {
  figures = "ties_short=8 mean_bump_before=0.9,0.7 mean_bump_after=1.3,0.2 worst_bump_before=2.8,2.4 worst_bump_after=5.0,1.9 hand_pack=0"
  on_the_default_line(() => {
    send_all(["SMOOTH 1320 1370 5"])
    expect send("a", "REPORT 1").lines()[0] == "OK 51 job=1 outcome=working {figures}"
    send_all(["STEP 1 51"])
    expect send("a", "REPORT 1").lines()[0] == "OK 51 job=1 outcome=finished {figures}"
    send_all(["SMOOTH 1371 1400 5", "STEP 2 30"])
    expect send("a", "REPORT 1").lines()[0] == "OK 51 job=1 outcome=finished {figures}"
  })
}

test "a report looks for its worst bump only as far as the line goes" {
  on_the_default_line(() => {
    send_all(["SMOOTH 0 5 5", "STEP 1 6", "SMOOTH 1995 1999 5", "STEP 2 5"])
    report = send("a", "REPORT 1")
    expect report.starts_with("OK 6 ") and report.lines().size == 7
    expect report.contains(" worst_bump_before=1.4,2.0 worst_bump_after=1.4,2.0 ")
    expect send("a", "REPORT 2").contains(" worst_bump_before=1.6,0.5 worst_bump_after=1.6,0.7 ")
  })
}

test "a bump between passes can be worse than the report's worst" {
  on_the_default_line(() => {
    send_all(["SMOOTH 100 200 20 5 5", "STEP 1 101", "STEP 1 101", "STEP 1 101"])
    expect send("a", "MEASURE 114 114")
      == "OK 1\ntie=114 at=8.3,2.1 bump=8.4,-0.1 moved=14.0,0.1 plunges=3"
    expect send("a", "REPORT 1").contains(" worst_bump_before=3.6,2.9 worst_bump_after=7.2,1.5 ")
  })
}
