// Setting targets, aiming between them, and the survey that a job closes.
import tasks
import server/scenarios
import ./helpers {
  on_a_short_line, on_the_default_line, row_for, send, send_all, with_job_of_three_passes,
  with_targets_100_mm_up,
}

with scenarios

test "a target is kept until it's forgotten" {
  on_a_short_line(() => {
    expect send("a", "TARGET 50 2 -0.5") == "OK 0"
    expect send("b", "MEASURE 50 50").ends_with("plunges=0 target=2.0,-0.5")
    expect send("a", "FORGET 0 50") == "OK 0"
    expect send("b", "MEASURE 50 50").ends_with("plunges=0")
  })
}

test "an aim between targets is rounded in its rise from the earlier one, with a half to even" {
  on_the_default_line(() => {
    send_all(["TARGET 10 0.1 0.1", "TARGET 14 0.3 -0.1", "PLAN 10 14"])
    report = send("a", "REPORT 1")

    // `after` and `unmade` add up to the aims, which are 0.1,0.1 and 0.3,-0.1.
    for (tie, after, unmade) in [(11, "-9.0,-0.1", "9.1,0.2"), (13, "-8.0,-0.8", "8.3,0.7")] {
      row = row_for(tie, report)
      expect row.contains(" after={after} ") and row.contains(" unmade={unmade} ")
    }
  })
}

test "a target that a job is working toward can't be corrected until the job is over" {
  with_targets_100_mm_up(() => {
    send_all(["PLAN 150 400"])
    before = send("a", "MEASURE 0 1999")
    for request in ["TARGET 100 10 0", "TARGET 300 10 0", "TARGET 450 10 0", "FORGET 500 600"] {
      expect send("a", request).starts_with("ERR busy ")
    }

    expect send("a", "MEASURE 0 1999") == before
    for request in ["TARGET 2000 0 0", "FORGET 0 2000"] {
      expect send("a", request).starts_with("ERR off_line ")
    }

    for request in ["TARGET 500 100 0", "FORGET 101 499", "TARGET 99 10 0", "TARGET 501 10 0"] {
      expect send("a", request) == "OK 0"
    }

    send_all(["STOP 1", "TARGET 300 10 0", "SMOOTH 200 400 20", "TARGET 300 5 0"])
  })
}

test "a survey stays closed through every pass" {
  with_job_of_three_passes(() => {
    for _ in 0..3 {
      expect send("a", "TARGET 100 10 0").starts_with("ERR busy ")
      send_all(["STEP 1 401"])
    }

    expect send("a", "TARGET 100 10 0") == "OK 0"
  })
}

test "a target that's corrected as another caller plans is either worked toward or refused" {
  with_targets_100_mm_up(() => {
    requests = ["PLAN 100 500", "TARGET 300 90 0"]
    replies = simulate(only: [], () => tasks.map(requests, request => send(request, request)))
    send_all(["STEP 1 401"])
    height = if replies[1] == "OK 0" { "90.0" } else { "100.0" }
    expect send("a", "MEASURE 300 300").contains(" at={height},0.0 ")
  })
}
