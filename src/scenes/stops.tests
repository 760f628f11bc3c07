// Ending a job early, at once or at a tie.
import tasks
import server/scenarios
import ./helpers { row_for, send, send_all, with_job_of_three_passes, with_targets_100_mm_up }

with scenarios

test "a stop ramps the present pass down, and is blamed for the later ones" {
  with_job_of_three_passes(() => {
    send_all(["STEP 1 401", "STEP 1 200"])
    run_out = send("a", "STOP 1").lines()
    expect run_out[0] == "OK 49 job=1 machine=idle"
    expect run_out[1] == "tie=300 move=49.0,0.0 tools=plunged"
    expect run_out[49] == "tie=348 move=1.0,0.0 tools=plunged"

    report = send("a", "REPORT 1")
    expect report.starts_with("OK 401 job=1 outcome=stopped passes=2 ")
    expect row_for(250, report).ends_with(" unmade=6.1,0.0 why=stopped,-")
    expect row_for(400, report).ends_with(" unmade=68.9,0.0 why=stopped,-")
    expect send("a", "PASSES 1").lines()[2..] == ["pass=2 ties=198 most=50.0,1.7 hand_pack=0"]
  })
}

test "a job that's stopped between passes is over at once" {
  with_job_of_three_passes(() => {
    send_all(["STEP 1 401"])
    expect send("a", "STOP 1") == "OK 0 job=1 machine=idle"
    expect send("a", "REPORT 1").starts_with("OK 401 job=1 outcome=stopped passes=2 ")
    expect send("a", "PASSES 1").ends_with("\npass=2 ties=0 most=0.0,0.0 hand_pack=0")
  })
}

test "a stop at a tie works on toward it, and leaves no mark for the next job" {
  with_targets_100_mm_up(() => {
    send_all(["PLAN 100 500", "STEP 1 50"])
    work = send("a", "STOP 1 300")
    expect work.starts_with("OK 150 job=1 machine=idle\ntie=150 move=50.0,-0.9 tools=plunged\n")
    expect row_for(200, work) == "tie=200 move=100.0,0.6 tools=plunged"
    expect row_for(250, work) == "tie=250 move=50.0,6.4 tools=plunged"
    expect work.ends_with("\ntie=299 move=1.0,1.0 tools=plunged")

    report = send("a", "REPORT 1")
    expect report.starts_with("OK 401 job=1 outcome=stopped ties_short=401 ")
    expect row_for(150, report).ends_with(" unmade=66.7,0.0 why=ramp,-")
    expect row_for(250, report).ends_with(" unmade=56.1,0.0 why=stopped,-")
    expect row_for(300, report).ends_with(" unmade=111.2,3.8 why=stopped,stopped")
    expect send("a", "MEASURE 300 300").ends_with(" moved=0.0,0.0 plunges=0")

    send_all(["PLAN 100 500", "STEP 2 401"])
    expect send("a", "MEASURE 300 300").ends_with(" moved=100.0,3.5 plunges=1")
  })
}

test "a stop at a tie in a later pass dies away to what the earlier ones left" {
  with_job_of_three_passes(() => {
    send_all(["STEP 1 401"])
    work = send("a", "STOP 1 300")
    expect work.starts_with("OK 200 job=1 machine=idle\ntie=100 move=0.0,0.0 tools=raised\n")
    expect row_for(250, work) == "tie=250 move=50.0,1.4 tools=plunged"
    expect row_for(280, work) == "tie=280 move=20.0,0.0 tools=plunged"
    expect work.ends_with("\ntie=299 move=1.0,0.0 tools=plunged")
    expect send("a", "MEASURE 300 300").ends_with(" moved=50.0,3.8 plunges=1")
    expect send("a", "REPORT 1").starts_with("OK 401 job=1 outcome=stopped passes=2 ")
    expect send("a", "PASSES 1").ends_with("\npass=2 ties=149 most=50.0,1.7 hand_pack=0")
  })
}

test "a stop at the last tie finishes the pass, and drops the later ones" {
  with_job_of_three_passes(() => {
    work = send("a", "STOP 1 500")
    expect work.starts_with("OK 400 job=1 machine=idle\n")
    expect row_for(300, work) == "tie=300 move=50.0,3.8 tools=plunged"
    expect work.ends_with("\ntie=499 move=1.0,-1.0 tools=plunged")

    report = send("a", "REPORT 1")
    expect report.starts_with("OK 401 job=1 outcome=stopped passes=1 ")
    expect row_for(300, report).ends_with(" unmade=61.2,0.0 why=stopped,-")
  })
}

test "a stop at the first tie moves nothing" {
  with_targets_100_mm_up(() => {
    send_all(["PLAN 100 500"])
    expect send("a", "STOP 1 100") == "OK 0 job=1 machine=idle"
    expect send("a", "REPORT 1").starts_with("OK 401 job=1 outcome=stopped ")
  })
}

test "a stop's tie has to be ahead of the machine, in a job that's under way" {
  with_targets_100_mm_up(() => {
    send_all(["PLAN 100 500", "STEP 1 50"])
    for tie in [149, 501, 2000, 2.pow(56)] {
      expect send("a", "STOP 1 {tie}").starts_with("ERR not_ahead ")
    }

    for request in ["STOP 1 -1", "STOP 1 300 301", "STOP 2 -1"] {
      expect send("a", request).starts_with("ERR bad_arguments ")
    }

    expect send("a", "STOP 2 9999").starts_with("ERR no_job ")
    expect send("a", "STATUS").ends_with(" job=1 machine=working next=150 last=500")

    send_all(["STOP 1"])
    for tie in [300, 9999] {
      expect send("a", "STOP 1 {tie}").starts_with("ERR job_over ")
    }
  })
}

test "a stop at a tie that's too close to ramp down by is refused, and gives the nearest" {
  with_targets_100_mm_up(() => {
    send_all(["PLAN 100 500", "STEP 1 50"])
    before = ["STATUS", "MEASURE 100 500", "REPORT 1"].map(query => send("a", query))
    for tie in [150, 197] {
      expect send("a", "STOP 1 {tie}")
        == "ERR too_close from=198 the machine is too close to ramp down in time, so the job is still under way"
    }

    expect ["STATUS", "MEASURE 100 500", "REPORT 1"].map(query => send("a", query)) == before
    work = send("a", "STOP 1 198")
    expect work.starts_with("OK 48 job=1 machine=idle\ntie=150 move=48.0,")
    expect row_for(197, work).starts_with("tie=197 move=1.0,")
  })
}

test "a refused stop, target and fixed point each say why, and the job can still be stopped" {
  with_targets_100_mm_up(() => {
    send_all(["PLAN 100 500", "STEP 1 50"])
    expect send("a", "STOP 1 180")
      == "ERR too_close from=198 the machine is too close to ramp down in time, so the job is still under way"
    expect send("a", "TARGET 300 10 0")
      == "ERR busy a job is under way, so finish it or stop it first"
    expect send("a", "FIX 140 160 0 0 0")
      == "ERR already_beyond from=none the track has already been moved further than that, so nothing was marked"
    expect send("a", "STOP 1 198").starts_with("OK 48 job=1 machine=idle\n")
    expect send("a", "TARGET 300 10 0") == "OK 0"
  })
}

test "a stop at a tie that's sent as another caller steps is either refused or kept to" {
  with_targets_100_mm_up(() => {
    send_all(["PLAN 100 500"])
    requests = ["STEP 1 150", "STOP 1 300"]
    replies = simulate(only: [], () => tasks.map(requests, request => send(request, request)))
    if replies[1].starts_with("OK 200 job=1 machine=idle\n") {
      expect replies[0].starts_with("ERR job_over ")
    } else {
      expect replies[0].starts_with("OK 150 ") and replies[1].starts_with("ERR too_close ")
    }

    expect send("a", "MEASURE 300 300").ends_with(" moved=0.0,0.0 plunges=0")
  })
}
