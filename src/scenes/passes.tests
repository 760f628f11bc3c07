// Jobs that have limits on a pass.
import tasks
import server/scenarios
import ./helpers { row_for, send, send_all, with_job_of_three_passes, with_targets_100_mm_up }

with scenarios

test "a job needs both limits or neither, each from 1 to 1,000 mm" {
  with_targets_100_mm_up(() => {
    for request in [
      "PLAN 100 500 50",
      "PLAN 100 500 0.9 5",
      "PLAN 100 500 50 -5",
      "SMOOTH 100 500 5 50 1000.1",
    ] {
      expect send("a", request).starts_with("ERR bad_arguments ")
    }

    expect send("a", "PASSES 1").starts_with("ERR no_job ")
  })
}

test "a job without limits has one pass" {
  with_targets_100_mm_up(() => {
    send_all(["PLAN 100 500"])
    expect send("a", "PASSES 1") == "OK 1 job=1\npass=1 ties=399 most=116.7,6.7 hand_pack=0"
  })
}

test "a big correction is made in passes, and leaves what a single one would" {
  var plain_report = ""
  with_targets_100_mm_up(() => {
    expect send("a", "PLAN 100 500") == "OK 0 job=1 machine=working next=100 last=500"
    send_all(["STEP 1 1000"])
    plain_report = send("a", "REPORT 1")
  })

  with_job_of_three_passes(() => {
    first = send("a", "STEP 1 1000")
    expect first.lines()[0] == "OK 401 job=1 machine=working next=100 last=500 pass=2 passes=3"
    expect row_for(120, first) == "tie=120 move=20.0,-1.1 tools=plunged"
    expect row_for(300, first) == "tie=300 move=50.0,3.8 tools=plunged"

    second = send("a", "STEP 1 1000")
    expect row_for(120, second) == "tie=120 move=0.0,0.0 tools=raised"
    expect row_for(300, second) == "tie=300 move=50.0,0.0 tools=plunged"

    third = send("a", "STEP 1 1000")
    expect third.lines()[0] == "OK 401 job=1 machine=idle"
    expect row_for(300, third) == "tie=300 move=11.2,0.0 tools=plunged"
    expect send("a", "MEASURE 300 300")
      == "OK 1\ntie=300 at=100.0,0.0 bump=0.0,0.0 moved=111.2,3.8 plunges=3"

    report = send("a", "REPORT 1")
    expect report.starts_with("OK 401 job=1 outcome=finished passes=3 ties_short=229 ")
    expect report.replace(" passes=3", "") == plain_report
  })
}

test "the passes can be listed before they're worked, and afterward" {
  with_job_of_three_passes(() => {
    for _ in 0..4 {
      expect send("a", "PASSES 1") == """
        OK 3 job=1
        pass=1 ties=399 most=50.0,5.0 hand_pack=0
        pass=2 ties=299 most=50.0,1.7 hand_pack=0
        pass=3 ties=199 most=16.7,0.0 hand_pack=0
        """
      _ = send("a", "STEP 1 401")
    }
  })
}

test "a smoothing job can take more passes for its shifts than for its lifts" {
  with_targets_100_mm_up(() => {
    expect send("a", "SMOOTH 100 500 30 20 1")
      == "OK 0 job=1 machine=working next=100 last=500 pass=1 passes=4"
    expect send("a", "PASSES 1") == """
      OK 4 job=1
      pass=1 ties=399 most=20.0,1.0 hand_pack=0
      pass=2 ties=359 most=13.5,1.0 hand_pack=0
      pass=3 ties=16 most=0.0,1.0 hand_pack=0
      pass=4 ties=4 most=0.0,0.4 hand_pack=0
      """
  })
}

test "of callers who step at once at the end of a pass, only one finishes it" {
  with_job_of_three_passes(() => {
    send_all(["STEP 1 400"])
    replies = simulate(only: [], () => tasks.map_index(3, i => send("caller-{i}", "STEP 1 2")))
    expect replies.map(reply => Text(reply.lines()[0])).sorted() == [
      "OK 1 job=1 machine=working next=100 last=500 pass=2 passes=3",
      "OK 2 job=1 machine=working next=102 last=500 pass=2 passes=3",
      "OK 2 job=1 machine=working next=104 last=500 pass=2 passes=3",
    ]
  })
}
