// Cables and the like, and the ties that they leave to be packed by hand.
import tasks
import server/scenarios
import ./helpers {
  on_a_short_line, packed_by_hand, plan_job_on_ties_50_to_60, row_for, send, send_all, ties_from,
  with_job_halfway, with_job_of_three_passes, with_targets_100_mm_up, with_targets_10_mm_up,
}

with scenarios

test "a cable that's marked in good time leaves no dip in the track" {
  with_targets_10_mm_up(() => {
    send_all(["OBSTACLE 100 100", "OBSTACLE 200 200", "PLAN 100 300", "STEP 1 201"])
    report = send("a", "REPORT 1")
    expect report.lines()[0]
      == "OK 201 job=1 outcome=finished ties_short=38 mean_bump_before=1.0,0.8 mean_bump_after=1.0,0.2 worst_bump_before=3.6,2.9 worst_bump_after=6.6,2.7 hand_pack=1"
    expect report.lines()[1].ends_with(" unmade=18.2,-4.0 why=ramp,ramp")
    expect report.lines()[101]
      == "tie=200 before=-14.1,-0.6 after=10.0,0.0 bump_before=0.6,1.1 bump_after=0.0,0.0 pack=by_hand"
  })
}

test "a tie that's held still at a cable needs no packing" {
  with_targets_10_mm_up(() => {
    send_all(["OBSTACLE 200 200", "FIX 200 200 0 0 0", "PLAN 100 300"])
    expect send("a", "STEP 1 201").lines()[101] == "tie=200 move=0.0,0.0 tools=raised"

    report = send("a", "REPORT 1")
    expect packed_by_hand(report) == []
    expect report.lines()[101].ends_with(" unmade=24.1,0.6 why=fixed_point,fixed_point")
  })
}

test "a cable that's found just ahead keeps the tools out of a stop's run-out" {
  with_job_halfway(() => {
    expect send("a", "OBSTACLE 205 205") == "OK 0"
    run_out = send("a", "STOP 1")
    expect run_out.starts_with("OK 24 ")
    expect run_out.lines()[5..=7].join("\n") == """
      tie=204 move=19.2,0.0 tools=plunged
      tie=205 move=18.2,0.0 tools=raised
      tie=206 move=17.2,0.0 tools=plunged
      """
    expect send("a", "MEASURE 205 205")
      == "OK 1\ntie=205 at=5.3,0.1 bump=1.9,0.6 moved=18.2,0.0 plunges=0 obstacle=yes"

    report = send("a", "REPORT 1")
    expect packed_by_hand(report) == [205]
    expect report.lines()[106].ends_with(" unmade=4.7,-0.1 why=stopped,stopped pack=by_hand")
  })
}

test "a cable under the machine only adds the ties ahead to the report, for packing by hand" {
  with_job_halfway(() => {
    before = send("a", "REPORT 1")
    expect packed_by_hand(before) == []
    expect send("a", "OBSTACLE 198 260") == "OK 0"

    after = send("a", "REPORT 1")
    expect packed_by_hand(after) == ties_from(200, 260)
    expect after.replace(" pack=by_hand", "") == before.replace("hand_pack=0", "hand_pack=61")

    steps = send("a", "STEP 1 200").lines()
    expect steps[1] == "tie=200 move=24.1,0.6 tools=raised"
    expect steps[61] == "tie=260 move=18.2,5.0 tools=raised"
    expect steps[62] == "tie=261 move=18.5,4.9 tools=plunged"
    expect packed_by_hand(send("a", "REPORT 1")) == ties_from(200, 260)
  })
}

test "a stop takes the ties beyond its run-out off the list for packing by hand" {
  with_job_halfway(() => {
    send_all(["OBSTACLE 198 260", "STOP 1"])
    expect packed_by_hand(send("a", "REPORT 1")) == ties_from(200, 223)
  })
}

test "a cable keeps the tools out in later passes, even if it's marked behind the machine" {
  with_job_of_three_passes(() => {
    send_all(["STEP 1 200", "OBSTACLE 120 120", "OBSTACLE 250 250", "OBSTACLE 300 300"])
    expect send("a", "PASSES 1").lines()[1..].map(row => row.cut_last(' ').1 else "")
      == ["hand_pack=1", "hand_pack=2", "hand_pack=2"]
    expect packed_by_hand(send("a", "REPORT 1")) == [250, 300]
    expect send("a", "STEP 1 401").starts_with("OK 201 ")
    expect row_for(250, send("a", "STEP 1 401")) == "tie=250 move=50.0,1.4 tools=raised"

    send_all(["STEP 1 401"])
    expect send("a", "MEASURE 250 250").contains(" plunges=1 ")
    expect send("a", "MEASURE 300 300").contains(" plunges=0 ")
    expect packed_by_hand(send("a", "REPORT 1")) == [250, 300]
  })
}

test "a stop at a tie keeps the tools out of a cable on the way, and never reaches one beyond" {
  with_targets_100_mm_up(() => {
    send_all(["PLAN 100 500", "OBSTACLE 280 280", "OBSTACLE 320 320"])
    work = send("a", "STOP 1 300")
    expect work.starts_with("OK 200 job=1 machine=idle\n")
    expect row_for(280, work) == "tie=280 move=20.0,3.4 tools=raised"
    expect packed_by_hand(send("a", "REPORT 1")) == [280]
  })
}

test "a cable that's marked ahead as another caller steps is always avoided" {
  on_a_short_line(() => {
    plan_job_on_ties_50_to_60()
    requests = ["STEP 1 6", "OBSTACLE 57 57"]
    replies = simulate(only: [], () => tasks.map(requests, request => send(request, request)))
    expect replies[1] == "OK 0"
    expect send("a", "STEP 1 999").starts_with("OK 5 ")

    tie = send("a", "MEASURE 57 57")
    expect tie.contains("moved=3.0,0.0 plunges=0") and tie.ends_with("obstacle=yes")
  })
}

test "if a cable is marked just as its tie is worked, the report says what the tools did" {
  on_a_short_line(() => {
    plan_job_on_ties_50_to_60()
    requests = ["STEP 1 6", "OBSTACLE 55 56"]
    replies = simulate(only: [], () => tasks.map(requests, request => send(request, request)))
    expect replies[1] == "OK 0"
    send_all(["STOP 1"])

    first_skipped = if replies[0].ends_with("tools=raised") { 55 } else { 56 }
    expect packed_by_hand(send("a", "REPORT 1")) == ties_from(first_skipped, 56)
  })
}
