// Bridges and platforms: when a FIX is accepted, and what it does to a job.
import tasks
import server/scenarios
import ./helpers {
  on_a_short_line, plan_job_on_ties_50_to_60, row_for, send, send_all, with_job_halfway,
  with_job_of_three_passes, with_targets_10_mm_up,
}

with scenarios

test "one caller's marks are seen by another" {
  on_a_short_line(() => {
    expect send("a", "FIX 50 50 5 0 12.5") == "OK 0"
    expect send("a", "OBSTACLE 50 51") == "OK 0"
    expect send("b", "MEASURE 50 50").ends_with("plunges=0 allowance=5.0,0.0,12.5 obstacle=yes")
    expect send("b", "MEASURE 51 51").ends_with("plunges=0 obstacle=yes")
    expect send("b", "MEASURE 52 52").ends_with("plunges=0")
  })
}

test "a fixed point that's refused says which tie it would be accepted from" {
  with_job_halfway(() => {
    before = [send("a", "MEASURE 100 300"), send("a", "REPORT 1")]
    expect send("a", "FIX 205 260 0 0 0")
      == "ERR too_close from=224 the machine is too close to ramp down in time, so nothing was marked"
    expect send("a", "FIX 190 260 0 0 0").starts_with("ERR already_beyond from=224 the track ")
    expect send("a", "FIX 205 210 0 0 0").starts_with("ERR too_close from=none the machine ")
    expect send("a", "FIX 205 260 15 15 15").starts_with("ERR too_close from=209 ")
    expect send("a", "FIX 223 224 0 0 0").starts_with("ERR too_close from=224 ")
    expect [send("a", "MEASURE 100 300"), send("a", "REPORT 1")] == before
    expect send("a", "FIX 224 260 0 0 0") == "OK 0"
  })
}

test "between jobs, a fixed point is accepted from just past the last tie that's beyond it" {
  with_targets_10_mm_up(() => {
    send_all(["PLAN 100 300", "STEP 1 201"])
    expect send("a", "FIX 280 320 5 5 5").starts_with("ERR already_beyond from=295 ")
    expect send("a", "FIX 0 320 5 5 5").starts_with("ERR already_beyond from=295 ")
    expect send("a", "FIX 295 320 5 5 5") == "OK 0"
  })
}

test "a fixed point tapers the later passes, also behind the machine" {
  with_job_of_three_passes(() => {
    send_all(["STEP 1 200"])
    expect send("a", "FIX 240 360 40 20 20").starts_with("ERR already_beyond from=309 ")
    expect send("a", "FIX 240 360 60 20 20") == "OK 0"
    expect send("a", "STATUS").ends_with(" next=300 last=500 pass=1 passes=2")

    report = send("a", "REPORT 1")
    expect row_for(230, report).ends_with(" unmade=41.3,0.0 why=ramp,-")
    expect row_for(250, report).ends_with(" unmade=46.1,0.0 why=fixed_point,-")
  })
}

test "a fixed point that's marked as another caller steps is either refused or honored" {
  on_a_short_line(() => {
    plan_job_on_ties_50_to_60()
    requests = ["STEP 1 6", "FIX 57 57 0 0 0"]
    replies = simulate(only: [], () => tasks.map(requests, request => send(request, request)))
    expect send("a", "STEP 1 999").starts_with("OK 5 ")

    tie = send("a", "MEASURE 57 57")
    if replies[1] == "OK 0" {
      expect tie.ends_with("moved=0.0,0.0 plunges=0 allowance=0.0,0.0,0.0")
    } else {
      expect replies[1].starts_with("ERR too_close ") and tie.ends_with("allowance=99.0,0.0,0.0")
    }
  })
}
