// Measuring the line, and starting and stepping jobs.
import tasks
import server/scenarios { close }
import ../main { with_options }
import ./helpers { on_a_short_line, on_the_default_line, plan_job_on_ties_50_to_60, send, send_all }

with scenarios

test "the machine measures the line" {
  on_a_short_line(() => {
    expect send("a", "MEASURE 50 51") == """
      OK 2
      tie=50 at=-7.9,6.3 bump=0.4,1.1 moved=0.0,0.0 plunges=0
      tie=51 at=-8.3,6.2 bump=0.0,0.7 moved=0.0,0.0 plunges=0
      """
    expect send("a", "MEASURE 199 200") == "ERR off_line the line has no such tie"
    expect send("a", "MEASURE 199 199\r").starts_with("OK 1\ntie=199 ")
  })
}

test "the first job in README.md runs as it's shown" {
  on_the_default_line(() => {
    expect send("a", "TARGET 1740 -18.3 3.5") == "OK 0"
    expect send("a", "TARGET 1746 -19.7 2.9") == "OK 0"
    expect send("a", "PLAN 1740 1746") == "OK 0 job=1 machine=working next=1740 last=1746"
    expect send("a", "STEP 1 7") == """
      OK 7 job=1 machine=idle
      tie=1740 move=0.0,0.0 tools=raised
      tie=1741 move=0.7,0.2 tools=plunged
      tie=1742 move=1.0,0.2 tools=plunged
      tie=1743 move=1.2,0.3 tools=plunged
      tie=1744 move=1.0,0.3 tools=plunged
      tie=1745 move=0.6,0.2 tools=plunged
      tie=1746 move=0.0,0.0 tools=raised
      """
    expect send("a", "REPORT 1") == """
      OK 7 job=1 outcome=finished ties_short=0 mean_bump_before=2.8,0.3 mean_bump_after=2.2,0.2 worst_bump_before=3.8,1.3 worst_bump_after=3.0,1.3 hand_pack=0
      tie=1740 before=-18.3,3.5 after=-18.3,3.5 bump_before=-0.9,-0.2 bump_after=-0.9,-0.2
      tie=1741 before=-19.2,3.2 after=-18.5,3.4 bump_before=-2.0,-0.5 bump_after=-1.3,-0.3
      tie=1742 before=-19.8,3.1 after=-18.8,3.3 bump_before=-2.9,-0.5 bump_after=-1.9,-0.3
      tie=1743 before=-20.2,2.9 after=-19.0,3.2 bump_before=-3.7,-0.5 bump_after=-2.5,-0.2
      tie=1744 before=-20.2,2.8 after=-19.2,3.1 bump_before=-3.8,-0.4 bump_after=-2.8,-0.1
      tie=1745 before=-20.1,2.8 after=-19.5,3.0 bump_before=-3.6,-0.2 bump_after=-3.0,0.0
      tie=1746 before=-19.7,2.9 after=-19.7,2.9 bump_before=-2.9,0.1 bump_after=-2.9,0.1
      """
  })
}

test "the machine advances a tie at a time, and ramps down when it's stopped" {
  on_a_short_line(() => {
    expect send("a", "STATUS") == "OK 0 ties=200 ramp=1.0 job=0 machine=idle"
    expect send("a", "PLAN 50 60").starts_with("ERR no_targets ")
    plan_job_on_ties_50_to_60()
    expect send("a", "STEP 1")
      == "OK 1 job=1 machine=working next=51 last=60\ntie=50 move=0.0,0.0 tools=raised"
    expect send("a", "STEP 1 3").ends_with("\ntie=53 move=3.0,0.0 tools=plunged")
    expect send("a", "STOP 1") == """
      OK 2 job=1 machine=idle
      tie=54 move=2.0,0.0 tools=plunged
      tie=55 move=1.0,0.0 tools=plunged
      """
    expect send("a", "STOP 1").starts_with("ERR job_over ")
  })
}

test "the tools plunge at a tie that's shifted but not lifted" {
  on_a_short_line(() => {
    for request in ["TARGET 50 -40 40", "TARGET 60 -40 40", "PLAN 50 60", "STEP 1"] {
      expect send("a", request).starts_with("OK ")
    }

    expect send("a", "STEP 1 2").ends_with("\ntie=52 move=0.0,2.0 tools=plunged")
    expect send("a", "STOP 1").ends_with("\ntie=53 move=0.0,1.0 tools=plunged")
    expect send("a", "MEASURE 53 53").ends_with("moved=0.0,1.0 plunges=1")
  })
}

test "a job ramps up and down at the limit that the server was started with" {
  (ramp, twice) = each(("0.1", "0.2"), ("0.9", "1.8"), ("2.5", "5.0"))
  with_options(["--ramp", ramp], () => {
    expect send("a", "STATUS") == "OK 0 ties=2000 ramp={ramp} job=0 machine=idle"
    plan_job_on_ties_50_to_60()
    expect send("a", "STEP 1 3")
      .ends_with("move={ramp},0.0 tools=plunged\ntie=52 move={twice},0.0 tools=plunged")
    expect send("a", "STOP 1") == "OK 1 job=1 machine=idle\ntie=53 move={ramp},0.0 tools=plunged"
  })
}

test "track can be smoothed without any targets" {
  on_a_short_line(() => {
    expect send("a", "SMOOTH 0 200 5").starts_with("ERR off_line ")
    expect send("a", "SMOOTH 0 199 5") == "OK 0 job=1 machine=working next=0 last=199"
    expect send("a", "STEP 1 200").starts_with("OK 200 job=1 machine=idle\n")
    expect send("a", "REPORT 1").lines()[0]
      == "OK 200 job=1 outcome=finished ties_short=13 mean_bump_before=1.0,1.0 mean_bump_after=0.7,0.4 worst_bump_before=3.6,2.9 worst_bump_after=4.6,1.9 hand_pack=0"
  })
}

test "a job on a line of one tie moves nothing, and reports that" {
  with_options(["--ties", "1"], () => {
    send_all(["SMOOTH 0 0 5"])
    expect send("a", "STEP 1") == "OK 1 job=1 machine=idle\ntie=0 move=0.0,0.0 tools=raised"
    expect send("a", "REPORT 1").lines()[1..] == [
      "tie=0 before=-12.6,1.2 after=-12.6,1.2 bump_before=0.0,0.0 bump_after=0.0,0.0 unmade=5.0,0.0 why=ramp,-",
    ]
    expect send("a", "PASSES 1") == "OK 1 job=1\npass=1 ties=0 most=0.0,0.0 hand_pack=0"
  })
}

test "a second job is only refused as busy if nothing else is wrong with it" {
  on_the_default_line(() => {
    send_all(["SMOOTH 100 200 20"])
    expect send("a", "PLAN 100 200").starts_with("ERR no_targets ")
    for request in ["PLAN 100 2000", "SMOOTH 100 2000 5"] {
      expect send("a", request).starts_with("ERR off_line ")
    }

    for tie in [100, 200] { expect send("a", "TARGET {tie} 0 0") == "OK 0" }
    expect send("a", "PLAN 100 200").starts_with("ERR busy ")
  })
}

test "a job outlives its connection, and a late request doesn't drive the next job" {
  on_a_short_line(() => {
    plan_job_on_ties_50_to_60()
    expect send("a", "STEP 1 4").starts_with("OK 4 ")
    close("a")
    expect send("b", "PLAN 50 60").starts_with("ERR busy ")
    expect send("b", "STEP 1 999").starts_with("OK 7 job=1 machine=idle\n")
    expect send("b", "PLAN 50 60").starts_with("OK 0 job=2 ")
    expect send("a", "STEP 1").starts_with("ERR job_over ")
    for job in [0, 3] { expect send("a", "STOP {job}").starts_with("ERR no_job ") }
  })
}

test "of several callers who plan at once, one gets the machine" {
  on_a_short_line(() => {
    for tie in [0, 99] { expect send("a", "TARGET {tie} 0 0") == "OK 0" }
    replies = simulate(only: [], () => tasks.map_index(3, i => send("caller-{i}", "PLAN 0 99")))
    expect replies.count(reply => reply.starts_with("OK 0 job=1 ")) == 1
    expect replies.count(reply => reply.starts_with("ERR busy ")) == 2
  })
}

test "callers who step at once each get a different tie" {
  on_a_short_line(() => {
    plan_job_on_ties_50_to_60()
    replies = simulate(only: [], () => tasks.map_index(3, i => send("caller-{i}", "STEP 1")))
    expect replies.map(reply => reply.lines()[1].first_bytes(6)).sorted()
      == ["tie=50", "tie=51", "tie=52"]
  })
}
