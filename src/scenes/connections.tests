// Odd lines, and connections that are silent, cut off or short of memory.
import runtime
import server/scenarios { close, wait, write_bytes }
import ./helpers {
  on_a_short_line, on_the_default_line, plan_job_on_ties_50_to_60, row_for, send, send_all,
}

with scenarios

test "a line that isn't a command closes the connection, and the lines after it aren't run" {
  on_a_short_line(() => {
    reply = write_bytes("a", "HELLO\nMEASURE 0 0\n", 1s)
    expect reply.bytes() == "ERR unknown there's no such command\n"
    expect reply.is_closed()
  })
}

test "a web page's request is refused, and the mark in its body isn't made" {
  ending = each("\n", "\r\n")
  on_the_default_line(() => {
    reply = write_bytes("a", ["POST / HTTP/1.1", "", "OBSTACLE 250 250", ""].join(ending), 1s)
    expect reply.bytes() == "ERR unknown there's no such command\n" and reply.is_closed()
    expect send("b", "MEASURE 250 250").ends_with(" plunges=0")
  })
}

test "blank lines are skipped, and the marks behind them are made" {
  on_the_default_line(() => {
    reply = write_bytes("a", "\nOBSTACLE 200 200\n\n  \r\nOBSTACLE 300 300\n", 1s)
    expect reply.bytes() == "OK 0\nOK 0\n" and not reply.is_closed()

    send_all(["SMOOTH 100 400 20"])
    expect row_for(300, send("a", "STEP 1 301")) == "tie=300 move=20.8,0.1 tools=raised"
  })
}

test "a blank line is skipped up to 256 bytes, and a longer one closes the connection" {
  on_the_default_line(() => {
    expect send("a", "{" ".repeat(256)}\nSTATUS") == "OK 0 ties=2000 ramp=1.0 job=0 machine=idle"

    reply = write_bytes("a", "{" ".repeat(257)}\nOBSTACLE 250 250\n", 1s)
    expect reply.bytes() == "ERR too_long the request is too long\n" and reply.is_closed()
    expect send("b", "MEASURE 250 250").ends_with(" plunges=0")
  })
}

test "a request that's too long is refused" {
  on_a_short_line(() => {
    expect send("a", "MEASURE 0 {"0".repeat(300)}") == "ERR too_long the request is too long"
  })
}

test "the largest numbers are answered, and the connection stays open" {
  on_a_short_line(() => {
    plan_job_on_ties_50_to_60()
    most = 2.pow(56)
    for request in ["MEASURE", "OBSTACLE", "FORGET", "PLAN"] {
      expect send("a", "{request} 0 {most}").starts_with("ERR off_line ")
    }

    expect send("a", "REPORT {most}").starts_with("ERR no_job ")
    reply = write_bytes("a", "STEP 1 {most + 1}\nSTEP 1 {most}\n", 1s).bytes().utf8_lossy().lines()
    expect reply[0].starts_with("ERR bad_arguments ") and reply[1] == "OK 11 job=1 machine=idle"
  })
}

test "a request that's cut off by a lost connection isn't run" {
  on_a_short_line(() => {
    plan_job_on_ties_50_to_60()
    _ = write_bytes("b", "STEP 1 2", 1s)
    close("b")
    wait(1s)
    expect send("a", "STATUS").ends_with(" next=50 last=60")
  })
}

test "a connection that's silent for 10 minutes is closed, and its job waits" {
  on_a_short_line(() => {
    plan_job_on_ties_50_to_60()
    wait(9m + 50s)
    expect not write_bytes("a", "", 1s).is_closed()
    wait(20s)
    expect write_bytes("a", "", 1s).is_closed()
    expect send("b", "STATUS").ends_with(" machine=working next=50 last=60")
  })
}

test "a line that isn't finished in 30 seconds closes the connection, and isn't run" {
  on_the_default_line(() => {
    send_all(["STATUS"])
    waiting = write_bytes("a", "OBSTACLE 5 5", 29s)
    expect waiting.bytes().is_empty() and not waiting.is_closed()

    ended = write_bytes("a", "", 2s)
    expect ended.bytes().is_empty() and ended.is_closed()
    expect send("b", "MEASURE 5 5").ends_with(" plunges=0")
  })
}

test "a blank line doesn't start the time that a request has to arrive in" {
  on_a_short_line(() => {
    for part in ["\n", "STA"] {
      wait(5m)
      expect write_bytes("a", part, 1s).bytes().is_empty()
    }

    expect send("a", "TUS").starts_with("OK 0 ties=200 ")
  })
}

test "when memory is short, only a request that would take more is refused" {
  on_a_short_line(() => {
    plan_job_on_ties_50_to_60()
    runtime.simulate_memory_shortage(true)
    for request in ["REPORT 1", "PASSES 1", "MEASURE 0 25", "STEP 1 76", "TARGET 9 0 0"] {
      expect send("a", request) == "ERR full the server has no room, so try again later"
    }

    send_all(["STATUS", "MEASURE 0 24", "OBSTACLE 51 51", "FORGET 0 9", "STEP 1 2"])
  })
}
