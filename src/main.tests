// These tests run the real main on a simulated network and clock.
import server/scenarios { checkpoint, send_sigterm, write_bytes }

with scenarios

fn with_server(scenario: fn()) {
  scenarios.run(main, settings: ["--listen", "127.0.0.1:8090", "--ties", "200"], scenario)
}

// Sends a request on the named connection, which stays open, and returns the reply.
fn send(connection: Str, request: Str) -> Text {
  write_bytes(connection, "{request}\n", 1s).bytes().utf8_lossy().trim_end()
}

test "the machine measures the line" {
  with_server(() => {
    expect send("a", "MEASURE 50 51") == """
      OK 2
      tie=50 at=-7.9,6.3 bump=0.4,1.1 moved=0.0,0.0 plunges=0
      tie=51 at=-8.3,6.2 bump=0.0,0.7 moved=0.0,0.0 plunges=0
      """
    expect send("a", "MEASURE 199 200") == "ERR off_line the line has no such tie"
    expect send("a", "MEASURE 199 199\r").starts_with("OK 1\ntie=199 ")
  })
}

test "one caller's marks are seen by another" {
  with_server(() => {
    expect send("a", "FIX 50 50 5 0 12.5") == "OK 0"
    expect send("a", "OBSTACLE 50 51") == "OK 0"
    expect send("b", "MEASURE 50 50").ends_with("plunges=0 allowance=5.0,0.0,12.5 obstacle=yes")
    expect send("b", "MEASURE 51 51").ends_with("plunges=0 obstacle=yes")
    expect send("b", "MEASURE 52 52").ends_with("plunges=0")
  })
}

test "a target is kept until it's forgotten" {
  with_server(() => {
    expect send("a", "TARGET 50 2 -0.5") == "OK 0"
    expect send("b", "MEASURE 50 50").ends_with("plunges=0 target=2.0,-0.5")
    expect send("a", "FORGET 0 50") == "OK 0"
    expect send("b", "MEASURE 50 50").ends_with("plunges=0")
  })
}

test "a line that isn't a command closes the connection, and the lines after it aren't run" {
  with_server(() => {
    reply = write_bytes("a", "HELLO\nMEASURE 0 0\n", 1s)
    expect reply.bytes() == "ERR unknown there's no such command\n"
    expect reply.is_closed()
  })
}

test "a request that's too long is refused" {
  with_server(() => {
    expect send("a", "MEASURE 0 {"0".repeat(300)}") == "ERR too_long the request is too long"
  })
}

test "a shutdown doesn't wait for an idle caller" {
  with_server(() => {
    expect send("a", "MEASURE 0 0").starts_with("OK 1")
    since = checkpoint()
    send_sigterm()
    expect since.exit_codes() == [0]
    elapsed_ms = checkpoint().at - since.at
    expect elapsed_ms < 1000
  })
}
