// These tests, and the scenes in src/scenes/, run the real main on a simulated network and clock.
import server/scenarios { checkpoint, run_command, send_sigterm }
import ./scenes/helpers { on_a_short_line, send }

with scenarios

pub fn with_options(options: [Str], scenario: fn()) {
  listen: List<Str> = ["--listen", "127.0.0.1:8090"]
  scenarios.run(main, settings: listen + options, scenario)
}

test "an option that's out of range is refused, and not rounded or ignored" {
  option =
    each("--ramp 0", "--ramp 0.05", "--ramp 0.15", "--ramp 1000.1", "--ties 0", "--ties 20001")
  scenarios.run(main, autostart: false, () => {
    expect run_command("--listen 127.0.0.1:8090 {option}").exit_code == 2
  })
}

test "a shutdown doesn't wait for an idle caller" {
  on_a_short_line(() => {
    expect send("a", "MEASURE 0 0").starts_with("OK 1")
    since = checkpoint()
    send_sigterm()
    expect since.exit_codes() == [0]
    elapsed_ms = checkpoint().at - since.at
    expect elapsed_ms < 1000
  })
}
