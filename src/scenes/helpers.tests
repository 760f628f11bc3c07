// What the scenes in this folder share. Each setup starts a fresh server.
import server/scenarios { write_bytes }
import ../main { with_options }

with scenarios

pub fn on_the_default_line(scenario: fn()) { with_options([], scenario) }

pub fn on_a_short_line(scenario: fn()) { with_options(["--ties", "200"], scenario) }

// A fresh server with the default options, where ties 100 to 300 are wanted at 10 mm up.
pub fn with_targets_10_mm_up(scenario: fn()) {
  on_the_default_line(() => {
    send_all(["TARGET 100 10 0", "TARGET 300 10 0"])
    scenario()
  })
}

// Job 1 is working toward those targets, and its next tie is 200.
pub fn with_job_halfway(scenario: fn()) {
  with_targets_10_mm_up(() => {
    send_all(["PLAN 100 300", "STEP 1 100"])
    scenario()
  })
}

// A fresh server with the default options, where ties 100 to 500 are wanted at 100 mm up.
pub fn with_targets_100_mm_up(scenario: fn()) {
  on_the_default_line(() => {
    send_all(["TARGET 100 100 0", "TARGET 500 100 0"])
    scenario()
  })
}

// Job 1 has been planned toward those targets, and takes three passes.
pub fn with_job_of_three_passes(scenario: fn()) {
  with_targets_100_mm_up(() => {
    expect send("a", "PLAN 100 500 50 5")
      == "OK 0 job=1 machine=working next=100 last=500 pass=1 passes=3"
    scenario()
  })
}

// Plans job 1, which wants ties 50 to 60 far higher, and about where they are from side to side.
pub fn plan_job_on_ties_50_to_60() {
  for request in ["TARGET 50 40 0", "TARGET 60 40 0", "FIX 50 60 99 0 0"] {
    expect send("a", request) == "OK 0"
  }

  expect send("a", "PLAN 50 60") == "OK 0 job=1 machine=working next=50 last=60"
}

// Sends a request on the named connection, which stays open, and returns the reply.
pub fn send(connection: Str, request: Str) -> Text {
  write_bytes(connection, "{request}\n", 1s).bytes().utf8_lossy().trim_end()
}

pub fn send_all(requests: [Str]) {
  for request in requests { expect send("a", request).starts_with("OK ") }
}

pub fn row_for(tie: Int, reply: Str) -> Text {
  reply.lines().first_where(row => row.starts_with("tie={tie} ")) else panic("the tie has no row")
}

// The ties that a report lists for packing by hand, which its first line has to count.
pub fn packed_by_hand(report: Str) -> List<Int> {
  rows = report.lines().filter(row => row.ends_with(" pack=by_hand"))
  expect report.lines()[0].ends_with(" hand_pack={rows.size}")
  rows.map(row => row.cut(' ').0.trim_prefix("tie=").to_int() else panic("a row has no tie"))
}

pub fn ties_from(first: Int, last: Int) -> List<Int> {
  List.filled_by(last - first + 1, i => first + i)
}
