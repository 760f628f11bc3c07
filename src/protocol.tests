import ./model { mm }

expect parse("MEASURE 3  9") == :query(:measure(Span { first: 3, last: 9 }))

test "distances are millimeters, to a tenth" {
  allowance = Allowance { up: 15, left: 0, right: 10_000 }
  expect parse("FIX 4 4 1.5 0 1000")
    == :command(:mark(Span { first: 4, last: 4 }, :fixed_point(allowance)))
}

expect parse("PLAN 3 9 1 1000")
  == :command(:plan(Span { first: 3, last: 9 }, PassLimits { lift: 10, shift: 10_000 }))

type Meter = Int where 0 <= it <= 10_000  // up to a meter, in tenths of a millimeter
type Limit = Int where 10 <= it <= 10_000

// The proofs begin with the command that was read, so they can't see a slip here.
test "a command is read just as it was written" (
  first: u32,
  more: u32,
  a: Meter,
  b: Meter,
  c: Meter,
  lift: Limit,
  shift: Limit,
) {
  span = Span { first, last: Int(first) + more }
  ties = "{span.first} {span.last}"
  cases: List<(Text, Command)> = [
    ("OBSTACLE {ties}", :mark(span, :obstacle)),
    (
      "FIX {ties} {mm(a)} {mm(b)} {mm(c)}",
      :mark(span, :fixed_point(Allowance { up: a, left: b, right: c })),
    ),
    ("TARGET {first} {mm(a)} {mm(-b)}", :target(first, Offset { up: a, right: -b })),
    ("TARGET {first} {mm(-a)} {mm(b)}", :target(first, Offset { up: -a, right: b })),
    ("FORGET {ties}", :forget(span)),
    ("PLAN {ties}", :plan(span, none)),
    ("PLAN {ties} {mm(lift)} {mm(shift)}", :plan(span, PassLimits { lift, shift })),
    ("SMOOTH {ties} {mm(a)}", :smooth(span, a, none)),
    ("SMOOTH {ties} {mm(a)} {mm(lift)} {mm(shift)}", :smooth(span, a, PassLimits { lift, shift })),
    ("STEP {first} {more}", :step(first, more)),
    ("STEP {first}", :step(first, 1)),
    ("STOP {first}", :stop(first, none)),
    ("STOP {first} {more}", :stop(first, more)),
  ]

  for (line, command) in cases { expect parse(line) == :command(command) }
}

test "a request with the wrong arguments is refused" {
  request = each(
    "MEASURE 1",
    "MEASURE 1 2 3",
    "MEASURE 2 1",
    "MEASURE -1 2",
    "MEASURE 1 x",
    "MEASURE 1 99999999999999999999",
    "MEASURE 1 9223372036854775807",
    "OBSTACLE",
    "STATUS 1",
    "PLAN 9 8",
    "PLAN 1 9 5 0",
    "PLAN 1 9 5 0.9",
    "PLAN 1 9 1000.1 5",
    "PLAN 1 9 5 5 5",
    "STEP",
    "STEP 1 -1",
    "SMOOTH 1 9",
    "SMOOTH 1 9 -1",
    "SMOOTH 1 9 5 50",
    "STOP",
    "STOP 1 2.5",
    "REPORT",
    "PASSES",
    "PASSES 1 2",
    "TARGET 1 2",
    "TARGET 1 -1000.1 0",
    "FORGET 1",
    "FIX 1 2 3 4",
    "FIX 1 2 3 4 -0.1",
    "FIX 1 2 3 1000.1 5",
    "FIX 1 2 0.25 4 5",
    "FIX 1 2 nan 4 5",
  )
  expect parse(request) fails :bad_arguments
}

test "anything else isn't a command" {
  expect parse(each("", " ", "measure 1 2", "GET / HTTP/1.1")) fails :unknown
  expect parse([0xff]) fails :unknown
}

expect is_blank(each("", " ", "\t \t"))
expect not is_blank(each(" x", "\r", " \0"))
