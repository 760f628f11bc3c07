expect parse("MEASURE 3  9") == :query(:measure(Span { first: 3, last: 9 }))

test "distances are millimeters, to a tenth" {
  allowance = Allowance { up: 15, left: 0, right: 10_000 }
  expect parse("FIX 4 4 1.5 0 1000")
    == :command(:mark(Span { first: 4, last: 4 }, :fixed_point(allowance)))
}

test "a request with the wrong arguments is refused" {
  request = each(
    "MEASURE 1",
    "MEASURE 1 2 3",
    "MEASURE 2 1",
    "MEASURE -1 2",
    "MEASURE 1 x",
    "MEASURE 1 99999999999999999999",
    "OBSTACLE",
    "STATUS 1",
    "PLAN 9 8",
    "STEP",
    "STEP 1 -1",
    "SMOOTH 1 9",
    "SMOOTH 1 9 -1",
    "STOP",
    "REPORT",
    "TARGET 1 2",
    "TARGET 1 -1000.1 0",
    "FORGET 1",
    "FIX 1 2 3 4",
    "FIX 1 2 3 4 -0.1",
    "FIX 1 2 3 1000.1 5",
    "FIX 1 2 0.25 4 5",
    "FIX 1 2 nan 4 5",
  )
  expect parse(request) fails :bad_arguments
}

test "anything else isn't a command" {
  expect parse(each("", " ", "measure 1 2", "GET / HTTP/1.1")) fails :unknown
  expect parse([0xff]) fails :unknown
}

expect offset_text(Offset { up: -5, right: 120 }) == "-0.5,12.0"
