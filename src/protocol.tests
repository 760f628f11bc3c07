expect parse("MEASURE 3  9") == :measure(Span { first: 3, last: 9 })

test "a request with the wrong arguments is refused" {
  request = each(
    "MEASURE 1",
    "MEASURE 1 2 3",
    "MEASURE 2 1",
    "MEASURE -1 2",
    "MEASURE 1 x",
    "MEASURE 1 99999999999999999999",
  )
  expect parse(request) fails :bad_arguments
}

test "anything else isn't a command" {
  expect parse(each("", " ", "measure 1 2", "GET / HTTP/1.1")) fails :unknown
  expect parse([0xff]) fails :unknown
}

expect offset_text(Offset { up: -5, right: 120 }) == "-0.5,12.0"
