// Reads requests, and writes the parts of replies. README.md describes the protocol.
import ./geometry { Offset, Tenths }
import ./line { Span }
import ./refusal { Refusal }

pub type Millimeters = Decimal(1)

// A query changes nothing.
pub type Query = measure(Span)

pub fn parse(request: [u8]) -> Query {
  text = request.utf8() else fail Refusal.unknown
  words = text.words().list()
  name = words.first() else fail Refusal.unknown
  arguments = words[1..]
  match name {
    "MEASURE" => {
      [first, last] = arguments else fail Refusal.bad_arguments
      :measure(parse_span(first, last))
    }
    else => fail Refusal.unknown
  }
}

fn parse_number(word: Str) -> Size {
  number = word.parse_digits(10) else fail Refusal.bad_arguments
  Size.of(number) else fail Refusal.bad_arguments
}

fn parse_span(first_word: Str, last_word: Str) -> Span {
  first = parse_number(first_word)
  last = parse_number(last_word)
  if first > last { fail Refusal.bad_arguments }
  Span { first, last }
}

pub fn distance_text(distance: Tenths) -> Text { "{Millimeters.units(distance)}" }

pub fn offset_text(offset: Offset) -> Text {
  "{distance_text(offset.up)},{distance_text(offset.right)}"
}

// Every reply that isn't a refusal says how many rows follow its first line.
pub fn ok(summary: Str = "", rows: [Text] = []) -> Text {
  var reply = if summary.is_empty() { "OK {rows.size}\n" } else { "OK {rows.size} {summary}\n" }
  for row in rows { reply.add("{row}\n") }

  reply
}

pub fn refused(reason: Refusal) -> Text { "ERR {reason.name} {reason.explanation}\n" }
