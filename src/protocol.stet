// Reads requests. README.md describes the protocol.
import ./geometry { Offset, Tenths }
import ./line { Span }
import ./passes { PassLimit, PassLimits }
import ./refusal { Refusal }
import ./tie { Allowance, Clearance, Mark }

pub type Millimeters = Decimal(1)

// No distance in a request is over a meter, which is far more than a tamper ever moves track.
type Distance = Millimeters where -1000 <= it <= 1000

const least_pass_limit: Tenths = 10

// A query changes nothing.
pub type Query = status | measure(Span) | report(job: Size) | passes(job: Size)

pub type Command =
  | mark(Span, Mark)
  | target(tie: Size, position: Offset)
  | forget(Span)
  | plan(span: Span, limits: PassLimits?)
  | smooth(span: Span, raise: Tenths, limits: PassLimits?)
  | step(job: Size, ties: Size)
  | stop(job: Size, tie: Size?)

pub type Request = query(Query) | command(Command)

const names = [
  "STATUS", "MEASURE", "FIX", "OBSTACLE", "TARGET", "FORGET", "PLAN", "SMOOTH", "STEP", "STOP",
  "REPORT", "PASSES",
]

// Such a line isn't a request, and gets no reply.
pub fn is_blank(text: [u8]) -> Bool { text.all(byte => byte is ' ' | '\t') }

pub fn parse(request: [u8]) -> Request {
  text = request.utf8() else fail Refusal.unknown
  match text.words().list() {
    ["STATUS"] => :query(:status)
    ["MEASURE", first, last] => :query(:measure(parse_span(first, last)))
    ["REPORT", job] => :query(:report(parse_number(job)))
    ["PASSES", job] => :query(:passes(parse_number(job)))
    ["FIX", first, last, up, left, right] => {
      allowance = Allowance {
        up: parse_clearance(up),
        left: parse_clearance(left),
        right: parse_clearance(right),
      }

      :command(:mark(parse_span(first, last), :fixed_point(allowance)))
    }
    ["OBSTACLE", first, last] => :command(:mark(parse_span(first, last), :obstacle))
    ["TARGET", tie, up, right] => {
      position = Offset { up: parse_distance(up), right: parse_distance(right) }
      :command(:target(parse_number(tie), position))
    }
    ["FORGET", first, last] => :command(:forget(parse_span(first, last)))
    ["PLAN", first, last] => :command(:plan(parse_span(first, last), none))
    ["PLAN", first, last, lift, shift] =>
      :command(:plan(parse_span(first, last), parse_limits(lift, shift)))
    ["SMOOTH", first, last, raise] =>
      :command(:smooth(parse_span(first, last), parse_clearance(raise), none))
    ["SMOOTH", first, last, raise, lift, shift] =>
      :command(:smooth(parse_span(first, last), parse_clearance(raise), parse_limits(lift, shift)))
    ["STEP", job] => :command(:step(parse_number(job), 1))
    ["STEP", job, ties] => :command(:step(parse_number(job), parse_number(ties)))
    ["STOP", job] => :command(:stop(parse_number(job), none))
    ["STOP", job, tie] => :command(:stop(parse_number(job), parse_number(tie)))
    [name, ..] if names.has(name) => fail Refusal.bad_arguments
    else => fail Refusal.unknown
  }
}

fn parse_distance(word: Str) -> Tenths {
  millimeters = Millimeters.read(word) else fail Refusal.bad_arguments
  distance = Distance.of(millimeters) else fail Refusal.bad_arguments
  distance.units
}

fn parse_clearance(word: Str) -> Clearance {
  Clearance.of(parse_distance(word)) else fail Refusal.bad_arguments
}

fn parse_limits(lift: Str, shift: Str) -> PassLimits {
  PassLimits { lift: parse_limit(lift), shift: parse_limit(shift) }
}

fn parse_limit(word: Str) -> PassLimit {
  limit = parse_distance(word)
  if limit < least_pass_limit { fail Refusal.bad_arguments }
  limit
}

fn parse_number(word: Str) -> Size {
  number = word.parse_digits(10) else fail Refusal.bad_arguments
  Size.of(number) else fail Refusal.bad_arguments
}

fn parse_span(first_word: Str, last_word: Str) -> Span {
  first = parse_number(first_word)
  last = parse_number(last_word)
  if first > last { fail Refusal.bad_arguments }
  Span { first, last }
}
