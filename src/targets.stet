// The positions that surveyors want the track in.
import shared_state { Table, Visitor }
import ./geometry { Offset }
import ./line { Span }
import ./refusal { Refusal }

pub type Targets { pub readonly ties: Size, by_tie: Table<Int, Offset> = Table() }

pub fn Targets.new(ties: Size) -> Targets { Targets { ties } }

pub fn Targets.visit_tables(edit self, edit visitor: Visitor) { @by_tie.visit(edit visitor) }

pub fn Targets.count(self) -> Size { @by_tie.size() }

pub fn Targets.get(self, tie: Size) -> Offset? { @by_tie.get(tie) }

// No target in this stretch has been added, changed or removed.
pub spec fn Targets.is_same_in(self, stretch: Span, before: Targets) -> Bool {
  every tie: Size { not stretch.has(tie) or @get(tie) == before.get(tie) }
}

// Neither this nor `forget` changes a target in the closed stretch.
pub fn Targets.set(edit self, tie: Size, position: Offset, closed: Span?) {
  if tie >= @ties { fail Refusal.off_line }
  if closed is some(survey) and survey.has(tie) and @get(tie) != position { fail Refusal.busy }
  @by_tie.put(tie, position)
}

pub fn Targets.forget(edit self, span: Span, closed: Span?) {
  claim if closed is some(survey) { @is_same_in(survey, old self) }
  claim if succeeds {
    every tie: Size {
      @get(tie) == if span.has(tie) { none } else { (old self).get(tie) }
    }
  }

  if span.last >= @ties { fail Refusal.off_line }
  if closed is some(survey) {
    for tie in max(span.first, survey.first)..min(span.last, survey.last) + 1 {
      if @by_tie.has(tie) { fail Refusal.busy }
    }
  }

  for tie in span.first..span.last + 1 {
    invariant every other: Size {
      @get(other) == if span.first <= other < tie { none } else { (old self).get(other) }
    }

    if @by_tie.has(tie) { @by_tie.remove(tie) }
  }
}

// It runs from the last target at or before the span's first tie to the first at or after its last.
pub spec fn Targets.is_survey_for(self, span: Span, survey: Span) -> Bool {
  survey.first <= span.first
    and span.last <= survey.last
    and @by_tie.has(survey.first)
    and @by_tie.has(survey.last)
    and every tie in survey.first + 1..span.first + 1 { not @by_tie.has(tie) }
    and every tie in span.last..survey.last { not @by_tie.has(tie) }
}

// The stretch whose targets decide the aims of a span that has any.
pub fn Targets.survey_for(self, span: Span) -> Span {
  claim @is_survey_for(span, result)

  var first = span.first, last = span.last
  while not @by_tie.has(first) {
    if first == 0 { panic("a span that has aims has a target behind it") }
    first -= 1
  }

  while not @by_tie.has(last) {
    if last >= @ties { panic("a span that has aims has a target ahead of it") }
    last += 1
  }

  Span { first, last }
}

// Where each tie of a span should lie, which is on a straight line from one target to the next.
// Nothing is guessed beyond the outermost targets.
pub fn Targets.aims(self, span: Span) -> List<Offset> {
  if span.last >= @ties { fail Refusal.off_line }

  var aims = List<Offset>()
  var behind: (Int, Offset)? = none
  for tie in @by_tie.keys().sorted() {
    position = @by_tie.at(tie)
    if behind is some((from, start)) {
      for inner in max(from + 1, span.first)..min(tie, span.last + 1) {
        aims.push(geometry.between(start, position, inner - from, tie - from))
      }
    }

    if span.has(tie) { aims.push(position) }
    behind = (tie, position)
  }

  if aims.size < span.size() { fail Refusal.no_targets }
  aims
}
