// The positions that surveyors want the track in.
import ./geometry { Offset }
import ./line { Span }
import ./refusal { Refusal }

// There's an item for every tie on the line.
pub type Targets { pub readonly by_tie: List<Offset?> }

pub fn Targets.new(ties: Size) -> Targets { Targets { by_tie: List.filled(ties, none) } }

pub fn Targets.set(edit self, tie: Size, position: Offset) {
  if tie >= @by_tie.size { fail Refusal.off_line }
  @by_tie[tie] = position
}

pub fn Targets.forget(edit self, span: Span) {
  if span.last >= @by_tie.size { fail Refusal.off_line }
  for tie in span.first..=span.last { @by_tie[tie] = none }
}

// Where each tie of a span should lie, which is on a straight line from one target to the next.
// Nothing is guessed beyond the outermost targets.
pub fn Targets.aims(self, span: Span) -> List<Offset> {
  if span.last >= @by_tie.size { fail Refusal.off_line }

  var aims = List<Offset>()
  var behind: (Size, Offset)? = none
  for tie, target in @by_tie {
    position = target else continue
    if behind is some((from, start)) {
      for inner in max(from + 1, span.first)..min(tie, span.last + 1) {
        aims.push(geometry.between(start, position, inner - from, tie - from))
      }
    }

    if span.has(tie) { aims.push(position) }
    behind = (tie, position)
  }

  if aims.size < span.size() { fail Refusal.no_targets }
  aims
}
