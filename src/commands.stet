// Carries out each request, and words its reply. Nothing here waits.
import ./geometry
import ./line { Span }
import ./protocol { Query, offset_text, ok }
import ./state { State }

pub fn answer(state: State, query: Query) -> Text {
  match query {
    :measure(span) => measure(state, span)
  }
}

fn measure(state: State, span: Span) -> Text {
  state.check_on_line(span)
  var rows = List<Text>()
  for tie in span.first..=span.last {
    bump = geometry.bump(state.track, tie)
    rows.push("tie={tie} at={offset_text(state.track[tie])} bump={offset_text(bump)}")
  }

  ok(rows: rows)
}
