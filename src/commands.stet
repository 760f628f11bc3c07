// Carries out each request, and words its reply. Nothing here waits.
import ./geometry
import ./line { Span }
import ./protocol { Command, Query, distance_text, offset_text, ok }
import ./state { State }

pub fn answer(state: State, query: Query) -> Text {
  match query {
    :measure(span) => measure(state, span)
  }
}

pub fn run(edit state: State, command: Command) -> Text {
  match command {
    :mark(span, mark) => {
      state.add_mark(span, mark)
      ok()
    }
    :target(tie, position) => {
      state.targets.set(tie, position)
      ok()
    }
    :forget(span) => {
      state.targets.forget(span)
      ok()
    }
  }
}

fn measure(state: State, span: Span) -> Text {
  state.machine.check_on_line(span)
  track = state.machine.track()
  var rows = List<Text>()
  for number in span.first..=span.last {
    tie = state.machine.ties[number]
    bump = geometry.bump(track, number)
    var row = "tie={number} at={offset_text(tie.position())} bump={offset_text(bump)}"
    row.add(" moved={offset_text(tie.moved)} plunges={tie.plunges}")
    if state.targets.by_tie[number] is some(target) { row.add(" target={offset_text(target)}") }
    if tie.allowance is some(allowance) {
      clearances = [allowance.up, allowance.left, allowance.right]
      row.add(" allowance={clearances.map(clearance => distance_text(clearance)).join(",")}")
    }

    if tie.has_obstacle { row.add(" obstacle=yes") }
    rows.push(row)
  }

  ok(rows: rows)
}
