// The state that all connections share. A change runs on a draft, so if it fails or panics, the
// state stays as it was and the other connections carry on.
import shared_state { SharedState }
import ./geometry { Offset }
import ./line { Span }
import ./refusal { Refusal }

pub shared port Shared = SharedState<State>

pub type State { pub readonly track: List<Offset> }

pub fn State.new(take track: List<Offset>) -> State { State { track } }

pub fn State.check_on_line(self, span: Span) {
  if span.last >= @track.size { fail Refusal.off_line }
}
