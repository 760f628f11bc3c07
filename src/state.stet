// The state that all connections share. A change runs on a draft, so if it fails or panics, the
// state stays as it was and the other connections carry on.
import shared_state { SharedState }
import ./line { Span }
import ./machine { Machine }
import ./targets { Targets }
import ./tie { Mark }

pub shared port Shared = SharedState<State>

pub type State { pub readonly machine: Machine, pub targets: Targets }

pub fn State.new(take machine: Machine) -> State {
  State { targets: Targets(machine.ties.size), machine }
}

pub fn State.add_mark(edit self, span: Span, mark: Mark) { @machine.add_mark(span, mark) }
