// tamper --listen HOST:PORT [--seed N] [--ties N] [--ramp MM]
//
// Plays a track tamping machine on a made-up line. README.md describes the protocol.
import cli
import net
import shared_state
import tasks
import server/listener
import ./line
import ./machine { Machine }
import ./memory { Replies, Unsent }
import ./protocol { Millimeters }
import ./state { Shared, State }
import ./talk

type TieCount = Int where 1 <= it <= line.max_ties
type RampLimit = Millimeters where 0.1 <= it <= 1000

data Options is cli.Cli {
  listen: net.Address,     // where callers connect
  seed: Int = 1,           // which line to make up
  ties: TieCount = 2_000,  // how long the line is
  ramp: RampLimit = 1.0,   // the most that neighboring ties' moves may differ by, in millimeters
}

// Only commands change the state, so what's proved of them holds for the whole server.
claim never uses Shared except [talk.look_up, talk.memory_needed_for, talk.carry_out]

// The exit code is 2 for a bad option, and 1 for any other failure.
fn main() {
  // **The limit.** The machine keeps to the ramp that the server was started with.
  claim before State.new(machine) {
    any cli.read<Options>(_, _, _, _, _) returned options {
      machine.lifts.ramp == options.ramp.units and machine.ties.size == options.ties
    }
  }

  Options { listen: address, seed, ties, ramp } = cli.read<Options>("tamper")
  machine = Machine(line.make_up(seed, ties), ramp.units)
  with Shared = shared_state.new(State(machine), State.visit_tables), Unsent = Replies() {
    has_listened = listener.serve(
      address.host,
      address.port,
      talk.options(),
      port => Console.line("listening on {address.line_with_port(port)}"),
      connection => talk.handle_connection(edit connection),
      talk.send_goodbye,
    )
    if not has_listened { tasks.quit(1) }
  }
}
