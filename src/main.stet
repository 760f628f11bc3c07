// tamper --listen HOST:PORT [--seed N] [--ties N]
//
// Plays a track tamping machine on a made-up line. README.md describes the protocol.
import cli
import net
import shared_state
import tasks
import server/listener
import ./line
import ./state { Shared, State }
import ./talk

type TieCount = Int where 1 <= it <= line.max_ties

data Options is cli.Cli {
  listen: net.Address,     // where callers connect
  seed: Int = 1,           // which line to make up
  ties: TieCount = 2_000,  // how long the line is
}

// The exit code is 2 for a bad option, and 1 for any other failure.
fn main() {
  Options { listen: address, seed, ties } = cli.read<Options>("tamper")
  with Shared = shared_state.new(State(line.make_up(seed, ties))) {
    has_listened = listener.serve(
      address.host,
      address.port,
      talk.options,
      port => Console.line("listening on {address.line_with_port(port)}"),
      connection => talk.handle_connection(edit connection),
      talk.send_goodbye,
    )
    if not has_listened { tasks.quit(1) }
  }
}
