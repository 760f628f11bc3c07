// Handles one connection: it reads each line, parses it, and sends the reply.
import net
import shared_state
import server/listener
import ./commands
import ./machine { does_no_harm }
import ./memory { Demand, Unsent }
import ./protocol { Command, Query }
import ./refusal { Refusal }
import ./replies
import ./state { Shared, State }

const max_request_size = 256
const longest_wait_for_room = 30s

pub fn options() -> listener.Options {
  wanted = listener.Options {
    idle_timeout: 10m,
    request_read_timeout: 30s,
    shutdown_timeout: 4s,
    files_per_connection: 0,
    max_connections: memory.most_connections(),
    memory_per_connection: memory.per_connection,
    evict_when_full: :never,  // A silent caller may be standing by to stop a job.
    http: true,  // A web page's request is refused at its first line, which isn't a command.
  }

  // The listener warns if it's asked for more connections than it has files for.
  listener.Options { ..wanted, max_connections: wanted.effective_max_connections() }
}

pub fn handle_connection(edit connection: listener.Connection) {
  var unflushed = 0
  loop {
    connection.mark_idle()  // A shutdown doesn't wait for a connection that is between requests.
    text = connection.read_line(max_request_size)
    if protocol.is_blank(text) { continue }

    reply = respond(edit connection, text) catch refusal {
      // The caller may be speaking another protocol, so its later lines mustn't run as commands.
      if refusal is :unknown { return connection.send(replies.refused(refusal)) }
      replies.refused(refusal)
    }

    _hold = Unsent.add(reply.size)
    connection.send(reply)

    // The listener would hold back up to 64 KB, which is more than a connection's share.
    unflushed += reply.size
    if unflushed > memory.most_held_back {
      connection.flush()
      unflushed = 0
    }
  }
}

// It can't fail with a listener.EndReason, which would lose the lines behind this one.
fn respond(edit connection: listener.Connection, text: [u8]) -> Text fails Refusal {
  // A command is only acknowledged if it was carried out, just as it was read.
  claim if succeeds and protocol.parse(text) returns :command(command) {
    carry_out.calls.size == 1 and carry_out(command) returned result
  }

  // **Protecting the track.** A stop or a mark always reaches the machine, however busy the server.
  // Nothing here calls the listener's `reserve_memory`, and it's named so that no later change does
  // for these. It would have them wait in line behind large replies, or fail as `full`.
  claim if protocol.parse(text) returns :command(command) and command is :stop(..) | :mark(..) {
    carry_out(command) called
      and wait_for_room never called
      and listener.Connection.reserve_memory never called
  }

  // **Keeping room.** A request that takes memory only runs if it leaves room for a stop or a mark.
  claim before State.start_job(_) { last can_meet_now(_) returned true }
  claim if succeeds
      and protocol.parse(text) returns asked
      and memory.demand_of(asked) is some(wanted) {
    last can_meet_now(wanted) returned true
  }

  request = protocol.parse(text)
  if memory.demand_of(request) is some(demand) and not can_meet_now(demand) {
    wait_for_room(edit connection, demand)
    if not can_meet_now(demand) { fail Refusal.full }
  }

  match request {
    :query(query) => look_up(query)
    :command(command) => carry_out(command)
  }
}

fn can_meet_now(demand: Demand) -> Bool { memory.is_free_now(memory_needed_for(demand)) }

// Waits for other callers to read their replies, if that would make room. It gives up as soon as
// there's more input, which may be a stop or a mark.
fn wait_for_room(edit connection: listener.Connection, demand: Demand) {
  needed = memory_needed_for(demand)
  if not memory.is_free_once_replies_are_sent(needed) { return }
  _ = connection.wait_for_input_or(
    memory.freed,
    longest_wait_for_room,
    () => memory.is_free_now(needed),
  ) catch _ {
    return
  }
}

fn memory_needed_for(demand: Demand) -> Int {
  claim never uses shared_state.change

  shared_state.read(Shared, state => memory.needed_for(demand, state))
}

fn look_up(query: Query) -> Text {
  claim never uses shared_state.change

  shared_state.read(Shared, state => commands.answer(state, query))
}

// This is the only way to change the shared state, as src/main.stet claims.
fn carry_out(command: Command) -> Text {
  claim if succeeds { shared_state.change<State, Text>(_, _) returned result }

  shared_state.change(Shared, (state, _) => {
    claim does_no_harm(old state.machine, state.machine)
    claim if succeeds { commands.run(_, command) returned result }

    commands.run(edit state, command)
  })
}

// The listener calls this whenever a connection ends, unless handle_connection returned normally.
pub fn send_goodbye(socket: net.Conn, reason: listener.EndReason) {
  match reason {
    :full => _ = Net.write(socket, replies.refused(:full))
    :too_long => _ = Net.write(socket, replies.refused(:too_long))
    :draining | :idle | :stopped(_) | :closed | :aborted => {}
  }
}
