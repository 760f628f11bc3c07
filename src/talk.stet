// Handles one connection: it reads each line, parses it, and sends the reply.
import net
import shared_state
import server/config
import server/listener
import ./commands
import ./line { Span }
import ./machine { does_no_harm }
import ./protocol { Command, Query }
import ./refusal { FixRefusal, Refusal, StopRefusal }
import ./state { Shared, State }

const max_request_size = 256
const memory_per_row = 500  // Building a reply or a report takes about this many bytes a row.

// A change copies the machine twice, and every tie may yet be given a target.
const working_memory = 400 * line.max_ties

pub const options: listener.Options = listener.Options {
  idle_timeout: 10m,
  request_read_timeout: 30s,
  shutdown_timeout: 4s,
  files_per_connection: 0,
  http: true,  // A web page's request is refused at its first line, as that isn't a command.
}

pub fn handle_connection(edit connection: listener.Connection) {
  loop {
    connection.mark_idle()  // A shutdown doesn't wait for a connection that is between requests.
    text = connection.read_line(max_request_size)
    if protocol.is_blank(text) { continue }

    reply = respond(edit connection, text) catch failure {
      match failure {
        // The caller may be speaking another protocol, so its later lines mustn't run as commands.
        Refusal(:unknown) => return connection.send(protocol.refused(:unknown))
        Refusal(reason) => protocol.refused(reason)
        FixRefusal(refusal) => protocol.fix_refused(refusal)
        StopRefusal(refusal) => protocol.stop_refused(refusal)
      }
    }

    connection.send(reply)
  }
}

// It can't fail with a listener.EndReason, which would lose the lines behind this one.
fn respond(edit connection: listener.Connection, text: [u8]) -> Text
    fails Refusal | FixRefusal | StopRefusal {
  // A command is only acknowledged if it was carried out, just as it was read.
  claim if succeeds and protocol.parse(text) returns :command(command) {
    carry_out.calls.size == 1 and carry_out(command) returned result
  }

  // **Protecting the track.** A stop or a mark always reaches the machine, however busy the server.
  claim if protocol.parse(text) returns :command(command) and command is :stop(..) | :mark(..) {
    carry_out(command) called and listener.Connection.reserve_memory never called
  }

  // A job has to be able to end, so it's only started when there's memory to spare.
  claim before State.start_job(_) { last config.has_memory_for_growth(_) returned true }

  request = protocol.parse(text)
  rows = request.rows_to_wait_for()
  if rows > 0 {
    connection.reserve_memory(memory_per_row * rows) catch _ { fail Refusal.full }
  }

  if request is :command(:plan(span, _) | :smooth(span, _, _)) { check_room_to_end_job(span) }
  match request {
    :query(query) => look_up(query)
    :command(command) => carry_out(command)
  }
}

// Ending a job files a report, with a row for each of its ties.
fn check_room_to_end_job(span: Span) {
  needed = working_memory + memory_per_row * min(span.size(), line.max_ties)
  if not config.has_memory_for_growth(needed) { fail Refusal.full }
}

fn look_up(query: Query) -> Text {
  claim never uses shared_state.change

  shared_state.read(Shared, state => commands.answer(state, query))
}

// This is the only way to change the shared state, as src/main.stet claims.
fn carry_out(command: Command) -> Text {
  claim if succeeds { shared_state.change<State, Text>(_, _) returned result }

  shared_state.change(Shared, (state, _) => {
    claim does_no_harm(old state.machine, state.machine)
    claim if succeeds { commands.run(_, command) returned result }

    commands.run(edit state, command)
  })
}

// The listener calls this whenever a connection ends, unless handle_connection returned normally.
pub fn send_goodbye(socket: net.Conn, reason: listener.EndReason) {
  match reason {
    :full => _ = Net.write(socket, protocol.refused(:full))
    :too_long => _ = Net.write(socket, protocol.refused(:too_long))
    :draining | :idle | :stopped(_) | :closed | :aborted => {}
  }
}
