// Handles one connection: it reads each line, parses it, and sends the reply.
import net
import shared_state
import server/listener
import ./commands
import ./protocol
import ./state { Shared }

const max_request_size = 256

pub const options: listener.Options = listener.Options {
  idle_timeout: 10m,
  request_read_timeout: 30s,
  shutdown_timeout: 4s,
  files_per_connection: 0,
}

pub fn handle_connection(edit connection: listener.Connection) {
  loop {
    connection.mark_idle()  // A shutdown doesn't wait for a connection that is between requests.
    request = connection.read_line(max_request_size)
    reply = respond(request) catch reason {
      // The caller may be speaking another protocol, so its later lines mustn't run as commands.
      if reason is :unknown { return connection.send(protocol.refused(reason)) }
      protocol.refused(reason)
    }

    connection.send(reply)
  }
}

fn respond(request: [u8]) -> Text {
  match protocol.parse(request) {
    :query(query) => shared_state.read(Shared, state => commands.answer(state, query))
    :command(command) =>
      shared_state.change(Shared, (state, _) => commands.run(edit state, command))
  }
}

// The listener calls this whenever a connection ends, unless handle_connection returned normally.
pub fn send_goodbye(socket: net.Conn, reason: listener.EndReason) {
  match reason {
    :full => _ = Net.write(socket, protocol.refused(:full))
    :too_long => _ = Net.write(socket, protocol.refused(:too_long))
    :draining | :idle | :stopped(_) | :closed | :aborted => {}
  }
}
