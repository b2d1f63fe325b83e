// Handles one connection: it reads each line, and sends the replies.
import net
import tasks
import server/listener
import ./call
import ./protocol { Error, ErrorCode, Reply, max_line_size }

pub const options: listener.Options = listener.Options {
  shutdown_timeout: 4s,
  idle_timeout: 10m,  // The website keeps its connection open between customers.
  read_timeout: 60s,
  files_per_connection: 0,
  memory_per_connection: 2 * max_line_size,
  limits: tasks.Limits { cpu: :per_slice(10s), memory: 512 << 20 },
}

pub fn handle_connection(edit connection: listener.Connection) {
  loop {
    connection.mark_idle()  // A shutdown doesn't wait for a connection that is between requests.
    :open(open) = protocol.parse_request(connection.read_line(max_line_size)) catch Error(error) {
      connection.send(Reply.error(error).line())

      // A line that names no call closes the connection, since it may be some other protocol.
      if error.call is none { return }
      continue
    }

    for reply in call.answer(open) { connection.send(reply.line()) }
  }
}

// The listener calls this whenever a connection ends, unless handle_connection returned normally.
pub fn send_goodbye(socket: net.Conn, reason: listener.EndReason) {
  match reason {
    :full => send_error(socket, :busy, "the server is full")
    :too_long => send_error(socket, :line_too_long, "a line may have {max_line_size} bytes")
    :draining => send_error(socket, :shutting_down, "the server is shutting down")
    :idle | :stopped(_) | :closed | :aborted => {}
  }
}

fn send_error(socket: net.Conn, code: ErrorCode, message: Str) {
  _ = Net.write(socket, Reply.error(Error { call: none, code, message }).line())
}
