// Handles one connection: it reads each line, and sends the replies.
import net
import tasks
import server/listener
import ./protocol { Error, ErrorCode, Reply, max_line_size }
import ./switchboard { Switchboard }

pub const options: listener.Options = listener.Options {
  shutdown_timeout: 4s,
  idle_timeout: 10m,  // The website keeps its connection open between customers.
  read_timeout: 60s,
  files_per_connection: 0,
  memory_per_connection: 2 * max_line_size,
  limits: tasks.Limits { cpu: :per_slice(10s), memory: 512 << 20 },
}

const never_woken = tasks.Notify.new()

pub fn handle_connection(edit connection: listener.Connection) {
  // Whatever became of a line, its time is given back before any deadline is looked at again.
  claim before wait_for_request {
    Switchboard.postpone_deadlines.calls.size == protocol.parse_request.calls.size
  }

  var switchboard = Switchboard.new()
  loop {
    wait_for_request(edit connection, edit switchboard)
    line = connection.read_line(max_line_size)
    started = Clock.monotonic()
    replies = switchboard.handle(protocol.parse_request(line), started) catch Error(error) {
      // A line that names no call closes the connection, since it may be some other protocol.
      call = error.call else return send(edit connection, [:error(error)])
      [switchboard.end(call, error.code, error.message)]
    }

    send(edit connection, replies)
    _ = tasks.yield_now()  // so that a long queue of requests doesn't hold up other connections

    // A page may have been waiting behind this request, and mustn't be late because of it.
    switchboard.postpone_deadlines(Clock.monotonic() - started)
  }
}

// Ends each call whose page is late, until a request begins to arrive or no call is left waiting.
fn wait_for_request(edit connection: listener.Connection, edit switchboard: Switchboard) {
  loop {
    late = switchboard.end_late_calls(Clock.monotonic())
    if not late.is_empty() { send(edit connection, late) }

    connection.mark_idle()  // A shutdown doesn't wait for a connection that is between requests.
    deadline = switchboard.next_deadline() else return
    woken_by = connection.wait_for_input_or(never_woken, deadline - Clock.monotonic(), () => false)
    if woken_by is :input { return }
  }
}

// It goes on reading, since the website may be sending other histories before it reads any reply.
fn send(edit connection: listener.Connection, replies: [Reply]) {
  connection.send_while_reading(replies.map(reply => reply.line()).join(""), 4 * max_line_size)
}

// The listener calls this whenever a connection ends, unless handle_connection returned normally.
pub fn send_goodbye(socket: net.Conn, reason: listener.EndReason) {
  match reason {
    :full => send_error(socket, :busy, "the server is full")
    :too_long => send_error(socket, :line_too_long, "a line may have {max_line_size} bytes")
    :draining => send_error(socket, :shutting_down, "the server is shutting down")
    :idle | :stopped(_) | :closed | :aborted => {}
  }
}

fn send_error(socket: net.Conn, code: ErrorCode, message: Str) {
  _ = Net.write(socket, Reply.error(Error { call: none, code, message }).line())
}
