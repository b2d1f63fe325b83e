// Starts the built server and talks to it, for run.stet and the scripts in slow/.
//
// A script is started with the program's path in PROGRAM and a free port in PORT.
import exec
import net
import settings
import server/listener { Connection }

pub const max_line_size = 4 << 20

// Runs the server until `use` returns. It then has to stop cleanly.
pub fn with_server<E>(use: fn(net.Port) fails E) {
  program = Env.get("PROGRAM") else panic("PROGRAM isn't set")
  port = settings.port("PORT") else panic("PORT isn't set")
  command = exec.any_program(program, ["--listen", "127.0.0.1:{port}"])
  :started(server) = exec.start(command, exec.Start { output: :pipe, error: :inherit })
    else panic("the server didn't start")
  if Exec.stream(server, :output)?.next() is none { panic("the server didn't start") }

  use(port)

  if exec.stop(server, :term, 10s) is not :exited(0) { panic("the server didn't stop cleanly") }
}

pub fn with_connection(
  port: net.Port,
  use: fn(edit Connection) fails listener.EndReason,
  read_timeout: Duration = 60s,
) {
  socket = net.connect("127.0.0.1", port)
  var site = listener.wrap_outgoing(socket.id(), read_timeout)
  use(edit site)
}

pub fn transaction(id: Str, date: Str, merchant: Str, cents: Int) -> Text {
  "\{\"id\":\"{id}\",\"date\":\"{date}\",\"merchant\":\"{merchant}\",\"cents\":{cents}}"
}

pub fn request(kind: Str, call: Int, since: Str, more: Bool, transactions: [Text]) -> Text {
  "\{\"type\":\"{kind}\",\"call\":{call},\"today\":\"2027-01-07\",\"since\":\"{since}\","
    + "\"more\":{more},\"transactions\":[{transactions.join(",")}]}\n"
}

// Reads the next reply, which has to contain `part`.
pub fn receive(edit site: Connection, part: Str) {
  reply = site.read_line(2 * max_line_size).utf8_lossy()
  if not reply.contains(part) { panic("expected {part}, but got {reply.first_bytes(200)}") }
}
