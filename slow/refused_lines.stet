// Keeps the built server busy with lines that it refuses, just as another call's minute runs out.
// From the project's top:
//
//     stet build && PROGRAM=tmp/main PORT=9000 stet run slow/refused_lines.stet
import exec
import net
import settings
import tasks
import server/listener { Connection }

const refused_lines = 300

fn main() {
  program = Env.get("PROGRAM") else panic("PROGRAM isn't set")
  port = settings.port("PORT") else panic("PORT isn't set")
  command = exec.any_program(program, ["--listen", "127.0.0.1:{port}"])
  :started(server) =
    exec.start(command, exec.Start { output: :pipe }) else panic("the server didn't start")
  if Exec.stream(server, :output)?.next() is none { panic("the server didn't start") }

  socket = net.connect("127.0.0.1", port)
  var site = listener.wrap_outgoing(socket.id(), 5m)
  charge = `{"id":"a","date":"2027-01-02","merchant":"Gym","cents":999}`
  site.send(`{"type":"open","call":1,"today":"2027-01-07","since":"2027-01-01","more":true,`)
  site.send("\"transactions\":[{charge}]}\n")
  receive(edit site, `"type":"need_page","call":1,`)
  _ = tasks.sleep(57s)

  // It's only at the end that this line turns out to be bad.
  bad = `{"type":"page","call":2,"transactions":[` + "{charge},".repeat(65_000) + "\{}]}\n"
  for _ in 0..refused_lines { site.send(bad) }
  site.send(`{"type":"page","call":1,"since":"2026-01-01","more":false,"transactions":[]}` + "\n")

  for _ in 0..refused_lines { receive(edit site, `"call":2,"code":"bad_message"`) }
  receive(edit site, `"type":"done","call":1,`)
  if exec.stop(server, :term, 10s) is not :exited(0) { panic("the server didn't stop cleanly") }
}

// Reads the next reply, which has to contain `part`.
fn receive(edit site: Connection, part: Str) {
  reply = site.read_line(1 << 20).utf8_lossy()
  if not reply.contains(part) { panic("expected {part}, but got {reply.first_bytes(200)}") }
}
