// Keeps the built server busy for over a minute with searches that run out of time, while another
// call's page waits its turn. From the project's top:
//
//     stet build && PROGRAM=tmp/main PORT=9000 stet run slow/long_searches.stet
import exec
import net
import settings
import tasks
import time
import server/listener { Connection }

const slow_calls = 7

fn main() {
  program = Env.get("PROGRAM") else panic("PROGRAM isn't set")
  port = settings.port("PORT") else panic("PORT isn't set")
  command = exec.any_program(program, ["--listen", "127.0.0.1:{port}"])
  :started(server) =
    exec.start(command, exec.Start { output: :pipe }) else panic("the server didn't start")
  if Exec.stream(server, :output)?.next() is none { panic("the server didn't start") }

  socket = net.connect("127.0.0.1", port)
  var site = listener.wrap_outgoing(socket.id(), 5m)
  site.write_timeout = 5m
  site.send(request("open", 1, "2026-11-01", true, [gym("dec", 24, 3000), gym("nov", 54, 3000)]))
  receive(edit site, `"type":"need_page","call":1,`)

  history = slow_history()
  for call in 2..2 + slow_calls {
    site.send(request("open", call, "1900-01-01", false, history))
  }

  site.send(request("page", 1, "2026-10-01", false, [gym("oct", 85, 3000)]))

  for call in 2..2 + slow_calls {
    receive(edit site, "\"call\":{call},\"code\":\"search_failed\"")
  }

  receive(edit site, `"type":"series","call":1,`)
  receive(edit site, `"type":"done","call":1,`)
  if exec.stop(server, :term, 10s) is not :exited(0) { panic("the server didn't stop cleanly") }
}

// Each of 20,000 prices leads back into the same 115 years of weekly charges, which aren't regular
// enough to be a series.
fn slow_history() -> List<Text> {
  List.filled_by(6000, i => gym("{i}", 14 + 7 * i + i % 2, 100_000 + i / 2))
    + List.filled_by(40_000, i => gym("r{i}", 7 * (i % 2), 120_000 + i / 2))
}

fn gym(id: Str, days_ago: Int, cents: Int) -> Text {
  date = time.Date { year: 2027, month: 1, day: 7 }.plus_days(-days_ago) else panic("too long ago")
  "\{\"id\":\"{id}\",\"date\":\"{date}\",\"merchant\":\"Gym\",\"cents\":{cents}}"
}

fn request(kind: Str, call: Int, since: Str, more: Bool, transactions: [Text]) -> Text {
  "\{\"type\":\"{kind}\",\"call\":{call},\"today\":\"2027-01-07\",\"since\":\"{since}\","
    + "\"more\":{more},\"transactions\":[{transactions.join(",")}]}\n"
}

// Reads the next reply, which has to contain `part`.
fn receive(edit site: Connection, part: Str) {
  reply = site.read_line(1 << 20).utf8_lossy()
  if not reply.contains(part) { panic("expected {part}, but got {reply.first_bytes(200)}") }
}
