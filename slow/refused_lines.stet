// Keeps the built server busy with lines that it refuses, just as another call's minute runs out.
// From the project's top:
//
//     stet build && PROGRAM=tmp/main PORT=9000 stet run slow/refused_lines.stet
import tasks
import server/listener { Connection }
import /test/built_server { receive, request, transaction, with_connection, with_server }

const refused_lines = 300

fn main() {
  with_server(port => with_connection(port, site => wait_behind_refusals(edit site), 5m))
}

fn wait_behind_refusals(edit site: Connection) {
  charge = transaction("a", "2027-01-02", "Gym", 999)
  site.send(request("open", 1, "2027-01-01", true, [charge]))
  receive(edit site, `"type":"need_page","call":1,`)
  _ = tasks.sleep(57s)

  // It's only at the end that this line turns out to be bad.
  bad = `{"type":"page","call":2,"transactions":[` + "{charge},".repeat(65_000) + "\{}]}\n"
  for _ in 0..refused_lines { site.send(bad) }
  site.send(request("page", 1, "2026-01-01", false, []))

  for _ in 0..refused_lines { receive(edit site, `"call":2,"code":"bad_message"`) }
  receive(edit site, `"type":"done","call":1,`)
}
