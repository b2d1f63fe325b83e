// Keeps the built server busy for over a minute with searches that run out of time, while another
// call's page waits its turn. The server logs each search that it stops. From the project's top:
//
//     stet build && PROGRAM=tmp/main PORT=9000 stet run slow/long_searches.stet
import tasks
import time
import server/listener { Connection }
import /test/built_server { receive, request, transaction, with_connection, with_server }

const slow_calls = 7

fn main() {
  with_server(port => with_connection(port, site => wait_behind_searches(edit site), 5m))
}

fn wait_behind_searches(edit site: Connection) {
  site.write_timeout = 5m
  site.send(request("open", 1, "2026-11-01", true, [gym("dec", 24, 3000), gym("nov", 54, 3000)]))
  receive(edit site, `"type":"need_page","call":1,`)

  history = slow_history()
  for call in 2..2 + slow_calls {
    site.send(request("open", call, "1900-01-01", false, history))
  }

  site.send(request("page", 1, "2026-10-01", false, [gym("oct", 85, 3000)]))

  for call in 2..2 + slow_calls {
    receive(edit site, "\"call\":{call},\"code\":\"search_failed\"")
  }

  receive(edit site, `"type":"series","call":1,`)
  receive(edit site, `"type":"done","call":1,`)
}

// Each of 20,000 prices leads back into the same 115 years of weekly charges, which aren't regular
// enough to be a series.
fn slow_history() -> List<Text> {
  List.filled_by(6000, i => gym("{i}", 14 + 7 * i + i % 2, 100_000 + i / 2))
    + List.filled_by(40_000, i => gym("r{i}", 7 * (i % 2), 120_000 + i / 2))
}

fn gym(id: Str, days_ago: Int, cents: Int) -> Text {
  date = time.Date { year: 2027, month: 1, day: 7 }.plus_days(-days_ago) else panic("too long ago")
  transaction(id, "{date}", "Gym", cents)
}
