// Tries the built server on real sockets, with the largest inputs that its limits allow.
import tasks
import time
import server/listener { Connection }
import ./built_server { max_line_size, receive, request, transaction, with_connection, with_server }

fn main() {
  with_server(port => {
    with_connection(port, site => largest_histories(edit site))
    with_connection(port, site => most_moves(edit site))
    with_connection(port, site => most_extra_bills(edit site))
    with_connection(port, site => most_stopped_bills(edit site))
    with_connection(port, site => longest_closure(edit site))
    with_connection(port, site => fullest_connection(edit site))
    with_connection(port, site => overlong_line(edit site))
    _ = tasks.map_index(4, _ => with_connection(port, site => many_calls(edit site)))
  })
}

// Returns a name that isn't similar to that of any other number.
fn merchant(number: Int) -> Text {
  letters = number.zero_pad(6).bytes.map(digit => "{Char(digit - '0' + 'a')}".repeat(3))
  letters.join("")
}

// 50,000 transactions, as thousands of merchants' bills and then as one merchant's.
fn largest_histories(edit site: Connection) {
  dates = ["2026-10-15", "2026-11-15", "2026-12-15"]
  for call in 1..=2 {
    transactions = List.filled_by(50_000, i => {
      transaction("{i}", dates[i % 3], merchant(if call == 1 { i / 3 } else { 0 }), 100 + i / 3)
    })

    site.send(request("open", call, "2026-10-01", false, transactions))
    for _ in 0..50_000 / 3 { receive(edit site, `"rhythm":"monthly"`) }
    receive(edit site, `"type":"done"`)
  }
}

// 50,000 transactions, as 40 bills that come every 30 days for a century, and so keep moving.
fn most_moves(edit site: Connection) {
  today = time.Date { year: 2027, month: 1, day: 7 }
  transactions = List.filled_by(50_000, i => {
    date = today.plus_days(-30 * (i / 40)) else panic("too long ago")
    transaction("{i}", "{date}", "Gym", 100 + i % 40)
  })

  site.send(request("open", 1, "1900-01-01", false, transactions))
  for _ in 0..40 { receive(edit site, `"rhythm":"monthly"`) }
  receive(edit site, `"type":"done"`)
}

// 50,000 transactions, as half-yearly bills at thousands of merchants and then at one.
fn most_extra_bills(edit site: Connection) {
  dates = ["2025-04-15", "2025-10-15", "2026-04-15", "2026-10-15"]
  for call in 1..=2 {
    transactions = List.filled_by(50_000, i => {
      transaction("{i}", dates[i % 4], merchant(if call == 1 { i / 4 } else { 0 }), 100 + i / 4)
    })

    open = request("open", call, "2024-01-01", false, transactions)
    site.send(open.replace(`"today":`, `"extra_rhythms":true,"today":`))
    for _ in 0..50_000 / 4 { receive(edit site, `"rhythm":"half_yearly"`) }
    receive(edit site, `"type":"done"`)
  }
}

// 50,000 transactions, as pairs of bills at one price of which one has stopped, at thousands of
// merchants and then at one.
fn most_stopped_bills(edit site: Connection) {
  dates = List.filled_by(7, i => "2026-{(6 + i).zero_pad(2)}-15")
    + List.filled_by(3, i => "2026-0{6 + i}-03")
  for call in 1..=2 {
    transactions = List.filled_by(50_000, i => {
      transaction("{i}", dates[i % 10], merchant(if call == 1 { i / 10 } else { 0 }), 100 + i / 10)
    })

    site.send(request("open", call, "2026-01-01", false, transactions))
    for _ in 0..50_000 / 10 {
      receive(edit site, `"next_date":"2027-01-15","overdue":false`)
    }

    receive(edit site, `"type":"done"`)
  }
}

// 50,000 transactions, as weekly bills whose bank is then shut for 100 working days. Each next date
// finds no open day before it, and moves past them all.
fn longest_closure(edit site: Connection) {
  dates = ["2026-12-11", "2026-12-18", "2026-12-25", "2027-01-01"]
  transactions = List.filled_by(50_000, i => transaction("{i}", dates[i % 4], merchant(i / 4), 999))
  monday = time.Date { year: 2027, month: 1, day: 4 }
  holidays = List.filled_by(100, i => {
    "\"{monday.plus_days(i / 5 * 7 + i % 5) else panic("too far ahead")}\""
  })

  fields = "\"holidays\":[{holidays.join(",")}],\"holiday_shift\":\"earlier\",\"today\":"
  site.send(request("open", 1, "2026-10-01", false, transactions).replace(`"today":`, fields))
  for _ in 0..50_000 / 4 {
    receive(edit site, `"next_date":"2027-05-24","overdue":false`)
  }

  receive(edit site, `"type":"done"`)
}

// Four calls wait with 50,000 transactions each, whose ids and names are as long as they may be.
fn fullest_connection(edit site: Connection) {
  for call in 1..=4 {
    for page in 0..5 {
      date = "2026-12-{20 - page}"
      transactions = List.filled_by(10_000, i => {
        number = page * 10_000 + i
        transaction(number.zero_pad(100), date, merchant(number).pad_end(200, 'z'), 999)
      })

      site.send(request(if page == 0 { "open" } else { "page" }, call, date, true, transactions))
      receive(edit site, `"type":"need_page"`)
    }
  }

  one_more = [transaction("extra", "2026-12-01", "Gym", 999)]
  site.send(request("open", 5, "2026-12-01", true, one_more))
  receive(edit site, `"call":5,"code":"busy"`)
  site.send(request("page", 1, "2026-12-01", true, one_more))
  receive(edit site, `"call":1,"code":"too_large"`)
}

fn overlong_line(edit site: Connection) {
  line = request("open", 1, "2026-10-01", false, []).trim_end()
  site.send("{line.pad_end(max_line_size)}\n")
  receive(edit site, `"type":"done"`)
  site.send("{line.pad_end(max_line_size + 1)}\n")
  receive(edit site, `"code":"line_too_long"`)
}

// A thousand calls wait at once, and their pages come in the opposite order.
fn many_calls(edit site: Connection) {
  for call in 1..=1000 {
    recent = ["2026-11-14", "2026-12-14"].map(date => transaction(date, date, "Gym", call))
    site.send(request("open", call, "2026-11-01", true, recent))
  }

  for call in 1..=1000 {
    receive(edit site, "\"type\":\"need_page\",\"call\":{call},")
  }

  for call in reverse 1..1001 {
    older = [transaction("older", "2026-10-14", "Gym", call)]
    site.send(request("page", call, "2026-10-01", true, older))
  }

  for call in reverse 1..1001 {
    receive(
      edit site,
      "\"call\":{call},\"merchant\":\"Gym\",\"rhythm\":\"monthly\",\"cents\":{call},",
    )
    receive(edit site, "\"type\":\"done\",\"call\":{call},")
  }
}
