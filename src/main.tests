// These tests run the real main on a simulated network and clock, so a wait takes no time and a
// race can be repeated.
import server/scenarios { checkpoint, send_sigterm, write_bytes }

fn with_server(scenario: fn()) {
  scenarios.run(main, settings: ["--listen", "127.0.0.1:8090"], scenario)
}

// Sends a line on the named connection, which stays open, and returns the lines that come back.
fn send(connection: Str, line: Str) -> List<Text> { exchange(connection, "{line}\n") }

fn receive(connection: Str) -> List<Text> { exchange(connection, "") }

fn exchange(connection: Str, text: Str) -> List<Text> {
  write_bytes(connection, text, 1s).bytes().utf8_lossy().lines().map(line => "{line}")
}

fn transaction(id: Str, date: Str, merchant: Str, cents: Int) -> Text {
  "\{\"id\":\"{id}\",\"date\":\"{date}\",\"merchant\":\"{merchant}\",\"cents\":{cents}}"
}

fn page_fields(since: Str, more: Bool, transactions: [Text]) -> Text {
  "\"since\":\"{since}\",\"more\":{more},\"transactions\":[{transactions.join(",")}]"
}

fn open(call: Int, since: Str, more: Bool, transactions: [Text]) -> Text {
  fields = page_fields(since, more, transactions)
  "\{\"type\":\"open\",\"call\":{call},\"today\":\"2027-01-07\",{fields}}"
}

fn done(call: Int, since: Str) -> Text {
  "\{\"type\":\"done\",\"call\":{call},\"since\":\"{since}\"}"
}

fn is_error(lines: [Text], call: Int, code: Str) -> Bool {
  lines.size == 1
    and lines[0].starts_with("\{\"type\":\"error\",\"call\":{call},\"code\":\"{code}\"")
}

test "an empty history has no series" with scenarios {
  with_server(() => {
    expect send("site", open(1, "2026-10-01", true, [])) == [done(1, "2026-10-01")]
  })
}

test "a series comes with its next date and its evidence" with scenarios {
  with_server(() => {
    october = transaction("t1", "2026-10-30", "OAK LETTINGS RENT OCT", 95000)
    november = transaction("t2", "2026-11-30", "OAK LETTINGS RENT NOV", 95000)
    december = transaction("t3", "2026-12-31", "Oak Lettings", 98000)
    expect send("site", open(1, "2026-10-01", false, [november, december, october])) == [
      `{"type":"series","call":1,"merchant":"Oak Lettings","rhythm":"monthly","cents":98000,`
        + `"next_date":"2027-01-29","overdue":false,"evidence":[`
        + "{december},{november},{october}]}",
      done(1, "2026-10-01"),
    ]
  })
}

test "a transaction that's sent twice is refused" with scenarios {
  with_server(() => {
    twice = transaction("t1", "2026-10-30", "Gym", 100)
    expect is_error(send("site", open(1, "2026-10-01", false, [twice, twice])), 1, "bad_page")
  })
}

test "a bad field ends only its own call" with scenarios {
  with_server(() => {
    bad = each(
      transaction("a", "2026-11-31", "Gym", 100),
      transaction("a", "9999-12-31", "Gym", 100),
      transaction("", "2026-11-30", "Gym", 100),
      transaction("a", "2026-11-30", "", 100),
      transaction("a", "2026-11-30", "Gym", Int.max_value()),
    )
    expect is_error(send("site", open(1, "2026-10-01", false, [bad])), 1, "bad_message")
    expect send("site", open(2, "2026-10-01", false, [])) == [done(2, "2026-10-01")]
  })
}

test "a line that names no call closes the connection" with scenarios {
  with_server(() => {
    reply = write_bytes("site", "hello\n{open(1, "2026-10-01", false, [])}\n", 1s)
    expect reply.bytes().starts_with(`{"type":"error","code":"bad_message",`)
    expect reply.bytes().count(byte => byte == '\n') == 1
    expect reply.is_closed()
  })
}

test "a shutdown tells an idle client, and doesn't wait for it" with scenarios {
  with_server(() => {
    _ = send("site", open(1, "2026-10-01", false, []))
    since = checkpoint()
    send_sigterm()
    expect since.exit_codes() == [0]
    expect checkpoint().at - since.at < 1000
    expect receive("site")
      == [`{"type":"error","code":"shutting_down","message":"the server is shutting down"}`]
  })
}
