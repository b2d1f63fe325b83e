// These tests run the real main on a simulated network and clock, so a wait takes no time and a
// race can be repeated.
import tasks
import server/scenarios { checkpoint, close, send_sigterm, wait, write_bytes }

fn with_server(scenario: fn()) {
  scenarios.run(main, settings: ["--listen", "127.0.0.1:8090"], scenario)
}

// Sends a line on the named connection, which stays open, and returns the lines that come back.
fn send(connection: Str, line: Str) -> List<Text> { exchange(connection, "{line}\n") }

fn receive(connection: Str) -> List<Text> { exchange(connection, "") }

fn exchange(connection: Str, text: Str) -> List<Text> {
  write_bytes(connection, text, 1s).bytes().utf8_lossy().lines().map(line => "{line}")
}

fn transaction(id: Str, date: Str, merchant: Str, cents: Int) -> Text {
  "\{\"id\":\"{id}\",\"date\":\"{date}\",\"merchant\":\"{merchant}\",\"cents\":{cents}}"
}

fn page_fields(since: Str, more: Bool, transactions: [Text]) -> Text {
  "\"since\":\"{since}\",\"more\":{more},\"transactions\":[{transactions.join(",")}]"
}

fn open(call: Int, since: Str, more: Bool, transactions: [Text]) -> Text {
  fields = page_fields(since, more, transactions)
  "\{\"type\":\"open\",\"call\":{call},\"today\":\"2027-01-07\",{fields}}"
}

fn page(call: Int, since: Str, more: Bool, transactions: [Text]) -> Text {
  "\{\"type\":\"page\",\"call\":{call},{page_fields(since, more, transactions)}}"
}

fn need_page(call: Int, before: Str, back_to: Str) -> Text {
  "\{\"type\":\"need_page\",\"call\":{call},\"before\":\"{before}\",\"back_to\":\"{back_to}\"}"
}

fn done(call: Int, since: Str) -> Text {
  "\{\"type\":\"done\",\"call\":{call},\"since\":\"{since}\"}"
}

fn is_error(lines: [Text], call: Int, code: Str) -> Bool {
  lines.size == 1
    and lines[0].starts_with("\{\"type\":\"error\",\"call\":{call},\"code\":\"{code}\"")
}

test "an empty history has no series" with scenarios {
  with_server(() => {
    expect send("site", open(1, "2026-10-01", true, [])) == [done(1, "2026-10-01")]
  })
}

test "a series comes with its next date and its evidence" with scenarios {
  with_server(() => {
    october = transaction("t1", "2026-10-30", "OAK LETTINGS RENT OCT", 95000)
    november = transaction("t2", "2026-11-30", "OAK LETTINGS RENT NOV", 95000)
    december = transaction("t3", "2026-12-31", "Oak Lettings", 98000)
    expect send("site", open(1, "2026-10-01", false, [november, december, october])) == [
      `{"type":"series","call":1,"merchant":"Oak Lettings","rhythm":"monthly","cents":98000,`
        + `"next_date":"2027-01-29","overdue":false,"evidence":[`
        + "{december},{november},{october}]}",
      done(1, "2026-10-01"),
    ]
  })
}

// A gym's charge for one month of 2026, whose id says who paid it.
fn gym(customer: Str, month: Int) -> Text {
  transaction("{customer}-{month}", "2026-{month.zero_pad(2)}-14", "Gym", 3000)
}

// Opens a call that has two of the gym's charges, and so needs a third.
fn open_gym(connection: Str, call: Int, customer: Str) {
  expect send(connection, open(call, "2026-11-01", true, [gym(customer, 11), gym(customer, 12)]))
    == [need_page(call, "2026-11-01", "2026-10-12")]
}

fn finish_gym(connection: Str, call: Int, customer: Str) {
  replies = send(connection, page(call, "2026-10-01", true, [gym(customer, 10)]))
  expect replies.size == 2 and replies[1] == done(call, "2026-10-01")
  expect replies[0].starts_with("\{\"type\":\"series\",\"call\":{call},")
  expect replies[0].ends_with("[{gym(customer, 12)},{gym(customer, 11)},{gym(customer, 10)}]}")
}

test "a settled series is sent at once, and not again when older pages have more of it"
    with scenarios {
  with_server(() => {
    cover = transaction("new", "2026-11-18", "Home Cover", 34500)
    recent = [gym("ann", 10), gym("ann", 11), gym("ann", 12), cover]
    first = send("site", open(1, "2026-10-01", true, recent))
    expect first.size == 2 and first[0].contains(`"merchant":"Gym","rhythm":"monthly"`)
    expect first[1] == need_page(1, "2026-10-01", "2025-11-11")

    // A page needn't reach as far as was asked.
    expect send("site", page(1, "2026-07-01", true, [gym("ann", 7), gym("ann", 8), gym("ann", 9)]))
      == [need_page(1, "2026-07-01", "2025-11-11")]

    old_cover = transaction("old", "2025-11-18", "HOME COVER LTD", 31000)
    last = send("site", page(1, "2025-11-01", true, [old_cover]))
    expect last.size == 2 and last[1] == done(1, "2025-11-01")
    expect last[0].ends_with(
      `"rhythm":"yearly","cents":34500,"next_date":"2027-11-18","overdue":false,`
        + "\"evidence\":[{cover},{old_cover}]}"
    )
  })
}

test "calls on one connection keep their own histories" with scenarios {
  with_server(() => {
    open_gym("site", 1, "ann")
    open_gym("site", 2, "bob")
    open_gym("site", 3, "cy")
    finish_gym("site", 2, "bob")
    expect send("site", page(3, "2026-10-01", false, [])) == [done(3, "2026-10-01")]
    finish_gym("site", 1, "ann")
  })
}

fn with_extra_rhythms(open_line: Str, value: Str) -> Text {
  open_line.replace(`"today":`, "\"extra_rhythms\":{value},\"today\":")
}

test "extra rhythms last for the call that asked for them, and no other" with scenarios {
  with_server(() => {
    tax = ["2026-10-15", "2026-04-15", "2025-10-15", "2025-04-15"].map(
      on => transaction(on, on, "Car Tax", 9900)
    )
    expect send("site", with_extra_rhythms(open(1, "2026-10-10", true, tax[..1]), "true"))
      == [need_page(1, "2026-10-10", "2025-10-08")]
    expect send("site", open(2, "2026-10-10", true, tax[..1]))
      == [need_page(2, "2026-10-10", "2025-10-08")]
    third = with_extra_rhythms(open(3, "2026-10-10", true, tax[..1]), `"yes"`)
    expect is_error(send("site", third), 3, "bad_message")

    without = send("site", page(2, "2025-01-01", false, tax[1..]))
    expect without.size == 3 and without[..2].all(line => line.contains(`"rhythm":"yearly"`))
    expect send("site", page(1, "2025-01-01", false, tax[1..])) == [
      `{"type":"series","call":1,"merchant":"Car Tax","rhythm":"half_yearly","cents":9900,`
        + `"next_date":"2027-04-15","overdue":false,"evidence":[`
        + "{tax.join(",")}]}",
      done(1, "2025-01-01"),
    ]
  })
}

test "extra_rhythms has to be true or false" with scenarios {
  with_server(() => {
    paid = ["2026-11-06", "2026-11-20", "2026-12-04", "2026-12-18"].map(
      on => transaction(on, on, "Oak Mortgage", 62000)
    )
    bad = each("null", "1", "0", `"true"`, "[]", "\{}")
    expect is_error(
      send("site", with_extra_rhythms(open(1, "2026-10-01", false, paid), bad)),
      1,
      "bad_message",
    )
    expect send("site", with_extra_rhythms(open(2, "2026-10-01", false, paid), "false"))
      == [done(2, "2026-10-01")]
  })
}

// Gives an `open` another `today`, and some more fields.
fn on_day(open_line: Str, today: Str, fields: [Str]) -> Text {
  members = ["\"today\":\"{today}\""] + fields.map(field => "{field}")
  open_line.replace(`"today":"2027-01-07"`, members.join(","))
}

const christmas = `"holidays":["2026-12-25","2026-12-28","2027-01-01"]`

fn new_years_days(count: Int) -> Text {
  "\"holidays\":[{List.filled(count, `"2027-01-01"`).join(",")}]"
}

fn open_rent(call: Int, fields: [Str]) -> List<Text> {
  paid = ["2026-09-01", "2026-10-01", "2026-11-02", "2026-12-01"].map(
    on => transaction(on, on, "Oak Lettings", 95000)
  )
  send("site", on_day(open(call, "2026-09-01", false, paid), "2026-12-20", fields))
}

fn is_one_series(lines: [Text], rhythm: Str, next_date: Str) -> Bool {
  lines.size == 2
    and lines[0].contains("\"rhythm\":\"{rhythm}\"")
    and lines[0].contains("\"next_date\":\"{next_date}\",\"overdue\":false")
    and lines[1].starts_with(`{"type":"done"`)
}

test "an open may have up to 100 holidays, and a shift that's later if it's left out"
    with scenarios {
  with_server(() => {
    hundred = new_years_days(100)
    (fields, next_date) = each<(List<Str>, Str)>(
      ([], "2027-01-01"),
      ([`"holiday_shift":"earlier"`], "2027-01-01"),
      ([`"holidays":[]`], "2027-01-01"),
      ([`"holidays":[]`, `"holiday_shift":"earlier"`], "2027-01-01"),
      ([`"holidays":["2999-12-31","1900-01-01"]`], "2027-01-01"),
      ([christmas], "2027-01-04"),
      ([christmas, `"holiday_shift":"later"`], "2027-01-04"),
      ([christmas, `"holiday_shift":"earlier"`], "2026-12-31"),
      ([hundred], "2027-01-04"),
    )
    expect is_one_series(open_rent(1, fields), "monthly", next_date)
  })
}

test "any other holidays or shift end only their own call" with scenarios {
  with_server(() => {
    too_many = new_years_days(101)
    bad = each<Str>(
      `"holidays":"2027-01-01"`,
      `"holidays":["2027-02-30"]`,
      `"holidays":["3000-01-01"]`,
      `"holidays":["1899-12-31"]`,
      `"holidays":["2027-01-01T00:00:00Z"]`,
      `"holidays":[20270101]`,
      `"holidays":[null]`,
      `"holidays":null`,
      `"holidays":{}`,
      too_many,
      `"holiday_shift":"nearest"`,
      `"holiday_shift":"Later"`,
      `"holiday_shift":null`,
      `"holiday_shift":0`,
      `"holiday_shift":["later"]`,
      `"holiday_shift":{"later":null}`,
      `"holiday_shift":{"later":[]}`,
      `"holiday_shift":{"type":"later"}`,
    )
    expect is_error(open_rent(1, [bad]), 1, "bad_message")
    expect is_one_series(open_rent(2, [christmas]), "monthly", "2027-01-04")
  })
}

test "holidays last for the call that sent them, and no other" with scenarios {
  with_server(() => {
    paid =
      ["2026-09-25", "2026-06-25", "2026-03-25"].map(on => transaction(on, on, "TV Licence", 4400))
    extra = `"extra_rhythms":true`
    expect send("site", on_day(open(1, "2026-09-12", true, paid[..1]), "2026-12-10", [
      extra,
      christmas,
    ])) == [need_page(1, "2026-09-12", "2025-09-18")]
    expect send("site", on_day(open(2, "2026-09-12", true, paid[..1]), "2026-12-10", [extra]))
      == [need_page(2, "2026-09-12", "2025-09-18")]

    without = send("site", page(2, "2025-09-18", false, paid[1..]))
    expect is_one_series(without, "quarterly", "2026-12-25")
    moved = send("site", page(1, "2025-09-18", false, paid[1..]))
    expect is_one_series(moved, "quarterly", "2026-12-29")
  })
}

test "connections that use the same call numbers at once keep their own histories" with scenarios {
  with_server(() => {
    _ = simulate(only: [], () => tasks.map(["ann", "bob", "cy"], customer => {
      open_gym(customer, 1, customer)
      finish_gym(customer, 1, customer)
    }))
  })
}

test "a late page can't reach another history" with scenarios {
  with_server(() => {
    late_page = page(1, "2026-10-01", true, [gym("ann", 10)])
    open_gym("site", 1, "ann")
    match each("cancel", "reuse", "garble", "repeat", "reconnect") {
      "cancel" => expect is_error(send("site", `{"type":"cancel","call":1}`), 1, "canceled")
      "reuse" => {}
      "garble" => expect is_error(send("site", `{"type":"page","call":1}`), 1, "bad_message")
      "repeat" => expect is_error(send("site", page(1, "2026-11-01", true, [])), 1, "bad_page")
      else => {
        close("site")
        open_gym("site", 2, "cy")
      }
    }

    reopened = open(1, "2026-11-01", true, [gym("bob", 11), gym("bob", 12)])
    expect is_error(send("site", reopened), 1, "reused_call")
    expect is_error(send("site", late_page), 1, "unknown_call")
    expect send("site", `{"type":"cancel","call":1}`).is_empty()
  })
}

test "a call whose page never comes is ended after a minute, and the others go on" with scenarios {
  with_server(() => {
    open_gym("site", 1, "ann")
    wait(30s)
    open_gym("site", 2, "bob")
    wait(25s)
    expect receive("site").is_empty()
    wait(5s)
    expect is_error(receive("site"), 1, "timed_out")
    finish_gym("site", 2, "bob")

    wait(5m)
    open_gym("site", 3, "cy")
  })
}

test "a transaction that's sent twice is refused" with scenarios {
  with_server(() => {
    twice = transaction("t1", "2026-10-30", "Gym", 100)
    expect is_error(send("site", open(1, "2026-10-01", false, [twice, twice])), 1, "bad_page")
  })
}

test "a bad field ends only its own call" with scenarios {
  with_server(() => {
    bad = each(
      transaction("a", "2026-11-31", "Gym", 100),
      transaction("a", "9999-12-31", "Gym", 100),
      transaction("", "2026-11-30", "Gym", 100),
      transaction("a", "2026-11-30", "", 100),
      transaction("a", "2026-11-30", "Gym", Int.max_value()),
    )
    expect is_error(send("site", open(1, "2026-10-01", false, [bad])), 1, "bad_message")
    expect send("site", open(2, "2026-10-01", false, [])) == [done(2, "2026-10-01")]
  })
}

test "a line that names no call closes the connection" with scenarios {
  with_server(() => {
    reply = write_bytes("site", "hello\n{open(1, "2026-10-01", false, [])}\n", 1s)
    expect reply.bytes().starts_with(`{"type":"error","code":"bad_message",`)
    expect reply.bytes().count(byte => byte == '\n') == 1
    expect reply.is_closed()
  })
}

test "a shutdown tells the client, and doesn't wait for its pages" with scenarios {
  with_server(() => {
    _ = send("site", open(1, "2026-10-01", false, []))
    if each(false, true) { open_gym("site", 2, "ann") }
    since = checkpoint()
    send_sigterm()
    expect since.exit_codes() == [0]
    expect checkpoint().at - since.at < 1000
    expect receive("site")
      == [`{"type":"error","code":"shutting_down","message":"the server is shutting down"}`]
  })
}

test "evidence comes back as it was sent, on one line, whatever its names have in them"
    with scenarios {
  with_server(() => {
    name = each(`Joe's \"Café\" \\ 東京 🏋`, `Gym\n{\"type\":\"done\"}`, ` gym\u0000\t`)
    paid = [12, 11, 10].map(
      month => transaction("{name}{month}", "2026-{month}-14", name, 1_000_000_000_000)
    )
    replies = send("site", open(1, "2026-10-01", false, paid))
    expect replies.size == 2 and replies[0].ends_with("\"evidence\":[{paid.join(",")}]}")
  })
}
