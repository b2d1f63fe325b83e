import sim
import ./protocol { Transaction }
import ./samples { charge, date }

// A lone charge, which makes its call wait for last year's page, and some refunds.
fn transactions(count: Int, on: Str) -> List<Transaction> {
  List.filled_by(count, i => charge("{on}/{i}", on, on, if i == 0 { 999 } else { -999 }))
}

fn Switchboard.try_open(edit self, call: Int, count: Int) -> Text {
  page = transactions(count, "2026-12-01")
  open = Open {
    call,
    today: date("2027-01-07"),
    since: date("2026-12-01"),
    more: true,
    transactions: page,
  }

  ending(@handle(:open(open), Clock.monotonic()))
}

fn Switchboard.try_page(edit self, call: Int, count: Int) -> Text {
  page = Page {
    call,
    since: date("2026-11-01"),
    more: false,
    transactions: transactions(count, "2026-11-01"),
  }

  ending(@handle(:page(page), Clock.monotonic()))
}

fn ending(replies: [Reply]) -> Text {
  match replies {
    [:need_page(_)] => "need_page"
    [:done(_)] => "done"
    [:error(error)] => error.code.name
    else => panic("these calls have no series")
  }
}

test "a call that ends makes room for another" {
  var switchboard = Switchboard.new(Quotas { waiting_calls: 2 })
  expect switchboard.try_open(1, 1) == "need_page"
  expect switchboard.try_open(2, 1) == "need_page"
  expect switchboard.try_open(3, 1) == "busy"
  expect switchboard.try_page(1, 1) == "done"
  expect switchboard.try_open(4, 1) == "need_page"
}

test "transactions are counted over a call's pages, and over a connection's calls" {
  var switchboard = Switchboard.new(Quotas { transactions_per_call: 5, transactions: 8 })
  expect switchboard.try_open(1, 6) == "too_large"
  expect switchboard.try_open(2, 5) == "need_page"
  expect switchboard.try_open(3, 4) == "busy"
  expect switchboard.try_open(4, 3) == "need_page"
  expect switchboard.try_page(2, 1) == "too_large"
  expect switchboard.try_page(4, 2) == "done"
}

test "a search that's stopped ends only its own call, and frees its room" {
  sim.allow_panics(1)
  search = tasks.Limits { memory: 256 << 10 }
  var switchboard = Switchboard.new(Quotas { waiting_calls: 2, search })
  expect switchboard.try_open(1, 1) == "need_page"
  expect switchboard.try_open(2, 1) == "need_page"

  purchases = List.filled_by(10_000, i => charge("{i}", "2026-11-01", "Shop", 1 + i))
  page = Page { call: 2, since: date("2026-11-01"), more: true, transactions: purchases }
  expect switchboard.handle(:page(page), Clock.monotonic())
    is [:error(Error { call: some(2), code: :search_failed, .. })]

  expect switchboard.try_page(2, 1) == "unknown_call"
  expect switchboard.try_open(3, 1) == "need_page"
  expect switchboard.try_page(1, 1) == "done"
}

test "a call is late after a minute, not counting the time that the server was busy" {
  var switchboard = Switchboard.new()
  opened = Clock.monotonic()
  expect switchboard.try_open(1, 1) == "need_page"
  switchboard.postpone_deadlines(25s)
  expect switchboard.try_open(2, 1) == "need_page"

  expect switchboard.end_late_calls(opened + 59s).is_empty()
  expect switchboard.end_late_calls(opened + 84s) is [:error(Error { call: some(2), .. })]
  expect switchboard.end_late_calls(opened + 86s) is [:error(Error { call: some(1), .. })]
  expect switchboard.next_deadline() is none
}
