import sim
import ./protocol { Transaction }
import ./samples { charge, date }

// A lone charge, which makes its call wait for last year's page, and some refunds.
fn transactions(count: Int, on: Str) -> List<Transaction> {
  List.filled_by(count, i => charge("{on}/{i}", on, on, if i == 0 { 999 } else { -999 }))
}

fn Switchboard.try_open(edit self, call: Int, count: Int) -> Text {
  page = transactions(count, "2026-12-01")
  open = Open {
    call,
    today: date("2027-01-07"),
    since: date("2026-12-01"),
    more: true,
    transactions: page,
  }

  ending(@handle(:open(open), Clock.monotonic()))
}

fn Switchboard.try_page(edit self, call: Int, count: Int) -> Text {
  page = Page {
    call,
    since: date("2026-11-01"),
    more: false,
    transactions: transactions(count, "2026-11-01"),
  }

  ending(@handle(:page(page), Clock.monotonic()))
}

fn ending(replies: [Reply]) -> Text {
  match replies {
    [:need_page(_)] => "need_page"
    [:done(_)] => "done"
    [:error(error)] => error.code.name
    else => panic("these calls have no series")
  }
}

test "a call that ends makes room for another" {
  var switchboard = Switchboard.new(Quotas { waiting_calls: 2 })
  expect switchboard.try_open(1, 1) == "need_page"
  expect switchboard.try_open(2, 1) == "need_page"
  expect switchboard.try_open(3, 1) == "busy"
  expect switchboard.try_page(1, 1) == "done"
  expect switchboard.try_open(4, 1) == "need_page"
}

test "transactions are counted over a call's pages, and over a connection's calls" {
  var switchboard = Switchboard.new(Quotas { transactions_per_call: 5, transactions: 8 })
  expect switchboard.try_open(1, 6) == "too_large"
  expect switchboard.try_open(2, 5) == "need_page"
  expect switchboard.try_open(3, 4) == "busy"
  expect switchboard.try_open(4, 3) == "need_page"
  expect switchboard.try_page(2, 1) == "too_large"
  expect switchboard.try_page(4, 2) == "done"
}

test "a search that's stopped ends only its own call, and frees its room" {
  sim.allow_panics(1)
  search = tasks.Limits { memory: 256 << 10 }
  var switchboard = Switchboard.new(Quotas { waiting_calls: 2, search })
  expect switchboard.try_open(1, 1) == "need_page"
  expect switchboard.try_open(2, 1) == "need_page"

  purchases = List.filled_by(10_000, i => charge("{i}", "2026-11-01", "Shop", 1 + i))
  page = Page { call: 2, since: date("2026-11-01"), more: true, transactions: purchases }
  expect switchboard.handle(:page(page), Clock.monotonic())
    is [:error(Error { call: some(2), code: :search_failed, .. })]

  expect switchboard.try_page(2, 1) == "unknown_call"
  expect switchboard.try_open(3, 1) == "need_page"
  expect switchboard.try_page(1, 1) == "done"
}

test "a call is late after a minute, not counting the time that the server was busy" {
  var switchboard = Switchboard.new()
  opened = Clock.monotonic()
  expect switchboard.try_open(1, 1) == "need_page"
  switchboard.postpone_deadlines(25s)
  expect switchboard.try_open(2, 1) == "need_page"

  expect switchboard.end_late_calls(opened + 59s).is_empty()
  expect switchboard.end_late_calls(opened + 84s) is [:error(Error { call: some(2), .. })]
  expect switchboard.end_late_calls(opened + 86s) is [:error(Error { call: some(1), .. })]
  expect switchboard.next_deadline() is none
}

test "late calls are ended in order of their numbers, whichever others ended before" {
  var switchboard = Switchboard.new()
  for call in 1..=3 { expect switchboard.try_open(call, 1) == "need_page" }
  expect switchboard.try_page(1, 1) == "done"
  expect switchboard.end_late_calls(Clock.monotonic() + 2m).map(reply => call_of(reply)) == [2, 3]
}

type Customer = ann | bo
type Small = Int where 0 <= it <= 3
type Action = open(Small) | page(Small) | bad_page | reopen | cancel | wait
type Steps = List<(Customer, Action)> where it.size <= 24

// Each customer's page has one bill for the month, and `extra` refunds.
fn month_of(secret: Str, month: Int, extra: Int) -> List<Transaction> {
  on = "2026-{month.zero_pad(2)}-{10 + secret.size}"
  List.filled_by(1 + extra, i => {
    charge("{secret}/{month}/{i}", on, secret, if i == 0 { secret.size * 100 } else { -1 })
  })
}

const tight: Quotas = Quotas { waiting_calls: 3, transactions_per_call: 6, transactions: 8 }

// Takes the steps on one connection, and returns all that was sent for Bo's calls.
fn lines_for_bo(steps: Steps, anns_secret: Str, quotas: Quotas = tight) -> List<Text> {
  var switchboard = Switchboard.new(quotas), now = Clock.monotonic(), lines = List<Text>()

  // Ann's calls have odd numbers, and Bo's even ones.
  var calls = [1, 2], months = [12, 12]
  for at, (customer, action) in steps {
    who = Int(customer)
    secret = if customer is :ann { anns_secret } else { "Gym" }
    if action is :open(_) { calls[who] = 2 * at + who + 3 }
    months[who] = if action is :open(_) { 12 } else { max(months[who] - 1, 1) }

    (call, today) = (calls[who], date("2026-12-31"))
    since = date("2026-{months[who].zero_pad(2)}-01")
    transactions = match action {
      :open(extra) | :page(extra) => month_of(secret, months[who], extra)
      else => month_of(secret, 12, 0)
    }

    replies = match action {
      :open(_) | :reopen =>
        switchboard.handle(:open(Open { call, today, since, more: true, transactions }), now)
      :page(_) | :bad_page =>
        switchboard.handle(:page(Page { call, since, more: true, transactions }), now)
      :cancel => switchboard.handle(:cancel(Cancel { call }), now)
      :wait => {
        now += 40s
        switchboard.end_late_calls(now)
      }
    }

    lines.append(replies.filter(reply => call_of(reply) % 2 == 0).map(reply => reply.line()))
  }

  lines
}

fn call_of(reply: Reply) -> Int {
  match reply {
    :series(series) => series.call
    :need_page(need) => need.call
    :done(done) => done.call
    :error(error) => error.call else panic("a switchboard doesn't end the connection")
  }
}

test "nothing that's sent for Bo depends on what Ann paid, when, or to whom" (steps: Steps) {
  roomy = Quotas { transactions_per_call: 6 }
  expect lines_for_bo(steps, "Clinic", roomy) == lines_for_bo(steps, "Bookmaker", roomy)

  // On a full connection, the two may part ways only where just one of them is told `busy`.
  (clinic, bookmaker) = (lines_for_bo(steps, "Clinic"), lines_for_bo(steps, "Bookmaker"))
  for i in 0..max(clinic.size, bookmaker.size) {
    if is_busy(clinic.get(i) else "") != is_busy(bookmaker.get(i) else "") { break }
    expect clinic.get(i) == bookmaker.get(i)
  }
}

fn is_busy(line: Str) -> Bool { line.contains(`"code":"busy"`) }

test "calls share their connection's quota, so one that needs more pages can make another busy" {
  steps: Steps = [
    (:ann, :open(2)),
    (:bo, :open(2)),
    (:ann, :page(0)),
    (:ann, :page(0)),
    (:bo, :page(0)),
  ]
  expect is_busy(lines_for_bo(steps, "Clinic")[1])
  expect not is_busy(lines_for_bo(steps, "Bookmaker")[1])
}

test "no kind of reply to Bo gives away Ann's waiting history" {
  (bos_actions, last_line) = each<(List<Action>, Str)>(
    ([:open(0), :page(0), :page(0)], `"type":"done"`),
    ([:open(0), :bad_page], "bad_page"),
    ([:open(0), :reopen], "reused_call"),
    ([:page(0)], "unknown_call"),
    ([:open(0), :cancel], "canceled"),
    ([:open(0), :wait, :wait], "timed_out"),
    ([:open(3), :page(3)], "too_large"),
    ([:open(0), :open(0), :open(0)], "busy"),
  )
  steps: Steps = [(Customer.ann, Action.open(0))] + bos_actions.map(action => (Customer.bo, action))
  lines = lines_for_bo(steps, "Clinic")
  expect lines[lines.size - 1].contains(last_line)
  expect lines == lines_for_bo(steps, "Bookmaker")
}
