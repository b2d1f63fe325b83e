// The calls on one connection. Connections share nothing, so each has a switchboard of its own.
import tasks
import ./call { Call, search_limits }
import ./habits { has_room_for }
import ./history { BadPage }
import ./holidays { Holidays }
import ./protocol {
  BankDate, CallNumber, Cancel, Error, ErrorCode, Open, Page, Reply, Request, Transaction,
  asks_for_page, is_whole_answer, share_no_evidence,
}

// A connection lasts, so a call that the website forgot mustn't hold its memory forever.
const page_timeout = 60s

pub data Quotas {
  waiting_calls: Int = 1000,
  transactions_per_call: Int = 50_000,
  transactions: Int = 200_000,  // in all of a connection's calls together
  search: tasks.Limits = search_limits,
}

// A call that has asked for a page.
data Waiting { call: Call, deadline: MonotonicTime }

pub type Switchboard {
  quotas: Quotas,
  waiting: Map<CallNumber, Waiting> = Map(),

  // No number is used twice, so a page that comes late can't land in a newer call's history.
  highest_number: Int = 0,
}
  claim every number, each in @waiting { each.call.number == number and number <= @highest_number }

// All that the caller has sent for the request's call, including the request itself.
spec fn Switchboard.sent_with(self, request: Request) -> [Transaction] {
  match request {
    :open(open) => open.transactions
    :page(page) => {
      waiting = @waiting.get(page.call) else return []
      waiting.call.history.transactions + page.transactions
    }
    :cancel(_) => []
  }
}

// The `today` and the `extra_rhythms` that the request's call was opened with.
spec fn Switchboard.terms_for(self, request: Request) -> (BankDate, Bool)? {
  match request {
    :open(open) => (open.today, open.extra_rhythms)
    :page(page) => {
      waiting = try @waiting.get(page.call)
      (waiting.call.history.today, waiting.call.history.has_extra_rhythms)
    }
    :cancel(_) => none
  }
}

// Whether those are the holidays that the request's call was opened with.
spec fn Switchboard.has_holidays(self, request: Request, holidays: Holidays) -> Bool {
  match request {
    :open(open) => holidays.are(open.holidays, open.holiday_shift)
    :page(page) =>
      @waiting.get(page.call) is some(waiting) and identical(waiting.call.holidays, holidays)
    :cancel(_) => false
  }
}

spec fn Switchboard.has_reported(self, call: Int, id: Text) -> Bool {
  @waiting.get(call) is some(waiting) and waiting.call.has_reported(id)
}

spec fn Switchboard.may_refuse(self, request: Request, code: ErrorCode) -> Bool {
  size = @sent_with(request).size
  match code {
    :reused_call => request is :open(open) and open.call <= @highest_number
    :unknown_call => request is :page(page) and not @waiting.has(page.call)
    :canceled => request is :cancel(_)
    :bad_page => not @has_good_page(request)
    :too_large => size > @quotas.transactions_per_call
    :busy => @is_full_for(request)
    :search_failed => request is not :cancel(_)
    :bad_message | :timed_out | :line_too_long | :shutting_down => false
  }
}

spec fn Switchboard.has_good_page(self, request: Request) -> Bool {
  match request {
    :open(open) => open.since <= open.today
      and open.transactions.all_distinct(each => each.id)
      and every each in open.transactions { open.since <= each.date <= open.today }
    :page(page) => @waiting.get(page.call) is some(waiting)
      and waiting.call.history.is_next_page(page.since, page.transactions)
    :cancel(_) => true
  }
}

spec fn Switchboard.is_full_for(self, request: Request) -> Bool {
  held = @held()
  match request {
    :open(open) =>
      @waiting.size >= @quotas.waiting_calls or held + open.transactions.size > @quotas.transactions
    :page(page) =>
      @waiting.size > @quotas.waiting_calls or held + page.transactions.size > @quotas.transactions
    :cancel(_) => false
  }
}

spec fn Switchboard.held(self) -> Int {
  @waiting.entry_list().sum(entry => entry.value.call.history.transactions.size)
}

spec fn answers_page(replies: [Reply], since: BankDate, more: Bool) -> Bool {
  is_whole_answer(replies) and every reply in replies { reply.follows_page(since, more) }
}

pub fn Switchboard.new(quotas: Quotas = Quotas {}) -> Switchboard { Switchboard { quotas } }

pub fn Switchboard.handle(edit self, request: Request, now: MonotonicTime) -> List<Reply> {
  // Histories are never mixed. A request leaves every other call alone, and what's sent back or
  // kept for its own call comes only from that call's pages.
  spec own = request.call()
  spec sent = (old self).sent_with(request)
  claim every other: CallNumber {
    other == own or identical(@waiting.get(other), (old @waiting).get(other))
  }

  claim every reply in result {
    reply.is_for(own) and every each in reply.evidence() { sent.has(each) }
  }

  claim if @waiting.get(own) is some(waiting) { waiting.call.history.transactions == sent }

  claim every reply in result { reply.is_borne_out() }

  // No series is past its days on the list. A call keeps the date, the rhythms and the holidays
  // that it opened with.
  claim every reply in result {
    reply is not :series(_)
      or ((old self).terms_for(request) is some((today, extra)) and any holidays: Holidays {
        (old self).has_holidays(request, holidays) and reply.may_be_listed(today, extra, holidays)
      })
  }

  claim if @waiting.get(own) is some(waiting) {
    (old self).terms_for(request) is some((today, extra))
      and waiting.call.history.today == today
      and waiting.call.history.has_extra_rhythms == extra
      and (old self).has_holidays(request, waiting.call.holidays)
  }

  // What its call answers is passed on whole.
  claim every Call.add_page returned replies { result == replies }

  // Each page gets exactly one closing reply, and its call goes on just if that's `need_page`.
  claim match request {
    :open(open) => answers_page(result, open.since, open.more)
    :page(page) => answers_page(result, page.since, page.more)
    :cancel(_) => if (old @waiting).has(own) { result is [:error(_)] } else { result.is_empty() }
  }

  claim @waiting.has(own) == asks_for_page(result)
  claim if result.last() is some(:need_page(need)) {
    @waiting.get(own) is some(waiting) and waiting.call.history.since == need.before
  }

  claim if @waiting.get(own) is some(waiting) { waiting.deadline == now + 60s }

  // A request is refused only for the reason that its error gives, and then gets no series.
  claim if result.last() is some(:error(error)) {
    result.size == 1 and (old self).may_refuse(request, error.code)
  }

  // A call that has ended never starts again.
  claim @highest_number >= old @highest_number
  claim if own <= old @highest_number and not (old @waiting).has(own) { not @waiting.has(own) }

  // No transaction is in two series, since a call remembers its evidence until it ends.
  claim share_no_evidence(result)
  claim every reply in result {
    every each in reply.evidence() {
      not (old self).has_reported(own, each.id)
        and (@has_reported(own, each.id) or not @waiting.has(own))
    }
  }

  claim every id: Text {
    if (old self).has_reported(own, id) and @waiting.has(own) { @has_reported(own, id) }
  }

  match request {
    :open(open) => @open(open, now)
    :page(page) => {
      waiting = @waiting.swap_remove(page.call)
        else return [@end(page.call, :unknown_call, "that call isn't waiting for a page")]
      prove @held() + waiting.call.history.transactions.size == (old self).held()
      @advance(take waiting.call, page, now)
    }
    // A call may have ended while its cancel was on the way, and then needs no other ending.
    :cancel(Cancel { call }) => {
      if @waiting.has(call) { [@end(call, :canceled, "the call was canceled")] } else { [] }
    }
  }
}

// Ends a call with an error, and forgets its history.
pub fn Switchboard.end(edit self, call: CallNumber, code: ErrorCode, message: Str) -> Reply {
  claim result is :error(error) and error.code == code
  claim result.is_for(call) and not @waiting.has(call)
  claim every other: CallNumber {
    other == call or identical(@waiting.get(other), (old @waiting).get(other))
  }

  _ = @waiting.swap_remove(call)
  :error(Error { call, code, message })
}

pub fn Switchboard.next_deadline(self) -> MonotonicTime? {
  claim every _, waiting in @waiting { result is some(first) and first <= waiting.deadline }

  @waiting.map((_, waiting) => waiting.deadline).min()
}

pub fn Switchboard.postpone_deadlines(edit self, delay: Duration) {
  claim every call: CallNumber {
    match (old @waiting).get(call) {
      some(before) => @waiting.get(call) is some(waiting)
        and identical(waiting.call, before.call)
        and waiting.deadline == before.deadline + delay
      none => not @waiting.has(call)
    }
  }

  claim @highest_number == old @highest_number

  for _, edit waiting in @waiting { waiting.deadline += delay }
}

spec fn Switchboard.is_late(self, call: Int, now: MonotonicTime) -> Bool {
  @waiting.get(call) is some(waiting) and waiting.deadline <= now
}

pub fn Switchboard.end_late_calls(edit self, now: MonotonicTime) -> List<Reply> {
  // It ends the calls that are late, and leaves the others as they were.
  claim every call: CallNumber {
    if (old self).is_late(call, now) {
      not @waiting.has(call)
    } else {
      identical(@waiting.get(call), (old @waiting).get(call))
    }
  }

  // Each of those is told once, and no other is.
  claim every reply in result {
    reply is :error(Error { call: some(call), code: :timed_out, .. })
      and (old self).is_late(call, now)
  }

  claim every call: CallNumber {
    not (old self).is_late(call, now) or any reply in result { reply.is_for(call) }
  }

  claim result.all_distinct(reply => if reply is :error(error) { error.call } else { none })
  claim @highest_number == old @highest_number

  // The map's own order depends on which other calls have come and gone.
  late = @waiting.keys().filter(call => @waiting[call].deadline <= now).sorted()
  prove every call: CallNumber { late.has(call) == @is_late(call, now) }
  late.map(call => @end(call, :timed_out, "no page came within {page_timeout}"))
}

fn Switchboard.open(edit self, open: Open, now: MonotonicTime) -> List<Reply> {
  if open.call <= @highest_number {
    return [@end(open.call, :reused_call, "a new call's number has to be over {@highest_number}")]
  }

  @highest_number = open.call
  page = Page {
    call: open.call,
    since: open.since,
    more: open.more,
    transactions: open.transactions,
  }

  holidays = Holidays.new(open.holidays, open.holiday_shift)
  @advance(Call.new(open.call, open.today, open.extra_rhythms, holidays), page, now)
}

// `call` isn't among the waiting calls, and goes back there only if it asks for another page.
fn Switchboard.advance(edit self, take call: Call, page: Page, now: MonotonicTime) -> List<Reply> {
  proved require call.number <= @highest_number

  size = call.history.transactions.size + page.transactions.size
  if size > @quotas.transactions_per_call {
    message = "a call may have {@quotas.transactions_per_call} transactions"
    return [@end(call.number, :too_large, message)]
  }

  if not @has_room_for(size) {
    return [@end(call.number, :busy, "this connection's waiting calls have used up its quota")]
  }

  replies = call.add_page(page, @quotas.search) catch e {
    return match e {
      BadPage(bad) => [@end(call.number, :bad_page, bad.reason)]
      tasks.StopReport(stop) => [
        @end(call.number, :search_failed, "the search was stopped: {stop}"),
      ]
    }
  }

  if replies.last() is some(:need_page(_)) {
    @waiting[call.number] = Waiting { call, deadline: now + page_timeout }
  }

  replies
}

fn Switchboard.has_room_for(self, transactions: Int) -> Bool {
  claim result
    == (@waiting.size < @quotas.waiting_calls and @held() + transactions <= @quotas.transactions)

  held = @waiting.map((_, waiting) => waiting.call.history.transactions.size).sum()
  @waiting.size < @quotas.waiting_calls and held + transactions <= @quotas.transactions
}
