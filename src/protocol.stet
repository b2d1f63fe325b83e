// The messages on a connection. Each is one line of JSON, whose "type" says which it is.
import json { Json }
import time
import ./calendar { Rhythm }
import ./evidence { fewest_charges }
import ./holidays { Holidays, Shift }
import ./runs { Run, days_listed, max_days_back }

pub const max_line_size = 4 << 20

// The upper limit is the largest whole number that JavaScript reads exactly.
pub type CallNumber = Int where 1 <= it <= 9_007_199_254_740_991
pub type Cents = Int where -1_000_000_000_000 <= it <= 1_000_000_000_000
pub type TransactionId = Text where 1 <= it.size <= 100
pub type MerchantName = Text where 1 <= it.size <= 200

// The margins leave room to count years back and forward from any date that's sent.
pub type BankDate = time.Date where 1900 <= it.year <= 2999, "must be in the years 1900 to 2999"

pub type HolidayList = List<BankDate> where it.size <= 100, "may have up to 100 dates"

// `cents` is positive for money that was paid out.
pub data Transaction { id: TransactionId, date: BankDate, merchant: MerchantName, cents: Cents }

// Starts a call with every transaction from `since` to `today`. `more` says if there are older
// ones, and `extra_rhythms` that the website knows all eight rhythms. `holiday_shift` is the
// way that the bank moves a payment off one of its `holidays`.
pub data Open {
  call: CallNumber,
  today: BankDate,
  since: BankDate,
  more: Bool,
  transactions: List<Transaction>,
  extra_rhythms: Bool = false,
  holidays: HolidayList = [],
  holiday_shift: Shift = :later,
}

// Answers `need_page` with every transaction from `since` up to where the last page began.
pub data Page { call: CallNumber, since: BankDate, more: Bool, transactions: List<Transaction> }

pub data Cancel { call: CallNumber }

pub type Request = open(Open) | page(Page) | cancel(Cancel)
pub Request is Json { tag = :member("type") }

// `merchant` and `cents` are those of the newest charge, which comes first in `evidence`.
pub data Series {
  call: CallNumber,
  merchant: Text,
  rhythm: Rhythm,
  cents: Cents,
  next_date: time.Date,
  overdue: Bool,
  evidence: List<Transaction>,
}

// Asks for the days before `before`. A page that reaches `back_to` has all that's wanted for now.
pub data NeedPage { call: CallNumber, before: time.Date, back_to: time.Date }

// Ends a call, whose history was read back to `since`.
pub data Done { call: CallNumber, since: time.Date }

pub type ErrorCode =
  | bad_message
  | bad_page
  | reused_call
  | unknown_call
  | canceled
  | timed_out
  | too_large
  | search_failed
  | line_too_long
  | busy
  | shutting_down

// Ends a call, or the whole connection if it names no call.
pub data Error { call: CallNumber?, code: ErrorCode, message: Text }

pub type Reply = series(Series) | need_page(NeedPage) | done(Done) | error(Error)
pub Reply is Json { tag = :member("type") }

data Envelope is Json { call: CallNumber }

// If the line isn't a request, the failure names the call that it was meant for, if it can.
pub fn parse_request(line: [u8]) -> Request fails Error {
  json.decode_strict<Request>(line, ignores_unknown_names: true) catch e {
    envelope = json.try_decode<Envelope>(line.utf8_lossy())
    fail Error { call: envelope?.call, code: :bad_message, message: "{e}" }
  }
}

pub fn Reply.line(self) -> Text { "{json.encode(self)}\n" }

pub spec fn Request.call(self) -> Int {
  match self {
    :open(open) => open.call
    :page(page) => page.call
    :cancel(cancel) => cancel.call
  }
}

pub spec fn Reply.is_for(self, call: Int) -> Bool {
  match self {
    :series(series) => series.call == call
    :need_page(need) => need.call == call
    :done(done) => done.call == call
    :error(error) => error.call is some(number) and number == call
  }
}

// Any number of series, and then exactly one reply that ends the call or asks for a page.
pub spec fn is_whole_answer(replies: [Reply]) -> Bool {
  replies.size > 0 and every i, reply in replies { (reply is :series(_)) == (i < replies.size - 1) }
}

pub spec fn asks_for_page(replies: [Reply]) -> Bool { replies.last() is some(:need_page(_)) }

// A reply to a page that began on `since` asks only for earlier days, and only if there are `more`.
pub spec fn Reply.follows_page(self, since: time.Date, more: Bool) -> Bool {
  match self {
    :need_page(need) => more and need.before == since and need.back_to < since
    :done(done) => done.since == since
    :series(_) | :error(_) => true
  }
}

pub spec fn Reply.asks_within_limit(self, today: time.Date) -> Bool {
  if self is :need_page(need) {
    today.day_number() - need.back_to.day_number() <= max_days_back
  } else {
    true
  }
}

pub spec fn Reply.evidence(self) -> [Transaction] {
  if self is :series(series) { series.evidence } else { [] }
}

// The evidence is enough payments, each listed once and newest first, and the next date follows it.
pub spec fn Series.is_borne_out(self) -> Bool {
  @evidence.size >= fewest_charges(@rhythm)
    and @merchant == @evidence[0].merchant
    and @cents == @evidence[0].cents
    and @evidence.all_distinct(each => each.id)
    and (every each in @evidence { each.cents > 0 and each.date < @next_date })
    and (every i in 1..@evidence.size { @evidence[i].date < @evidence[i - 1].date })
    and any run: Run { @has_charges_of(run) }
}

// By Run's claims, each of those charges then pays for a turn of its own.
pub spec fn Series.has_charges_of(self, run: Run) -> Bool {
  run.rhythm() == @rhythm
    and run.size() == @evidence.size
    and (every i, each in @evidence {
      run.payments[i].charge.day == each.date.day_number()
        and run.payments[i].charge.cents == each.cents
    })
}

// Its next due date is still within its days on the list, and `next_date` stands for that date.
pub spec fn Series.is_going(self, today: Int, holidays: Holidays) -> Bool {
  any run: Run {
    @has_charges_of(run) and run.is_going(today) and any usual: Int {
      @is_due_on(usual, run, today) and holidays.gives(run, usual, @next_date.day_number())
    }
  }
}

// With no holidays, `usual` could be its next date. A weekend can move that by two days.
pub spec fn Series.is_due_on(self, usual: Int, run: Run, today: Int) -> Bool {
  run.cycle().allows(run.newest().turn + 1, usual) and today - usual <= days_listed(@rhythm) + 2
}

// Nobody is told that a bill which waits for the bank goes out on a holiday, or that one is late
// before its next date has passed.
pub spec fn Series.is_payable(self, today: time.Date, holidays: Holidays) -> Bool {
  waits_for_bank = every each in @evidence { holidays.is_open(each.date.day_number()) }
  not (waits_for_bank and holidays.days.has(@next_date.day_number()))
    and not (@overdue and today <= @next_date)
}

// A series hasn't been canceled, suits the bank's holidays, and has a rhythm that the website
// knows.
pub spec fn Reply.may_be_listed(
  self,
  today: time.Date,
  extra_rhythms: Bool,
  holidays: Holidays,
) -> Bool {
  self is not :series(series)
    or (series.is_going(today.day_number(), holidays)
      and series.is_payable(today, holidays)
      and (extra_rhythms or series.rhythm is :weekly | :monthly | :yearly))
}

pub spec fn Reply.is_borne_out(self) -> Bool {
  self is not :series(series) or series.is_borne_out()
}

// No transaction is in the evidence of two of these replies.
pub spec fn share_no_evidence(replies: [Reply]) -> Bool {
  every j in 0..replies.size {
    every i in 0..j {
      every a in replies[i].evidence() {
        every b in replies[j].evidence() { a.id != b.id }
      }
    }
  }
}
