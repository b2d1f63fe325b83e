// These pay a monthly bill on every day that isn't its own, and expect it to stay one paid series.
import time
import ./calendar { WeekendHabit }
import ./protocol { Transaction }
import ./samples { charged_in }
import ./website { Paging, add, play }

const history_days = 1500

// Its months are counted from January 2025.
data Bill { due_day: Int, habit: WeekendHabit = :monday_after }

fn Bill.charged(self, month: Int) -> Int {
  charged_in(time.YearMonth { year: 2025 + month / 12, month: month % 12 + 1 }, @due_day, @habit)
}

fn Bill.days(self, from: Int, until: Int) -> List<Int> {
  List.filled_by(until - from, i => @charged(from + i))
}

// The last of a month's allowed days if `step` is 1, and the first if it's -1.
fn Bill.edge(self, month: Int, step: Int) -> Int {
  var on = Bill { ..self, habit: :same_day }.charged(month), working_days = 0
  while working_days < 2 {
    on += step
    if calendar.date_of(on).weekday() <= 5 { working_days += 1 }
  }

  on
}

// The days on which a charge pays for this month, though they aren't its allowed days.
fn Bill.other_days(self, month: Int) -> List<Int> {
  start = @charged(month - 1) + 1
  List
    .filled_by(@edge(month + 1, -1) - start, i => start + i)
    .filter(on => on < @edge(month, -1) or on > @edge(month, 1))
}

fn charges_on(days: [Int], tag: Str = "bill") -> List<Transaction> {
  var history = List<Transaction>()
  for on in days { add(edit history, tag, on, "Acme", 3000) }
  history
}

// A purchase every five days, each at its own price.
fn shopping(count: Int) -> List<Transaction> {
  var history = List<Transaction>()
  start = Bill { due_day: 1 }.charged(0)
  for i in 0..count {
    add(edit history, "shopping", start + 5 * i, "Acme", 100 + 7 * i)
  }

  history
}

// The bill's charges, which are oldest first, have to be one series that's next due on `next`.
fn expect_paid(bill: [Transaction], others: [Transaction], today: Int, next: Int) {
  for first_days in [history_days, 90] {
    found = play(bill + others, today, Paging { first_days }, history_days)
      .filter(series => series.evidence.any(each => bill.has(each)))
    is_right = found is [series]
      and series.rhythm == :monthly
      and not series.overdue
      and series.next_date.day_number() == next
      and series.evidence == bill.reversed().first_items(series.evidence.size)
      and (first_days == 90 or series.evidence.size == bill.size)
    if not is_right {
      summaries = found.map(each => "{each.evidence.size}, next {each.next_date}")
      dates = bill.last_items(6).map(each => "{each.date}={each.cents}")
      panic("{summaries} for {dates} on {calendar.date_of(today)}, from {first_days} days")
    }
  }
}

test "a bill that's paid once on any other day stays one paid series, then and afterward" {
  set_time_limit(120s)
  bill = Bill { due_day: each(3, 15, 31), habit: each(WeekendHabit.all) }
  (month, others) = (each(10, 25), shopping(each(0, 200)))
  for on in bill.other_days(month) {
    for later in 0..=3 {
      days = bill.days(0, month) + [on] + bill.days(month + 1, month + 1 + later)
      next = month + 1 + later
      for today in [max(days[days.size - 1], bill.edge(month, 1) + 1), bill.edge(next, 1)] {
        expect_paid(charges_on(days), others, today, bill.charged(next))
      }
    }
  }
}

test "a bill that moves to any other day stays one paid series" {
  set_time_limit(120s)
  before = Bill { due_day: each(3, 15, 31), habit: each(WeekendHabit.all) }
  (month, others) = (each(10, 28), shopping(each(0, 220)))
  for due_day in 1..=31 {
    after = Bill { ..before, due_day }
    for first in month - 1..=month + 1 {
      is_move = [0, 1].all(i => before.other_days(month + i).has(after.charged(first + i)))
      if not is_move { continue }
      for count in 2..=5 {
        days = before.days(0, month) + after.days(first, first + count)
        today = max(days[days.size - 1], before.edge(month + 1, 1) + 1)
        expect_paid(charges_on(days), others, today, after.charged(first + count))
      }
    }
  }
}
