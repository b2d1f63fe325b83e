// These pay a monthly bill on every day that isn't its own, and expect it to stay one paid series.
import time
import ./calendar { WeekendHabit }
import ./expected_series { with_sizes }
import ./protocol { Transaction }
import ./samples { add, charged_in }
import ./website { Paging, history_days, play }

// Its months are counted from January 2025.
data Bill { due_day: Int, habit: WeekendHabit = :monday_after }

fn Bill.charged(self, month: Int) -> Int {
  charged_in(time.YearMonth { year: 2025 + month / 12, month: month % 12 + 1 }, @due_day, @habit)
}

fn Bill.days(self, from: Int, until: Int) -> List<Int> {
  List.filled_by(until - from, i => @charged(from + i))
}

// The last of a month's allowed days if `step` is 1, and the first if it's -1.
fn Bill.edge(self, month: Int, step: Int) -> Int {
  var on = Bill { ..self, habit: :same_day }.charged(month), working_days = 0
  while working_days < 2 {
    on += step
    if calendar.date_of(on).weekday() <= 5 { working_days += 1 }
  }

  on
}

// The days on which a charge pays for this month, though they aren't its allowed days.
fn Bill.other_days(self, month: Int) -> List<Int> {
  start = @charged(month - 1) + 1
  List
    .filled_by(@edge(month + 1, -1) - start, i => start + i)
    .filter(on => on < @edge(month, -1) or on > @edge(month, 1))
}

fn charges_on(days: [Int], tag: Str = "bill") -> List<Transaction> {
  var history = List<Transaction>()
  for on in days { add(edit history, tag, on, "Acme", 3000) }
  history
}

// A purchase every five days, each at its own price, from five months before `month`.
fn shopping(count: Int, month: Int) -> List<Transaction> {
  var history = List<Transaction>()
  start = Bill { due_day: 1 }.charged(month - 5)
  for i in 0..count {
    add(edit history, "shopping", start + 5 * i, "Acme", 100 + 7 * i)
  }

  history
}

// The bill's charges, which are oldest first, have to be one series that's next due on one of
// the days in `next`.
fn expect_paid(bill: [Transaction], others: [Transaction], today: Int, next: [Int]) {
  for first_days in [history_days, 90] {
    // A single charge can't be told from shopping, which mustn't ask for pages.
    shown = bill.count(each => each.date.day_number() > today - first_days)
    if shown == 1 and not others.is_empty() { continue }

    found = play(bill + others, today, Paging { first_days })
      .filter(series => series.evidence.any(each => bill.has(each)))
    is_right = found is [series]
      and series.rhythm == :monthly
      and not series.overdue
      and next.has(series.next_date.day_number())
      and series.evidence == bill.reversed().first_items(series.evidence.size)
      and (first_days == 90 or series.evidence.size == bill.size)
    if not is_right {
      dates = bill.last_items(6).map(each => "{each.date}={each.cents}")
      panic("{with_sizes(found)} for {dates} on {calendar.date_of(today)}, from {first_days} days")
    }
  }
}

test "a bill that's paid once on any other day stays one paid series, then and afterward" {
  set_time_limit(120s)
  bill = Bill { due_day: each(3, 15, 31), habit: each(WeekendHabit.all) }
  month = each(10, 25)
  others = shopping(each(0, 60), month)
  for on in bill.other_days(month) {
    for later in 0..=3 {
      days = bill.days(0, month) + [on] + bill.days(month + 1, month + 1 + later)
      next = month + 1 + later
      for today in [max(days[days.size - 1], bill.edge(month, 1) + 1), bill.edge(next, 1)] {
        expect_paid(charges_on(days), others, today, [bill.charged(next)])
      }
    }
  }
}

test "a bill that moves to any other day stays one paid series" {
  set_time_limit(120s)
  before = Bill { due_day: each(3, 15, 31), habit: each(WeekendHabit.all) }
  month = each(10, 28)
  others = shopping(each(0, 75), month)
  for due_day in 1..=31 {
    after = Bill { ..before, due_day }
    for first in month - 1..=month + 1 {
      is_move = [0, 1].all(i => before.other_days(month + i).has(after.charged(first + i)))
      is_on_time = after.days(first, first + 3).any(on => {
        [month, month + 1].any(due => before.edge(due, -1) <= on <= before.edge(due, 1))
      })

      if not is_move or is_on_time { continue }
      for count in 2..=5 {
        days = before.days(0, month) + after.days(first, first + count)
        today = max(days[days.size - 1], before.edge(month + 1, 1) + 1)

        // Weekends and short months can give several due days the same few charges.
        next = List
          .filled_by(31, i => Bill { ..before, due_day: i + 1 })
          .filter(each => each.days(first, first + count) == days[month..])
          .map(each => each.charged(first + count))
        expect_paid(charges_on(days), others, today, next)
      }
    }
  }
}

test "a rise in price near a payment on another day doesn't split the bill" {
  set_time_limit(120s)
  (bill, month) = (Bill { due_day: 3 }, 23)
  others = shopping(each(0, 60), month)
  for on in [-15, 7, 18].map(days => bill.charged(month) + days) {
    for later in 0..=3 {
      days = bill.days(0, month) + [on] + bill.days(month + 1, month + 1 + later)
      today = max(days[days.size - 1], bill.edge(month, 1)) + 1
      for raised in month - 3..days.size {
        if raised == month { continue }  // That payment has to be at the usual price.
        var charges = charges_on(days)
        for edit each in charges[..raised] { each.cents = 2800 }
        expect_paid(charges, others, today, [bill.charged(month + 1 + later)])
      }
    }
  }
}
