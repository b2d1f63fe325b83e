// These pay a monthly bill on every day that isn't its own, and expect it to stay one paid series.
import ./calendar { WeekendHabit }
import ./expected_series { with_sizes }
import ./protocol { Transaction }
import ./sample_bills { SampleBill, monthly }
import ./samples { charges_on, shopping }
import ./website { Paging, history_days, play }

// The days on which a charge pays for this month, though they aren't its allowed days.
fn other_days_of(bill: SampleBill, month: Int) -> List<Int> {
  start = bill.charged(month - 1) + 1
  List
    .filled_by(bill.first_allowed(month + 1) - start, i => start + i)
    .filter(on => on < bill.first_allowed(month) or on > bill.last_allowed(month))
}

fn paid_on(days: [Int]) -> List<Transaction> { charges_on("bill", days, _ => 3000) }

// A purchase every five days, from five months before `month`.
fn shopping_around(count: Int, month: Int) -> List<Transaction> {
  shopping(monthly(1).charged(month - 5), count, step: 5, cents: 100)
}

// The bill's charges, which are oldest first, have to be one series that's next due on one of
// the days in `next`.
fn expect_paid(bill: [Transaction], others: [Transaction], today: Int, next: [Int]) {
  for first_days in [history_days, 90] {
    // A single charge can't be told from shopping, which mustn't ask for pages.
    shown = bill.count(each => each.date.day_number() > today - first_days)
    if shown == 1 and not others.is_empty() { continue }

    found = play(bill + others, today, Paging { first_days })
      .filter(series => series.evidence.any(each => bill.has(each)))
    is_right = found is [series]
      and series.rhythm == :monthly
      and not series.overdue
      and next.has(series.next_date.day_number())
      and series.evidence == bill.reversed().first_items(series.evidence.size)
      and (first_days == 90 or series.evidence.size == bill.size)
    if not is_right {
      dates = bill.last_items(6).map(each => "{each.date}={each.cents}")
      panic("{with_sizes(found)} for {dates} on {calendar.date_of(today)}, from {first_days} days")
    }
  }
}

test "a bill that's paid once on any other day stays one paid series, then and afterward" {
  set_time_limit(120s)
  bill = monthly(each(3, 15, 31), each(WeekendHabit.all))
  month = each(10, 25)
  others = shopping_around(each(0, 60), month)
  for on in other_days_of(bill, month) {
    for later in 0..=3 {
      days = bill.days(0, month) + [on] + bill.days(month + 1, month + 1 + later)
      next = month + 1 + later
      for today in [
        max(days[days.size - 1], bill.last_allowed(month) + 1),
        bill.last_allowed(next),
      ] {
        expect_paid(paid_on(days), others, today, [bill.charged(next)])
      }
    }
  }
}

test "a bill that moves to any other day stays one paid series" {
  set_time_limit(120s)
  before = monthly(each(3, 15, 31), each(WeekendHabit.all))
  month = each(10, 28)
  others = shopping_around(each(0, 75), month)
  for due_day in 1..=31 {
    after = monthly(due_day, before.habit)
    for first in month - 1..=month + 1 {
      is_move = [0, 1].all(i => other_days_of(before, month + i).has(after.charged(first + i)))
      is_on_time = after.days(first, first + 3).any(on => {
        [month, month + 1].any(due => before.first_allowed(due) <= on <= before.last_allowed(due))
      })

      if not is_move or is_on_time { continue }
      for count in 2..=5 {
        days = before.days(0, month) + after.days(first, first + count)
        today = max(days[days.size - 1], before.last_allowed(month + 1) + 1)

        // Weekends and short months can give several due days the same few charges.
        next = List
          .filled_by(31, i => monthly(i + 1, before.habit))
          .filter(each => each.days(first, first + count) == days[month..])
          .map(each => each.charged(first + count))
        expect_paid(paid_on(days), others, today, next)
      }
    }
  }
}

test "a rise in price near a payment on another day doesn't split the bill" {
  set_time_limit(120s)
  (bill, month) = (monthly(3), 23)
  others = shopping_around(each(0, 60), month)
  for on in [-15, 7, 18].map(days => bill.charged(month) + days) {
    for later in 0..=3 {
      days = bill.days(0, month) + [on] + bill.days(month + 1, month + 1 + later)
      today = max(days[days.size - 1], bill.last_allowed(month)) + 1
      for raised in month - 3..days.size {
        if raised == month { continue }  // That payment has to be at the usual price.
        var charges = paid_on(days)
        for edit each in charges[..raised] { each.cents = 2800 }
        expect_paid(charges, others, today, [bill.charged(month + 1 + later)])
      }
    }
  }
}
