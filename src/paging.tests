// These send the same history in pages of many sizes, and expect the same bills from each.
import time
import ./calendar { WeekendHabit }
import ./expected_series { outlooks }
import ./protocol { Series, Transaction }
import ./sample_bills { SampleBill, monthly, terms }
import ./samples { add, charge, charged_in, day }
import ./website { Paging, history_days, ninety_days, pages_of, play, whole }

// Each first page is long enough to have a monthly bill's latest charge.
const pagings: List<Paging> = [
  Paging { first_days: 35 },
  Paging { first_days: 35, later_days: 9 },
  Paging { first_days: 65, later_days: 30 },
  ninety_days,
  Paging { first_days: 90, later_days: 90 },
  Paging { first_days: 400 },
  whole,
]

fn months_from(year: Int, count: Int) -> List<time.YearMonth> {
  january = time.YearMonth { year, month: 1 }
  january.through(january.plus_months(count - 1) else panic("the month is in range"))
}

// Rent for the 14 months up to and including `months[last]`, which goes up for the last two.
fn rent(
  months: [time.YearMonth],
  last: Int,
  due_day: Int,
  habit: WeekendHabit,
) -> List<Transaction> {
  var history = List<Transaction>()
  for i in reverse last - 13..last + 1 {
    cents = if i >= last - 1 { 98000 } else { 95000 }
    add(edit history, "rent", charged_in(months[i], due_day, habit), "Rent", cents)
  }

  history
}

// The calendar repeats every 28 years, and 2100 isn't a leap year.
test "a bill for the end of the month stays one series through every February, in any pages" {
  set_time_limit(120s)
  habit = each(WeekendHabit.all)
  due_day = each(29, 30, 31)
  months = months_from(2078, 33 * 12)
  for last in 13..months.size - 1 {
    if months[last].month > 4 { continue }
    history = rent(months, last, due_day, habit)
    for paging in pagings {
      [series] = play(history, history[0].date.day_number(), paging)
        else panic("not one series in {months[last]}, with {paging}")
      expect series.rhythm == :monthly and series.cents == 98000 and not series.overdue

      // The evidence has every charge that was read, with February's among them.
      expect series.evidence.size >= 3 and series.evidence == history[..series.evidence.size]
      expect series.next_date.day_number() == charged_in(months[last + 1], due_day, habit)
    }
  }
}

test "a page may end on any day around the end of February" {
  habit = each(WeekendHabit.all)
  months = months_from(each(2026, 2027), 16)
  history = rent(months, 14, 31, habit)
  today = history[0].date.day_number()
  for days in 1..70 {
    [series] = play(history, today, pages_of(days)) else panic("not one series")
    expect series.evidence.size >= 3 and series.evidence == history[..series.evidence.size]
    expect series.next_date.day_number() == charged_in(months[15], 31, habit)
  }
}

test "a half-yearly bill is two yearly series, if the first page has one of its charges" {
  water =
    ["2025-04-15", "2025-10-15", "2026-04-15", "2026-10-15"].map(on => charge(on, on, "Water"))
  paging = Paging {
    first_days: each(90, 396, history_days),
    later_days: each(none, 1, 30, 90, 396),
  }

  expect outlooks(play(water, day("2027-01-07"), paging))
    == ["yearly at 999, next 2027-04-15", "yearly at 999, next 2027-10-15"]
}

// The charges of the bills' last 1,500 days. Their prices `rise` each month from 2022 on.
fn charges_for(bills: [SampleBill], today: Int, rise: Int) -> List<Transaction> {
  var history = List<Transaction>()
  for number, bill in bills {
    due = calendar.date_of(bill.start)
    for turn in bill.last_turn(today - 1500) + 1..=bill.last_turn(today) {
      months = (due.year - 2022) * 12 + due.month - 1 + turn * terms(bill.rhythm).months
      add(edit history, "{number}", bill.charged(turn), bill.merchant, bill.cents + months * rise)
    }
  }

  history
}

// Has the bills fall due in each month of two years, and tries them from its end. `next` says how
// many months later each series is next due, and on which day.
fn expect_series(bills: [SampleBill], next: [(Int, Int)], rise: Int = 0) {
  habit = each(WeekendHabit.all)
  months = months_from(2022, 8 * 12)
  for last in 60..84 {
    today = months[last].last_day().day_number()
    due_now = bills.map(bill => SampleBill {
      ..bill,
      start: charged_in(months[last], day_of_month(bill), :same_day),
      habit,
    })

    history = charges_for(due_now, today, rise)
    due = next.map(((later, due_day)) => charged_in(months[last + later], due_day, :same_day))
    for paging in pagings {
      found = play(history, today, paging)

      // A few charges may not show the due day or the weekend habit, so each may be two days off.
      days = found.map(series => series.next_date.day_number()).sorted()
      is_right = days.size == due.size
        and List.filled_by(due.size, i => (days[i] - due[i]).abs()).all(off => off <= 4)
      if not is_right { panic("{outlooks(found)} in {months[last]}, with {paging}") }
    }
  }
}

fn day_of_month(bill: SampleBill) -> Int { calendar.date_of(bill.start).day }

fn expect_monthly_series(bills: [SampleBill]) {
  expect_series(bills, bills.map(bill => (1, day_of_month(bill))))
}

test "a half-yearly bill is found in any pages, even if its price varies" {
  expect_series(
    [SampleBill { ..monthly(15), rhythm: :half_yearly }],
    [(6, 15), (12, 15)],
    rise: each(0, 7),
  )
}

test "a quarterly bill isn't found in any pages" {
  expect_series([SampleBill { ..monthly(15), rhythm: :quarterly }], [])
}

test "a merchant's monthly bills are found from a first page that has each of them only once" {
  set_time_limit(120s)
  expect_monthly_series([monthly(5, cents: 299), monthly(each(5, 21))])
  expect_monthly_series([monthly(5), monthly(5), monthly(21)])
}

test "a bill isn't lost when a later search swaps its charges with those of one that was sent" {
  // Both were charged on Monday, April 12. The first page only settles the one for the 11th.
  history = [
    "2027-05-12", "2027-05-11", "2027-04-12", "2027-04-12", "2027-03-12", "2027-03-11",
    "2027-02-12", "2027-02-11", "2027-01-12", "2027-01-11", "2026-12-14", "2026-12-11",
  ]
  charges = List.filled_by(history.size, i => charge("{i}", history[i], "Mobile"))
  paging = Paging { first_days: 90, later_days: each(none, 10, 90) }
  expect outlooks(play(charges, day("2027-05-23"), paging))
    == ["monthly at 999, next 2027-06-11", "monthly at 999, next 2027-06-14"]
}

test "bills at one price that are days apart are all found in any pages" {
  set_time_limit(120s)
  expect_monthly_series([monthly(11), monthly(each(12, 13, 14))])
  expect_monthly_series([monthly(7), monthly(8), monthly(9)])
}

test "bills whose only charge was moved into the next month ask far enough back" {
  // June 30 was a Saturday.
  dates = ["2029-07-02", "2029-05-30", "2029-04-30", "2029-03-30", "2029-02-28"]
  history = ["a", "b"].flat_map(phone => dates.map(on => charge("{phone}/{on}", on, "Mobile")))
  expect outlooks(play(history, day("2029-07-18"), Paging { first_days: 35 }))
    == List.filled(2, "monthly at 999, next 2029-07-30")
}

test "a weekly bill isn't lost because its latest charges were a day late" {
  thursday = day("2028-05-04")
  var history = List<Transaction>()
  for weeks in 0..60 {
    add(edit history, "veg", thursday - 7 * weeks + if weeks is 1 | 2 { 1 } else { 0 }, "Veg", 999)
  }

  expect outlooks(play(history, thursday, Paging { first_days: 35 }))
    == ["weekly at 999, next 2028-05-11"]
}
