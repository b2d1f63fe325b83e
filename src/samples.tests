// Makes dates, transactions and statements, for the tests.
import time
import ./calendar { WeekendHabit }
import ./holidays { Holidays, Shift }
import ./protocol { Transaction }

pub fn date(text: Str) -> time.Date { time.Date.parse(text) else panic("that isn't a date") }

pub fn day(text: Str) -> Int { date(text).day_number() }

pub fn charge(id: Str, on: Str, merchant: Str = "Gym", cents: Int = 999) -> Transaction {
  Transaction { id, date: date(on), merchant, cents }
}

// This works out the dates by itself, and calls nothing of calendar's.
pub fn charged_in(month: time.YearMonth, day_of_month: Int, habit: WeekendHabit) -> Int {
  due = month.first_day().with_day(day_of_month)
  shift = match (habit, due.weekday()) {
    (:monday_after, 6) => 2
    (:monday_after, 7) => 1
    (:friday_before, 6) => -1
    (:friday_before, 7) => -2
    else => 0
  }

  due.day_number() + shift
}

pub fn add(edit history: List<Transaction>, tag: Str, on: Int, merchant: Str, cents: Int) {
  id = "{tag}/{history.size}"
  history.push(Transaction { id, date: calendar.date_of(on), merchant, cents })
}

// `price` is told each day's place in the list.
pub fn charges_on(
  tag: Str,
  days: [Int],
  price: fn(Int) -> Int,
  merchant: Str = "Acme",
) -> List<Transaction> {
  var charges = List<Transaction>()
  for i, on in days { add(edit charges, tag, on, merchant, price(i)) }
  charges
}

// A purchase every `step` days from `start`, each at its own price, which is `cents` or more.
pub fn shopping(start: Int, count: Int, step: Int = -5, cents: Int = 5000) -> List<Transaction> {
  charges_on("shopping", List.filled_by(count, i => start + step * i), i => cents + 7 * i)
}

// Each line has a merchant and then its charges, as in "Gym: 2026-11-02 2026-12-02=3200". A charge
// with no price has that of the one before it, or 999.
pub fn statement(lines: Str) -> List<Transaction> {
  var history = List<Transaction>()
  for line in lines.lines() {
    (merchant, entries) = line.cut(':')
    var cents = 999
    for entry in (entries else panic("no colon")).words() {
      (date, price) = entry.cut('=')
      if price is some(text) { cents = text.to_int() else panic("that isn't a price") }
      add(edit history, "line", day(date), merchant, cents)
    }
  }

  history
}

// These two return dates for a statement's line. `rise` is added to the price each time.
pub fn every_days(days: Int, first: Str, count: Int, cents: Int) -> Text {
  List.filled_by(count, i => "{calendar.date_of(day(first) + i * days)}={cents}").join(" ")
}

pub fn every_months(months: Int, first: Str, count: Int, cents: Int, rise: Int = 0) -> Text {
  dates = List.filled_by(count, i => {
    "{date(first).plus_months(i * months) else panic("it's in range")}={cents + i * rise}"
  })

  dates.join(" ")
}

// This counts by itself, and calls nothing of calendar's.
pub fn plus_working_days(from: Int, count: Int) -> Int {
  if count == 0 { return from }
  next = from + count.sign()
  plus_working_days(next, if (next + 3) % 7 < 5 { count - count.sign() } else { count })
}

// Good Friday and Easter Monday of 2027.
pub fn easter(shift: Shift = :later) -> Holidays {
  Holidays.new([date("2027-03-26"), date("2027-03-29")], shift)
}
