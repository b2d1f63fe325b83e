// Makes up bills for the tests. Their dates and rules are worked out here, apart from the
// program's, so that a slip there can't change what a test expects.
import time
import ./calendar { Rhythm, WeekendHabit }
import ./protocol { Transaction }
import ./samples { charged_in, charges_on, day, plus_working_days }

// A turn is so many `days` or `months`. A charge is `allowed` to be so many working days off, a
// series takes the `fewest` charges, and an unpaid one is `listed` for so many days.
pub data Terms { days: Int = 0, months: Int = 0, allowed: Int, fewest: Int, listed: Int = 35 }

pub table terms(rhythm: Rhythm) -> Terms {
  :weekly      => Terms { days: 7, allowed: 1, fewest: 4, listed: 10 }
  :fortnightly => Terms { days: 14, allowed: 1, fewest: 4, listed: 17 }
  :four_weekly => Terms { days: 28, allowed: 1, fewest: 4 }
  :monthly     => Terms { months: 1, allowed: 2, fewest: 3 }
  :two_monthly => Terms { months: 2, allowed: 2, fewest: 3 }
  :quarterly   => Terms { months: 3, allowed: 3, fewest: 3 }
  :half_yearly => Terms { months: 6, allowed: 5, fewest: 3 }
  :yearly      => Terms { months: 12, allowed: 5, fewest: 2 }
}

// Its turn 0 falls due on `start`, and the earlier ones are negative.
pub data SampleBill {
  rhythm: Rhythm,
  start: Int = 0,
  habit: WeekendHabit = :monday_after,
  merchant: Text = "Acme",
  cents: Int = 999,
}

// Its turn 0 is January 2025.
pub fn monthly(due_day: Int, habit: WeekendHabit = :monday_after, cents: Int = 999) -> SampleBill {
  SampleBill { rhythm: :monthly, start: day("2024-12-31") + due_day, habit, cents }
}

// Monday is 1. It's charged on its weekday even if that's at the weekend.
pub fn weekly(weekday: Int) -> SampleBill {
  SampleBill { rhythm: :weekly, start: day("2025-01-05") + weekday, habit: :same_day }
}

pub fn SampleBill.charged(self, turn: Int) -> Int {
  Terms { days, months, .. } = terms(@rhythm)
  due = calendar.date_of(@start + days * turn)
  month = time.YearMonth { year: due.year, month: due.month }
  charged_in(month.plus_months(months * turn) else panic("it's in range"), due.day, @habit)
}

pub fn SampleBill.due(self, turn: Int) -> Int {
  SampleBill { ..self, habit: :same_day }.charged(turn)
}

pub fn SampleBill.first_allowed(self, turn: Int) -> Int {
  plus_working_days(@due(turn), -terms(@rhythm).allowed)
}

pub fn SampleBill.last_allowed(self, turn: Int) -> Int {
  plus_working_days(@due(turn), terms(@rhythm).allowed)
}

// The latest turn that has been charged by `today`.
pub fn SampleBill.last_turn(self, today: Int) -> Int {
  Terms { days, months, .. } = terms(@rhythm)
  var turn = (today - @start) / (days + 30 * months)
  while @charged(turn) <= today { turn += 1 }
  while @charged(turn) > today { turn -= 1 }
  turn
}

// The days of its charges for the turns `from..until`, oldest first.
pub fn SampleBill.days(self, from: Int, until: Int) -> List<Int> {
  List.filled_by(until - from, i => @charged(from + i))
}

// The days of its latest charges by `today`, newest first.
pub fn SampleBill.days_until(self, today: Int, count: Int) -> List<Int> {
  last = @last_turn(today)
  List.filled_by(count, i => @charged(last - i))
}

// Its charges up to turn 0, newest first.
pub fn SampleBill.charges(self, count: Int) -> List<Transaction> { @priced(count, _ => @cents) }

// The same at other prices. `price` is told how many of the charges came later.
pub fn SampleBill.priced(self, count: Int, price: fn(Int) -> Int) -> List<Transaction> {
  charges_on("{@merchant}/{@start}", @days(1 - count, 1).reversed(), price, @merchant)
}
