// Helpers that the tests share.
import time
import ./calendar { WeekendHabit }
import ./protocol { Transaction }

pub fn date(text: Str) -> time.Date { time.Date.parse(text) else panic("that isn't a date") }

pub fn day(text: Str) -> Int { date(text).day_number() }

pub fn charge(id: Str, on: Str, merchant: Str = "Gym", cents: Int = 999) -> Transaction {
  Transaction { id, date: date(on), merchant, cents }
}

// This works out the dates by itself, and calls nothing of calendar's.
pub fn charged_in(month: time.YearMonth, day_of_month: Int, habit: WeekendHabit) -> Int {
  due = month.first_day().with_day(day_of_month)
  shift = match (habit, due.weekday()) {
    (:monday_after, 6) => 2
    (:monday_after, 7) => 1
    (:friday_before, 6) => -1
    (:friday_before, 7) => -2
    else => 0
  }

  due.day_number() + shift
}
