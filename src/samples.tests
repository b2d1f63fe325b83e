// Helpers that the tests share.
import time
import ./protocol { Transaction }

pub fn date(text: Str) -> time.Date { time.Date.parse(text) else panic("that isn't a date") }

pub fn day(text: Str) -> Int { date(text).day_number() }

pub fn charge(id: Str, on: Str, merchant: Str = "Gym", cents: Int = 999) -> Transaction {
  Transaction { id, date: date(on), merchant, cents }
}
