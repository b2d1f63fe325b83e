// Helpers that the tests share.
import time

pub fn date(text: Str) -> time.Date { time.Date.parse(text) else panic("that isn't a date") }

pub fn day(text: Str) -> Int { date(text).day_number() }
