// These move a bill in weeks to another weekday, and expect it to be due on that one.
import random
import ./calendar
import ./expected_series { expect_answer, outlooks }
import ./holidays { Holidays }
import ./protocol { Transaction }
import ./sample_bills { terms }
import ./samples { add, day, easter, every_days, statement }
import ./website { ninety_days, play, whole }

test "a weekly bill that has moved from Monday to Friday is next due on Friday" {
  (today, next) = each(("08-16", "08-21"), ("08-30", "09-04"), ("09-13", "09-18"))
  history = statement(
    "Veg Box: {every_days(7, "2026-01-05", 26, 1800)} {every_days(7, "2026-07-10", 10, 1800)}"
  )
  found = play(history, day("2026-{today}"), each(whole, ninety_days), each(false, true))
  expect outlooks(found) == ["weekly at 1800, next 2026-{next}"]
}

test "a holiday moves the next date of a bill that has changed its weekday" {
  lines = "Veg Box: {every_days(7, "2026-10-05", 18, 1800)} {every_days(7, "2027-02-12", 6, 1800)}"
  (holidays, next) = each((Holidays {}, "03-26"), (easter(), "03-30"), (easter(:earlier), "03-25"))
  expected = "6 weekly at 1800, next 2027-{next}"
  expect_answer("2027-03-22", lines, [expected], each(false, true), holidays)
}

test "six charges in a row on one weekday are one series that's due on it, whatever came before" {
  set_time_limit(120s)
  rhythm = each<Rhythm>(:weekly, :fortnightly, :four_weekly)
  days = terms(rhythm).days
  for seed in 0..400 {
    var rng = random.new(seed), history = List<Transaction>()
    newest = day("2027-01-01") + rng.below(1400)
    count = 6 + rng.below(if seed % 2 == 0 { 3 } else { 25 })
    for i in 0..count { add(edit history, "new", newest - i * days, "Acme", 1800) }

    // It had up to three other days before, and some were at another price or rhythm.
    var on = newest - (count - 1) * days
    for _ in 0..=rng.below(3) {
      gap = [days, days, days, 7, 14, 28, 30][rng.below(7)]
      cents = if gap == days and rng.below(3) == 0 { 1600 } else { 1800 }
      on += gap - 1 - rng.below(2 * days)
      for _ in 0..=rng.below(40) {
        on -= gap
        add(edit history, "old", on, "Acme", cents)
      }
    }

    today = newest + rng.below(days)
    expected = "{rhythm.name} at 1800, next {calendar.date_of(newest + days)}"
    for paging in [whole, ninety_days] {
      found = play(history, today, paging, days > 7 or seed % 4 < 2)
      expect (seed, outlooks(found)) == (seed, [expected])
    }
  }
}

test "a bill that was last paid on the day that a weekly one began isn't taken for its past" {
  history = statement("Acme: 2025-07-10=9500 2026-07-10 {every_days(7, "2026-07-10", 8, 9900)}")
  found = play(history, day("2026-08-30"), whole, each(false, true))
  expect outlooks(found) == ["weekly at 9900, next 2026-09-04", "yearly at 9500, next 2027-07-10"]
}
