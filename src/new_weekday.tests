// These move a bill in weeks to another weekday, and expect it to be due on that one.
import ./calendar
import ./outlooks { every_days, history_days, ninety_days, outlook, whole }
import ./samples { day }
import ./website { play, statement }

test "a weekly bill that has moved from Monday to Friday is next due on Friday" {
  (today, next) = each(("08-16", "08-21"), ("08-30", "09-04"), ("09-13", "09-18"))
  history = statement(
    "Veg Box: {every_days(7, "2026-01-05", 26, 1800)} {every_days(7, "2026-07-10", 10, 1800)}"
  )
  found =
    play(history, day("2026-{today}"), each(whole, ninety_days), history_days, each(false, true))
  expect found.map(series => outlook(series)) == ["weekly at 1800, next 2026-{next}"]
}
