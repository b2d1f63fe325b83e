// These send customers' statements through a call, and expect exact answers.
import ./protocol { Series, Transaction }
import ./samples { day }
import ./website { Paging, play, statement }

const history_days = 1500
const whole: Paging = Paging { first_days: history_days }

fn series_on(today: Str, lines: Str, paging: Paging = whole) -> List<Series> {
  play(statement(lines), day(today), paging, history_days)
}

fn Series.outlook(self) -> Text {
  "{@rhythm.name}, next {@next_date}{if @overdue { ", overdue" } else { "" }}"
}

// Each series of the whole history, with the number of its charges.
fn answer(today: Str, lines: Str) -> List<Text> {
  series_on(today, lines).map(series => "{series.evidence.size} {series.outlook()}").sorted()
}

test "an unpaid weekly bill is overdue after its allowed day, and is listed for ten days" {
  veg = "Veg Box: 2026-11-10=1800 2026-11-17 2026-11-24 2026-12-01"
  expect answer("2026-12-09", veg) == ["4 weekly, next 2026-12-08"]
  expect answer(each("2026-12-10", "2026-12-18"), veg) == ["4 weekly, next 2026-12-08, overdue"]
  expect answer("2026-12-19", veg).is_empty()
}

test "an unpaid yearly bill is overdue after its allowed days, and is listed for 35 days" {
  cover = "Home Cover: 2024-11-12=31000 2025-11-12"
  expect answer("2026-11-19", cover) == ["2 yearly, next 2026-11-12"]
  expect answer(each("2026-11-20", "2026-12-17"), cover) == ["2 yearly, next 2026-11-12, overdue"]
  expect answer("2026-12-19", cover).is_empty()
}

test "a subscription isn't overdue when PayPal's name comes before its own, with no star" {
  expect answer(
    "2027-01-07",
    """
      Spotify: 2026-08-17=1199 2026-09-15 2026-10-15 2026-11-16
      PAYPAL SPOTIFY: 2026-12-15=1199
      """,
  ) == ["5 monthly, next 2027-01-15"]
}

test "a charge under a short name doesn't make a bill of payments to those that begin with it" {
  expect answer(
    "2027-01-07",
    """
      CITY: 2026-03-02=300
      CITY WATER: 2026-10-15=5000
      CITY GYM: 2026-11-16=3000
      CITY PARKING: 2026-12-15=800
      """,
  ).is_empty()
}
