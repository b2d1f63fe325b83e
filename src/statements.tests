// These send customers' statements through a call, and expect exact answers.
import ./calendar
import ./expected_series { answer, expect_answer, series_on }
import ./samples { day, every_months }

test "an unpaid weekly bill is overdue after its allowed day, and is listed for ten days" {
  veg = "Veg Box: 2026-11-10=1800 2026-11-17 2026-11-24 2026-12-01"
  expect answer("2026-12-09", veg) == ["4 weekly at 1800, next 2026-12-08"]
  expect answer(each("2026-12-10", "2026-12-18"), veg)
    == ["4 weekly at 1800, next 2026-12-08, overdue"]
  expect answer("2026-12-19", veg).is_empty()
}

test "an unpaid yearly bill is overdue after its allowed days, and is listed for 35 days" {
  cover = "Home Cover: 2024-11-12=31000 2025-11-12"
  expect answer("2026-11-19", cover) == ["2 yearly at 31000, next 2026-11-12"]
  expect answer(each("2026-11-20", "2026-12-17"), cover)
    == ["2 yearly at 31000, next 2026-11-12, overdue"]
  expect answer("2026-12-19", cover).is_empty()
}

test "a refund and a charge of nothing leave a bill as it was" {
  gym = "Gym: {every_months(1, "2026-09-15", 4, 3000)} 2026-12-16=-3000 2026-12-17=0"
  expect_answer("2026-12-20", gym, ["4 monthly at 3000, next 2027-01-15"], each(false, true))
}

test "a subscription isn't overdue when PayPal's name comes before its own, with no star" {
  expect answer(
    "2027-01-07",
    """
      Spotify: 2026-08-17=1199 2026-09-15 2026-10-15 2026-11-16
      PAYPAL SPOTIFY: 2026-12-15=1199
      """,
  ) == ["5 monthly at 1199, next 2027-01-15"]
}

test "a charge under a short name doesn't make a bill of payments to those that begin with it" {
  expect answer(
    "2027-01-07",
    """
      CITY: 2026-03-02=300
      CITY WATER: 2026-10-15=5000
      CITY GYM: 2026-11-16=3000
      CITY PARKING: 2026-12-15=800
      """,
  ).is_empty()
}

test "a family's four phone lines are four series" {
  line = "EE: 2026-07-15=1500 2026-08-17 2026-09-15 2026-10-15 2026-11-16 2026-12-15\n"
  expect_answer("2027-01-07", line.repeat(4), List.filled(4, "6 monthly at 1500, next 2027-01-15"))
}

test "two coffees on every weekday are no series" {
  var coffees = ""
  for on in day("2026-07-01")..day("2027-01-01") {
    date = calendar.date_of(on)
    if date.weekday() <= 5 { coffees.add("Pret: {date}=320 {date}\n") }
  }

  expect_answer("2027-01-07", coffees, [])
}

// It's due on the 3rd, and a weekend moves it to Monday.
const vodafone =
  "Vodafone: 2026-05-04=3000 2026-06-03 2026-07-03 2026-08-03 2026-09-03 2026-10-05 2026-11-03"

test "a late payment is evidence, and the next date stays on the usual day" {
  expect_answer("2026-12-12", "{vodafone} 2026-12-10", ["8 monthly at 3000, next 2027-01-04"])
  expect_answer("2027-01-07", "{vodafone} 2026-12-10 2027-01-04", [
    "9 monthly at 3000, next 2027-02-03",
  ])
}

test "two payments on another day move the bill to that day" {
  expect_answer("2027-01-25", "{vodafone} 2026-12-21 2027-01-21", [
    "9 monthly at 3000, next 2027-02-22",
  ])
}

test "a charge at another price doesn't pay a bill, and nor does an extra one" {
  expect_answer("2026-12-12", "{vodafone} 2026-12-10=1200", [
    "7 monthly at 3000, next 2026-12-03, overdue",
  ])

  extra = "{vodafone} 2026-11-20 2026-12-03"
  expect_answer("2026-12-12", extra, ["8 monthly at 3000, next 2027-01-04"])
  expect series_on("2026-12-12", extra)[0].evidence.all(each => "{each.date}" != "2026-11-20")
}

test "an early charge only pays a bill once the allowed days have passed" {
  early = "{vodafone} 2026-11-20"
  expect_answer("2026-12-07", early, ["7 monthly at 3000, next 2026-12-03"])
  expect_answer("2026-12-08", early, ["8 monthly at 3000, next 2027-01-04"])
  expect_answer("2027-01-20", early, ["8 monthly at 3000, next 2027-01-04, overdue"])
  expect_answer("2027-02-12", early, [])
}

test "the first charge since the last payment is the one that pays" {
  [series] =
    series_on("2026-12-20", "{vodafone} 2026-12-10 2026-12-17") else panic("not one series")
  expect series.evidence.size == 8 and "{series.evidence[0].date}" == "2026-12-10"
}

test "a second charge in a row on yet another day isn't a payment" {
  twice = "{vodafone} 2026-12-10 2027-01-21"
  expect_answer("2027-01-25", twice, ["8 monthly at 3000, next 2027-01-04, overdue"])
  expect_answer("2027-02-20", twice, [])
  expect_answer("2027-02-20", "{twice} 2027-02-03", ["9 monthly at 3000, next 2027-03-03"])
}

test "payments on other days don't count toward a series' charges" {
  expect_answer("2026-12-12", "Gym: 2026-10-05 2026-11-03 2026-12-10", [])
  expect_answer("2027-01-25", "Gym: 2026-10-05 2026-11-03 2026-12-21 2027-01-21", [])

  three = "Gym: 2026-09-03 2026-10-05 2026-11-03"
  expect_answer("2026-12-12", "{three} 2026-12-10", ["4 monthly at 999, next 2027-01-04"])
  expect_answer("2027-01-25", "{three} 2026-12-21 2027-01-21", [
    "5 monthly at 999, next 2027-02-22",
  ])
}

test "a bill that has moved can be paid late, and move again" {
  moved = "{vodafone} 2026-12-21 2027-01-21"
  expect_answer("2027-03-10", "{moved} 2027-03-08", ["10 monthly at 3000, next 2027-03-22"])
  expect_answer("2027-04-10", "{moved} 2027-03-08 2027-04-08", [
    "11 monthly at 3000, next 2027-05-10",
  ])
}

test "a bill isn't paid by another series' charge" {
  other = "Vodafone: 2026-07-20=3000 2026-08-18 2026-09-18 2026-10-19 2026-11-18"
  expect_answer("2026-12-12", "{other}\n{vodafone}", [
    "5 monthly at 3000, next 2026-12-18",
    "7 monthly at 3000, next 2026-12-03, overdue",
  ])
  expect_answer("2026-12-12", "{other}\n{vodafone} 2026-12-10", [
    "5 monthly at 3000, next 2026-12-18",
    "8 monthly at 3000, next 2027-01-04",
  ])

  moved = "2026-12-28 2027-01-28"
  expect answer("2027-02-01", "{other} {moved}\n{vodafone} {moved}")
    == ["7 monthly at 3000, next 2027-03-01", "9 monthly at 3000, next 2027-03-01"]

  yearly = "Vodafone: 2025-11-18=3000 2026-11-18"
  expect answer("2026-12-12", "{yearly}\n{vodafone}")
    == ["2 yearly at 3000, next 2027-11-18", "7 monthly at 3000, next 2026-12-03, overdue"]
  expect answer("2026-12-12", "{yearly}\n{vodafone} 2026-12-10")
    == ["2 yearly at 3000, next 2027-11-18", "8 monthly at 3000, next 2027-01-04"]
}

test "each late charge pays for just one of a family's lines" {
  paid = each(0..5)
  lines = "{vodafone} 2026-12-10\n".repeat(paid) + "{vodafone}\n".repeat(4 - paid)
  expected = List<Text>.filled(4 - paid, "7 monthly at 3000, next 2026-12-03, overdue")
    + List<Text>.filled(paid, "8 monthly at 3000, next 2027-01-04")
  expect_answer("2026-12-12", lines, expected)
}

test "another subscription's first charge at a new price doesn't pay a bill at that price" {
  other = "Vodafone: 2026-08-18=2800 2026-09-18 2026-10-19 2026-11-18 2026-12-18=3000"
  expect answer("2026-12-20", "{other}\n{vodafone}")
    == ["5 monthly at 3000, next 2027-01-18", "7 monthly at 3000, next 2026-12-03, overdue"]
}
