// These send customers' statements through a call that has extra rhythms, and expect exact answers.
import ./expected_series { answer, expect_answer }

const mortgage = "Oak Mortgage: 2026-11-06=62000 2026-11-20 2026-12-04 2026-12-18"

test "a fortnightly bill is listed if it's asked for, and is overdue after its allowed day" {
  paid = "4 fortnightly at 62000, next 2027-01-01"
  expect answer(each("2026-12-20", "2027-01-04"), mortgage, extra_rhythms: true) == [paid]
  expect answer(each("2027-01-05", "2027-01-18"), mortgage, extra_rhythms: true)
    == ["{paid}, overdue"]
  expect answer("2027-01-19", mortgage, extra_rhythms: true).is_empty()
  expect answer("2026-12-20", mortgage, extra_rhythms: false).is_empty()
}

test "a four-weekly bill is followed to a new price" {
  gym = "Pure Gym: 2026-08-04=2400 2026-09-01 2026-09-29 2026-10-27 2026-11-24 2026-12-22=2600"
  expect_answer("2027-01-07", gym, ["6 four_weekly at 2600, next 2027-01-19"], extra_rhythms: true)
}

test "quarterly and two-monthly bills keep their day through short months and weekends" {
  water = "Thames Water: 2026-05-31=9000 2026-08-31=9650 2026-11-30=8800 2027-02-28=9100"
  expect_answer("2027-03-05", water, ["4 quarterly at 9100, next 2027-05-31"], extra_rhythms: true)

  eir = "Eir: 2026-02-16=7000 2026-04-15 2026-06-15 2026-08-17 2026-10-15 2026-12-15"
  expect_answer("2027-01-07", eir, ["6 two_monthly at 7000, next 2027-02-15"], extra_rhythms: true)
}

const licence = "TV Licence: 2026-03-10=4400 2026-06-10 2026-09-10"

test "an unpaid quarterly bill is overdue after its allowed days, and is listed for 35 days" {
  expect answer("2026-12-15", licence, extra_rhythms: true)
    == ["3 quarterly at 4400, next 2026-12-10"]
  expect answer(each("2026-12-16", "2027-01-14"), licence, extra_rhythms: true)
    == ["3 quarterly at 4400, next 2026-12-10, overdue"]
  expect answer("2027-01-15", licence, extra_rhythms: true).is_empty()
}

test "a half-yearly bill is one series, and two yearly ones without extra rhythms" {
  tax = "Car Tax: 2025-04-15=9900 2025-10-15 2026-04-15 2026-10-15"
  expect_answer("2027-01-07", tax, ["4 half_yearly at 9900, next 2027-04-15"], extra_rhythms: true)
  expect answer("2027-01-07", tax, extra_rhythms: false)
    == ["2 yearly at 9900, next 2027-04-15", "2 yearly at 9900, next 2027-10-15"]
}

const netflix = """
  Netflix: 2026-01-15=1549 2026-02-15 2026-03-15 2026-04-15 2026-05-15
  Netflix: 2026-06-15=1549 2026-07-15 2026-08-15 2026-09-15 2026-10-15
  """

const veg_box = """
  Veg Box: 2026-09-15=1800 2026-09-22 2026-09-29 2026-10-06 2026-10-13 2026-10-20
  Veg Box: 2026-10-27=1800 2026-11-03 2026-11-10 2026-11-17 2026-11-24 2026-12-01
  """

test "a monthly or weekly bill isn't several at a longer rhythm, even once it's canceled" {
  expect_answer("2026-10-20", netflix, ["10 monthly at 1549, next 2026-11-15"], extra_rhythms: true)
  expect_answer("2027-01-07", netflix, [], extra_rhythms: true)
  expect_answer("2026-12-03", veg_box, ["12 weekly at 1800, next 2026-12-08"], extra_rhythms: true)
  expect_answer("2026-12-20", veg_box, [], extra_rhythms: true)
}

test "payments on the 1st and the 15th are two monthly series, even when they're 14 days apart" {
  loan = """
    Loan: 2026-10-01=20000 2026-11-01 2026-12-01 2027-01-01 2027-02-01 2027-03-01
    Loan: 2026-10-15=20000 2026-11-15 2026-12-15 2027-01-15 2027-02-15 2027-03-15
    """
  expect_answer(
    "2027-03-20",
    loan,
    ["6 monthly at 20000, next 2027-04-01", "6 monthly at 20000, next 2027-04-15"],
    extra_rhythms: true,
  )
}

test "charges that make both a four-weekly and a monthly series are four-weekly" {
  gym = "Gym: 2027-01-05 2027-02-02 2027-03-02 2027-03-31"
  expect answer("2027-04-02", gym, extra_rhythms: false) is [found]
    and found.starts_with("4 monthly")
  expect_answer("2027-04-02", gym, ["4 four_weekly at 999, next 2027-04-27"], extra_rhythms: true)
}

test "two quarterly bills a month apart aren't a monthly one that skips" {
  bills = """
    Power: 2025-10-15 2026-01-15 2026-04-15 2026-07-15 2026-10-15
    Power: 2025-11-15 2026-02-15 2026-05-15 2026-08-15 2026-11-15
    """
  expect answer("2026-11-20", bills, extra_rhythms: true)
    == ["5 quarterly at 999, next 2027-01-15", "5 quarterly at 999, next 2027-02-15"]
}

test "two yearly bills that take turns, each at its own price, stay two series" {
  bills = "Car Tax: 2025-04-15=31000 2025-10-15=52000 2026-04-15=31000 2026-10-15=52000"
  expect_answer(
    "2027-01-07",
    bills,
    ["2 yearly at 31000, next 2027-04-15", "2 yearly at 52000, next 2027-10-15"],
    extra_rhythms: true,
  )

  seasons = "Water: 2025-04-15=31000 2025-10-15=52000 2026-04-15=33000 2026-10-15=49000"
  expect_answer(
    "2027-01-07",
    seasons,
    ["4 half_yearly at 49000, next 2027-04-15"],
    extra_rhythms: true,
  )
}

test "a monthly bill whose price goes to and fro is one series until it could be two" {
  bill = "Power: 2026-08-10=100 2026-09-10=200 2026-10-10=100 2026-11-10=200 2026-12-10=100"
  expect_answer("2026-12-20", bill, ["5 monthly at 100, next 2027-01-10"], extra_rhythms: true)
  expect_answer(
    "2027-01-20",
    "{bill} 2027-01-10=200",
    ["3 two_monthly at 100, next 2027-02-10", "3 two_monthly at 200, next 2027-03-10"],
    extra_rhythms: true,
  )
}

test "a quarterly bill that has become monthly is monthly" {
  quarters = "Water: 2024-09-15 2024-12-15 2025-03-15 2025-06-15 2025-09-15 2025-12-15 2026-03-15"
  expect_answer(
    "2026-12-20",
    "{quarters} 2026-06-15 2026-09-15 2026-10-15 2026-11-15 2026-12-15",
    ["4 monthly at 999, next 2027-01-15"],
    extra_rhythms: true,
  )
}

test "an overdue bill whose last charge was at a new price isn't taken for a canceled one" {
  bill = "Music: 2027-08-23=999 2027-10-21 2027-11-22 2027-12-21 2028-01-21=1099"
  expect_answer(
    "2028-03-16",
    bill,
    ["5 monthly at 1099, next 2028-02-21, overdue"],
    extra_rhythms: true,
  )
}

test "a canceled bill doesn't come back with a purchase that fits a longer rhythm" {
  water = "Water: 2025-04-15 2025-07-15 2025-10-15 2026-01-15 2026-04-15 2026-07-15"
  expect answer("2027-05-01", "{water} 2027-04-15=77777", extra_rhythms: true).is_empty()
}

test "older pages show that four charges which are four weeks apart were a monthly bill's" {
  latest = "2027-01-12 2027-02-09 2027-03-09 2027-04-06"
  expect_answer(
    "2027-04-10",
    "Gym: {latest}",
    ["4 four_weekly at 999, next 2027-05-04"],
    extra_rhythms: true,
  )
  expect_answer(
    "2027-04-10",
    "Gym: 2026-10-08 2026-11-09 2026-12-08 {latest}",
    ["7 monthly at 999, next 2027-05-10"],
    extra_rhythms: true,
  )
}

test "a bill whose latest charges were late asks far enough back for an early one" {
  water = "Water: 2025-01-31 2025-04-28 2025-08-01 2025-10-30 2026-02-02 2026-05-06"
  expect_answer("2026-05-19", water, ["6 quarterly at 999, next 2026-08-01"], extra_rhythms: true)
}

test "a purchase that fits doesn't make a monthly series of a four-weekly bill" {
  gym = "Gym: 2027-07-09 2027-08-06 2027-09-03 2027-10-01"
  expect answer("2027-10-05", "{gym}\nGym: 2027-05-07=77777", extra_rhythms: true)
    == ["4 four_weekly at 999, next 2027-10-29"]
}

test "purchases between a bill's latest charges don't make it a monthly one that varies" {
  lines = """
    Acme: 2025-11-07=2380 2026-02-05 2026-05-11 2026-08-10 2026-11-09 2027-02-09
    Acme: 2026-06-04=2849 2026-09-10=387 2026-12-08=5048 2027-01-12=566
    """
  expect answer("2027-02-27", lines, extra_rhythms: false) is [found] and found.contains("monthly")
  expect answer("2027-02-27", lines, extra_rhythms: true)
    == ["6 quarterly at 2380, next 2027-05-10"]
}

test "a monthly bill doesn't take a quarterly one's charge for its first" {
  lines = """
    Acme: 2026-03-25=3000 2026-04-27 2026-05-25 2026-06-25 2026-07-27 2026-08-25
    Acme: 2025-01-24=7000 2025-04-24 2025-07-24 2025-10-24 2026-01-26 2026-04-24 2026-07-24
    """
  expect answer("2026-09-05", lines, extra_rhythms: true)
    == ["6 monthly at 3000, next 2026-09-25", "7 quarterly at 7000, next 2026-10-26"]
}

test "two bills at their own prices aren't a monthly one that has all but one of their charges" {
  lines = """
    Acme: 2027-05-31=3000 2027-07-29 2027-09-29 2027-11-29 2028-01-31 2028-03-29
    Acme: 2027-07-05=7000 2027-09-03 2027-11-03 2028-01-03 2028-03-03 2028-05-03
    """
  expect answer("2028-05-21", lines, extra_rhythms: true)
    == ["6 two_monthly at 3000, next 2028-05-29", "6 two_monthly at 7000, next 2028-07-03"]
}

test "a canceled fortnightly bill whose last charges were off their day isn't a four-weekly one" {
  latest = "2029-01-21 2029-02-02 2029-02-18 2029-03-04 2029-03-19 2029-04-01 2029-04-15"
  earlier = "2028-10-15 2028-10-29 2028-11-12 2028-11-26 2028-12-10 2028-12-24 2029-01-05"
  expect_answer("2029-05-21", "Gym: {earlier} {latest}", [], extra_rhythms: true)
}

test "a bill at an extra rhythm is found beside a canceled one that was paid more recently" {
  tax = "Netflix: 2025-02-03=9900 2025-08-04 2026-02-03 2026-08-03"
  expect answer("2027-01-20", "{netflix}\n{tax}", extra_rhythms: true)
    == ["4 half_yearly at 9900, next 2027-02-03"]
}

test "a canceled quarterly bill that twice cost the same, a year apart, isn't a yearly one" {
  water = """
    Water: 2026-02-18=3091 2026-05-18=3054 2026-08-19=3017 2026-11-18=3128
    Water: 2027-02-18=3091 2027-05-14=3054 2027-08-23=3017
    Water: 2027-01-06=77777
    """
  expect answer("2028-01-10", water, extra_rhythms: true).is_empty()
}
