// These pay a bill in weeks two working days off its due date, as Easter can make a bank do.
import random
import ./calendar
import ./expected_series { answer, expect_answer, outlooks, series_on }
import ./holidays { Holidays }
import ./protocol { Transaction }
import ./sample_bills { terms }
import ./samples { add, date, day, easter, every_days, plus_working_days, shopping }
import ./website { ninety_days, play, whole }

test "a weekly bill that's paid on the date that Easter moved it to isn't overdue" {
  extra_rhythms = each(false, true)
  fridays = "Veg Box: {every_days(7, "2027-02-12", 6, 1800)} 2027-03-30"
  expect_answer(
    "2027-03-31",
    fridays,
    ["7 weekly at 1800, next 2027-04-02"],
    extra_rhythms,
    each(easter(), Holidays {}),
  )

  mondays = "Veg Box: {every_days(7, "2027-02-15", 6, 1800)} 2027-03-25"
  expect_answer(
    "2027-03-31",
    mondays,
    ["7 weekly at 1800, next 2027-04-05"],
    extra_rhythms,
    easter(:earlier),
  )
}

test "a Saturday or a Sunday is two working days after a Thursday, and before a Tuesday" {
  (first, paid, today, next) = each(
    ("2027-01-07", "2027-02-20", "2027-02-23", "2027-02-25"),
    ("2027-01-07", "2027-02-21", "2027-02-23", "2027-02-25"),
    ("2027-01-05", "2027-02-13", "2027-02-19", "2027-02-23"),
    ("2027-01-05", "2027-02-14", "2027-02-19", "2027-02-23"),
  )
  lines = "Veg Box: {every_days(7, first, 6, 1800)} {paid}"
  expect_answer(today, lines, ["7 weekly at 1800, next {next}"], each(false, true))
}

test "a charge at another price, or three working days off, doesn't pay a weekly bill" {
  lines = "Veg Box: {every_days(7, "2027-02-12", 6, 1800)} {each("2027-03-30=450", "2027-03-31")}"
  expect_answer(
    "2027-03-31",
    lines,
    ["6 weekly at 1800, next 2027-03-30, overdue"],
    each(false, true),
    easter(),
  )
}

test "a fortnightly or four-weekly bill that Easter delayed isn't monthly" {
  (today, lines, expected) = each(
    (
      "2027-05-06",
      "Acme: {every_days(14, "2026-01-30", 33, 1000).replace("2027-03-26", "2027-03-30")}",
      "33 fortnightly at 1000, next 2027-05-07",
    ),
    (
      "2027-04-22",
      "Gym: {every_days(28, "2026-09-11", 7, 1800)} 2027-03-30",
      "8 four_weekly at 1800, next 2027-04-23",
    ),
  )
  holidays = each(easter(), Holidays {})
  expect_answer(today, lines, [expected], true, holidays)
  expect_answer(today, lines, [], false, holidays)
}

test "a bill in weeks that's paid once two working days off stays one paid series" {
  set_time_limit(120s)
  rhythm = each<Rhythm>(:weekly, :fortnightly, :four_weekly)
  days = terms(rhythm).days
  (off, purchases) = (each(-2, 2), each(0, 40))
  for seed in 0..80 {
    var rng = random.new(seed), bill = List<Transaction>()
    due = day("2027-01-01") + rng.below(1400)
    count = 5 + rng.below(if seed % 2 == 0 { 3 } else { 25 })
    odd_one = rng.below(min(count - 1, 7))
    for i in 0..count {
      add(
        edit bill,
        "bill",
        plus_working_days(due - i * days, if i == odd_one { off } else { 0 }),
        "Acme",
        1800,
      )
    }

    paid = max(bill[0].date.day_number(), plus_working_days(due, 1) + 1)
    today = paid + rng.below(due + days - paid)
    history = bill + shopping(today, purchases, step: -2)
    expected = "{rhythm.name} at 1800, next {calendar.date_of(due + days)}"
    for paging in [whole, ninety_days] {
      // README.md asks for a longer first page here.
      if paging == ninety_days and days == 28 and purchases > 0 { continue }
      for extra_rhythms in [false, true] {
        found = play(history, today, paging, extra_rhythms)
        listed = outlooks(found).join(" and ")
        expect (seed, listed) == (seed, if extra_rhythms or days == 7 { expected } else { "" })
        expect paging != whole or found.all(series => series.evidence == bill)
      }
    }
  }
}

// These are Fridays, and the next is 03-26.
const veg_box = "Veg Box: 2027-02-12 2027-02-19 2027-02-26 2027-03-05 2027-03-12 2027-03-19"

test "an early charge only pays once the allowed days have passed, and before a late one does" {
  expect answer("2027-03-29", "{veg_box} 2027-03-24") == ["6 weekly at 999, next 2027-03-26"]
  expect answer("2027-03-30", "{veg_box} 2027-03-24") == ["7 weekly at 999, next 2027-04-02"]

  (other, paid) = each(("2027-03-30", "2027-03-24"), ("2027-03-29", "2027-03-29"))
  found = series_on("2027-03-31", "{veg_box} 2027-03-24 {other}")
  expect found is [series] and series.evidence.size == 7 and series.evidence[0].date == date(paid)
}

test "two due dates in a row can't be paid two working days off, but others can" {
  expect answer("2027-04-07", "{veg_box} 2027-03-30 2027-04-06")
    == ["7 weekly at 999, next 2027-04-02, overdue"]
  expect answer("2027-04-14", "{veg_box} 2027-03-30 2027-04-02 2027-04-13")
    == ["9 weekly at 999, next 2027-04-16"]
  expect answer("2027-04-14", "{veg_box} 2027-03-30 2027-04-13")
    == ["8 weekly at 999, next 2027-04-16"]
}

test "a charge that's two working days off doesn't count toward a series' charges" {
  expect answer("2027-03-31", "Veg Box: 2027-03-05 2027-03-12 2027-03-19 2027-03-30").is_empty()
}

test "a bill in weeks isn't paid by another series' charge" {
  (other, expected) = each(
    (every_days(7, "2027-02-23", 6, 999), "6 weekly at 999, next 2027-04-06"),
    ("2026-11-30 2026-12-30 2027-01-30 2027-02-28 2027-03-30", "5 monthly at 999, next 2027-04-30"),
  )
  found = answer("2027-03-31", "{veg_box} 2027-01-29 2027-02-05 {other}")
  expect found.size == 2
    and found.has(expected)
    and found.has("8 weekly at 999, next 2027-03-26, overdue")
}
