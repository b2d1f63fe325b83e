// These pay a bill in weeks two working days off its due date, as Easter can make a bank do.
import ./holidays { Holidays, Shift }
import ./outlooks { every_days, expect_answer }
import ./samples { date }

fn easter(shift: Shift = :later) -> Holidays {
  Holidays.new([date("2027-03-26"), date("2027-03-29")], shift)
}

test "a weekly bill that's paid on the date that Easter moved it to isn't overdue" {
  extra_rhythms = each(false, true)
  fridays = "Veg Box: {every_days(7, "2027-02-12", 6, 1800)} 2027-03-30"
  expect_answer(
    "2027-03-31",
    fridays,
    ["7 weekly at 1800, next 2027-04-02"],
    extra_rhythms,
    each(easter(), Holidays {}),
  )

  mondays = "Veg Box: {every_days(7, "2027-02-15", 6, 1800)} 2027-03-25"
  expect_answer(
    "2027-03-31",
    mondays,
    ["7 weekly at 1800, next 2027-04-05"],
    extra_rhythms,
    easter(:earlier),
  )
}

test "a charge at another price, or three working days off, doesn't pay a weekly bill" {
  lines = "Veg Box: {every_days(7, "2027-02-12", 6, 1800)} {each("2027-03-30=450", "2027-03-31")}"
  expect_answer(
    "2027-03-31",
    lines,
    ["6 weekly at 1800, next 2027-03-30, overdue"],
    each(false, true),
    easter(),
  )
}

test "a fortnightly or four-weekly bill that Easter delayed isn't monthly" {
  (today, lines, expected) = each(
    (
      "2027-05-06",
      "Acme: {every_days(14, "2026-01-30", 33, 1000).replace("2027-03-26", "2027-03-30")}",
      "33 fortnightly at 1000, next 2027-05-07",
    ),
    (
      "2027-04-22",
      "Gym: {every_days(28, "2026-09-11", 7, 1800)} 2027-03-30",
      "8 four_weekly at 1800, next 2027-04-23",
    ),
  )
  holidays = each(easter(), Holidays {})
  expect_answer(today, lines, [expected], true, holidays)
  expect_answer(today, lines, [], false, holidays)
}
