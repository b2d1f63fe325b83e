// These put several bills at one merchant, and stop or reprice some of them.
import ./outlooks { every_days, every_months, expect_answer }

test "a bill stays listed when another at its merchant stops" {
  extra_rhythms = each(false, true)
  ee = "EE: {every_months(1, "2025-01-15", 24, 1500)} {every_months(1, "2025-01-15", 18, 1500)}"
  expect_answer("2026-12-20", ee, ["24 monthly at 1500, next 2027-01-15"], extra_rhythms)

  apple = "Apple: {every_months(1, "2026-09-08", 8, 899)} {every_months(1, "2026-09-18", 4, 899)}"
  expect_answer("2027-04-09", apple, ["8 monthly at 899, next 2027-05-08"], extra_rhythms)

  edf = """
    EDF: {every_months(1, "2026-01-08", 12, 9100, rise: 100)}
    EDF: {every_months(1, "2026-01-08", 6, 3100, rise: 100)}
    """
  expect_answer("2026-12-20", edf, ["12 monthly at 10200, next 2027-01-08"], extra_rhythms)
}

test "two bills among purchases keep their charges when one leaves the price that they shared" {
  apple = """
    Apple: {every_months(1, "2026-01-18", 12, 899)}
    Apple: {every_months(1, "2026-01-06", 8, 899)} {every_months(1, "2026-09-06", 4, 1099)}
    Apple: 2026-03-11=4900 2026-05-27=2500 2026-08-25=7900 2026-10-28=3500
    """
  expected: List<Text> = [
    "12 monthly at 1099, next 2027-01-06",
    "12 monthly at 899, next 2027-01-18",
  ]
  expect_answer("2026-12-20", apple, expected, each(false, true))
}

test "a canceled bill doesn't come back with another's charges" {
  extra_rhythms = each(false, true)
  apple = "Apple: {every_months(1, "2025-07-12", 12, 299)} {every_months(1, "2026-03-07", 8, 1099)}"
  expect_answer("2026-10-15", apple, ["8 monthly at 1099, next 2026-11-07"], extra_rhythms)

  gym = "Gym: {every_months(1, "2026-03-05", 15, 2500)} {every_days(7, "2027-05-02", 13, 999)}"
  expect_answer("2027-07-29", gym, ["13 weekly at 999, next 2027-08-01"], extra_rhythms)
}

test "a canceled bill doesn't come back at longer rhythms beside another" {
  acme = "Acme: {every_months(3, "2025-05-09", 7, 2500)} {every_months(2, "2026-04-08", 7, 7900)}"
  expect_answer("2027-05-11", acme, ["7 two_monthly at 7900, next 2027-06-08"], true)
}
