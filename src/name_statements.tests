// These send bills whose names change from one charge to the next.
import ./expected_series { expect_answer }

test "a bill is found under a number with a reference, or under a name with a weekday and a date" {
  (a, b, c) = each(
    ("1&1 58353795", "1&1 87584706", "1&1 71034922"),
    ("3 UK 58353795", "3 UK 87584706", "3 UK 71034922"),
    ("Netflix Mon 05 Oct", "Netflix Thu 05 Nov", "Netflix Sat 05 Dec"),
  )
  lines = "{a}: 2026-10-05\n{b}: 2026-11-05\n{c}: 2026-12-05"
  expect_answer("2026-12-20", lines, ["3 monthly at 999, next 2027-01-05"], each(false, true))
}

test "different numbers aren't one merchant, and a weekday with no date is part of a name" {
  lines = each(
    "1&1 58353795: 2026-10-05\n3 UK 87584706: 2026-11-05\n1&1 71034922: 2026-12-05",
    "Sun Life: 2026-10-05=1000 2026-12-05=300\nLife Fitness: 2026-11-05=9000",
  )
  expect_answer("2026-12-20", lines, [], each(false, true))
}

test "names that are a letter apart are one merchant, but short codes aren't" {
  extra_rhythms = each(false, true)
  jones = "Tim Jones: 2026-10-05 2026-12-05\nTom Jones: 2026-11-05"
  expect_answer("2026-12-20", jones, ["3 monthly at 999, next 2027-01-05"], extra_rhythms)
  expect_answer("2026-12-20", "BT12: 2026-10-05 2026-12-05\nBT13: 2026-11-05", [], extra_rhythms)
}
