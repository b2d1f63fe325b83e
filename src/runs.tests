import ./samples { day }

fn charges_on(dates: Str) -> List<Charge> {
  days = dates.words().map(date => day(date))
  name = Frozen<Text>.of("gym")
  List.filled_by(days.size, position => Charge { position, day: days[position], cents: 999, name })
}

fn fit(rhythm: Rhythm, dates: Str, today: Str) -> Fit {
  best_fit(rhythm, charges_on(dates), day(today)) else panic("nothing fits")
}

fn payment(day_of_month: Int, month: Int, date: Str, timing: Timing) -> Payment {
  turn = 2026 * 12 + month - 1
  Payment { cycle: :monthly(day_of_month), turn, charge: charges_on(date)[0], timing }
}

fn Fit.summary(self) -> Text { "{@run.size()}, next {calendar.date_of(@run.next_day())}" }

test "each rhythm is followed to its next date" {
  expect fit(:weekly, "2026-12-22 2026-12-29 2027-01-05", "2027-01-07").summary()
    == "3, next 2027-01-12"
  expect fit(:monthly, "2026-12-31 2027-01-31 2027-02-28", "2027-03-05").summary()
    == "3, next 2027-03-31"
  expect fit(:yearly, "2024-02-29 2025-02-28 2026-02-28 2027-02-28", "2027-03-05").summary()
    == "4, next 2028-02-29"
}

test "each extra rhythm is followed to its next date" {
  expect fit(:fortnightly, "2026-11-20 2026-12-04 2026-12-18", "2026-12-20").summary()
    == "3, next 2027-01-01"
  expect fit(:four_weekly, "2026-10-27 2026-11-24 2026-12-22", "2027-01-07").summary()
    == "3, next 2027-01-19"
  expect fit(:two_monthly, "2026-08-17 2026-10-15 2026-12-15", "2027-01-07").summary()
    == "3, next 2027-02-15"
  expect fit(:quarterly, "2026-08-31 2026-11-30 2027-02-28", "2027-03-05").summary()
    == "3, next 2027-05-31"
  expect fit(:half_yearly, "2025-10-15 2026-04-15 2026-10-15", "2027-01-07").summary()
    == "3, next 2027-04-15"
}

test "a due date is found when every charge is as far from it as it may be" {
  expect fit(:quarterly, "2026-04-20 2026-07-10 2026-10-20", "2026-11-01").run.size() == 3
  expect fit(:half_yearly, "2025-10-22 2026-04-08 2026-10-22", "2026-11-01").run.size() == 3
}

test "of the extra rhythms, only those in weeks may skip a turn" {
  expect fit(:fortnightly, "2026-11-06 2026-12-04 2026-12-18", "2026-12-20").run.size() == 3
  expect fit(:four_weekly, "2026-09-29 2026-11-24 2026-12-22", "2027-01-07").run.size() == 3
  expect fit(:two_monthly, "2026-06-15 2026-10-15 2026-12-15", "2027-01-07").run.size() == 2
  expect fit(:quarterly, "2026-01-15 2026-07-15 2026-10-15", "2027-01-07").run.size() == 2
  expect fit(:half_yearly, "2025-04-15 2026-04-15 2026-10-15", "2027-01-07").run.size() == 2
}

test "a merchant's weekend habit is carried forward" {
  // The 9th is a Sunday in August 2026, and a Saturday in January 2027.
  rest = "2026-09-09 2026-10-09 2026-11-09 2026-12-09"
  expect fit(:monthly, "2026-08-07 {rest}", "2027-01-02").summary() == "5, next 2027-01-08"
  expect fit(:monthly, "2026-08-09 {rest}", "2027-01-02").summary() == "5, next 2027-01-09"
  expect fit(:monthly, "2026-08-10 {rest}", "2027-01-02").summary() == "5, next 2027-01-11"
  expect not fit(:monthly, "2026-08-10 {rest}", "2027-01-02").is_next_day_in_doubt
  expect fit(:monthly, rest, "2027-01-02").is_next_day_in_doubt
}

test "a charge that's paid early, in the month before, isn't expected again" {
  dates = "2027-02-01 2027-03-01 2027-04-01 2027-04-30"
  expect fit(:monthly, dates, "2027-04-30").summary() == "4, next 2027-06-01"
}

test "one turn may be skipped, but not two together or every other one" {
  expect fit(:monthly, "2026-08-03 2026-09-03 2026-11-03 2026-12-03", "2026-12-20").run.size() == 4
  expect fit(:monthly, "2026-07-03 2026-08-03 2026-11-03 2026-12-03", "2026-12-20").run.size() == 2
  expect fit(:weekly, "2026-11-24 2026-12-08 2026-12-22 2027-01-05", "2027-01-07").run.size() == 2
}

test "an unpaid bill is overdue, and later is taken to be canceled" {
  dates = "2026-09-15 2026-10-15 2026-11-15"
  run = fit(:monthly, dates, "2027-01-19").run
  expect not run.is_overdue(day("2026-12-17"))
  expect run.is_overdue(day("2026-12-18"))
  expect best_fit(:monthly, charges_on(dates), day("2027-01-23")) is none
}

test "a payment on another day leaves the next date alone, and a move changes it" {
  var run = Run.new(payment(3, 6, "2026-06-03", :on_time))
  run.add_newer(payment(3, 7, "2026-07-21", :other_day))
  expect run.next_day() == day("2026-08-03") and not run.is_overdue(day("2026-07-22"))

  before = copy run
  run.add_newer(payment(21, 8, "2026-08-21", :moved))
  expect run.next_day() == day("2026-09-21")
  expect run.before_moves() == before and run.count_on_time() == 1
}
