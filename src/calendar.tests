import ./samples { day }

fn due_dates(cycle: Cycle, start: Str, count: Int) -> Text {
  first = cycle.turn_at(day(start))
  List.filled_by(count, i => "{date_of(cycle.due(first + i))}").join(" ")
}

expect due_dates(:weekly(2), "2026-12-31", 2) == "2026-12-29 2027-01-05"
expect due_dates(:weekly(7), "1969-12-22", 2) == "1969-12-28 1970-01-04"
expect due_dates(:monthly(31), "2027-01-07", 4) == "2027-01-31 2027-02-28 2027-03-31 2027-04-30"
expect due_dates(:monthly(30), "2028-01-07", 3) == "2028-01-30 2028-02-29 2028-03-30"
expect due_dates(:yearly(2, 29), "2027-01-07", 3) == "2027-02-28 2028-02-29 2029-02-28"
expect due_dates(:fortnightly(4), "1969-12-22", 2) == "1969-12-19 1970-01-02"
expect due_dates(:four_weekly(27), "1970-01-01", 2) == "1970-01-25 1970-02-22"
expect due_dates(:two_monthly(1, 30), "2026-11-07", 3) == "2026-12-30 2027-02-28 2027-04-30"
expect due_dates(:quarterly(1, 31), "2026-10-07", 3) == "2026-11-30 2027-02-28 2027-05-31"
expect due_dates(:half_yearly(1, 31), "2027-07-07", 3) == "2027-08-31 2028-02-29 2028-08-31"

test "a window is counted in working days" {
  // Good Friday, whose charge comes after Easter Monday.
  easter = Cycle.monthly(26).window(2027 * 12 + 2)
  expect easter == Window { first: day("2027-03-24"), last: day("2027-03-30") }

  sunday = Cycle.monthly(31).window(2027 * 12)
  expect sunday == Window { first: day("2027-01-28"), last: day("2027-02-02") }
}

test "a weekend's charge stays, or moves to Monday or Friday" {
  due = day(each("2027-01-09", "2027-01-10"))
  expect WeekendHabit.same_day.charge_day(due) == due
  expect WeekendHabit.monday_after.charge_day(due) == day("2027-01-11")
  expect WeekendHabit.friday_before.charge_day(due) == day("2027-01-08")
}

test "windows never overlap, and a charge suggests its own cycle wherever a weekend moves it" {
  cycle: Cycle = each(
    :weekly(1),
    :weekly(5),
    :weekly(6),
    :fortnightly(0),
    :fortnightly(13),
    :four_weekly(26),
    :monthly(1),
    :monthly(31),
    :two_monthly(0, 1),
    :quarterly(2, 31),
    :half_yearly(1, 30),
    :yearly(2, 29),
  )
  first = cycle.turn_at(day("2027-01-07"))
  for turn in first..first + 400 {
    window = cycle.window(turn)
    expect window.last < cycle.window(turn + 1).first
    for habit in WeekendHabit.all {
      charged = habit.charge_day(cycle.due(turn))
      expect window.first <= charged <= window.last
      expect weekday(charged) == date_of(charged).weekday()
      expect cycles_near(cycle.rhythm(), charged).has(cycle)
    }
  }
}
