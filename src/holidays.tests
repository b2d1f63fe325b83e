import ./calendar { Cycle }
import ./runs { Charge, Payment }
import ./samples { date, day }

// The next date of a weekly bill that was last paid on its day, `paid`.
fn next_date(paid: Str, dates: [Str], shift: Shift) -> Text {
  charge = Charge { position: 0, day: day(paid), cents: 999, name: Frozen.of("gym") }
  cycle = Cycle.weekly(date(paid).weekday())
  run = Run.new(Payment { cycle, turn: cycle.turn_at(charge.day), charge })
  holidays = Holidays.new(dates.map(each => date(each)), shift)
  "{calendar.date_of(holidays.next_day(run))}"
}

test "a next date moves past weekends and other holidays, however they're listed" {
  easter = each<List<Str>>(
    ["2027-03-26", "2027-03-29"],
    ["2027-03-29", "2027-03-27", "2027-03-26", "2027-03-29"],
  )
  expect next_date("2027-03-19", easter, :later) == "2027-03-30"
  expect next_date("2027-03-22", easter, :earlier) == "2027-03-25"
}

test "a next date that's only beside a holiday stays" {
  expect next_date("2027-03-19", ["2027-03-25", "2027-03-29"], each(Shift.all)) == "2027-03-26"
}

test "a bill that was paid on a weekend or a holiday keeps its date" {
  shift = each(Shift.all)
  expect next_date("2027-03-20", ["2027-03-27"], shift) == "2027-03-27"
  expect next_date("2027-03-19", ["2027-03-19", "2027-03-26"], shift) == "2027-03-26"
}

test "a next date moves later if moving earlier would reach the last charge" {
  week: List<Str> = ["2027-03-22", "2027-03-23", "2027-03-24", "2027-03-25", "2027-03-26"]
  expect next_date("2027-03-19", week[1..], :earlier) == "2027-03-22"
  expect next_date("2027-03-19", week, :earlier) == "2027-03-29"
}

test "a next date can move past the last day that may be sent" {
  expect next_date("2999-12-24", ["2999-12-31"], :later) == "3000-01-01"
}
