import time
import ./calendar { Cycle, WeekendHabit }
import ./samples { charged_in, day, statement }

fn charges_in(lines: Str) -> List<Charge> {
  var charges = List<Charge>()
  for each in statement(lines) {
    add_charge(edit charges, each.merchant, each.date.day_number(), each.cents)
  }

  charges
}

fn add_charge(edit charges: List<Charge>, merchant: Str, on: Int, cents: Int) {
  name = Frozen.of(merchants.plain_name(merchant))
  charges.push(Charge { position: charges.size, day: on, cents, name })
}

fn summary(run: Run) -> Text {
  next = calendar.date_of(run.next_day())
  "{run.size()} {run.rhythm().name} at {run.newest().charge.cents}, next {next}"
}

fn summaries(charges: [Charge], today: Int = day("2027-01-07")) -> List<Text> {
  find(charges, whole_history(today)).map(pattern => summary(pattern.run)).sorted()
}

fn whole_history(today: Int) -> Period {
  Period { since: day("1900-01-01"), today, has_older: false }
}

fn found(lines: Str) -> List<Text> { summaries(charges_in(lines)) }

test "weekly, monthly and yearly series are found under similar names" {
  expect found("""
    Veg Box: 2026-12-15=1800 2026-12-22 2026-12-29 2027-01-05
    NETFLIX.COM 8812: 2026-10-15=1549 2026-12-15
    PAYPAL *Netflix: 2026-11-16=1549
    Home Cover: 2025-03-14=31000 2026-03-16=34500
    Corner Shop: 2026-10-20=420 2026-11-07=1310 2026-12-29=275
    """)
    == [
      "2 yearly at 34500, next 2027-03-15",
      "3 monthly at 1549, next 2027-01-15",
      "4 weekly at 1800, next 2027-01-12",
    ]
}

test "a new price doesn't split a series" {
  expect found("Music: 2026-08-12=100 2026-09-14=999 2026-10-12 2026-11-12=1299 2026-12-14")
    == ["5 monthly at 1299, next 2027-01-12"]
}

test "a bill that varies in both price and date takes five charges" {
  recent = "2026-09-22=5120 2026-10-20=6630 2026-11-23=9870 2026-12-22=14010"
  expect found("Power: {recent}").is_empty()

  // The 21st fits best, since it was a Saturday in November.
  expect found("Power: 2026-08-21=4400 {recent}") == ["5 monthly at 14010, next 2027-01-21"]
}

test "one merchant can have several series" {
  expect found("""
    Apple: 2026-10-05=299 2026-11-05 2026-12-05 2027-01-05
    Apple: 2026-10-05=1099 2026-11-05 2026-12-05 2027-01-05
    Apple: 2026-10-21=1099 2026-11-21 2026-12-21
    Apple: 2025-06-10=2999 2026-06-11=3499
    """)
    == [
      "2 yearly at 3499, next 2027-06-11",
      "3 monthly at 1099, next 2027-01-21",
      "4 monthly at 1099, next 2027-02-05",
      "4 monthly at 299, next 2027-02-05",
    ]
}

test "two phones that are billed alike on the same day are two series" {
  phone = "Mobile: 2026-10-15 2026-11-15 2026-12-15"
  expect found("{phone}\n{phone}") == List.filled(2, "3 monthly at 999, next 2027-01-15")
}

test "a lesson on Tuesdays and one on Fridays are two series" {
  var charges = List<Charge>()
  for on in day("2026-09-29")..=day("2027-01-01") {
    if calendar.weekday(on) is 2 | 5 { add_charge(edit charges, "Tutor", on, 3000) }
  }

  expect summaries(charges, day("2027-01-04"))
    == ["14 weekly at 3000, next 2027-01-05", "14 weekly at 3000, next 2027-01-08"]
}

test "Monday's lesson isn't taken for Tuesday's, paid early" {
  expect summaries(
    charges_in("""
      Tutor: 2026-12-14 2026-12-21 2026-12-28 2027-01-04
      Tutor: 2026-12-01 2026-12-08 2026-12-15 2026-12-22 2026-12-29
      """),
    day("2027-01-04"),
  ) == ["4 weekly at 999, next 2027-01-11", "5 weekly at 999, next 2027-01-05"]
}

test "a charge that's taken twice by mistake is left out" {
  expect found("Gym: 2026-10-15 2026-11-15 2026-11-15 2026-12-15")
    == ["3 monthly at 999, next 2027-01-15"]
}

test "three purchases since a subscription's last charge don't hide it" {
  var charges = charges_in("Apple: 2026-12-22 2026-12-28 2027-01-04")
  for on in 0..24 {
    add_charge(edit charges, "Apple", Cycle.monthly(15).due(2025 * 12 + on), 999)
  }

  expect summaries(charges) == ["24 monthly at 999, next 2027-01-15"]
}

const shopping = """
  Amazon: 2026-09-02=2310 2026-09-14=1420 2026-09-27=799 2026-10-06=5600 2026-10-13=1650
  Amazon: 2026-10-29=349 2026-11-12=1275 2026-11-26=8999 2026-12-09=1599 2026-12-16=1380
  """

test "a subscription is picked out from shopping by its price or its name" {
  expect found(shopping).is_empty()
  expect found("{shopping}\nAmazon: 2026-10-14=1499 2026-11-16 2026-12-14")
    == ["3 monthly at 1499, next 2027-01-14"]
  expect found("{shopping}\nAmazon Web Services: 2026-10-14=1412 2026-11-16=1730 2026-12-14=1395")
    == ["3 monthly at 1395, next 2027-01-14"]
}

test "a subscription among shopping is followed across its prices" {
  old_price = "{shopping}\nAmazon: 2026-08-14=1299 2026-09-14 2026-10-14"
  expect found("{old_price} 2026-11-16=1499 2026-12-14") == ["5 monthly at 1499, next 2027-01-14"]
  expect found("{old_price} 2026-11-16 2026-12-14=1499") == ["5 monthly at 1499, next 2027-01-14"]

  // It wasn't charged in December, and the shopping two days later doesn't stand in for it.
  expect found("{old_price} 2026-11-16") == ["4 monthly at 1299, next 2026-12-14"]
}

test "a new subscription doesn't take over the charges of an older one" {
  expect found("""
    Apple: 2026-07-08=999 2026-08-08 2026-09-08 2026-10-08 2026-11-08 2026-12-08
    Apple: 2026-11-07=1099 2026-12-07 2027-01-07
    """)
    == ["3 monthly at 1099, next 2027-02-07", "6 monthly at 999, next 2027-01-08"]
}

test "a subscription isn't lost when its new price is another's old one" {
  expect found("""
    Apple: 2026-07-03=1099 2026-08-03 2026-09-03 2026-10-03 2026-11-03=1199 2026-12-03 2027-01-03
    Apple: 2026-07-15=999 2026-08-15 2026-09-15 2026-10-15=1099 2026-11-15 2026-12-15
    """)
    == ["6 monthly at 1099, next 2027-01-15", "7 monthly at 1199, next 2027-02-03"]
}

test "one purchase doesn't hide a subscription's steep new price" {
  expect found("""
    Music: 2026-08-15=499 2026-09-15 2026-10-15 2026-11-15 2026-12-15=1299
    Music: 2026-11-02=3000
    """)
    == ["5 monthly at 1299, next 2027-01-15"]
}

test "a canceled monthly bill doesn't come back as a yearly one" {
  var charges = List<Charge>()
  for on in 0..30 {
    add_charge(edit charges, "Gym", Cycle.monthly(15).due(2024 * 12 + on), 999)
  }

  expect summaries(charges).is_empty()
}

test "a canceled bill that twice cost the same, a year apart, isn't a yearly one" {
  var charges = List<Charge>()
  for on in 0..24 {
    add_charge(
      edit charges,
      "Power",
      Cycle.monthly(15).due(2024 * 12 + 6 + on),
      if on is 9 | 21 { 4900 } else { 5000 + on },
    )
  }

  expect summaries(charges).is_empty()
}

test "too few charges, different merchants and a canceled bill aren't series" {
  expect found("Gym: 2026-11-02 2026-12-02").is_empty()
  expect found("City Gym: 2026-10-15 2026-12-15\nCity Water: 2026-11-15").is_empty()
  expect found("Gym: 2026-06-02 2026-07-02 2026-08-02 2026-09-02 2026-10-02").is_empty()
}

test "a charge every day, or every two or four weeks, isn't taken for a series" {
  gap = each(1, 14, 28)
  for count in 1..30 {
    for newest in day("2026-12-10")..=day("2027-01-07") {
      var charges = List<Charge>()
      for i in 0..count { add_charge(edit charges, "Shop", newest - i * gap, 450) }
      expect summaries(charges).is_empty()
    }
  }
}

test "a four-weekly bill isn't monthly when its latest charge is a day late" {
  gym = "Gym: 2030-06-18 2030-07-16 2030-08-13 2030-09-10 2030-10-08 2030-11-06"
  expect summaries(charges_in(gym), day("2030-11-08")).is_empty()
}

test "a bill that comes every 30 days isn't overdue when it has been paid" {
  mobile = """
    Mobile: 2026-09-17 2026-10-16 2026-11-16 2026-12-16 2027-01-15 2027-02-12 2027-03-16
    Mobile: 2027-04-15 2027-05-14 2027-06-14 2027-07-15 2027-08-13 2027-09-10
    """
  [Pattern { run, .. }] =
    find(charges_in(mobile), whole_history(day("2027-10-09"))) else panic("not one series")
  expect run.newest().charge.day == day("2027-09-10")
}

// Says how far back the finder wants to read, when it has seen the days from `since` on.
fn wanted(since: Str, lines: Str) -> Text {
  period = Period { since: day(since), today: day("2027-01-07"), has_older: true }
  days = find(charges_in(lines), period).filter_map(pattern => {
    if pattern.verdict is :needs_history(back_to) { back_to } else { none }
  })

  "{calendar.date_of(days.min() else return "nothing")}"
}

test "a short pattern asks for its previous turn" {
  expect wanted("2026-11-01", "Gym: 2026-11-16 2026-12-16") == "2026-10-14"
  expect wanted("2026-12-20", "Veg Box: 2026-12-22 2026-12-29 2027-01-05") == "2026-12-14"
  expect wanted("2026-10-01", "Home Cover: 2026-11-18") == "2025-11-11"

  // October may have been skipped.
  expect wanted("2026-10-01", "Gym: 2026-11-16 2026-12-16") == "2026-09-14"
}

test "up to three recent charges at a merchant ask for the month before them" {
  three = "Apple: 2026-12-10=299 2026-12-11=1099 2026-12-14=499"
  expect wanted("2026-12-08", three) == "2026-11-04"
  expect wanted("2026-11-04", three) == "nothing"
  expect wanted("2026-12-08", "{three} 2026-12-15=150") == "nothing"
}

test "charges that are half a year apart ask for the one before them, for up to three years" {
  expect wanted("2026-04-01", "Water: 2026-04-15 2026-10-15") == "2025-10-08"
  expect wanted("2025-10-01", "Water: 2025-10-15 2026-04-15 2026-10-15") == "2025-04-08"
  expect wanted("2025-10-01", "Water: 2026-04-15 2026-10-15") == "nothing"
  expect wanted("2026-04-01", "Water: 2026-05-15 2026-10-15") == "nothing"

  // These vary so much that three years of them aren't enough.
  five = "2024-10-11=100 2025-04-11=200 2025-10-16=400 2026-04-16=800 2026-10-20=1600"
  expect wanted("2024-10-01", "Water: {five}") == "2024-04-04"
  expect wanted("2024-04-01", "Water: 2024-04-08=50 {five}") == "nothing"
}

test "a series asks for more if its next date hangs on a weekend habit that it hasn't shown" {
  recent = "2026-09-09 2026-10-09 2026-11-09 2026-12-09"
  expect wanted("2026-09-01", "Gym: {recent}") == "2026-08-06"
  expect wanted("2026-08-01", "Gym: 2026-08-10 {recent}") == "nothing"
}

test "nothing is asked for a pattern that's settled, broken or missing" {
  expect wanted("2026-10-01", "") == "nothing"
  expect wanted("2026-10-01", "Gym: 2026-10-15 2026-11-16 2026-12-15") == "nothing"
  expect wanted("2026-08-01", "Gym: 2026-11-16 2026-12-16") == "nothing"
  expect wanted("2025-11-01", "Sofa Shop: 2026-11-18\nOld Shop: 2025-11-20") == "nothing"
  expect wanted("2026-10-01", "Corner Shop: 2026-10-20=420 2026-11-07=1310 2026-12-29=275")
    == "nothing"
}

// The calendar repeats every 28 years, and 2100 isn't a leap year.
test "a monthly bill stays one series through every February, weekend and price rise" {
  habit = each(WeekendHabit.all)
  day_of_month = each(1, 15, 28, 29, 30, 31)
  months = time.YearMonth { year: 2080, month: 1 }.through(time.YearMonth { year: 2110, month: 1 })
  for count in [3, 4, 14] {
    for start in 0..months.size - count {
      var charges = List<Charge>()
      for i, month in months[start..start + count] {
        add_charge(
          edit charges,
          "Rent",
          charged_in(month, day_of_month, habit),
          900 + min(i / 2, 1) * 50,
        )
      }

      today = charges[count - 1].day
      [Pattern { run, verdict: :series }] =
        find(charges, whole_history(today)) else panic("not one series")
      expect run.size() == count and run.rhythm() == :monthly
      if count == 14 {
        expect run.next_day() == charged_in(months[start + count], day_of_month, habit)
      }
    }
  }
}

test "a quarterly bill isn't reported, and a half-yearly one is two yearly series" {
  half_yearly = "Water: 2025-04-15 2025-10-15 2026-04-15 2026-10-15"
  expect found(half_yearly)
    == ["2 yearly at 999, next 2027-04-15", "2 yearly at 999, next 2027-10-15"]
  expect found("{half_yearly} 2025-01-15 2025-07-15 2026-01-15 2026-07-15").is_empty()
}
