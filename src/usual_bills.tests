// These make up weekly and monthly bills at one merchant, and expect just those bills back.
import ./calendar { Rhythm, WeekendHabit }
import ./expected_series { outlooks }
import ./protocol { Transaction }
import ./sample_bills { monthly, weekly }
import ./samples { add, charges_on, day }
import ./website { Paging, play, whole }

const pagings: List<Paging> = [
  Paging { first_days: 95 },
  Paging { first_days: 400, later_days: 30 },
  whole,
]

// Each bill has to be one series that's paid up, whose evidence is its latest charges and no
// others. Nothing else may be reported. If the bills `are_alike`, in price and within a few days,
// then the first charge of all could be either's.
fn expect_bills(
  rhythm: Rhythm,
  bills: [List<Transaction>],
  others: [Transaction],
  today: Int,
  ways: [Paging] = pagings,
  are_alike: Bool = false,
) {
  history = bills.flat_map(charges => charges) + others
  for paging in ways {
    found = play(history, today, paging)
    is_right = found.size == bills.size and bills.all(charges => {
      found.any(series => {
        known = series.evidence.size - if are_alike { 1 } else { 0 }
        series.rhythm == rhythm
          and not series.overdue
          and series.evidence[..known] == charges.first_items(known)
      })
    })

    if not is_right {
      panic("{outlooks(found)} on {calendar.date_of(today)}, with {paging}")
    }
  }
}

// Each is an old price and a new one.
const price_changes: List<(Int, Int)> = [
  (999, 999),
  (999, 1099),
  (1099, 1199),
  (1099, 999),
  (99, 999),
  (999, 2999),
]

fn changing(tag: Str, days: [Int], change: (Int, Int), new_charges: Int) -> List<Transaction> {
  charges_on(tag, days, later => if later < new_charges { change.1 } else { change.0 })
}

test "a bill beside a purchase is found whole, whatever its price does" {
  bill = each(weekly(2), monthly(3), monthly(31))
  today = day(each("2027-01-07", "2027-03-20"))
  days = bill.days_until(today, 26)
  for change in price_changes {
    for new_charges in 1..=5 {
      for after in 1..=3 {
        purchase = charges_on("other", [(days[after] + days[after - 1]) / 2], _ => 4500)
        expect_bills(bill.rhythm, [changing("a", days, change, new_charges)], purchase, today)
      }
    }
  }
}

test "two bills at one merchant are found whole, whatever their prices do" {
  set_time_limit(120s)
  (a, b) = each((weekly(2), weekly(5)), (monthly(3), monthly(15)))
  today = day("2027-01-07")
  for one in price_changes {
    for other in price_changes {
      for new_charges in 1..=4 {
        bills = [
          changing("a", a.days_until(today, 16), one, new_charges),
          changing("b", b.days_until(today, 16), other, new_charges),
        ]
        expect_bills(a.rhythm, bills, [], today)
      }
    }
  }
}

test "two weekly bills are found on any two weekdays, from any day" {
  (one_day, other_day) = (each(1..8), each(1..8))
  if one_day >= other_day { return }
  for today in day("2027-01-04")..day("2027-01-11") {
    for one_count in 15..=17 {
      bills = [
        charges_on("a", weekly(one_day).days_until(today, one_count), _ => 999),
        charges_on("b", weekly(other_day).days_until(today, 16), _ => 999),
      ]
      are_alike = other_day == one_day + 1 or (one_day is 1 | 5 and other_day >= 5)
      expect_bills(:weekly, bills, [], today, are_alike: are_alike)
    }
  }
}

test "neighboring weekly bills are told apart as their price rises" {
  (one_day, other_day) = each((1, 2), (4, 5), (5, 1))
  for today in day("2027-01-04")..day("2027-01-11") {
    for raised in 0..6 {
      (one_raised, other_raised) = ((raised + 1) / 2, raised / 2)
      bills = [
        changing("a", weekly(one_day).days_until(today, 15), (999, 1099), one_raised),
        changing("b", weekly(other_day).days_until(today, 16), (999, 1099), other_raised),
      ]
      expect_bills(:weekly, bills, [], today, are_alike: true)
    }
  }
}

test "a weekly bill is found from any first page, whichever of its latest charges were late" {
  set_time_limit(120s)
  today = day("2027-01-08")
  on_time = weekly(2).days_until(today, 40)
  ways = [7, 21, 28, 35, 49, 95].map(first_days => Paging { first_days })

  // Each bit says whether one of the latest six charges came a day late.
  for late in 0..64 {
    days = List.filled_by(40, i => on_time[i] + if i < 6 { (late >> i) & 1 } else { 0 })
    expect_bills(:weekly, [charges_on("a", days, _ => 999)], [], today, ways)
  }
}

test "two monthly bills that are days apart are found from any day" {
  set_time_limit(120s)
  other_day = each(12, 13, 14)
  for today in day("2027-01-01")..day("2027-05-01") {
    bills = [
      charges_on("a", monthly(11, :same_day).days_until(today, 8), _ => 999),
      charges_on("b", monthly(other_day, :same_day).days_until(today, 8), _ => 999),
    ]
    expect_bills(:monthly, bills, [], today, [Paging { first_days: 400 }], are_alike: true)
  }
}

test "a bill whose prices come round again is one series, and none once it's canceled" {
  (bill, count) = each((weekly(3), 130), (monthly(3), 30))
  today = day("2027-01-07")
  for prices in [2, 3, 4, 6, 12, 13, 26, 52] {
    going = charges_on("a", bill.days_until(today, count), later => 5000 + later % prices)
    expect_bills(bill.rhythm, [going], charges_on("other", [today - 19], _ => 300), today)

    for days_since in [80, 150, 300] {
      days = bill.days_until(today - days_since, count)
      expect_bills(bill.rhythm, [], charges_on("a", days, later => 5000 + later % prices), today)
    }
  }
}

test "a bill every two or four weeks isn't reported, whichever of its latest charges were late" {
  gap = each(14, 28)
  for newest in day("2027-01-04")..day("2028-01-04") by 11 {
    if calendar.weekday(newest) >= 5 { continue }
    for late in 0..16 {
      days = List.filled_by(20, i => newest - gap * i + if i < 4 { (late >> i) & 1 } else { 0 })
      expect_bills(:monthly, [], charges_on("a", days, _ => 999), newest + 2)
    }
  }
}

test "a bill every 30 days is one monthly series that has its latest charges" {
  habit = each(WeekendHabit.all)
  for newest in day("2027-01-01")..day("2028-01-01") by 3 {
    days = List.filled_by(30, i => habit.charge_day(newest - 30 * i))
    charges = charges_on("a", days, _ => 999)
    for paging in pagings {
      [series] = play(charges, newest + 20, paging) else panic("not one series")
      expect series.rhythm == :monthly and not series.overdue

      // Older charges may be too far from its present day of the month.
      latest = series.evidence.first_items(6)
      expect latest == charges[..latest.size]
    }
  }
}

test "a long series is found among a few strays, whichever months they're in" {
  varies = each(false, true)
  today = day("2027-01-10")
  days = monthly(15).days_until(today, 36)
  for count in 1..=8 {
    for after in 0..6 {
      strays = charges_on("other", List.filled_by(count, i => days[after] + 8 + 2 * i), _ => 999)
      going = charges_on("a", days, later => if varies { 5000 + later } else { 999 })
      expect_bills(:monthly, [going], strays, today, [whole])
    }
  }
}

test "two charges in a row are one bill's just if they have the same price or alike names" {
  // The first is like each of the others, which aren't like one another.
  names: List<Str> = each<List<Str>>(
    ["City", "City Water", "City Gym"],
    ["Bartons", "Cartons", "Bartonz"],
    ["Northern Elec", "Northern Electricity", "Northern Electrics Shop"],
  )
  bill = each(weekly(2), monthly(15))
  today = day("2027-01-07")
  days = bill.days_until(today, 12)

  // With shopping, a bill has to be picked out by its price.
  var others = List<Transaction>()
  for i in 0..each(1, 80) {
    add(edit others, "other", today - 420 + 5 * i, names[0], 90_000 + i)
  }

  for earlier, earlier_name in names {
    for later, later_name in names {
      for new_price in [999, 1099] {
        for new_charges in 1..=4 {
          var history = copy others
          for on in days[..new_charges] { add(edit history, "later", on, later_name, new_price) }
          for on in days[new_charges..] { add(edit history, "earlier", on, earlier_name, 999) }

          found = play(history, today, whole)
          is_joined = found.any(series => {
            ["earlier", "later"].all(tag => series.evidence.any(each => each.id.starts_with(tag)))
          })

          expect is_joined == (new_price == 999 or earlier == later or earlier == 0 or later == 0)
        }
      }
    }
  }
}

test "up to ten monthly bills at one price are found if they come together" {
  set_time_limit(120s)
  lines = each(1..12)
  today = day("2027-01-07")
  for due_day in [1, 15, 31] {
    days = monthly(due_day).days_until(today, 8)
    for new_charges in 0..4 {
      // Every other line was added later.
      history = List.filled_by(lines, i => i).flat_map(line => {
        changing("{line}", days[..8 - line % 2 * 3], (1500, 1650), new_charges)
      })

      for paging in pagings + [Paging { first_days: 40 }] {
        found = play(history, today, paging)
        expect found.size == if lines <= 10 { lines } else { 0 }
        expect found.all(each => each.rhythm == :monthly and not each.overdue)
      }
    }
  }
}

test "four bills at one price aren't found if they're weekly, or on different days" {
  today = day("2027-01-07")
  bills = each(
    [2, 2, 2, 2].map(weekday => weekly(weekday)),
    [2, 2, 5, 5].map(weekday => weekly(weekday)),
    [2, 11, 19, 28].map(due_day => monthly(due_day)),
  )
  var history = List<Transaction>()
  for i, bill in bills {
    history.append(charges_on("{i}", bill.days_until(today, 8), _ => 999))
  }

  expect_bills(bills[0].rhythm, [], history, today)
}

test "bills that come together count as one toward the limit of three" {
  today = day("2027-01-07")
  var history = List<Transaction>()
  for i, due_day in [3, 15, 15, 15, 15, 24] {
    history.append(charges_on("{i}", monthly(due_day).days_until(today, 8), _ => 999))
  }

  expect play(history, today, each(pagings)).size == 6
}
