// These make up bills at all eight rhythms, and expect just those back from a call that asks.
import ./calendar { Rhythm, WeekendHabit }
import ./expected_series { outlooks }
import ./protocol { Series, Transaction }
import ./sample_bills { SampleBill, Terms, terms }
import ./samples { add, date, day, shopping }
import ./website { Paging, history_days, ninety_days, play, whole }

const extra_rhythms: List<Rhythm> = [
  :fortnightly,
  :four_weekly,
  :two_monthly,
  :quarterly,
  :half_yearly,
]

fn play_extra(history: [Transaction], today: Int, paging: Paging = whole) -> List<Series> {
  play(history, today, paging, extra_rhythms: true)
}

// Each bill's charges have to be one series at its rhythm, and nothing else may be reported.
fn expect_bills(bills: [(Rhythm, List<Transaction>)], others: [Transaction], today: Int) {
  found = play_extra(bills.flat_map(((_, charges)) => charges) + others, today)
  is_right = found.size == bills.size and bills.all(((rhythm, charges)) => {
    found.any(series => series.rhythm == rhythm and series.evidence == charges)
  })

  if not is_right { panic("{outlooks(found)} on {calendar.date_of(today)}") }
}

// These have every weekday, and the starts and ends of long and short months.
fn starts() -> List<Int> {
  List.filled_by(34, i => day("2027-01-01") + 11 * i) + [day("2027-08-31")]
}

test "a bill at any rhythm is one series, from its fewest charges on, whatever its price does" {
  set_time_limit(120s)
  (rhythm, habit) = (each(Rhythm.all), each(WeekendHabit.all))
  fewest = terms(rhythm).fewest
  for start in starts() {
    bill = SampleBill { rhythm, start, habit }
    for today in [bill.charged(0), bill.charged(1) - 1] {
      expect play_extra(bill.charges(fewest - 1), today).all(each => each.rhythm != rhythm)
      for count in [fewest, fewest + 1, 2 * fewest, 4 * fewest] {
        expect_bills([(rhythm, bill.charges(count))], [], today)
        expect_bills([(rhythm, bill.priced(count, later => 999 - min(later, 1) * 100))], [], today)
        expect_bills([(rhythm, bill.priced(count, later => 999 + later % 3))], [], today)
      }
    }
  }
}

test "a bill that stops for two turns starts afresh, and isn't several at a longer rhythm" {
  rhythm = each(Rhythm.all[..7])
  fewest = terms(rhythm).fewest
  for start in starts().first_items(10) {
    bill = SampleBill { rhythm, start }
    charges = bill.charges(15)
    for since in fewest..fewest + 3 {
      expect_bills([(rhythm, charges[..since])], charges[since + 2..], bill.charged(0))
    }
  }
}

test "a bill that never skips starts afresh when it misses a payment" {
  bill = SampleBill {
    rhythm: each<Rhythm>(:two_monthly, :quarterly, :half_yearly),
    start: each(starts()[..10]),
  }

  charges = bill.charges(each(11, 15))
  for since in 3..6 {
    expect_bills([(bill.rhythm, charges[..since])], charges[since + 1..], bill.charged(0))
  }
}

test "a monthly bill with two charges that are three days off isn't three quarterly ones" {
  bill = SampleBill { rhythm: :monthly, start: day("2027-06-15"), habit: :same_day }
  var charges = bill.priced(12, later => 5000 + 10 * later)
  charges[2].date = date("2027-04-20")
  charges[6].date = date("2026-12-10")
  usual = play(charges, bill.charged(0), whole)
  expect usual is [Series { rhythm: :monthly, .. }]
    and play_extra(charges, bill.charged(0)) == usual
}

test "a bill that has changed to a longer rhythm is one series at that rhythm" {
  (before, after) = each<(Rhythm, Rhythm)>(
    (:weekly, :fortnightly),
    (:fortnightly, :four_weekly),
    (:monthly, :two_monthly),
    (:monthly, :quarterly),
    (:quarterly, :half_yearly),
  )
  bill = SampleBill { rhythm: after, start: day("2027-06-15") }
  count = terms(after).fewest + each(1, 4)
  changed = bill.due(1 - count)
  earlier = SampleBill { rhythm: before, start: changed }.charges(12)[1..]
  expect_bills([(after, bill.charges(count))], earlier, bill.charged(0))
}

test "three bills at one price are found, but not four, even if two of them come together" {
  rhythm = each<Rhythm>(:two_monthly, :quarterly, :half_yearly)
  bills = [0, 18, 38, 38].map(days => SampleBill { rhythm, start: day("2027-05-03") + days })
  today = day("2027-06-20")
  expect_bills(bills[..3].map(bill => (rhythm, bill.charges(6))), [], today)

  var history = List<Transaction>()
  for bill in bills {
    for charge in bill.charges(6) {
      add(edit history, "bill", charge.date.day_number(), "Acme", 999)
    }
  }

  expect_bills([], history, today)
}

test "two bills that take turns are two series at their own prices, and one at the same price" {
  (rhythm, together) = each<(Rhythm, Rhythm)>(
    (:fortnightly, :weekly),
    (:four_weekly, :fortnightly),
    (:two_monthly, :monthly),
    (:half_yearly, :quarterly),
    (:yearly, :half_yearly),
  )
  for start in starts().first_items(10) {
    both = SampleBill { rhythm: together, start }
    today = both.charged(0)
    for count in [terms(rhythm).fewest, 8] {
      expect_bills([(together, both.charges(2 * count))], [], today)

      // With enough charges, the first bill's price has risen too.
      charges = both.priced(2 * count, later => {
        if later % 2 == 1 { 2500 } else if later < 8 { 999 } else { 899 }
      })

      halves = [0, 1].map(half => (rhythm, List.filled_by(count, i => charges[2 * i + half])))
      expect_bills(halves, [], today)
      paged = play_extra(charges, today, ninety_days)
      expect paged.size == 2 and paged.all(each => each.rhythm == rhythm)
    }
  }
}

test "a canceled bill is listed until its days are over, and then at no rhythm" {
  set_time_limit(120s)
  rhythm = each(Rhythm.all)
  Terms { fewest, listed, .. } = terms(rhythm)
  (prices, purchases) = each((1, 0), (1, 1), (1, 100), (4, 0), (12, 1))
  for start in starts().first_items(if purchases > 1 { 2 } else { 7 }) {
    bill = SampleBill { rhythm, start, habit: :same_day }
    last_listed = bill.charged(1) + listed

    // A lone purchase on the bill's next days would be a payment at a new price.
    others = shopping(if purchases == 1 { bill.charged(0) - 4 } else { last_listed }, purchases)
    for count in [fewest, fewest + 1, fewest + 2, fewest + 3, 4 * fewest - 1] {
      // A price that varies and a purchase are two reasons for doubt.
      if prices > 1 and purchases > 0 and count < 2 * fewest { continue }
      charges = bill.priced(count, later => 999 + later % prices)
      expect_bills([(rhythm, charges)], others, last_listed)
      for today in [1, 2, 4, 10, 30, 80, 200].map(days => last_listed + days) {
        for paging in [whole, ninety_days] {
          found = play_extra(charges + others, today, paging)
          if not found.is_empty() {
            panic("{outlooks(found)} on {calendar.date_of(today)} from {count}")
          }
        }
      }
    }
  }
}

// The first page has 90 days.
const pagings: List<Paging> = [ninety_days, Paging { first_days: 90, later_days: 45 }]

fn expect_same_in_pages(history: [Transaction], today: Int) {
  expected = outlooks(play_extra(history, today))
  expect not expected.is_empty()
  for paging in pagings {
    expect outlooks(play_extra(history, today, paging)) == expected
  }
}

test "a lone bill with a charge in the first page is the same series as from the whole history" {
  set_time_limit(120s)
  (rhythm, habit) = (each(extra_rhythms), each(WeekendHabit.all))
  for start in starts() {
    bill = SampleBill { rhythm, start, habit }
    for today in [bill.charged(0), min(bill.charged(1) - 1, bill.charged(0) + 89)] {
      expect_same_in_pages(bill.charges(terms(rhythm).fewest), today)
      expect_same_in_pages(bill.priced(6, later => 5000 + 700 * later), today)
    }
  }
}

test "a lone bill is the same series in pages, whichever of its latest charges were late" {
  set_time_limit(120s)
  rhythm = each(extra_rhythms)
  bill = SampleBill { rhythm, start: day("2027-06-15") }
  count = if terms(rhythm).days > 0 { 16 } else { 6 }

  // Each bit says whether one of the latest four charges came a day late. If all that a series
  // takes did, it couldn't be told from one that's due a day later.
  for late in 0..16 {
    if late == 15 or (late == 7 and terms(rhythm).fewest == 3) { continue }
    var charges = bill.charges(count)
    for i in 0..4 {
      charges[i].date = calendar.date_of(bill.charged(-i) + ((late >> i) & 1))
    }

    expect_same_in_pages(charges, bill.charged(0) + 1)
  }
}

test "bills on the 1st and the 15th are two monthly series from any first page" {
  set_time_limit(120s)
  habit = each(WeekendHabit.all)
  for year in [2026, 2027, 2028, 2029] {
    history = ["01", "15"].flat_map(due_day => {
      SampleBill { rhythm: :monthly, start: day("{year}-05-{due_day}"), habit }.charges(14)
    })

    for today in day("{year}-03-01")..day("{year}-05-01") by 5 {
      for first_days in [50, 65, 90, history_days] {
        found = play_extra(history, today, Paging { first_days })
        expect found.size == 2 and found.all(each => each.rhythm == :monthly)
      }
    }
  }
}

test "a bill at a fixed price is found among purchases, and is followed to a new price" {
  set_time_limit(120s)
  rhythm = each(extra_rhythms)
  count = 2 * terms(rhythm).fewest
  for start in starts().first_items(12) {
    bill = SampleBill { rhythm, start }
    today = bill.charged(0) + 3
    for new_charges in 0..4 {
      charges = bill.priced(count, later => if later < new_charges { 1099 } else { 999 })
      expect_bills([(rhythm, charges)], shopping(today, 200), today)
    }
  }
}

test "a bill is overdue once its allowed working days have passed" {
  rhythm = each(extra_rhythms)
  for start in starts().first_items(7) {
    bill = SampleBill { rhythm, start, habit: :same_day }
    last_allowed = bill.last_allowed(1)
    expect play_extra(bill.charges(8), last_allowed) is [Series { overdue: false, .. }]
    expect play_extra(bill.charges(8), last_allowed + 1) is [Series { overdue: true, .. }]
  }
}

test "the first pages that README.md gives are long enough, even on a bill's last day on the list" {
  set_time_limit(120s)
  (rhythm, alone, among_purchases) = each<(Rhythm, Int, Int)>(
    (:fortnightly, 35, 90),
    (:four_weekly, 70, 130),
    (:two_monthly, 105, 230),
    (:quarterly, 135, 320),
    (:half_yearly, 230, 600),
  )
  for start in starts().first_items(7) {
    bill = SampleBill { rhythm, start, habit: :same_day }
    today = bill.charged(1) + terms(rhythm).listed
    for (first_days, purchases) in [(alone, 0), (among_purchases, 150)] {
      history = bill.charges(8) + shopping(today, purchases)
      expect play_extra(history, today, Paging { first_days }) is [series]
        and series.rhythm == rhythm
    }
  }
}
