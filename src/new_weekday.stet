// Follows a bill in weeks to a new weekday, however long it had another.
import ./calendar { Day, Rhythm }
import ./evidence
import ./patterns { Pattern, are_apart, are_sound }
import ./runs { Charge, Period, Run, by_price, in_date_order, left_by, within }

const charges_to_settle = 6

// If the merchant's latest charges came in a row on one weekday at one price, they're one series
// that's due on that weekday, whatever the patterns made of them.
pub fn settle(patterns: [Pattern], merchant: [Charge], period: Period) -> List<Pattern> {
  proved require in_date_order(merchant) and are_sound(patterns, merchant, period)
  claim are_sound(result, merchant, period)

  rhythm = period.rhythms().first_where(each => {
    each.is_in_weeks() and count_in_a_row(each, merchant) >= charges_to_settle
  }) else return patterns

  latest = merchant.last_items(count_in_a_row(rhythm, merchant))
  unopposed = without_rivals(patterns, latest, rhythm)
  kept = without_past(unopposed, latest, rhythm, merchant, period.today)
  newest = latest[latest.size - 1]
  if kept.any(pattern => pattern.run.newest().charge == newest) { return kept }
  bill = series_of(latest, rhythm, period) else return kept
  prove bill.run.is_among(merchant)
  kept.filter(pattern => not pattern.run.overlaps(bill.run)) + [bill]
}

// Drops the patterns that reach into the `latest` charges, but for a series that's due as they are.
fn without_rivals(patterns: [Pattern], latest: [Charge], rhythm: Rhythm) -> List<Pattern> {
  proved require are_apart(patterns)
  claim are_apart(result) and every pattern in result { patterns.has(pattern) }

  next_day = latest[latest.size - 1].day + rhythm.days
  patterns.filter((Pattern { run, verdict }) => {
    is_due_then = run.rhythm() == rhythm and run.next_day() == next_day
    ends_by_start_of(run, latest) or (verdict is :series and is_due_then)
  })
}

// Drops the patterns that are the same bill before it changed its weekday.
fn without_past(
  patterns: [Pattern],
  latest: [Charge],
  rhythm: Rhythm,
  merchant: [Charge],
  today: Day,
) -> List<Pattern> {
  proved require in_date_order(merchant) and are_apart(patterns)
  claim are_apart(result) and every pattern in result { patterns.has(pattern) }

  start = first_on_weekday(rhythm, merchant)
  strays = by_price(left_by(patterns, merchant))
  patterns.filter((Pattern { run, .. }) => {
    not ends_by_start_of(run, latest) or is_another_bill(run, start, strays, today)
  })
}

// Returns none if the bill has been canceled since.
fn series_of(latest: [Charge], rhythm: Rhythm, period: Period) -> Pattern? {
  proved require in_date_order(latest) and period.rhythms().has(rhythm)
  claim if result is some(bill) { bill.run.is_among(latest) and bill.is_fair(period) }

  fit = runs.best_fit(rhythm, latest, latest[latest.size - 1].day)
    else panic("the charges keep to this rhythm")
  if fit.run.is_canceled(period.today) or not evidence.has_enough_charges(fit.run) { return none }
  Pattern { run: fit.run, verdict: :series }
}

// Counts the latest charges that are exactly a turn apart, at one price.
fn count_in_a_row(rhythm: Rhythm, charges: [Charge]) -> Size {
  for count in 1..charges.size {
    (earlier, later) = (charges[charges.size - 1 - count], charges[charges.size - count])
    if later.day - earlier.day != rhythm.days or later.cents != earlier.cents { return count }
  }

  charges.size
}

// Another bill's charges may have come between the earlier ones on the weekday.
fn first_on_weekday(rhythm: Rhythm, charges: [Charge]) -> Day {
  var day = charges[charges.size - 1].day
  for charge in reverse charges {
    if charge.day == day - rhythm.days { day = charge.day }
  }

  day
}

fn ends_by_start_of(run: Run, charges: [Charge]) -> Bool {
  run.newest().charge.day <= charges[0].day
}

// Takes a run that ended by the time that those charges began. It's what came before them if it was
// frequent and had stopped by `start`, or if it has only some of the charges at its price.
fn is_another_bill(run: Run, start: Day, strays: Map<Int, List<Charge>>, today: Day) -> Bool {
  had_stopped = run.newest().charge.day < start and run.is_overdue(today)
  if had_stopped and run.rhythm().days <= Rhythm.monthly.days { return false }
  same_price = strays.get(run.newest().charge.cents) else return true
  (first, last) = (run.oldest().charge.day, run.newest().charge.day)
  same_price.count(charge => first <= charge.day <= last) < run.size()
}
