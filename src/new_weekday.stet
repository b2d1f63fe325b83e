// Follows a bill in weeks to a new weekday, however long it had another.
import ./calendar { Day, Rhythm, Window }
import ./evidence { Pattern }
import ./finder { are_sound }
import ./leftovers { left_by }
import ./runs { Charge, Period, Run, in_date_order, within }

const charges_to_settle = 6

// If the merchant's latest charges came in a row on one weekday at one price, they're one series
// that's due on that weekday, whatever the patterns made of them.
pub fn settle(patterns: [Pattern], merchant: [Charge], period: Period) -> List<Pattern> {
  proved require in_date_order(merchant) and are_sound(patterns, merchant, period)
  claim are_sound(result, merchant, period)

  rhythm = period.rhythms().first_where(each => {
    each.is_in_weeks() and count_in_a_row(each, merchant) >= charges_to_settle
  }) else return patterns

  latest = merchant.last_items(count_in_a_row(rhythm, merchant))
  newest = latest[latest.size - 1]
  unopposed = patterns.filter(pattern => {
    run = pattern.run
    is_due_then = run.rhythm() == rhythm and run.next_day() == newest.day + rhythm.days
    ends_by_start_of(run, latest) or (pattern.verdict is :series and is_due_then)
  })

  start = first_on_weekday(rhythm, merchant)
  strays = left_by(unopposed, merchant).group_by(charge => charge.cents)
  kept = unopposed.filter(pattern => {
    not ends_by_start_of(pattern.run, latest) or is_another_bill(pattern.run, start, strays, period)
  })

  if kept.any(pattern => pattern.run.newest().charge == newest) { return kept }
  fit = runs.best_fit(rhythm, latest, newest.day) else panic("the charges keep to this rhythm")
  if fit.run.is_canceled(period.today) or not evidence.has_enough_charges(fit.run) { return kept }
  kept.filter(pattern => not pattern.run.overlaps(fit.run))
    + [Pattern { run: fit.run, verdict: :series }]
}

// Counts the latest charges that are exactly a turn apart, at one price.
fn count_in_a_row(rhythm: Rhythm, charges: [Charge]) -> Size {
  for count in 1..charges.size {
    (earlier, later) = (charges[charges.size - 1 - count], charges[charges.size - count])
    if later.day - earlier.day != rhythm.days or later.cents != earlier.cents { return count }
  }

  charges.size
}

// Another bill's charges may have come between the earlier ones on the weekday.
fn first_on_weekday(rhythm: Rhythm, charges: [Charge]) -> Day {
  var day = charges[charges.size - 1].day
  for charge in reverse charges {
    if charge.day == day - rhythm.days { day = charge.day }
  }

  day
}

fn ends_by_start_of(run: Run, charges: [Charge]) -> Bool {
  run.newest().charge.day <= charges[0].day
}

// Takes a run that ended by the time that those charges began. It's what came before them if it was
// frequent and had stopped by `start`, or if it has only some of the charges at its price.
fn is_another_bill(run: Run, start: Day, strays: Map<Int, List<Charge>>, period: Period) -> Bool {
  proved require every _, same_price in strays { in_date_order(same_price) }

  had_stopped = run.newest().charge.day < start and run.is_overdue(period.today)
  if had_stopped and run.rhythm().days <= Rhythm.monthly.days { return false }
  same_price = strays.get(run.newest().charge.cents) else return true
  span = Window { first: run.oldest().charge.day, last: run.newest().charge.day }
  within(same_price, span).size < run.size()
}
