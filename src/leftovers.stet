// Judges patterns by the charges that they leave unexplained, which are called strays.
import ./calendar { Day, Rhythm, Window }
import ./other_days
import ./patterns { Pattern, are_apart }
import ./runs { Charge, Fit, Payment, Period, Run, count_since, in_date_order, left_by, within }
import ./source { Source }

// One stray is allowed for about every four payments that came on time.
fn strays_allowed(pattern: Pattern) -> Int { (pattern.run.count_on_time() + 1) / 4 }

pub fn has_few_strays(pattern: Pattern, strays: [Charge]) -> Bool {
  count_since(pattern.start(), strays) <= strays_allowed(pattern)
}

// Judges a pattern that had too many strays until some were read as payments on other days. That
// makes it easy to see bills in shopping, so only convincing patterns may explain its strays.
pub fn stands_out(pattern: Pattern, patterns: [Pattern], all: Source) -> Bool {
  proved require in_date_order(all.charges)

  is_series = pattern.verdict is :series
  helpers = patterns.filter(each => {
    each.verdict is :series
      or are_together(each, pattern)
      or (not is_series and each.run.count_on_time() > 1 and each.run.is_punctual())
  })

  var strays = left_by(helpers, all.charges)
  exceptions = pattern.run.payments.count(payment => payment.timing is :other_day)
    + other_days.loose_ends(pattern, Source { ..all, charges: strays }).size
  for each in helpers {
    if is_series and not are_together(each, pattern) { continue }
    ends = other_days.loose_ends(each, Source { ..all, charges: strays })
    strays.retain(charge => not ends.has(charge))
  }

  count = count_since(pattern.start(), strays)
  excess = count + exceptions - strays_allowed(pattern)
  if excess <= 0 { return true }

  // Exceptions count as strays among shopping, unless there's one and all else is in order.
  if all.is_picked_out { return count == 0 and exceptions == 1 }

  // Elsewhere one is free, and so are all if there are no strays. Too many aren't worth more pages.
  if is_series {
    count == 0 or (excess == 1 and exceptions > 0)
  } else {
    count == 0 and exceptions <= 2
  }
}

fn are_together(a: Pattern, b: Pattern) -> Bool {
  a == b or a.run.comes_with(b.run) or b.run.comes_with(a.run)
}

// Every second or third charge of a bill keeps to a longer rhythm too. Such a run only counts from
// where the charges between its own have stopped, as when a weekly bill has become fortnightly.
pub fn own_part(fit: Fit, charges: [Charge]) -> Fit? {
  proved require in_date_order(charges)
  claim if result is some(part) { part.run.is_end_of(fit.run) }

  run = fit.run
  if divisions(run.rhythm()).is_empty() { return fit }
  size = count_own_payments(run, charges)
  count = count_since(run.payments[size - 1].charge.day, charges)
  if size < run.size() {
    return if count == size { Fit { ..fit, run: run.latest(size) } } else { none }
  }

  // No three series could explain four times its charges.
  if count > 4 * size { none } else { fit }
}

pub fn is_part_of_another(run: Run, charges: [Charge]) -> Bool {
  proved require in_date_order(charges)

  count_own_payments(run, charges) < run.size()
}

// Counts back to where charges came at a shorter rhythm for two of the run's turns in a row.
fn count_own_payments(run: Run, charges: [Charge]) -> Int {
  proved require in_date_order(charges)
  claim 1 <= result <= run.size()

  if divisions(run.rhythm()).is_empty() { return run.size() }
  for size in 1..run.size() - 1 {
    if run.payments[size - 1..size + 1].all(payment => is_gap_filled(run, payment, charges)) {
      return size
    }
  }

  run.size()
}

// A run can look like a bill's own once the other parts of that bill have gone to other patterns.
pub fn without_parts(patterns: [Pattern], charges: [Charge]) -> List<Pattern> {
  proved require in_date_order(charges)
  claim every pattern in result { patterns.has(pattern) }
  claim if are_apart(patterns) { are_apart(result) }

  parts = patterns.filter(pattern => {
    shorter = patterns.filter(each => Int(each.run.rhythm()) < Int(pattern.run.rhythm()))
    is_part_of_another(pattern.run, left_by(shorter, charges))
  })

  patterns.filter(pattern => not parts.has(pattern))
}

// A series is final, so it waits if it needs undecided patterns to explain its strays.
pub fn held_back(patterns: [Pattern], charges: [Charge], period: Period) -> List<Pattern> {
  proved require in_date_order(charges) and every each in patterns { each.is_fair(period) }
  claim result.size == patterns.size
  claim every i, each in result { each.run == patterns[i].run and each.is_fair(period) }

  undecided = patterns.first_where(each => each.verdict is not :series) else return patterns
  strays = left_by(patterns.filter(each => each.verdict is :series), charges)
  patterns.map(pattern => {
    is_held = pattern.verdict is :series and not has_few_strays(pattern, strays)
    if is_held { Pattern { ..pattern, verdict: undecided.verdict } } else { pattern }
  })
}

// How many turns of a shorter rhythm make one of this.
fn divisions(rhythm: Rhythm) -> List<Int> {
  match rhythm {
    :weekly | :monthly => []
    :fortnightly | :four_weekly | :two_monthly | :yearly => [2]
    :quarterly => [3]
    :half_yearly => [2, 3]
  }
}

// Whether charges came at a shorter rhythm in the turn before this payment.
fn is_gap_filled(run: Run, payment: Payment, charges: [Charge]) -> Bool {
  proved require in_date_order(charges)

  (start, end) = (payment.cycle.due(payment.turn - 1), payment.cycle.due(payment.turn))
  divisions(run.rhythm()).any(parts => {
    List.filled_by(parts - 1, i => start + (end - start) * (i + 1) / parts).all(due => {
      // Months differ in length, and a weekend can move a charge.
      days = if run.rhythm().is_in_weeks() {
        Window { first: run.habit.charge_day(due), last: run.habit.charge_day(due) }
      } else {
        Window { first: due - 4, last: due + 4 }
      }

      not within(charges, days).is_empty()
    })
  })
}
