// Tells two bills that take turns, each at its own price, from one that comes twice as often.
import ./calendar { Rhythm }
import ./evidence { Verdict, has_fewest_charges }
import ./patterns { Pattern, are_apart }
import ./runs { Charge, Fit, Period, in_date_order }

// Replaces each pattern that's two bills with those of them that are still going.
pub fn split(patterns: [Pattern], period: Period) -> List<Pattern> {
  proved require are_apart(patterns) and every each in patterns { each.is_fair(period) }
  proved require period.has_extra_rhythms
    and every each in patterns { each.run.has_own_positions() }
  claim are_apart(result)
  claim every bill in result {
    bill.is_fair(period) and any each in patterns { bill.run.is_within(each.run) }
  }

  var bills = List<Pattern>()
  for at, pattern in patterns {
    invariant every bill in bills {
      bill.is_fair(period) and any i in 0..at { bill.run.is_within(patterns[i].run) }
    }

    found = bills_in(pattern, period)

    bills.append(found)
  }

  bills
}

pub fn bills_in(pattern: Pattern, period: Period) -> List<Pattern> {
  proved require pattern.is_fair(period) and period.has_extra_rhythms
  claim if pattern.run.has_own_positions() { are_apart(result) }
  claim every bill in result { bill.is_fair(period) and bill.run.is_within(pattern.run) }

  run = pattern.run
  rhythms = half_as_often(run.rhythm())
  if rhythms.is_empty() or run.size() < 3 { return [pattern] }
  (even, odd) = (run.charges_in_turns(0, 2), run.charges_in_turns(1, 2))
  if not have_own_prices(even, odd) { return [pattern] }
  if whole_fit(even, rhythms) is some(one) and whole_fit(odd, rhythms) is some(other) {
    prove one.run.is_within(run) and other.run.is_within(run)
    prove if run.has_own_positions() { one.run.is_apart_from(other.run) }
    var bills = List<Pattern>()
    if still_going(one, period) is some(bill) { bills.push(bill) }
    if still_going(other, period) is some(bill) { bills.push(bill) }
    return bills
  }

  // Older charges may make a series of each.
  back_to = run.unread_back_to(period) else return [pattern]
  [Pattern { run, verdict: :needs_history(back_to) }]
}

fn half_as_often(rhythm: Rhythm) -> List<Rhythm> {
  match rhythm {
    :weekly => [:fortnightly]
    :fortnightly => [:four_weekly, :monthly]
    :monthly => [:two_monthly]
    :quarterly => [:half_yearly]
    :half_yearly => [:yearly]
    :four_weekly | :two_monthly | :yearly => []
  }
}

fn have_own_prices(one: [Charge], other: [Charge]) -> Bool {
  claim if result {
    every a in one {
      every b in other { a.cents != b.cents }
    }
  }

  prices = Set.of(one.map(charge => charge.cents))
  has_fixed_price(one) and has_fixed_price(other) and not other.any(each => prices.has(each.cents))
}

// A fixed price may still rise now and then.
fn has_fixed_price(charges: [Charge]) -> Bool {
  changes = charges.chunks_by(charge => charge.cents).size - 1
  changes * 2 < charges.size
}

// Returns a run that has all of the charges, if they're enough for a series.
fn whole_fit(charges: [Charge], rhythms: [Rhythm]) -> Fit? {
  proved require in_date_order(charges)
  claim if result is some(fit) { fit.run.is_among(charges) and has_fewest_charges(fit.run) }

  last = try charges.last()
  for rhythm in rhythms {
    fit = runs.best_fit(rhythm, charges, last.day) else continue
    run = fit.run
    if run.size() == charges.size
        and evidence.has_enough_charges(run)
        and evidence.keeps_time(run) {
      return fit
    }
  }

  none
}

// The two bills bear each other out, so neither needs more than the fewest charges.
fn still_going(fit: Fit, period: Period) -> Pattern? {
  proved require has_fewest_charges(fit.run) and period.has_extra_rhythms
  claim if result is some(bill) { bill.run == fit.run and bill.is_fair(period) }

  if fit.run.is_canceled(period.today) { return none }
  Pattern { run: fit.run, verdict: evidence.judge(fit, false, period) else Verdict.series }
}
