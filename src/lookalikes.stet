// Until a payment two working days off is counted, the charges of a bill in weeks may be too few
// for a series, or pass for those of a longer rhythm. This weighs such a bill against its
// lookalikes.
import ./evidence { Verdict }
import ./habits { max_alike_series }
import ./leftovers { stands_out }
import ./patterns { Pattern, are_sound }
import ./runs { Charge, Payment, Period, count_since, in_date_order, left_by }
import ./source { Source }
import ./two_days_off

// Takes the patterns that the charges make without such payments, and lets the bill replace those
// that are in doubt.
pub fn with_bill_in_weeks(patterns: [Pattern], all: Source) -> List<Pattern> {
  proved require in_date_order(all.charges) and are_sound(patterns, all.charges, all.period)
  claim are_sound(result, all.charges, all.period)

  series = patterns.filter(pattern => pattern.verdict is :series)
  rest = Source {
    ..all,
    charges: left_by(series.filter(each => each.run.is_punctual()), all.charges),
  }

  if rest.charges.is_empty() and series.all(each => not may_be_lookalike(each)) { return patterns }
  bill = if bill_in_weeks(all) is some(only) and is_alone(only, series, all) {
    only
  } else {
    bill_in_weeks(rest) else return patterns
  }

  if bill.run.rhythm().is_extra() and not all.period.has_extra_rhythms { return patterns }
  others = patterns.filter(pattern => not pattern.run.overlaps(bill.run))
  if others.size < max_alike_series and explains_as_much(bill, series) {
    others + [bill]
  } else {
    patterns
  }
}

// Whether the bill has every charge since it began, and none of them is from an older series that
// it has nothing else of.
fn is_alone(bill: Pattern, series: [Pattern], all: Source) -> Bool {
  on_time = bill.run.payments.filter(each => each.timing is :on_time)
  count_since(bill.run.oldest().charge.day, all.charges) == bill.run.size()
    and series.all(other => {
      not other.run.overlaps(bill.run) or on_time.any(each => other.run.has_day(each.charge.day))
    })
}

// Takes a merchant's patterns at the usual rhythms. A fortnightly or four-weekly bill isn't among
// them, so a monthly series that's made of its charges is dropped, or waits until it's decided.
pub fn without_false_monthly(
  patterns: [Pattern],
  merchant: [Charge],
  period: Period,
) -> List<Pattern> {
  proved require in_date_order(merchant) and are_sound(patterns, merchant, period)
  claim are_sound(result, merchant, period)

  if not patterns.any(pattern => may_be_lookalike(pattern)) { return patterns }
  rivals = rival_verdicts(patterns, merchant, period)
  kept = patterns.filter(
    pattern => rivals.get(pattern.run.newest().charge.position) is not some(:series)
  )
  prove are_sound(kept, merchant, period)
  kept.map(pattern => Pattern {
    ..pattern,
    verdict: rivals.get(pattern.run.newest().charge.position) else pattern.verdict,
  })
}

// Returns the verdict on each bill in weeks, by the position of its lookalike's newest charge.
fn rival_verdicts(patterns: [Pattern], merchant: [Charge], period: Period) -> Map<Size, Verdict> {
  proved require in_date_order(merchant)
  claim every _, verdict in result {
    verdict is not :needs_history(day) or period.may_ask_for(day)
  }

  suspects = patterns.filter(pattern => may_be_lookalike(pattern))
  open = left_by(patterns.filter(pattern => is_firm(pattern)), merchant)
  by_price = runs.by_price(open)
  by_date = bill_in_weeks(Source { charges: open, period, is_picked_out: false })
  var rivals = Map<Size, Verdict>()
  for pattern in suspects {
    charges = by_price[pattern.run.newest().charge.cents]
    bill = (copy by_date else bill_in_weeks(Source { charges, period, is_picked_out: false }))
      else continue
    if bill.run.overlaps(pattern.run) and explains_as_much(bill, suspects) {
      rivals[pattern.run.newest().charge.position] = bill.verdict
    }
  }

  rivals
}

fn may_be_lookalike(pattern: Pattern) -> Bool {
  pattern.verdict is :series and pattern.run.rhythm() is :monthly and not is_firm(pattern)
}

// A monthly series may be a bill in weeks if it's often off its day, or if two of its latest
// charges are four or eight weeks apart.
fn is_firm(pattern: Pattern) -> Bool {
  run = pattern.run
  if pattern.verdict is not :series { return false }
  if run.rhythm() is not :monthly { return run.rhythm().is_in_weeks() }
  days =
    run.payments.first_items(two_days_off.charges_to_show_cycle).map(payment => payment.charge.day)
  run.is_punctual() and not days.any(day => days.has(day - 28) or days.has(day - 56))
}

// Whether the bill has as many charges as the series that it overlaps. One that's two working days
// off counts even if it's the first, and a tie takes a bill that has kept to its very day.
fn explains_as_much(bill: Pattern, series: [Pattern]) -> Bool {
  Payment { cycle, turn, .. } = bill.run.oldest()
  theirs = series
    .filter(each => each.run.overlaps(bill.run))
    .sum(
      each => each.run.payments.count(
        payment => not cycle.just_misses(turn - 1, payment.charge.day)
      )
    )
  bill.run.size() > theirs or (bill.run.size() == theirs and bill.run.days_off_on_time() == 0)
}

// Returns a bill that has such a payment, or may have, if it leaves few strays.
fn bill_in_weeks(source: Source) -> Pattern? {
  proved require in_date_order(source.charges)
  claim if result is some(bill) {
    bill.run.is_among(source.charges)
      and bill.run.is_going(source.period.today)
      and bill.verdict.is_fair(bill.run, source.period)
  }

  bill = try two_days_off.find(source)
  if stands_out(bill, [bill], source) { bill } else { none }
}
