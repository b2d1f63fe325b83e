// Finds a bill in weeks that only shows once a payment two working days off is counted. Without
// that payment, its charges may be too few for a series, or pass for those of a longer rhythm.
import ./calendar { Cycle, Rhythm }
import ./evidence { Verdict }
import ./habits { max_alike_series }
import ./leftovers { stands_out }
import ./other_days { Source }
import ./patterns { Pattern, are_sound }
import ./runs { Charge, Fit, Payment, Period, Run, count_since, in_date_order, left_by }

// Takes the patterns that the charges make without such payments, and lets the bill replace those
// that are in doubt.
pub fn reconsider(patterns: [Pattern], all: Source) -> List<Pattern> {
  proved require in_date_order(all.charges) and are_sound(patterns, all.charges, all.period)
  claim are_sound(result, all.charges, all.period)

  series = patterns.filter(pattern => pattern.verdict is :series)
  rest = Source {
    ..all,
    charges: left_by(series.filter(each => each.run.is_punctual()), all.charges),
  }

  if rest.charges.is_empty() and series.all(each => not may_be_lookalike(each)) { return patterns }
  bill = if find(all) is some(only) and is_alone(only, series, all) {
    only
  } else {
    find(rest) else return patterns
  }

  if bill.run.rhythm().is_extra() and not all.period.has_extra_rhythms { return patterns }
  others = patterns.filter(pattern => not pattern.run.overlaps(bill.run))
  if others.size < max_alike_series and explains_as_much(bill, series) {
    others + [bill]
  } else {
    patterns
  }
}

// Whether the bill has every charge since it began, and none of them is from an older series that
// it has nothing else of.
fn is_alone(bill: Pattern, series: [Pattern], all: Source) -> Bool {
  on_time = bill.run.payments.filter(each => each.timing is :on_time)
  count_since(bill.run.oldest().charge.day, all.charges) == bill.run.size()
    and series.all(other => {
      not other.run.overlaps(bill.run) or on_time.any(each => other.run.has_day(each.charge.day))
    })
}

// Takes a merchant's patterns at the usual rhythms. A fortnightly or four-weekly bill isn't among
// them, so a monthly series that's made of its charges is dropped, or waits until it's decided.
pub fn without_lookalikes(
  patterns: [Pattern],
  merchant: [Charge],
  period: Period,
) -> List<Pattern> {
  proved require in_date_order(merchant) and are_sound(patterns, merchant, period)
  claim are_sound(result, merchant, period)

  if not patterns.any(pattern => may_be_lookalike(pattern)) { return patterns }
  rivals = rival_verdicts(patterns, merchant, period)
  kept = patterns.filter(
    pattern => rivals.get(pattern.run.newest().charge.position) is not some(:series)
  )
  prove are_sound(kept, merchant, period)
  kept.map(pattern => Pattern {
    ..pattern,
    verdict: rivals.get(pattern.run.newest().charge.position) else pattern.verdict,
  })
}

// Returns the verdict on each bill in weeks, by the position of its lookalike's newest charge.
fn rival_verdicts(patterns: [Pattern], merchant: [Charge], period: Period) -> Map<Size, Verdict> {
  proved require in_date_order(merchant)
  claim every _, verdict in result {
    verdict is not :needs_history(day) or period.may_ask_for(day)
  }

  suspects = patterns.filter(pattern => may_be_lookalike(pattern))
  open = left_by(patterns.filter(pattern => is_firm(pattern)), merchant)
  by_price = runs.by_price(open)
  by_date = find(Source { charges: open, period, is_picked_out: false })
  var rivals = Map<Size, Verdict>()
  for pattern in suspects {
    charges = by_price[pattern.run.newest().charge.cents]
    bill = (copy by_date else find(Source { charges, period, is_picked_out: false })) else continue
    if bill.run.overlaps(pattern.run) and explains_as_much(bill, suspects) {
      rivals[pattern.run.newest().charge.position] = bill.verdict
    }
  }

  rivals
}

fn may_be_lookalike(pattern: Pattern) -> Bool {
  pattern.verdict is :series and pattern.run.rhythm() is :monthly and not is_firm(pattern)
}

// A monthly series may be a bill in weeks if it's often off its day, or if two of its latest
// charges are four or eight weeks apart.
fn is_firm(pattern: Pattern) -> Bool {
  run = pattern.run
  if pattern.verdict is not :series { return false }
  if run.rhythm() is not :monthly { return run.rhythm().is_in_weeks() }
  days = run.payments.first_items(latest_charges).map(payment => payment.charge.day)
  run.is_punctual() and not days.any(day => days.has(day - 28) or days.has(day - 56))
}

// Whether the bill has as many charges as the series that it overlaps. One that's two working days
// off counts even if it's the first, and a tie takes a bill that has kept to its very day.
fn explains_as_much(bill: Pattern, series: [Pattern]) -> Bool {
  Payment { cycle, turn, .. } = bill.run.oldest()
  theirs = series
    .filter(each => each.run.overlaps(bill.run))
    .sum(
      each => each.run.payments.count(
        payment => not cycle.just_misses(turn - 1, payment.charge.day)
      )
    )
  bill.run.size() > theirs or (bill.run.size() == theirs and bill.run.days_off_on_time() == 0)
}

// Returns the longest pattern that has such a payment, or may have, and leaves few strays.
fn find(source: Source) -> Pattern? {
  proved require in_date_order(source.charges)
  claim if result is some(bill) {
    bill.run.is_among(source.charges)
      and bill.run.is_going(source.period.today)
      and bill.verdict.is_fair(bill.run, source.period)
  }

  run = try likely_cycles(source.charges)
    .filter_map(cycle => source.reading_in_weeks(cycle))
    .min_by(each => (-each.count_on_the_day(), each.skipped_turns()))
  if not is_orderly(run, source.charges) { return none }
  bill = try source.judge(Fit.new(run, [], source.charges))
  may_have_one =
    run.has_other_days() or not (source.loose_ends(bill) + source.earlier_payments(run)).is_empty()
  if may_have_one and stands_out(bill, [bill], source) { bill } else { none }
}

// The wider days make it easier to see a bill in shopping, so little else may be in doubt.
fn is_orderly(run: Run, charges: [Charge]) -> Bool {
  exceptions = run.size() - run.count_on_time() + run.skipped_turns()
  if exceptions > max(run.count_on_time() / 2, 2) { return false }
  is_exact = run.days_off_on_time() == 0
  has_strays = count_since(run.oldest().charge.day, charges) > run.size()
  is_long = run.count_on_time() >= evidence.charges_needed(run.rhythm(), 2)
  is_exact or (is_long and not has_strays and not evidence.has_varying_price(run))
}

// Of this many of a bill's latest charges, two came on the very day.
const latest_charges = 5

// Two working days, and a weekend between them.
const max_days_off = 4

fn likely_cycles(charges: [Charge]) -> List<Cycle> {
  claim every cycle in result { cycle.rhythm().is_in_weeks() }

  latest = charges.last_items(latest_charges)
  var cycles = List<Cycle>()
  for rhythm in Rhythm.all {
    if not rhythm.is_in_weeks() or latest.size < 2 { continue }
    if latest[latest.size - 1].day - latest[0].day
        < (latest.size - 1) * rhythm.days - 2 * max_days_off {
      continue
    }

    for charge in latest {
      is_repeated =
        latest.any(other => [1, 2].any(turns => other.day == charge.day - turns * rhythm.days))
      if is_repeated and calendar.cycle_due_on(rhythm, charge.day) is some(cycle) {
        cycles.push_unique(cycle)
      }
    }
  }

  cycles
}
