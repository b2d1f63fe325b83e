// Reads one group of charges, such as a merchant's or those at one price. Charges that came on time
// go first, so that none is taken for another bill's late payment. Payments on other days come
// next.
import ./calendar { Day }
import ./habits { has_room_for, max_alike_series, max_series_together }
import ./leftovers { has_few_strays, stands_out }
import ./lookalikes
import ./monthly_other_days
import ./on_time
import ./other_days
import ./patterns { Pattern, are_apart, are_sound }
import ./runs { Charge, Period, count_since, in_date_order, left_by }
import ./source { Source }

// Reads the charges as one bill, whatever their prices.
pub fn only_pattern(charges: [Charge], period: Period) -> Pattern? {
  proved require in_date_order(charges)
  claim if result is some(pattern) { pattern.run.is_among(charges) }
  claim if result is some(pattern) { pattern.is_fair(period) }

  all = Source { charges, period, is_picked_out: false }
  found = try on_time.only_pattern(charges, period)
  whole = other_days.reread(found, all) else found
  lookalikes.with_bill_in_weeks([whole], all).first()
}

// Finds a few patterns that together leave hardly any of the charges unexplained.
pub fn patterns_in(
  charges: [Charge],
  period: Period,
  is_picked_out: Bool = false,
) -> List<Pattern> {
  proved require in_date_order(charges)
  claim are_sound(result, charges, period)

  all = Source { charges, period, is_picked_out }
  found = on_time.patterns_in(charges, period, is_picked_out)

  // A bill in weeks gets its charges before a monthly one can take them for payments on other days.
  with_other_days(lookalikes.with_bill_in_weeks(found, all), all)
}

// Reads strays as payments on other days where it can, and drops the patterns that leave too many.
fn with_other_days(take patterns: List<Pattern>, all: Source) -> List<Pattern> {
  proved require in_date_order(all.charges) and are_sound(patterns, all.charges, all.period)
  claim are_sound(result, all.charges, all.period)

  strays = left_by(patterns, all.charges)
  sure = patterns.filter(pattern => has_few_strays(pattern, strays))
  if not may_have_other_days(all.charges, strays, all.period.today) { return sure }

  patterns.retain(pattern => has_few_strays(pattern, strays) or may_be_bill(pattern, all.charges))
  offer_strays(edit patterns, all)
  add_hidden_bills(edit patterns, all)
  convincing(patterns, sure, all)
}

// Offers the strays to each pattern, starting with the one that fell due first.
fn offer_strays(edit patterns: List<Pattern>, all: Source) {
  proved require in_date_order(all.charges) and are_sound(patterns, all.charges, all.period)
  claim are_sound(patterns, all.charges, all.period)

  for known in patterns.sorted_by(pattern => pattern.run.next_day()) {
    invariant are_sound(patterns, all.charges, all.period)

    // One that ended before this one began may be the same bill, before it moved.
    others = patterns.filter(each => each != known and not each.run.may_have_become(known.run))
    source = Source { ..all, charges: left_by(others, all.charges) }
    found = other_days.reread(known, source) else continue
    patterns.retain(each => each != known and not each.run.overlaps(found.run))
    patterns.push(found)
  }
}

// Adds the monthly bills that can only be seen with their payments on other days.
fn add_hidden_bills(edit patterns: List<Pattern>, all: Source) {
  proved require in_date_order(all.charges) and are_sound(patterns, all.charges, all.period)
  claim are_sound(patterns, all.charges, all.period)

  while patterns.size < max_series_together {
    strays = left_by(patterns, all.charges)
    if strays.size < 2 { return }
    source = Source {
      ..all,
      charges: strays,
      is_picked_out: all.is_picked_out or patterns.size > 0,
    }

    found = monthly_other_days.find(source) else return
    if not found.run.has_other_days() and other_days.loose_ends(found, source).is_empty() { return }
    if not has_room_for(found.run, patterns) { return }
    patterns.push(found)
  }
}

// Returns the patterns that stand out from the charges, or that grew from one that's `sure`.
fn convincing(patterns: [Pattern], sure: [Pattern], all: Source) -> List<Pattern> {
  proved require in_date_order(all.charges) and are_apart(patterns)
  claim are_apart(result) and every pattern in result { patterns.has(pattern) }

  var kept = copy patterns
  loop {
    // A series is final, so it can't rest on a pattern that has been dropped.
    weak = kept.filter(pattern => {
      beside = if pattern.verdict is :series { kept[..] } else { patterns }
      not sure.any(each => pattern.run.has_day(each.run.newest().charge.day))
        and not stands_out(pattern, beside, all)
    })

    if weak.is_empty() { return kept }
    kept.retain(pattern => not weak.has(pattern))
  }
}

// A payment on another day repeats a price. And monthly bills are charged at most four times in 90
// days, so they can't explain a place that's visited far more often.
fn may_have_other_days(charges: [Charge], strays: [Charge], today: Day) -> Bool {
  recent = strays.last_items(count_since(today - 90, strays))
  Set.of(recent.map(charge => charge.day)).size <= 4 * max_alike_series
    and Set.of(charges.map(charge => charge.cents)).size < charges.size
}

// Whether a pattern that has too many strays may be a bill even so, if those are late payments.
fn may_be_bill(pattern: Pattern, charges: [Charge]) -> Bool {
  proved require in_date_order(charges)

  run = pattern.run
  match run.rhythm() {
    :weekly | :fortnightly | :four_weekly | :two_monthly | :quarterly | :half_yearly =>
      pattern.verdict is :series
    :monthly => run.size() > 1
    // A monthly bill that has moved looks like several yearly ones.
    :yearly =>
      not monthly_other_days.comes_monthly(run.oldest().charge.day, [1, 2, 3], charges, _ => true)
  }
}
