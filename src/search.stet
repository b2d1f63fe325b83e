// Shares out a merchant's charges among patterns, by trying groups of them in turn: all that are
// left, those at each price and those under each name.
import ./evidence
import ./glance
import ./groups
import ./leftovers { has_few_strays }
import ./on_time
import ./other_days
import ./patterns { Pattern, are_apart, are_sound }
import ./prices { Pool }
import ./readings
import ./runs { Charge, Period, have_own_positions, in_date_order, left_by }
import ./source { Source }

// Tries the simplest explanation first, and gives each later one the charges that are left.
pub fn at_usual_rhythms(merchant: [Charge], period: Period) -> List<Pattern> {
  proved require in_date_order(merchant)
  proved require have_own_positions(merchant)
  proved require not period.has_extra_rhythms
  claim are_sound(result, merchant, period)

  var search = Search { period, pool: Pool.new(merchant) }
  if groups.only_pattern(search.pool.charges(), period) is some(pattern) { search.keep(pattern) }
  if search.pool.charges().is_empty() { return search.patterns }

  // Prices tell bills apart from shopping, but may also cut up bills whose dates alone are plain.
  var dates_first = copy search
  dates_first.try_charges(dates_first.pool.charges())
  has_plain_dates = dates_first.patterns.size > search.patterns.size

  search.finish(merchant)
  if not has_plain_dates { return search.patterns }
  dates_first.finish(merchant)
  if dates_first.merit() > search.merit() { dates_first.patterns } else { search.patterns }
}

// The same with all eight rhythms, wherever an extra one may fit. It doesn't start from the latest
// charges alone, since those of two bills can easily pass for one's.
pub fn at_all_rhythms(merchant: [Charge], period: Period) -> List<Pattern> {
  proved require in_date_order(merchant)
  proved require have_own_positions(merchant)
  claim are_sound(result, merchant, period)

  if merchant.size < 2 { return [] }
  var search = Search { period, pool: Pool.new(merchant) }
  var dates_first = copy search
  dates_first.try_charges(dates_first.pool.charges())
  if dates_first.patterns is [only] and only.run.size() == merchant.size {
    return dates_first.patterns
  }

  search.pick_out(merchant)
  if search.patterns.is_empty() { return dates_first.patterns }
  search.try_charges(search.pool.charges())
  if dates_first.patterns.is_empty() { return search.patterns }
  dates_first.pick_out(merchant)
  dates_first.try_charges(dates_first.pool.charges())
  is_better = dates_first.merit() > search.merit()
    and not readings.cuts_up_a_bill(dates_first.patterns, search.patterns)
  if is_better { dates_first.patterns } else { search.patterns }
}

type Search { period: Period, pool: Pool, patterns: List<Pattern> = [] }
  claim every pattern in @patterns {
    pattern.is_fair(@period) and @pool.has_given_out(pattern.run)
  }
  claim are_apart(@patterns)

fn Search.keep(edit self, take pattern: Pattern) {
  proved require pattern.is_fair(@period)
  proved require @pool.holds_all_of(pattern.run)
  claim @pool.all == old @pool.all and @period == old @period
  claim every charge: Charge {
    @pool.has(charge)
      == ((old @pool).has(charge) and not (old pattern).run.positions().has(charge.position))
  }

  @pool.remove(pattern.run)
  @patterns.push(pattern)
}

// It's better to have more likely payments in series, then fewer series, then truer dates.
fn Search.merit(self) -> (Int, Int, Int) {
  series = @patterns.filter(pattern => pattern.verdict is :series)
  payments = series.sum(each => evidence.count_likely_payments(each.run))
  (payments, -series.size, -series.sum(each => each.run.total_days_off()))
}

fn Search.finish(edit self, merchant: [Charge]) {
  proved require in_date_order(merchant)
  proved require have_own_positions(merchant)
  proved require every charge in merchant { @pool.all.has(charge) }
  claim @pool.all == old @pool.all and @period == old @period

  @set_aside_canceled()
  @pick_out(merchant)
  @try_charges(@pool.charges())
  if half_yearly_hint(@pool.charges(), @period) is some(pattern) { @keep(pattern) }
}

fn Search.pick_out(edit self, merchant: [Charge]) {
  proved require in_date_order(merchant)
  proved require have_own_positions(merchant)
  proved require every charge in merchant { @pool.all.has(charge) }
  claim @pool.all == old @pool.all and @period == old @period

  @try_each_price()
  @try_each_name(merchant)
}

// The usual reading has been made already, so one with all the rhythms needn't repeat it.
fn Search.may_pass_over(self, charges: [Charge]) -> Bool {
  proved require in_date_order(charges)

  @period.has_extra_rhythms and not glance.may_have_extra_rhythm(charges, @period.today)
}

// Two of a canceled bill's charges that cost the same, a year apart, would pass for a yearly bill.
fn Search.set_aside_canceled(edit self) {
  claim @pool.all == old @pool.all and @period == old @period

  charges = @pool.charges()
  if charges.size < 3 { return }  // too few to have been a weekly or monthly series
  back_then = Period { ..@period, today: charges[charges.size - 1].day, has_older: false }
  found = on_time.patterns_in(charges, back_then)
  strays = left_by(found, charges)
  for pattern in found {
    if not pattern.run.is_canceled(@period.today) or not has_few_strays(pattern, strays) {
      continue
    }

    // A payment on another day may have kept it going.
    source = Source { charges, period: @period, is_picked_out: false }
    if other_days.reread(pattern, source) is none { @pool.remove(pattern.run) }
  }
}

// A fixed price picks a subscription out from other purchases.
fn Search.try_each_price(edit self) {
  claim @pool.all == old @pool.all and @period == old @period

  // Payments on other days come last, since one may be another subscription's first at a new price.
  var waiting = Set<Int>()
  for cents in @pool.prices() {
    if waiting.has(cents) { continue }
    found = @patterns_at(cents)
    if found.any(pattern => pattern.run.has_other_days()) {
      waiting.add(cents)
      waiting.extend(found.flat_map(pattern => pattern.run.prices()))
    } else {
      @keep_with_new_prices(found)

      // Another bill may have just come to the same price.
      if not found.is_empty() and @pool.new_price_hint(cents, @period) is some(hint) { @keep(hint) }
    }
  }

  for cents in waiting { @keep_with_new_prices(@patterns_at(cents)) }
}

fn Search.patterns_at(self, cents: Int) -> List<Pattern> {
  claim are_apart(result)
  claim every pattern in result { pattern.is_fair(@period) and @pool.holds_all_of(pattern.run) }

  if @pool.at_price(cents).size < 2 or @may_pass_over(@pool.at_price(cents)) { return [] }
  if @pool.with_earlier_monthly_prices(cents) is some(charges) {
    found = groups.patterns_in(charges, @period, is_picked_out: true)
    if found.any(pattern => pattern.run.has_other_days()) { return found }
  }

  found =
    groups.patterns_in(@pool.with_earlier_prices(cents, @period), @period, is_picked_out: true)
  if found.is_empty() and @pool.new_price_hint(cents, @period) is some(hint) { return [hint] }
  found
}

fn Search.keep_with_new_prices(edit self, found: [Pattern]) {
  proved require are_apart(found)
  proved require every each in found { each.is_fair(@period) and @pool.holds_all_of(each.run) }
  claim @pool.all == old @pool.all and @period == old @period

  first_new = @patterns.size
  for at, pattern in found {
    invariant every i in at..found.size { @pool.holds_all_of(found[i].run) }

    @keep(pattern)
  }

  for at in first_new..@patterns.size { @add_new_price(at) }
}

fn Search.add_new_price(edit self, at: Size) {
  claim @pool.all == old @pool.all and @period == old @period

  edit pattern = @patterns[at]
  if pattern.verdict is not :series { return }
  @pool.add_new_price(edit pattern.run)
  @pool.remove(pattern.run)
}

// A longer name picks out a bill that varies, such as "Shell Energy" from fuel at "Shell".
fn Search.try_each_name(edit self, merchant: [Charge]) {
  proved require in_date_order(merchant)
  proved require have_own_positions(merchant)
  proved require every charge in merchant { @pool.all.has(charge) }
  claim @pool.all == old @pool.all and @period == old @period

  left = merchant.filter(charge => @pool.has(charge))
  prove in_date_order(left)
  by_name = left.group_by(charge => charge.name.value)
  if by_name.size < 2 { return }
  prove every name, same_name in by_name {
    every charge in same_name {
      merchant.has(charge) and charge.name.value == name and @pool.holds(charge)
    }
  }

  for _, same_name in by_name {
    invariant every name, waiting in by_name {
      not _rest.has(name) or every charge in waiting { @pool.holds(charge) }
    }

    prove in_date_order(same_name)
    @try_charges(same_name)
  }
}

fn Search.try_charges(edit self, charges: [Charge]) {
  proved require in_date_order(charges)
  proved require every charge in charges { @pool.holds(charge) }
  claim @pool.all == old @pool.all and @period == old @period
  claim @pool.has_lost_only(charges, old @pool)

  if @patterns.is_empty() and @may_pass_over(charges) { return }
  found = groups.patterns_in(charges, @period)
  for at, pattern in found {
    invariant every i in at..found.size { @pool.holds_all_of(found[i].run) }
    invariant @pool.has_lost_only(charges, old @pool)

    @keep(pattern)
  }
}

// In the usual rhythms, a half-yearly bill is two yearly series. Until both are settled, each makes
// the other look like shopping. So charges that are all half a year apart ask for the one before
// them.
fn half_yearly_hint(charges: [Charge], period: Period) -> Pattern? {
  proved require in_date_order(charges)
  claim if result is some(pattern) { pattern.run.is_among(charges) }
  claim if result is some(pattern) { pattern.is_fair(period) }

  if charges.size < 2 { return none }
  for i in 1..charges.size {
    if not is_half_a_year(charges[i].day - charges[i - 1].day) { return none }
  }

  // The charge before the oldest would belong with the second oldest.
  every_other = List.filled_by(charges.size / 2, i => charges[2 * i + 1])
  fit = try runs.best_fit(:yearly, every_other, period.today)
  if fit.run.size() >= 3 { return none }  // No yearly bill is read back further than that.
  Pattern { run: fit.run, verdict: :needs_history(try fit.run.unread_back_to(period)) }
}

// Each of the two charges may be a week from its due date.
fn is_half_a_year(days: Int) -> Bool { 181 - 14 <= days <= 184 + 14 }
