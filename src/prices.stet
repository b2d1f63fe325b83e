// Follows a subscription across a change of price, at a merchant that has other charges too.
import ./calendar { Cycle, Day, Window }
import ./evidence { is_similar_price }
import ./glance
import ./monthly_other_days { comes_monthly }
import ./patterns { Pattern }
import ./runs {
  Charge, Fit, Payment, Period, Run, have_own_positions, in_date_order, may_be_neighbors, within,
}

// Among more charges than this, one that looks like a change of price is likely to be chance. It
// also keeps the search from taking quadratic time.
const max_rival_charges = 500

// Until a hint has been answered, a price that two monthly bills share has up to this many charges.
const max_shared_charges = 8

// A merchant's charges that aren't in a pattern yet, oldest first.
pub type Pool {
  pub readonly all: List<Charge>,
  removed: Set<Size> = Set(),  // by position, since `all` may be too long to shorten each time
  by_price: Map<Int, List<Charge>>,
}
  claim in_date_order(@all)
  claim every _, same_price in @by_price { in_date_order(same_price) }
  claim have_own_positions(@all)
  claim every cents, same_price in @by_price {
    every charge in same_price {
      charge.cents == cents and @all.has(charge) and not @removed.has(charge.position)
    }
  }

pub spec fn Pool.holds(self, charge: Charge) -> Bool { @all.has(charge) and @has(charge) }

pub spec fn Pool.holds_all_of(self, run: Run) -> Bool {
  every payment in run.payments { @holds(payment.charge) }
}

pub spec fn Pool.has_given_out(self, run: Run) -> Bool {
  every payment in run.payments { @all.has(payment.charge) and not @has(payment.charge) }
}

pub spec fn Pool.has_lost_only(self, charges: [Charge], before: Pool) -> Bool {
  every charge in before.all {
    not before.has(charge)
      or @has(charge)
      or any lost in charges { lost.position == charge.position }
  }
}

pub fn Pool.new(take charges: List<Charge>) -> Pool {
  proved require in_date_order(charges)
  proved require have_own_positions(charges)
  claim result.all == old charges

  by_price = runs.by_price(charges)
  Pool { all: charges, by_price }
}

pub fn Pool.has(self, charge: Charge) -> Bool { not @removed.has(charge.position) }

pub fn Pool.charges(self) -> List<Charge> {
  claim every charge in result { @holds(charge) }
  claim in_date_order(result)

  @all.filter(charge => @has(charge))
}

// Returns the prices, starting with the one that was charged last. A subscription's new price then
// gets to claim the charges at its old one.
pub fn Pool.prices(self) -> List<Int> {
  Set.of(@charges().reversed().map(charge => charge.cents)).keys()
}

pub fn Pool.at_price(self, cents: Int) -> [Charge] {
  claim in_date_order(result)
  claim every charge in result { @holds(charge) }

  @by_price.get(cents) else []
}

pub fn Pool.remove(edit self, run: Run) {
  proved require run.is_among(@all)
  claim @all == old @all
  claim every charge: Charge {
    @has(charge) == ((old self).has(charge) and not run.positions().has(charge.position))
  }

  @removed.extend(run.positions())
  prices = Set.of(run.prices()).keys()
  prove every payment in run.payments { prices.has(payment.charge.cents) }
  prove every charge in @all {
    not run.positions().has(charge.position) or prices.has(charge.cents)
  }

  for at, cents in prices {
    invariant every price, same_price in @by_price {
      in_date_order(same_price) and every charge in same_price {
        charge.cents == price
          and @all.has(charge)
          and (prices[at..].has(price) or not @removed.has(charge.position))
      }
    }

    if edit @by_price.get(cents) is some(same_price) {
      same_price.retain(charge => not @removed.has(charge.position))
    }
  }
}

// Returns the charges at this price, and those of the same subscription at its earlier prices.
pub fn Pool.with_earlier_prices(self, cents: Int, period: Period) -> List<Charge> {
  claim every charge in result { @holds(charge) }
  claim in_date_order(result)

  same_price = @at_price(cents)
  run = @longest_run(same_price, period) else return same_price
  earlier = run.charges().filter(charge => charge.cents != cents)
  if earlier.is_empty() {
    same_price
  } else {
    (earlier + same_price).sorted_by(charge => charge.day)
  }
}

// The same for a monthly bill whose payments on other days break its run. It takes every charge at
// each earlier price, and returns none if there's no such price.
pub fn Pool.with_earlier_monthly_prices(self, cents: Int) -> List<Charge>? {
  claim if result is some(charges) {
    in_date_order(charges) and every each in charges { @holds(each) }
  }

  var earlier = List<Charge>(), price = cents
  while @price_before(price) is some(before) {
    earlier.extend(@at_price(before))
    price = before
  }

  if earlier.is_empty() {
    none
  } else {
    (earlier + @at_price(cents)).sorted_by(charge => charge.day)
  }
}

// A bill's first charge at a price is on its usual day. The price before came monthly on that day,
// and had stopped by then.
fn Pool.price_before(self, cents: Int) -> Int? {
  first = try @at_price(cents).first()
  @prices_ending_before(first)
    .filter(price => comes_monthly(first.day, [-1, -2, -3], @at_price(price), _ => true))
    .min_by(price => (price - cents).abs())
}

// Returns the similar prices that were charged one or two months before, and not since `first`.
fn Pool.prices_ending_before(self, first: Charge) -> List<Int> {
  cycle = Cycle.monthly(calendar.date_of(first.day).day)
  turn = cycle.turn_at(first.day)
  [1, 2]
    .flat_map(back => @similar_charges(cycle.window(turn - back), first.cents))
    .map(charge => charge.cents)
    .filter(price => @at_price(price).last() is some(last) and last.day < first.day)
}

// Two monthly charges may be at a new price. If one of the last payments at the old price was on
// another day, it takes a third month before them to find it.
pub fn Pool.new_price_hint(self, cents: Int, period: Period) -> Pattern? {
  claim if result is some(hint) { hint.is_fair(period) and @holds_all_of(hint.run) }

  if not period.has_older or @at_price(cents).size > max_shared_charges { return none }
  var charges = copy @at_price(cents)
  if charges.size > 3 {
    // Another bill may have had that price already.
    other = (try runs.best_fit(:monthly, charges, period.today)).run.positions()
    charges.retain(charge => not other.has(charge.position))
  }

  if charges.size != 2 { return none }
  Fit { run, .. } = try runs.best_fit(:monthly, charges, period.today)
  if run.size() < 2 or run.skipped_turns() > 0 { return none }
  if @prices_ending_before(charges[0]).is_empty() and not @may_have_left_a_bill(run, period.today) {
    return none
  }

  back_to = try period.unread(run.cycle().window(run.oldest().turn - 3).first)
  Pattern { run, verdict: :needs_history(back_to) }
}

// Whether the charge before the run may have been at a price that another monthly bill still has.
fn Pool.may_have_left_a_bill(self, run: Run, today: Day) -> Bool {
  Payment { cycle, turn, charge: first, .. } = run.oldest()
  if @all.size > max_rival_charges { return false }
  within(@all, cycle.window(turn - 1))
    .filter(before => before.cents != first.cents and is_similar_price(before.cents, first.cents))
    .any(before => {
      same_price = @all.filter(each => each.cents == before.cents)
      same_price.size <= max_shared_charges
        and runs.best_fit(:monthly, same_price, today) is some(fit)
        and fit.run.size() >= max(same_price.size - 2, 2)
    })
}

// Returns the longest run among some charges at one price, with its payments at earlier prices.
fn Pool.longest_run(self, charges: [Charge], period: Period) -> Run? {
  proved require in_date_order(charges) and every charge in charges { @holds(charge) }
  claim if result is some(run) { @holds_all_of(run) }

  var found = List<Run>()
  for rhythm in period.rhythms() {
    invariant every run in found { @holds_all_of(run) and run.oldest().timing is :on_time }

    size = found.map(run => run.size()).max() else 2
    if not glance.may_outdo(size - 1, rhythm, charges) { break }
    if not glance.may_keep_to(rhythm, charges, period.today) { continue }
    if runs.best_fit(rhythm, charges, period.today) is some(fit) { found.push(fit.run) }
  }

  longest = try found.map(run => run.size()).max()
  if longest < 2 { return none }
  found.retain(run => run.size() == longest)

  // Two charges may fit several of the eight rhythms, and then only the earlier ones can tell.
  if not period.has_extra_rhythms { found.truncate(1) }
  found.map(run => @extended_back(run)).min_by(run => -run.size())
}

fn Pool.extended_back(self, take run: Run) -> Run {
  proved require @holds_all_of(run) and run.oldest().timing is :on_time
  claim @holds_all_of(result)

  while @earlier_payment(run) is some(payment) {
    invariant @holds_all_of(run) and run.oldest().timing is :on_time

    run.add_older(payment)
    run.extend_back(@at_price(payment.charge.cents))
  }

  run
}

// An earlier price was charged twice running, and stopped just as the run began. If it went on,
// it belongs to another subscription.
fn Pool.earlier_payment(self, run: Run) -> Payment? {
  proved require run.oldest().timing is :on_time
  claim if result is some(payment) {
    payment.is_just_before(run.oldest())
      and payment.is_on_time(run.oldest().cycle)
      and @holds(payment.charge)
  }

  Payment { cycle, turn, charge: oldest, .. } = run.oldest()
  before_that = cycle.window(turn - 2)
  afterward = Window {
    first: cycle.window(turn - 1).last + 1,
    last: cycle.window(turn + 1).first - 1,
  }

  charge = try @similar_charges(cycle.window(turn - 1), oldest.cents)
    .filter(each => {
      within(@at_price(each.cents), afterward).is_empty()
        and not within(@at_price(each.cents), before_that).is_empty()
    })
    .filter(each => may_be_neighbors(each, oldest))
    .min_by(each => (each.cents - oldest.cents).abs())
  Payment { cycle, turn: turn - 1, charge }
}

// Adds the first charge at a new price to a series. That price hasn't been repeated yet, so the
// charge has to be on the very day, or else the only one like it since the last payment.
pub fn Pool.add_new_price(self, edit run: Run) {
  claim every payment in run.payments { (old run).payments.has(payment) or @holds(payment.charge) }
  claim run.cycle() == (old run).cycle() and run.size() >= (old run).size()
  claim every today: Int { not (old run).is_going(today) or run.is_going(today) }

  Payment { cycle, turn, charge: newest, .. } = run.newest()
  window = cycle.window(turn + 1)
  similar = @similar_charges(Window { first: newest.day + 1, last: window.last }, newest.cents)
  next_day = run.next_day()
  charge = similar
      .filter(each => each.day == next_day or (similar.size == 1 and each.day >= window.first))
      .filter(each => may_be_neighbors(newest, each))
      .min_by(each => (each.cents - newest.cents).abs())
    else return
  run.add_newer(Payment { cycle, turn: turn + 1, charge })
}

fn Pool.similar_charges(self, window: Window, cents: Int) -> List<Charge> {
  claim every charge in result { @holds(charge) and window.first <= charge.day <= window.last }

  rivals = within(@all, window)
  if rivals.size > max_rival_charges { return [] }
  rivals.filter(charge => is_similar_price(charge.cents, cents) and @has(charge))
}
