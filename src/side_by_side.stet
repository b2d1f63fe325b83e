// Reads a merchant's bills one at a time, if reading them together has lost one or mixed them up.
import ./bills { Bill }
import ./calendar { Cycle, Day, Window }
import ./evidence
import ./habits { max_alike_series, max_series_together }
import ./owners { Owners }
import ./patterns { Pattern, are_apart, are_fair, are_sound }
import ./runs {
  Charge, Period, Run, count_since, have_own_positions, in_date_order, left_by, within,
}
import ./stretches
import ./together

// Takes the patterns that the charges make together, and keeps those that agree with the bills.
pub fn untangle(found: [Pattern], merchant: [Charge], period: Period) -> List<Pattern> {
  proved require in_date_order(merchant) and have_own_positions(merchant)
  proved require are_sound(found, merchant, period)
  claim are_sound(result, merchant, period)

  if is_all_explained(found, merchant, period.today) { return found }
  known = bills.at_merchant(merchant, found, period.today)
  patterns = if is_tangled(known, found, period.today) {
    read_apart(known, found, merchant, period)
  } else {
    copy found
  }

  if period.has_older { with_hints(patterns, known, merchant, period) } else { patterns }
}

// Nothing is left over, and no pattern could have part of another.
fn is_all_explained(found: [Pattern], merchant: [Charge], today: Day) -> Bool {
  if merchant.size < 3 { return true }
  if found.sum(pattern => pattern.run.size()) < merchant.size { return false }
  found.size == 1
    or found.all(
      (Pattern { run, .. }) => has_one_price(run)
        and run.total_days_off() == 0
        and not run.is_overdue(today)
    )
}

fn has_one_price(run: Run) -> Bool {
  run.payments.all(each => each.charge.cents == run.newest().charge.cents)
}

fn is_tangled(known: [Bill], found: [Pattern], today: Day) -> Bool {
  match known {
    [] => false
    [only] => is_cut_up(only, found, today)
    else => known.any(bill => has_changed(bill, today))
      or found.any(pattern => pattern.run.next_day() <= today)
  }
}

fn has_changed(bill: Bill, today: Day) -> Bool {
  cents = bill.latest().newest().charge.cents
  bill.latest().is_overdue(today) or bill.charges().any(charge => charge.cents != cents)
}

// Whether a pattern that has several prices took only some of a paid bill's charges at one price.
fn is_cut_up(bill: Bill, found: [Pattern], today: Day) -> Bool {
  latest = bill.latest()
  has_one_price(latest) and not latest.is_overdue(today) and found.any((Pattern { run, .. }) => {
    not has_one_price(run) and run.overlaps(latest) and not has_all_of(run, latest)
  })
}

fn has_all_of(run: Run, part: Run) -> Bool {
  Set.of(run.positions()).has_all(Set.of(part.positions()))
}

fn read_apart(
  known: [Bill],
  found: [Pattern],
  merchant: [Charge],
  period: Period,
) -> List<Pattern> {
  proved require in_date_order(merchant) and have_own_positions(merchant)
  proved require are_sound(found, merchant, period)
  claim are_sound(result, merchant, period)

  ledger = Ledger { known, owners: Owners.of(known, bill => bill.positions()) }
  right = found.filter(pattern => ledger.agrees_with(pattern.run, period))
  series = right.filter(pattern => pattern.verdict is :series)
  apart = first_apart(with_misread(series, ledger, merchant, period) + right)

  // The bills are a guess too, and a wrong one if a paid series' last charge is now in no pattern.
  if ledger.has_lost_one(found, apart, period) { found } else { apart }
}

// A merchant's bills, and which of them has each charge.
type Ledger { known: [Bill], owners: Owners }

fn Ledger.agrees_with(self, run: Run, period: Period) -> Bool {
  shares = @owners.shares(run)
  is_whole = shares.all((number, share) => share == @known[number].size())
  (is_whole and not run.is_overdue(period.today))
    or shares.all((number, _) => is_left_as_read(@known[number], period))
}

fn Ledger.has_lost_one(self, found: [Pattern], apart: [Pattern], period: Period) -> Bool {
  kept = Set.of(apart.flat_map(pattern => pattern.run.positions()))
  found.any((Pattern { run, verdict }) => {
    last = run.newest().charge.position
    is_unlisted = @owners.get(last) is some(number)
      and (@known[number].latest().is_canceled(period.today)
        or (is_left_as_read(@known[number], period) and run.rhythm() is not :yearly))
    verdict is :series
      and not run.is_overdue(period.today)
      and not kept.has(last)
      and not is_unlisted
  })
}

// Each misread bill is read again with a share of the charges that are in no bill. The shares add
// up to the merchant's size, so that it's no more work than reading the merchant once more. A small
// merchant's add up to this, which is still quick.
const min_charges_reread = 500

// Adds the patterns of each bill that isn't in one of the series.
fn with_misread(
  series: [Pattern],
  ledger: Ledger,
  merchant: [Charge],
  period: Period,
) -> List<Pattern> {
  proved require in_date_order(merchant) and have_own_positions(merchant)
  proved require are_fair(series, merchant, period)
  claim are_fair(result, merchant, period)

  settled = Set.of(series.flat_map(pattern => pattern.run.positions()))
  by_owner = merchant.group_by(charge => ledger.owners.get(charge.position))
  misread = by_owner.count((number, own) => number is not none and not settled.has(own[0].position))
  loose = left_by(series, merchant).filter(charge => ledger.owners.get(charge.position) is none)
  var patterns = copy series
  for number, bill in ledger.known {
    invariant are_fair(patterns, merchant, period)

    own = by_owner.get(number) else continue
    if settled.has(own[0].position) or is_left_as_read(bill, period) { continue }

    nearby = loose.last_items(max(merchant.size, min_charges_reread) / misread)
    spare = left_by(patterns.last_items(max_series_together), nearby)
    prove every charge in own + spare { merchant.has(charge) }
    patterns.append(read_bill(bill, own, spare, period))
  }

  patterns
}

// A call can't be shown a bill at a rhythm that it doesn't know, however that's read.
fn is_left_as_read(bill: Bill, period: Period) -> Bool {
  not period.rhythms().has(bill.latest().rhythm()) and not bill.latest().is_canceled(period.today)
}

// Reads a bill as if it were the merchant's only one. `loose` has charges that are in no bill.
fn read_bill(bill: Bill, own: [Charge], loose: [Charge], period: Period) -> List<Pattern> {
  proved require in_date_order(own) and have_own_positions(own + loose)
  claim are_fair(result, own + loose, period)

  latest = bill.latest()
  is_canceled = latest.is_canceled(period.today)
  if is_canceled and count_since(latest.newest().charge.day + 1, loose) == 0 { return [] }

  found = read_as(latest, (own + loose).sorted_by(charge => (charge.day, charge.cents)), period)
  prove are_fair(found, own + loose, period)
  if is_canceled {
    // A last charge at a price of its own is more likely a purchase.
    return found.filter(each => each.run.prices() is [a, b, ..] and evidence.is_similar_price(a, b))
  }

  is_whole = found.any(pattern => has_all_of(pattern.run, latest))
  if is_whole or loose.is_empty() or evidence.has_varying_price(latest) { return found }
  read_as(latest, own, period)
}

// Returns the patterns that go on with the stretch.
fn read_as(stretch: Run, charges: [Charge], period: Period) -> List<Pattern> {
  proved require in_date_order(charges) and have_own_positions(charges)
  claim are_fair(result, charges, period)

  together.best_reading(charges, period).filter((Pattern { run, verdict }) => {
    run.overlaps(stretch) and (verdict is not :series or run.rhythm() == stretch.rhythm())
  })
}

// Leaves out each pattern that shares a charge with one before it.
fn first_apart(patterns: [Pattern]) -> List<Pattern> {
  claim are_apart(result) and every pattern in result { patterns.has(pattern) }

  var kept = List<Pattern>(), taken = Set<Size>()
  for pattern in patterns {
    invariant are_apart(kept) and every each in kept {
      patterns.has(each)
        and every payment in each.run.payments { taken.has(payment.charge.position) }
    }

    if pattern.run.payments.any(payment => taken.has(payment.charge.position)) { continue }
    taken.extend(pattern.run.positions())
    kept.push(pattern)
  }

  kept
}

// The pages so far may have too little of a stopped bill to show it, and enough to hide a monthly
// one beside it. Adds those that may be hidden so, which ask for more.
fn with_hints(
  patterns: [Pattern],
  known: [Bill],
  merchant: [Charge],
  period: Period,
) -> List<Pattern> {
  proved require in_date_order(merchant) and are_fair(patterns, merchant, period)
  claim are_sound(result, merchant, period)

  stopped = Set.of(
    known.filter(bill => bill.latest().is_canceled(period.today)).flat_map(bill => bill.positions())
  )

  unsettled = left_by(patterns.filter(pattern => pattern.verdict is :series), merchant)
  var all = copy patterns
  for _, same_price in runs.by_price(unsettled) {
    invariant are_fair(all, merchant, period)

    all.append(hints_in(same_price, stopped, period))
  }

  first_apart(all + hints_in(unsettled, stopped, period))
}

// A monthly bill has a charge in any span of this many days.
const month = 35

fn hints_in(group: [Charge], stopped: Set<Size>, period: Period) -> List<Pattern> {
  proved require in_date_order(group)
  claim are_fair(result, group, period)

  if not has_thinned_out(group, period) { return [] }
  charges = group.filter(charge => not stopped.has(charge.position))
  if not may_be_monthly_bills(charges, period) { return [] }
  monthly_runs(charges, period.today).filter_map(run => {
    if run.size() < 2 or run.is_canceled(period.today) { return none }
    Pattern { run, verdict: :needs_history(try run.unread_back_to(period)) }
  })
}

fn may_be_monthly_bills(charges: [Charge], period: Period) -> Bool {
  proved require in_date_order(charges)

  later = count_since(period.since + month, charges)
  count_days(charges[..charges.size - later]) <= 2 * max_alike_series
    and charges.last_items(later).all(charge => follows_another(charge, charges))
}

// Returns one for each of the latest charges, since any of them may have been sent already.
fn monthly_runs(charges: [Charge], today: Day) -> List<Run> {
  proved require in_date_order(charges)
  claim every run in result { run.rhythm() is :monthly and run.is_among(charges) }

  var found = charges.last_items(count_since(today - month, charges))
    .filter_map(last => stretches.on_its_day(:monthly, last, charges))
  if runs.best_fit(:monthly, charges, today) is some(fit)
      and has_one_price(fit.run)
      and fit.run.size() > 2 {
    found.push(fit.run)
  }

  found
}

// Whether the last month has fewer charges than the first, and neither has more than bills would.
// The first is taken to be long and the last short, so that a bill that has stopped isn't
// overlooked.
fn has_thinned_out(charges: [Charge], period: Period) -> Bool {
  first_month = charges.size - count_since(period.since + month, charges)
  last_month = runs.last_four_weeks(charges, period.today)
  charges.size > 2
    and last_month.size < first_month <= 2 * max_series_together
    and count_days(last_month) <= max_alike_series
}

fn count_days(charges: [Charge]) -> Int { charges.chunks_by(charge => charge.day).size }

fn follows_another(charge: Charge, charges: [Charge]) -> Bool {
  proved require in_date_order(charges)

  cycle = Cycle.monthly(calendar.date_of(charge.day).day)
  Window { first, last } = cycle.window(cycle.turn_at(charge.day) - 1)

  // A weekend that moves it to Friday can leave it just four weeks after the one before.
  not within(charges, Window { first, last: max(last, charge.day - 28) }).is_empty()
}
