// Reads a merchant's bills one at a time, if reading them together has lost one or mixed them up.
import ./bills { Bill }
import ./calendar { Cycle, Day, Window }
import ./evidence { Pattern }
import ./finder { are_apart, are_sound, best_reading, max_alike_series, max_series_together }
import ./leftovers { count_since, left_by }
import ./runs { Charge, Period, Run, have_own_positions, in_date_order, within }
import ./stretches

// Takes the patterns that the charges make together, and keeps those that agree with the bills.
pub fn untangle(found: [Pattern], merchant: [Charge], period: Period) -> List<Pattern> {
  proved require in_date_order(merchant) and have_own_positions(merchant)
  proved require are_sound(found, merchant, period)
  claim are_sound(result, merchant, period)

  if is_plain(found, merchant, period.today) { return found }
  known = bills.at_merchant(merchant, found, period.today)
  is_tangled = match known {
    [] => false
    [only] => is_cut_up(only, found, period.today)
    else => known.any(bill => has_changed(bill, period.today))
      or found.any(pattern => pattern.run.next_day() <= period.today)
  }

  patterns = if is_tangled { read_apart(known, found, merchant, period) } else { copy found }
  if not period.has_older { return patterns }
  series = patterns.filter(pattern => pattern.verdict is :series)
  first_apart(patterns + hints(left_by(series, merchant), known, period))
}

// Nothing is left over, and no pattern could have part of another.
fn is_plain(found: [Pattern], merchant: [Charge], today: Day) -> Bool {
  if merchant.size < 3 { return true }
  if found.sum(pattern => pattern.run.size()) < merchant.size { return false }
  found.size == 1
    or found.all(
      (Pattern { run, .. }) => has_one_price(run)
        and run.total_days_off() == 0
        and not run.is_overdue(today)
    )
}

fn has_one_price(run: Run) -> Bool {
  run.payments.all(each => each.charge.cents == run.newest().charge.cents)
}

fn has_changed(bill: Bill, today: Day) -> Bool {
  cents = bill.latest().newest().charge.cents
  bill.latest().is_overdue(today) or bill.charges().any(charge => charge.cents != cents)
}

// Whether a pattern that has several prices took only some of a paid bill's charges at one price.
fn is_cut_up(bill: Bill, found: [Pattern], today: Day) -> Bool {
  latest = bill.latest()
  has_one_price(latest) and not latest.is_overdue(today) and found.any((Pattern { run, .. }) => {
    not has_one_price(run) and run.overlaps(latest) and not has_all_of(run, latest)
  })
}

fn has_all_of(run: Run, part: Run) -> Bool {
  Set.of(run.positions()).has_all(Set.of(part.positions()))
}

fn read_apart(
  known: [Bill],
  found: [Pattern],
  merchant: [Charge],
  period: Period,
) -> List<Pattern> {
  proved require in_date_order(merchant) and have_own_positions(merchant)
  proved require are_sound(found, merchant, period)
  claim are_sound(result, merchant, period)

  var owners = Map<Size, Size>()
  for number, bill in known {
    for charge in bill.charges() { owners[charge.position] = number }
  }

  by_owner = merchant
    .filter(charge => owners.has(charge.position))
    .group_by(charge => owners[charge.position])
  right = found.filter(pattern => {
    shares = pattern.run.positions()
      .filter_map(position => owners.get(position))
      .group_by(number => number)
    is_whole = shares.all((number, share) => share.size == by_owner[number].size)
    (is_whole and not pattern.run.is_overdue(period.today))
      or shares.all((number, _) => is_left_as_read(known[number], period))
  })

  var patterns = right.filter(pattern => pattern.verdict is :series)
  settled = Set.of(patterns.flat_map(pattern => pattern.run.positions()))
  misread = by_owner.filter((_, own) => not settled.has(own[0].position))
  loose =
    merchant.filter(charge => not owners.has(charge.position) and not settled.has(charge.position))
  for number, bill in known {
    own = misread.get(number) else continue
    if is_left_as_read(bill, period) { continue }

    // Together they get no more work than reading the merchant once more.
    nearby = loose.last_items(max(merchant.size, 500) / misread.size)
    patterns.append(
      read_bill(bill, own, left_by(patterns.last_items(max_series_together), nearby), period)
    )
  }

  // The bills are a guess too, and a wrong one if a paid series' last charge is now in no pattern.
  apart = first_apart(patterns + right)
  kept = Set.of(apart.flat_map(pattern => pattern.run.positions()))
  has_lost_one = found.any((Pattern { run, verdict }) => {
    last = run.newest().charge.position
    is_unlisted = owners.get(last) is some(number)
      and (known[number].latest().is_canceled(period.today)
        or (is_left_as_read(known[number], period) and run.rhythm() is not :yearly))
    verdict is :series
      and not run.is_overdue(period.today)
      and not kept.has(last)
      and not is_unlisted
  })

  if has_lost_one { found } else { apart }
}

// A call can't be shown a bill at a rhythm that it doesn't know, however that's read.
fn is_left_as_read(bill: Bill, period: Period) -> Bool {
  not period.rhythms().has(bill.latest().rhythm()) and not bill.latest().is_canceled(period.today)
}

// Reads a bill as if it were the merchant's only one. `loose` has charges that are in no bill.
fn read_bill(bill: Bill, own: [Charge], loose: [Charge], period: Period) -> List<Pattern> {
  latest = bill.latest()
  is_canceled = latest.is_canceled(period.today)
  if is_canceled and count_since(latest.newest().charge.day + 1, loose) == 0 { return [] }

  found = read_as(latest, (own + loose).sorted_by(charge => (charge.day, charge.cents)), period)
  if is_canceled {
    // A last charge at a price of its own is more likely a purchase.
    return found.filter(each => each.run.prices() is [a, b, ..] and evidence.is_similar_price(a, b))
  }

  is_whole = found.any(pattern => has_all_of(pattern.run, latest))
  if is_whole or loose.is_empty() or evidence.has_varying_price(latest) { return found }
  read_as(latest, own, period)
}

// Returns the patterns that go on with the stretch.
fn read_as(stretch: Run, charges: [Charge], period: Period) -> List<Pattern> {
  proved require in_date_order(charges) and have_own_positions(charges)
  claim every pattern in result { pattern.run.is_among(charges) and pattern.is_fair(period) }

  best_reading(charges, period).filter((Pattern { run, verdict }) => {
    run.overlaps(stretch) and (verdict is not :series or run.rhythm() == stretch.rhythm())
  })
}

// Leaves out each pattern that shares a charge with one before it.
fn first_apart(patterns: [Pattern]) -> List<Pattern> {
  claim are_apart(result) and every pattern in result { patterns.has(pattern) }

  var kept = List<Pattern>(), taken = Set<Size>()
  for pattern in patterns {
    invariant are_apart(kept) and every each in kept {
      patterns.has(each)
        and every payment in each.run.payments { taken.has(payment.charge.position) }
    }

    if pattern.run.payments.any(payment => taken.has(payment.charge.position)) { continue }
    taken.extend(pattern.run.positions())
    kept.push(pattern)
  }

  kept
}

// The pages so far may have too little of a stopped bill to show it, and enough to hide a monthly
// one beside it. Returns those that may be hidden so, which ask for more.
fn hints(unsettled: [Charge], known: [Bill], period: Period) -> List<Pattern> {
  stopped = Set.of(
    known
      .filter(bill => bill.latest().is_canceled(period.today))
      .flat_map(bill => bill.charges().map(charge => charge.position))
  )

  groups = unsettled.group_by(charge => charge.cents).values() + [copy unsettled]
  groups.flat_map(group => hints_in(group, stopped, period))
}

// A monthly bill has a charge in any span of this many days.
const month = 35

fn hints_in(group: [Charge], stopped: Set<Size>, period: Period) -> List<Pattern> {
  proved require in_date_order(group)
  claim every hint in result { hint.run.is_among(group) and hint.is_fair(period) }

  if not has_thinned_out(group, period) { return [] }
  charges = group.filter(charge => not stopped.has(charge.position))
  later = count_since(period.since + month, charges)
  if count_days(charges[..charges.size - later]) > 2 * max_alike_series
      or not charges.last_items(later).all(charge => follows_another(charge, charges)) {
    return []
  }

  // Each has to ask, since any of them may have been sent already.
  var going = charges.last_items(count_since(period.today - month, charges))
    .filter_map(last => stretches.on_its_day(:monthly, last, charges))
  if runs.best_fit(:monthly, charges, period.today) is some(fit)
      and has_one_price(fit.run)
      and fit.run.size() > 2 {
    going.push(fit.run)
  }

  going.filter_map(run => {
    if run.size() < 2 or run.is_canceled(period.today) { return none }
    Pattern { run, verdict: :needs_history(try run.unread_back_to(period)) }
  })
}

// Whether the last month has fewer charges than the first, and neither has more than bills would.
fn has_thinned_out(charges: [Charge], period: Period) -> Bool {
  first_month = charges.size - count_since(period.since + month, charges)
  last_month = charges.last_items(count_since(period.today - 27, charges))
  charges.size > 2
    and last_month.size < first_month <= 2 * max_series_together
    and count_days(last_month) <= max_alike_series
}

fn count_days(charges: [Charge]) -> Int { charges.chunks_by(charge => charge.day).size }

fn follows_another(charge: Charge, charges: [Charge]) -> Bool {
  proved require in_date_order(charges)

  cycle = Cycle.monthly(calendar.date_of(charge.day).day)
  Window { first, last } = cycle.window(cycle.turn_at(charge.day) - 1)

  // A weekend that moves it to Friday can leave it just four weeks after the one before.
  not within(charges, Window { first, last: max(last, charge.day - 28) }).is_empty()
}
