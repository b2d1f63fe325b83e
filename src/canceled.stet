// A bill that has been canceled can linger, as a run that's due a day or two later, or as some of
// its charges at a longer rhythm. This finds it by reading the charges as they stood back then.
import ./calendar { Day, Window }
import ./evidence
import ./groups
import ./habits { max_alike_series }
import ./owners { Owners }
import ./patterns { Pattern, are_apart }
import ./readings
import ./runs { Charge, Payment, Period, Run, in_date_order, within }
import ./taking_turns

// No two cycles that allow the same charge are due further apart than this.
const max_days_between_cycles = 14

// Leaves out the series that are only what's left of a canceled bill.
pub fn without_remains(patterns: [Pattern], merchant: [Charge], period: Period) -> List<Pattern> {
  proved require are_apart(patterns) and in_date_order(merchant) and period.has_extra_rhythms
  claim are_apart(result) and every pattern in result { patterns.has(pattern) }

  suspects = patterns
    .filter(pattern => {
      pattern.verdict is :series
        and (is_nearly_canceled(pattern.run, period.today)
          or not readings.has_plain_rhythm(pattern))
    })
    .sorted_by(pattern => -pattern.run.newest().charge.day)
  if suspects.is_empty() { return patterns }

  by_price = runs.by_price(merchant)
  owners =
    Owners.of(patterns, each => if each.verdict is :series { each.run.positions() } else { [] })

  var remains = Set<Size>()
  for number, Pattern { run, .. } in suspects {
    if remains.has(run.newest().charge.position) { continue }
    var groups: List<List<Charge>> = [
      Set.of(run.prices())
        .keys()
        .flat_map(cents => by_price[cents])
        .sorted_by(charge => charge.day),
    ]

    // A bill whose price varies only shows by its dates, and so beside few other series.
    if number < max_alike_series {
      names = Set.of(run.payments.map(payment => payment.charge.name))
      groups.push_unique(merchant.filter(charge => names.has(charge.name)))
      groups.push_unique(merchant)
    }

    for bill in groups.flat_map(group => canceled_with(run, group, period)) {
      remains.extend(remains_of(bill.run, patterns, owners))
    }
  }

  patterns.filter(pattern => not remains.has(pattern.run.newest().charge.position))
}

fn is_nearly_canceled(run: Run, today: Day) -> Bool {
  run.is_canceled(today + max_days_between_cycles)
}

// Returns the bills that the charges made when the run was last paid, and that have been canceled
// since.
fn canceled_with(run: Run, charges: [Charge], period: Period) -> List<Pattern> {
  proved require in_date_order(charges) and period.has_extra_rhythms

  is_part = may_be_part(run, charges)
  if not is_part and not is_nearly_canceled(run, period.today) { return [] }

  // A last charge at a new price may have been a purchase, and a bill that the run is part of may
  // have gone on after it.
  var days: List<Day> = [day_counted(run.newest())]
  if run.payments[0].charge.cents != run.payments[1].charge.cents {
    days.push(day_counted(run.payments[1]))
  }

  if is_part and charges.last() is some(last) and last.day > days[0] { days.push(last.day) }
  days
    .flat_map(day => bills_on(min(day, period.today), charges, period))
    .filter(pattern => pattern.run.is_canceled(period.today))
}

// A payment on another day only counts once the allowed days have passed.
fn day_counted(payment: Payment) -> Day {
  max(payment.charge.day, payment.cycle.window(payment.turn).last + 1)
}

fn bills_on(day: Day, charges: [Charge], period: Period) -> List<Pattern> {
  proved require in_date_order(charges) and period.has_extra_rhythms

  back_then = Period { ..period, today: day, has_older: false }
  known = within(charges, Window { first: period.since, last: back_then.today })
  bills = groups.patterns_in(known, back_then)
    .flat_map(pattern => taking_turns.bills_in(pattern, back_then))
  if not period.has_older { return bills }

  // A bill in weeks is undecided if its last charges were late, and is no less canceled for that.
  [only] = groups.patterns_in(known, Period { ..back_then, has_older: true }) else return bills
  run = only.run
  is_late =
    run.rhythm().is_in_weeks() and evidence.has_enough_charges(run) and not run.is_punctual()
  if is_late and run.size() == known.size { bills + [only] } else { bills }
}

// Whether other charges came between the run's latest, but no more than weekly bills could explain.
fn may_be_part(run: Run, charges: [Charge]) -> Bool {
  proved require in_date_order(charges)

  latest = run.payments.first_items(4)
  days = Window { first: latest[latest.size - 1].charge.day, last: latest[0].charge.day }
  weeks = (days.last - days.first) / 7 + 1
  between = within(charges, days).size - latest.size
  run.rhythm() is not :weekly and latest.size / 2 <= between <= max_alike_series * weeks
}

// Returns the positions in the series that are mostly the bill's, unless the series that it
// overlaps explain more than it does. `owners` says which series each position is in.
fn remains_of(bill: Run, patterns: [Pattern], owners: Owners) -> List<Size> {
  shared = owners.shares(bill)
  explained = shared.keys().sum(at => {
    // A purchase may have lengthened a run, but only at another rhythm. At its own it's a new
    // price.
    run = patterns[at].run
    run.size() - if run.rhythm() == bill.rhythm() { 0 } else { run.count_odd_prices() }
  })

  if explained > bill.size() { return [] }
  shared
    .filter_map((at, held) => if held * 2 >= patterns[at].run.size() { at } else { none })
    .flat_map(at => patterns[at].run.positions())
}
