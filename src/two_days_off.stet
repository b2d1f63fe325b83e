// The rule for a bill in weeks that's paid outside its allowed days. A charge that's two working
// days off pays for its turn, but never for two turns in a row, and the bill keeps its day.
import ./calendar { Cycle, Rhythm }
import ./evidence
import ./patterns { Pattern }
import ./runs { Charge, Fit, Payment, Run, count_since, in_date_order }
import ./source { Source }

// Returns the likeliest bill in weeks, if it has such a payment or may have. Its rhythm may be one
// that the call doesn't know.
pub fn find(source: Source) -> Pattern? {
  proved require in_date_order(source.charges)
  claim if result is some(bill) {
    bill.run.is_among(source.charges)
      and bill.run.is_going(source.period.today)
      and bill.verdict.is_fair(bill.run, source.period)
  }

  run = try likely_cycles(source.charges)
    .filter_map(cycle => latest_run(cycle, source))
    .min_by(each => (-each.count_on_the_day(), each.skipped_turns()))
  if not is_orderly(run, source.charges) { return none }
  bill = try pattern_of(run, source)
  may_have_one = run.has_other_days()
    or not (loose_ends(bill, source) + earlier_payments(run, source)).is_empty()
  if may_have_one { bill } else { none }
}

// Returns the `known` run's bill with such payments added, if it has any.
pub fn reread(known: Run, source: Source) -> Pattern? {
  proved require in_date_order(source.charges) and known.rhythm().is_in_weeks()
  proved require source.period.has_extra_rhythms or not known.rhythm().is_extra()
  claim if result is some(found) {
    found.run.is_among(source.charges) and found.is_fair(source.period)
  }

  run = (try latest_run(known.cycle(), source)).with_habit(known.habit)
  if run.has_other_days() and run.may_replace(known) { pattern_of(run, source) } else { none }
}

fn pattern_of(run: Run, source: Source) -> Pattern? {
  proved require in_date_order(source.charges)
  claim if result is some(found) {
    found.run == run and found.verdict.is_fair(run, source.period)
  }

  verdict = try source.judge(Fit.new(run, [], source.charges), () => earlier_payments(run, source))
  Pattern { run, verdict }
}

// Returns the cycle's latest run, if it's still going.
fn latest_run(cycle: Cycle, source: Source) -> Run? {
  proved require in_date_order(source.charges) and cycle.rhythm().is_in_weeks()
  claim if result is some(run) {
    run.is_among(source.charges)
      and run.rhythm() == cycle.rhythm()
      and run.is_going(source.period.today)
  }

  var payments = List<Payment>()
  for charge in source.charges {
    invariant payments.is_empty() or (source.is_chain(payments) and payments[0].cycle == cycle)

    if payments.last() is some(last) and charge.day <= last.charge.day { continue }
    turn = cycle.turn_paid_on(charge.day) else continue
    if payments.last()?.turn == turn { continue }
    payments = payments_from(Payment { cycle, turn, charge }, source)
  }

  if payments.is_empty() { return none }
  run = Run.ending(payments)
  if run.is_canceled(source.period.today) or is_two_bills(run) { none } else { run }
}

// Charges that are off their day every other time are two bills that take turns.
fn is_two_bills(run: Run) -> Bool { run.size() > 5 and run.count_on_time() * 2 <= run.size() + 1 }

// Returns a bill's payments from `first` on, oldest first.
fn payments_from(take first: Payment, source: Source) -> List<Payment> {
  proved require in_date_order(source.charges) and source.charges.has(first.charge)
  proved require first.is_on_time(first.cycle) and first.cycle.rhythm().is_in_weeks()
  claim source.is_chain(result) and result[0] == old first

  var turn = first.turn + 1
  var payments: List<Payment> = [first]
  loop {
    invariant turn > payments[payments.size - 1].turn

    last = payments[payments.size - 1]
    if turn > last.turn + 2 { return payments }
    if source.on_time_after(last, turn, each => each.day == last.cycle.due(turn)) is some(payment) {
      source.extend(edit payments, payment)
    } else if stand_in(last, turn, source) is some(payment) {
      source.extend(edit payments, payment)
    }

    turn += 1
  }
}

// Returns the payment for a turn that has no charge in its allowed days.
fn stand_in(last: Payment, turn: Int, source: Source) -> Payment? {
  proved require in_date_order(source.charges) and last.cycle.rhythm().is_in_weeks()
  proved require last.turn < turn <= last.turn + 2
  claim if result is some(next) { source.may_follow(last, next) and next.turn == turn }

  if last.timing is :other_day and turn == last.turn + 1 { return none }
  charge = try source.possible_stand_ins(last, turn)
    .first_where(each => last.cycle.just_misses(turn, each.day))
  Payment { cycle: last.cycle, turn, charge, timing: :other_day }
}

pub fn loose_ends(pattern: Pattern, source: Source) -> List<Charge> {
  proved require in_date_order(source.charges)

  later =
    source.uncounted(pattern.run, (last, next) => last.cycle.just_misses(last.turn + 1, next.day))
  if pattern.verdict is :series { later } else { earlier_payments(pattern.run, source) + later }
}

// Returns the charge just before a run, if older pages may show that it's such a payment.
fn earlier_payments(run: Run, source: Source) -> List<Charge> {
  proved require in_date_order(source.charges)

  Payment { cycle, turn, .. } = run.oldest()
  earlier = source.same_price_before(run)
  is_likely = earlier is [only]
    and cycle.just_misses(turn - 1, only.day)
    and (not source.has_others_during(run) or run.count_on_the_day() >= 3)
  if is_likely { earlier } else { [] }
}

// The wider days make it easier to see a bill in shopping, so little else may be in doubt.
fn is_orderly(run: Run, charges: [Charge]) -> Bool {
  exceptions = run.size() - run.count_on_time() + run.skipped_turns()
  if exceptions > max(run.count_on_time() / 2, 2) { return false }
  is_exact = run.days_off_on_time() == 0
  has_strays = count_since(run.oldest().charge.day, charges) > run.size()
  is_long = run.count_on_time() >= evidence.charges_needed(run.rhythm(), 2)
  is_exact or (is_long and not has_strays and not evidence.has_varying_price(run))
}

// Of this many of a bill's latest charges, two came on the very day.
pub const charges_to_show_cycle = 5

// Two working days, and a weekend between them.
const max_days_off = 4

fn likely_cycles(charges: [Charge]) -> List<Cycle> {
  claim every cycle in result { cycle.rhythm().is_in_weeks() }

  latest = charges.last_items(charges_to_show_cycle)
  var cycles = List<Cycle>()
  for rhythm in Rhythm.all {
    if not rhythm.is_in_weeks() or latest.size < 2 { continue }
    if latest[latest.size - 1].day - latest[0].day
        < (latest.size - 1) * rhythm.days - 2 * max_days_off {
      continue
    }

    for charge in latest {
      is_repeated =
        latest.any(other => [1, 2].any(turns => other.day == charge.day - turns * rhythm.days))
      if is_repeated and calendar.cycle_due_on(rhythm, charge.day) is some(cycle) {
        cycles.push_unique(cycle)
      }
    }
  }

  cycles
}
