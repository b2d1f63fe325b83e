// Cuts charges into stretches, which are runs that may have ended long ago. The search only follows
// runs that are still going, so by itself it can't tell a stopped bill's charges from shopping.
import ./calendar { Cycle, Day, Rhythm, WeekendHabit, Window }
import ./evidence { is_similar_price }
import ./glance
import ./habits { max_alike_series, max_series_together }
import ./leftovers
import ./runs { Charge, Fit, Payment, Period, Run, count_since, in_date_order, within }

// Returns the stretches, the latest first, as far back as they leave few strays. `is_picked_out`
// says that the charges were chosen from among others.
pub fn find(charges: [Charge], is_picked_out: Bool) -> List<Run> {
  proved require in_date_order(charges)

  var found = List<Run>(), rest = copy charges, strays = 0
  while rest.size > 1 and has_few(strays - spare_strays, charges.size - rest.size) {
    if is_too_busy(rest) { return [] }
    if ending_with_last(rest, is_picked_out) is some(run) {
      remove(edit rest, run)
      found.push(run)
    } else {
      _ = rest.pop()
      strays += 1
    }
  }

  if is_habit(found) { [] } else { found }
}

// Shopping can be cut into stretches too, but they're short and off their days, and leave strays.
// So each charge on its very day is a point for the stretches that were `found` together. Each
// that's off its day, each skipped turn and each charge that's only `at_ends` of stretches is one
// against.
pub fn are_convincing(found: [Run], at_ends: [Charge], strays: [Charge]) -> Bool {
  start = found.map(run => run.oldest().charge.day - days_of_lead_in).min() else return false
  points_for = found.sum(run => run.count_on_the_day() - charges_by_chance)
  points_against = found.sum(run => run.size() - run.count_on_the_day() + run.skipped_turns())
    + count_since(start, at_ends)
    + points_per_stray * count_since(start, strays)
  points_against <= points_for + points_forgiven
}

// Any two charges keep to some cycle, or nearly, so they earn a stretch nothing.
const charges_by_chance = 2

// Nothing explains a stray, so it's the surest sign of shopping. One outweighs a stretch of three
// charges, but not one of four.
const points_per_stray = 3

// A real bill may have one flaw, such as a charge that a holiday moved.
const points_forgiven = 1

// Shopping went on before its stretches as well, so strays count for this many days before them.
const days_of_lead_in = 90

// The latest few charges may all be strays, so it takes this many more to give up.
const spare_strays = 3

fn has_few(strays: Int, charges: Int) -> Bool { strays <= (charges + 1) / 5 }

// It only goes through the run's own days, since there may be thousands of charges before them.
fn remove(edit charges: List<Charge>, run: Run) {
  proved require in_date_order(charges)
  claim in_date_order(charges)

  positions = Set.of(run.positions())
  later = charges.split_off(charges.size - count_since(run.oldest().charge.day, charges))
  charges.append(later.filter(charge => not positions.has(charge.position)))
}

// Whether the last four weeks have more charges than a few bills would make.
fn is_too_busy(charges: [Charge]) -> Bool {
  latest = runs.last_four_weeks(charges, charges[charges.size - 1].day)
  latest.size > 4 * max_alike_series + max_series_together
    or latest.chunks_by(charge => charge.day).size > 4 * max_alike_series
}

// Whether more of them went on at once than a merchant's bills would, like a coffee on each
// weekday.
fn is_habit(found: [Run]) -> Bool {
  for at, run in found {
    beside = found[..at + 1].last_items(2 * max_series_together)
      .filter(other => other.oldest().charge.day <= run.newest().charge.day)

    // Bills that come together count as one, and a monthly one as half, since some have stopped.
    halves = Set.of(beside.map(each => each.cycle()))
      .keys()
      .sum(cycle => if cycle is :monthly(_) { 1 } else { 2 })
    if beside.size > max_series_together or halves > 2 * max_alike_series { return true }
  }

  false
}

// A run that may be a stretch, as `exact_run` or `rough_run` found it.
type Candidate { run: Run, kind: Kind }
type Kind = exact | rough

// Returns the stretch that ends with the last charge. It tries the shortest rhythm first.
fn ending_with_last(charges: [Charge], is_picked_out: Bool) -> Run? {
  proved require in_date_order(charges)

  last = try charges.last()
  var best: Candidate? = none
  for rhythm in Rhythm.all {
    if best is some(shorter) and shorter.rules_out(rhythm) { continue }
    candidate = candidate_at(rhythm, last, charges, is_picked_out) else continue
    if candidate.is_borrowed(charges) { continue }
    if best is some(shorter) and not candidate.outdoes(shorter) { continue }
    best = candidate
  }

  winner = try take best
  if winner.bends_for_last(charges) { none } else { take winner.run }
}

fn candidate_at(
  rhythm: Rhythm,
  last: Charge,
  charges: [Charge],
  is_picked_out: Bool,
) -> Candidate? {
  proved require in_date_order(charges)

  earlier_charges = if rhythm is :yearly { 1 } else { 2 }
  if not glance.follows_others(last, rhythm, charges, earlier_charges) { return none }
  if exact_run(rhythm, last, charges) is some(run) { return Candidate { run, kind: :exact } }
  Candidate { run: try rough_run(rhythm, last, charges, is_picked_out), kind: :rough }
}

fn Candidate.rules_out(self, longer: Rhythm) -> Bool {
  @kind is :exact and not is_rival(longer, @run)
}

// A last charge that an exact run has to bend for may be a purchase, or another bill's.
fn Candidate.bends_for_last(self, charges: [Charge]) -> Bool {
  proved require in_date_order(charges)

  @kind is :rough and exact_run(@run.rhythm(), @run.payments[1].charge, charges) is not none
}

// A stray can make a run with the charges of a more frequent bill.
fn Candidate.is_borrowed(self, charges: [Charge]) -> Bool {
  proved require in_date_order(charges)

  if leftovers.is_part_of_another(@run, charges) { return true }
  if @kind is :exact and is_long(@run) { return false }
  earlier = @run.payments[1..].first_items(2).map(payment => payment.charge)
  if @run.rhythm() is :monthly and earlier.all(charge => is_between_fortnights(charge, charges)) {
    return true
  }

  earlier.any(charge => {
    (@kind is :rough or on_day(charge.day, charges).size == 1)
      and Rhythm.all[..Int(@run.rhythm())].any(shorter => {
        glance.follows_others(charge, shorter, charges, 2)
          and exact_run(shorter, charge, charges) is not none
      })
  })
}

fn is_between_fortnights(charge: Charge, charges: [Charge]) -> Bool {
  proved require in_date_order(charges)

  [charge.day - 14, charge.day + 14].all(
    day => not within(charges, Window { first: day - 1, last: day + 1 }).is_empty()
  ) and within(charges, Window { first: charge.day - 12, last: charge.day + 12 }).size == 1
}

// A few charges in weeks may be monthly bills', however exact they are.
fn is_rival(rhythm: Rhythm, shorter: Run) -> Bool {
  rhythm is :monthly and (shorter.rhythm() is not :weekly or not is_long(shorter))
}

fn is_long(run: Run) -> Bool { run.size() >= evidence.charges_needed(run.rhythm(), 2) }

fn Candidate.outdoes(self, shorter: Candidate) -> Bool {
  is_truer = @run.count_on_the_day() > shorter.run.count_on_the_day()
  is_more_exact = @kind is :exact and shorter.kind is :rough
  if is_rival(@run.rhythm(), shorter.run) {
    return is_truer
      or (is_more_exact and is_long(@run))
      or (@kind is :exact and shorter.run.rhythm() is :weekly)
  }

  // Every second or third charge of a run keeps to a longer rhythm too.
  is_part = @run.payments.first_items(3).all(each => shorter.run.has_day(each.charge.day))
  not is_part and (is_truer or is_more_exact)
}

// Returns a run whose last charge was on the very day, as were enough for a series and most of all.
// It takes none that may be another bill's, which is due a day or two away.
fn exact_run(rhythm: Rhythm, last: Charge, charges: [Charge]) -> Run? {
  proved require in_date_order(charges)

  if rhythm is :yearly { return none }  // Any two charges may happen to be a year apart.
  run = try on_its_day(rhythm, last, charges)
  if run.count_on_the_day() >= evidence.charges_needed(rhythm, 0) { run } else { none }
}

// The same, however short it is.
pub fn on_its_day(rhythm: Rhythm, last: Charge, charges: [Charge]) -> Run? {
  proved require in_date_order(charges)
  claim if result is some(run) {
    run.rhythm() == rhythm and (not charges.has(last) or run.is_among(charges))
  }

  var readings = List<Run>()
  for cycle in calendar.cycles_near(rhythm, last.day) {
    invariant every run in readings {
      run.rhythm() == rhythm and (not charges.has(last) or run.is_among(charges))
    }

    readings.append(exact_readings(cycle, last, charges))
  }

  readings.filter(run => run.is_punctual()).min_by(run => (-run.count_on_the_day(), run.size()))
}

// Returns a run for each weekend habit that puts the last charge on its very day.
fn exact_readings(cycle: Cycle, last: Charge, charges: [Charge]) -> List<Run> {
  proved require in_date_order(charges)
  claim every run in result {
    run.rhythm() == cycle.rhythm() and (not charges.has(last) or run.is_among(charges))
  }

  turn = cycle.turn_paid_on(last.day) else return []
  WeekendHabit.all
    .filter(habit => habit.charge_day(cycle.due(turn)) == last.day)
    .map(
      habit => followed_exactly(
        Run.new(Payment { cycle, turn, charge: last }).with_habit(habit),
        charges,
      )
    )
}

fn followed_exactly(take run: Run, charges: [Charge]) -> Run {
  proved require in_date_order(charges) and run.oldest().timing is :on_time
  claim result.newest() == (old run).newest()
  claim every each in result.payments { (old run).payments.has(each) or charges.has(each.charge) }

  loop {
    invariant run.oldest().timing is :on_time

    Payment { cycle, turn, charge: later, .. } = run.oldest()
    day = run.habit.charge_day(cycle.due(turn - 1))
    charge = within(charges, cycle.window(turn - 1))
        .filter(each => runs.may_be_neighbors(each, later))
        .min_by(each => (each.day != day, (each.cents - later.cents).abs()))
      else return run
    may_be_own = charge.day == day
      or (is_similar_price(charge.cents, later.cents) and not goes_on_beside(charge, run, charges))
    if not may_be_own or belongs_to_older_bill(charge, run, charges) { return run }
    run.add_older(Payment { cycle, turn: turn - 1, charge })
  }
}

// Whether a charge that's off the run's day is followed a turn later by one that the run lacks.
fn goes_on_beside(charge: Charge, run: Run, charges: [Charge]) -> Bool {
  proved require in_date_order(charges)

  Payment { cycle, turn, charge: own, .. } = run.oldest()
  due = charge.day + cycle.due(turn) - cycle.due(turn - 1)
  within(charges, Window { first: min(due - 2, own.day), last: max(due + 2, own.day) }).size
    > on_day(charge.day, charges).size
}

// Where two bills come on one day and the run is the newer, the charge before it is the other's.
// That shows as one more charge in each of the next two turns, which is nearer to it in price.
fn belongs_to_older_bill(charge: Charge, run: Run, charges: [Charge]) -> Bool {
  proved require in_date_order(charges)

  run.payments.last_items(2).all(own => {
    rivals = on_day(own.charge.day, charges)
    rivals.size > on_day(charge.day, charges).size
      and rivals.any(
        each => (each.cents - charge.cents).abs() < (own.charge.cents - charge.cents).abs()
      )
  })
}

fn on_day(day: Day, charges: [Charge]) -> [Charge] {
  proved require in_date_order(charges)

  within(charges, Window { first: day, last: day })
}

// This keeps centuries of irregular charges from taking quadratic time.
const max_rough_turns = 100

// Returns a run that would have been a series, though it's off its day at times.
fn rough_run(rhythm: Rhythm, last: Charge, charges: [Charge], is_picked_out: Bool) -> Run? {
  proved require in_date_order(charges)

  // Only monthly bills come many at once.
  if rhythm is not :monthly
      and count_since(last.day - 2 * rhythm.days, charges) > 2 * max_alike_series + 1 {
    return none
  }

  back_then = Period {
    since: last.day - max_rough_turns * rhythm.days,
    today: last.day,
    has_older: false,
  }

  recent = within(charges, Window { first: back_then.since, last: last.day })
  readings = calendar.cycles_near(rhythm, last.day).filter_map(cycle => {
    var run = Run.new(Payment { cycle, turn: try cycle.turn_paid_on(last.day), charge: last })
    run.extend_back(recent)
    if evidence.has_enough_charges(run) { run } else { none }
  })

  run = try readings
    .flat_map(each => each.with_each_habit())
    .min_by(each => each.rank_by_length(recent))
  is_crowded = is_picked_out or evidence.is_crowded(run, recent)
  if evidence.judge(Fit.new(run, [], recent), is_crowded, back_then) is none { none } else { run }
}
