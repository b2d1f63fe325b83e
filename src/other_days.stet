// Reads a bill's charges from the oldest on, allowing for payments on other days. A monthly one may
// be on any day, and one in weeks has to be two working days off.
import ./calendar { Cycle, Day, Rhythm, WeekendHabit, Window }
import ./evidence { Verdict }
import ./patterns { Pattern }
import ./runs { Charge, Fit, Payment, Period, Run, in_date_order, may_be_neighbors, within }

// Charges at one merchant that no other pattern has. `is_picked_out` says that they were chosen
// from among others, as by their price.
pub data Source { charges: [Charge], period: Period, is_picked_out: Bool }

// Returns the monthly pattern that suits the charges best.
pub fn Source.find(self) -> Pattern? {
  proved require in_date_order(@charges)
  claim if result is some(found) { found.run.is_among(@charges) and found.is_fair(@period) }

  @judge(try @best_of(@readings()))
}

// Returns the cycle's latest run, if it's still going.
pub fn Source.reading_in_weeks(self, cycle: Cycle) -> Run? {
  proved require in_date_order(@charges) and cycle.rhythm().is_in_weeks()
  claim if result is some(run) {
    run.is_among(@charges) and run.rhythm() == cycle.rhythm() and run.is_going(@period.today)
  }

  var payments = List<Payment>()
  for charge in @charges {
    invariant payments.is_empty() or (@is_chain(payments) and payments[0].cycle == cycle)

    if payments.last() is some(last) and charge.day <= last.charge.day { continue }
    turn = cycle.turn_paid_on(charge.day) else continue
    if payments.last()?.turn == turn { continue }
    payments = [Payment { cycle, turn, charge }]
    _ = @follow_until_move(edit payments)
  }

  if payments.is_empty() { return none }
  run = Run.ending(payments)
  if run.is_canceled(@period.today) or is_two_bills(run) { none } else { run }
}

// Charges that are off their day every other time are two bills that take turns.
fn is_two_bills(run: Run) -> Bool { run.size() > 5 and run.count_on_time() * 2 <= run.size() + 1 }

// Takes a pattern among the charges. Returns a better reading of the same bill, if it was also paid
// on other days.
pub fn Source.reread(self, pattern: Pattern) -> Pattern? {
  proved require in_date_order(@charges)
  proved require @period.has_extra_rhythms or not pattern.run.rhythm().is_extra()
  claim if result is some(found) { found.run.is_among(@charges) and found.is_fair(@period) }

  known = pattern.run
  if known.size() == @charges.size and known.days_off_on_time() == 0 { return none }
  if known.rhythm().is_in_weeks() {
    run = (try @reading_in_weeks(known.cycle())).with_habit(known.habit)
    if not run.has_other_days() or not may_replace(run, known) { return none }
    return @judge(Fit.new(run, [], @charges))
  }

  if known.rhythm() is not :monthly { return none }
  readings = @readings().filter(run => run.has_day(known.newest().charge.day))
  fit = try @best_of(readings.filter(run => may_replace(run, known)))
  if not fit.run.has_other_days() {
    // The oldest charge may have been late, and have pulled the cycle off its usual day.
    rest = try readings.first_where(run => {
      run.size() > 1 and run.size() == known.size() - 1 and run.total_days_off() == 0
    })

    if pattern.verdict is not :series or known.days_off_on_time() < 2 { return none }
    return Pattern { run: fit.run, verdict: :needs_history(try @before_earlier_payments(rest)) }
  }

  found = try @judge(fit)

  // A settled series isn't held back just for older evidence.
  is_settled = pattern.verdict is :series
    and fit.run.cycle() == known.cycle()
    and fit.run.next_day() == known.next_day()
    and not fit.is_next_day_in_doubt
  if is_settled and found.verdict is not :series { none } else { found }
}

// A payment that's only a few days late fits a cycle between that day and the usual one. So a run
// with no more charges may still be truer, if they show a usual day.
fn may_replace(run: Run, known: Run) -> Bool {
  if run.size() < known.size() { return false }
  run.size() > known.size() or not run.has_other_days() or run.is_punctual()
}

fn Source.best_of(self, readings: [Run]) -> Fit? {
  proved require in_date_order(@charges)
  claim if result is some(fit) { readings.has(fit.run) }

  Fit.new(try readings.min_by(run => rank(run)), readings, @charges)
}

// Lower is better. True dates come before size, or a cycle that's a day off would win by turning a
// spare charge into a payment. A tie goes to the run that began first, since it can ask for pages.
fn rank(run: Run) -> (Int, Int, Int, Int, Int, Int, Int) {
  (
    -closeness(run),
    -run.size(),
    -run.count_on_time(),
    run.oldest().charge.day,
    run.days_off_on_time(),
    Int(run.habit),
    -run.next_day(),
  )
}

fn closeness(run: Run) -> Int {
  run.payments.sum(payment => {
    on_the_day = match payment.timing {
      :on_time => 2
      :other_day => 0
      :moved => 3  // It stands for two charges, and counts for less than if both were on time.
    }

    max(on_the_day - run.days_off(payment), 0)
  })
}

pub fn Source.judge(self, fit: Fit) -> Pattern? {
  proved require in_date_order(@charges)
  claim if result is some(found) {
    found.run == fit.run and found.verdict.is_fair(found.run, @period)
  }

  is_crowded = @is_crowded(fit.run.before_moves())
  verdict = evidence.judge(fit, is_crowded, @period)
    else Verdict.needs_history(try @before_earlier_payments(fit.run))
  is_known = verdict is :series or fit.run.size() >= charges_to_show_drift
  if is_known and fit.run.rhythm() is :monthly and drifts(fit) {
    none
  } else {
    Pattern { run: fit.run, verdict }
  }
}

// No monthly bill stays within three days of a four-week rhythm for this many charges.
const charges_to_show_drift = 7

// A bill that comes every two or four weeks would pass for a monthly one that keeps moving.
fn drifts(fit: Fit) -> Bool {
  days = fit.run.payments.map(payment => payment.charge.day)
  gaps = List.filled_by(days.size - 1, i => days[i] - days[i + 1])
  if days.size >= charges_to_show_drift
      and List.filled_by(days.size, i => days[0] - 28 * i - days[i]).all(off => off.abs() <= 3) {
    return true
  }

  fit.four_weekly is not :no and gaps.count(gap => gap % 14 is 13 | 0 | 1) * 4 >= gaps.size * 3
}

// Later charges don't count, since they may be the same bill's.
fn Source.is_crowded(self, run: Run) -> Bool {
  proved require in_date_order(@charges)

  span = Window { first: run.oldest().charge.day, last: run.newest().charge.day }
  @is_picked_out or within(@charges, span).size > run.size()
}

// A bill's first charge may not be on its usual day, but one of this many will be.
const starts_per_bill = 4

// Returns every run that's still going, with each weekend habit.
fn Source.readings(self) -> List<Run> {
  proved require in_date_order(@charges)
  claim every run in result { run.is_among(@charges) and run.may_be_listed(@period) }

  var readings = List<Run>(), followed = Set<(Cycle, Int)>(), passed = Set<Day>()
  for at, charge in @charges {
    if @charges.get(at - 1)?.day == charge.day or passed.has(charge.day) { continue }
    for cycle in calendar.cycles_near(:monthly, charge.day) {
      turn = cycle.turn_paid_on(charge.day) else continue
      if followed.has((cycle, turn)) { continue }
      payments = @follow(Payment { cycle, turn, charge })

      // Starting again from each charge of a long bill would take quadratic time.
      for i, each in payments {
        if each.timing is :on_time { followed.add((each.cycle, each.turn)) }
        if i >= starts_per_bill { passed.add(each.charge.day) }
      }

      run = Run.ending(payments)
      if not run.is_canceled(@period.today) { readings.append(run.with_each_habit()) }
    }
  }

  readings
}

// Returns a bill's payments from `first` on, oldest first.
fn Source.follow(self, first: Payment) -> List<Payment> {
  proved require in_date_order(@charges)
  proved require first.is_on_time(first.cycle)
    and first.cycle is :monthly(_)
    and @charges.has(first.charge)
  claim @is_chain(result) and result[0] == first

  var payments: List<Payment> = [first]
  var moves = @follow_until_move(edit payments)
  if moves.is_empty() { return payments }

  // It has to have enough charges on its own day, or older pages that may show that it has.
  before = with_best_habit(Run.ending(payments))
  if @judge(Fit.new(before, [], @charges)) is none { return payments }

  while @best_move(payments[payments.size - 1].charge, moves, before.habit) is some(move) {
    invariant every each in moves { @may_follow(payments[payments.size - 1], each) }

    @extend(edit payments, move)
    moves = @follow_until_move(edit payments)
  }

  payments
}

spec fn Source.is_chain(self, payments: [Payment]) -> Bool {
  runs.is_chain(payments)
    and payments[0].cycle.rhythm().allows_skips()
    and every each in payments { @charges.has(each.charge) }
}

// Adds the payments on the present cycle. If a move ends them, returns the ways to read it.
fn Source.follow_until_move(self, edit payments: List<Payment>) -> List<Payment> {
  proved require in_date_order(@charges) and @is_chain(payments)
  claim @is_chain(payments) and payments[0] == (old payments)[0]
  claim every move in result { @may_follow(payments[payments.size - 1], move) }

  var turn = payments[payments.size - 1].turn + 1
  loop {
    invariant @is_chain(payments) and turn > payments[payments.size - 1].turn

    last = payments[payments.size - 1]
    if turn > last.turn + 2 { return [] }
    if @on_time_after(last, turn) is some(payment) {
      @extend(edit payments, payment)
    } else if @stand_in(payments, turn) is some(charge) {
      if last.timing is :other_day and last.cycle is :monthly(_) {
        moves = moves_to(last.charge, charge)
        if not moves.is_empty() { return moves }
      } else if last.timing is not :other_day or turn > last.turn + 1 {
        @extend(edit payments, Payment { cycle: last.cycle, turn, charge, timing: :other_day })
      }
    }

    turn += 1
  }
}

spec fn Source.may_follow(self, last: Payment, next: Payment) -> Bool {
  last.is_just_before(next)
    and next.is_in_its_turn()
    and next.cycle.rhythm() == last.cycle.rhythm()
    and @charges.has(next.charge)
}

fn Source.extend(self, edit payments: List<Payment>, take next: Payment) {
  proved require @is_chain(payments) and @may_follow(payments[payments.size - 1], next)
  claim @is_chain(payments) and payments[payments.size - 1] == old next
  claim payments[0] == (old payments)[0]

  payments.push(next)
}

// Of the turn's charges that are nearest in price, it takes the first. Another may be the next
// turn's payment. A bill in weeks prefers its very day.
fn Source.on_time_after(self, last: Payment, turn: Int) -> Payment? {
  proved require in_date_order(@charges)
  claim if result is some(next) {
    next.turn == turn
      and next.is_on_time(last.cycle)
      and @charges.has(next.charge)
      and runs.match_in_price_or_name(last.charge, next.charge)
  }

  charge = try within(@charges, last.cycle.window(turn))
    .filter(each => may_be_neighbors(last.charge, each))
    .min_by(each => {
      is_off_weekday = last.cycle.rhythm().is_in_weeks() and each.day != last.cycle.due(turn)
      ((each.cents - last.charge.cents).abs(), is_off_weekday)
    })

  Payment { cycle: last.cycle, turn, charge }
}

// Returns the charge that pays for a turn that has none in its allowed days, once they've passed.
fn Source.stand_in(self, payments: [Payment], turn: Int) -> Charge? {
  proved require in_date_order(@charges) and payments.size > 0
  claim if result is some(charge) {
    previous = payments[payments.size - 1]
    @charges.has(charge)
      and charge.cents == previous.charge.cents
      and charge.day > previous.charge.day
      and previous.cycle.is_too_early(turn + 1, charge.day)
      and (not previous.cycle.rhythm().is_in_weeks()
        or previous.cycle.is_two_days_off(turn, charge.day))
  }

  Payment { cycle, charge: last, .. } = payments[payments.size - 1]
  if cycle.window(turn).last >= @period.today { return none }
  days = Window { first: last.day + 1, last: cycle.window(turn + 1).first - 1 }
  @at_price(last.cents, days).first_where(charge => {
    if cycle.rhythm().is_in_weeks() { return cycle.just_misses(turn, charge.day) }
    not @is_another_bills(charge, payments)
  })
}

// A bill that has just moved has no pattern yet, so its charges are known by those before them.
fn Source.is_another_bills(self, charge: Charge, own: [Payment]) -> Bool {
  proved require in_date_order(@charges)

  recent = own.last_items(4)  // enough for those three months
  comes_monthly(charge.day, [-1, -2, -3], @charges, other => {
    other.cents == charge.cents and not recent.any(payment => payment.charge.day == other.day)
  })
}

// Whether at least two of these months, counted from `day`'s, have a charge that fits on that day.
pub fn comes_monthly(day: Day, months: [Int], charges: [Charge], fits: fn(Charge) -> Bool) -> Bool {
  proved require in_date_order(charges)

  cycle = Cycle.monthly(calendar.date_of(day).day)
  turn = cycle.turn_at(day)
  months.count(month => within(charges, cycle.window(turn + month)).any(each => fits(each))) >= 2
}

// Returns `second` as a payment of each cycle that both charges are on time for.
fn moves_to(first: Charge, second: Charge) -> List<Payment> {
  claim every move in result {
    move.charge == second
      and move.timing is :moved
      and move.cycle is :monthly(_)
      and move.is_in_its_turn()
      and (move.cycle.allows(move.turn - 1, first.day)
        or move.cycle.allows(move.turn - 2, first.day))
  }

  cycles = [first.day, second.day].flat_map(day => calendar.cycles_near(:monthly, day))
  Set.of(cycles).keys().filter_map(cycle => {
    turn = try cycle.turn_paid_on(second.day)
    months = turn - try cycle.turn_paid_on(first.day)
    if months is 1 | 2 { Payment { cycle, turn, charge: second, timing: :moved } } else { none }
  })
}

// Two charges may not show the new day exactly, so the ones that follow them help to choose it, and
// then the weekend habit that the bill had before.
fn Source.best_move(self, first: Charge, moves: [Payment], habit: WeekendHabit) -> Payment? {
  proved require in_date_order(@charges) and @charges.has(first)
  proved require every move in moves { move.cycle is :monthly(_) }
  claim if result is some(move) { moves.has(move) }

  moves.min_by(move => {
    turn = move.cycle.turn_paid_on(first.day) else panic("both charges of a move are on time")
    var payments: List<Payment> = [Payment { cycle: move.cycle, turn, charge: first }]
    _ = @follow_until_move(edit payments)
    run = Run.ending(payments)
    (-closeness(with_best_habit(run)), rank(run.with_habit(habit)))
  })
}

fn with_best_habit(run: Run) -> Run {
  run.with_each_habit().min_by(each => rank(each)) else panic("there are three habits")
}

// Returns the charges just before a run that may be its payments on other days. That can't be told
// until the payment before them is read. One may be a second in a row, which doesn't count.
pub fn Source.earlier_payments(self, run: Run) -> List<Charge> {
  proved require in_date_order(@charges)

  Payment { cycle, turn, charge: oldest, .. } = run.oldest()
  if run.size() == 1 and cycle.window(turn - 1).first < @period.since { return [] }
  days = Window { first: @period.since, last: cycle.window(turn).first - 1 }
  earlier = @at_price(oldest.cents, days)
  if run.rhythm().is_in_weeks() {
    is_likely = earlier is [only]
      and cycle.just_misses(turn - 1, only.day)
      and (not @is_crowded(run) or run.count_on_the_day() >= 3)
    return if is_likely { earlier } else { [] }
  }

  if earlier.size <= 2 { earlier } else { [] }
}

// Returns how far back to read to find the payment before a run's `earlier_payments`.
fn Source.before_earlier_payments(self, run: Run) -> Day? {
  proved require in_date_order(@charges)
  claim if result is some(day) { @period.may_ask_for(day) }

  earlier = @earlier_payments(run)
  if earlier.is_empty() { return none }
  Payment { cycle, turn, .. } = run.oldest()
  @period.unread(cycle.window(turn - 1 - earlier.size).first - 2)
}

// Returns the charges that the pattern doesn't have, but that may still be its bill's: those that
// wait for older pages, one since its last payment, and any second in a row on another day.
pub fn Source.loose_ends(self, pattern: Pattern) -> List<Charge> {
  proved require in_date_order(@charges)

  run = pattern.run
  if not run.rhythm().allows_skips() { return [] }
  var ends = if pattern.verdict is :series { List<Charge>() } else { @earlier_payments(run) }
  for at, payment in run.payments {
    later = run.payments.get(at - 1)
    is_unpaid = if later is some(next) {
      payment.timing is :other_day and next.timing is :on_time and next.turn == payment.turn + 2
    } else {
      run.size() > 1
    }

    if not is_unpaid { continue }
    days = Window { first: payment.charge.day + 1, last: later?.charge.day else @period.today }
    if @at_price(payment.charge.cents, days).first() is some(charge)
        and (run.rhythm() is :monthly or payment.cycle.just_misses(payment.turn + 1, charge.day)) {
      ends.push(charge)
    }
  }

  ends
}

// Returns one charge for each day, since any others are for bills that come together with this one.
fn Source.at_price(self, cents: Int, days: Window) -> List<Charge> {
  proved require in_date_order(@charges)
  claim every charge in result {
    @charges.has(charge) and charge.cents == cents and days.first <= charge.day <= days.last
  }

  var found = within(@charges, days).filter(charge => charge.cents == cents)
  found.dedup_by(charge => charge.day)
  found
}
