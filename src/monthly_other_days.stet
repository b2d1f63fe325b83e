// The rule for a monthly bill that's paid outside its allowed days. A charge on any day pays for
// its month, and two in a row on one day of the month move the bill to that day.
import ./calendar { Cycle, Day, WeekendHabit }
import ./patterns { Pattern }
import ./runs { Charge, Fit, Payment, Run, in_date_order, within }
import ./source { Source }

// Returns the monthly pattern that suits the charges best.
pub fn find(source: Source) -> Pattern? {
  proved require in_date_order(source.charges)
  claim if result is some(found) {
    found.run.is_among(source.charges) and found.is_fair(source.period)
  }

  pattern_of(try best_of(monthly_readings(source), source), source)
}

// Returns a better reading of a monthly pattern's bill, if it was also paid on other days.
pub fn reread(pattern: Pattern, source: Source) -> Pattern? {
  proved require in_date_order(source.charges)
  claim if result is some(found) {
    found.run.is_among(source.charges) and found.is_fair(source.period)
  }

  known = pattern.run
  readings = monthly_readings(source).filter(run => run.has_day(known.newest().charge.day))
  fit = try best_of(readings.filter(run => run.may_replace(known)), source)
  if not fit.run.has_other_days() {
    // The oldest charge may have been late, and have pulled the cycle off its usual day.
    rest = try readings.first_where(run => {
      run.size() > 1 and run.size() == known.size() - 1 and run.total_days_off() == 0
    })

    if pattern.verdict is not :series or known.days_off_on_time() < 2 { return none }
    back_to = try source.unread_before(earlier_payments(rest, source), rest)
    return Pattern { run: fit.run, verdict: :needs_history(back_to) }
  }

  found = try pattern_of(fit, source)

  // A settled series isn't held back just for older evidence.
  is_settled = pattern.verdict is :series
    and fit.run.cycle() == known.cycle()
    and fit.run.next_day() == known.next_day()
    and not fit.is_next_day_in_doubt
  if is_settled and found.verdict is not :series { none } else { found }
}

fn best_of(readings: [Run], source: Source) -> Fit? {
  proved require in_date_order(source.charges)
  claim if result is some(fit) { readings.has(fit.run) }

  Fit.new(try readings.min_by(run => rank_by_closeness(run)), readings, source.charges)
}

// Lower is better. True dates come before size, or a cycle that's a day off would win by turning a
// spare charge into a payment. A tie goes to the run that began first, since it can ask for pages.
fn rank_by_closeness(run: Run) -> (Int, Int, Int, Int, Int, Int, Int) {
  (
    -closeness(run),
    -run.size(),
    -run.count_on_time(),
    run.oldest().charge.day,
    run.days_off_on_time(),
    Int(run.habit),
    -run.next_day(),
  )
}

fn closeness(run: Run) -> Int {
  run.payments.sum(payment => {
    on_the_day = match payment.timing {
      :on_time => 2
      :other_day => 0
      :moved => 3  // It stands for two charges, and counts for less than if both were on time.
    }

    max(on_the_day - run.days_off(payment), 0)
  })
}

fn pattern_of(fit: Fit, source: Source) -> Pattern? {
  proved require in_date_order(source.charges)
  claim if result is some(found) {
    found.run == fit.run and found.verdict.is_fair(found.run, source.period)
  }

  verdict = try source.judge(fit, () => earlier_payments(fit.run, source))
  is_known = verdict is :series or fit.run.size() >= charges_to_show_drift
  if is_known and drifts(fit) { none } else { Pattern { run: fit.run, verdict } }
}

// No monthly bill stays within three days of a four-week rhythm for this many charges.
const charges_to_show_drift = 7

// A bill that comes every two or four weeks would pass for a monthly one that keeps moving.
fn drifts(fit: Fit) -> Bool {
  days = fit.run.payments.map(payment => payment.charge.day)
  gaps = List.filled_by(days.size - 1, i => days[i] - days[i + 1])
  if days.size >= charges_to_show_drift
      and List.filled_by(days.size, i => days[0] - 28 * i - days[i]).all(off => off.abs() <= 3) {
    return true
  }

  fit.four_weekly is not :no and gaps.count(gap => gap % 14 is 13 | 0 | 1) * 4 >= gaps.size * 3
}

// A bill's first charge may not be on its usual day, but one of this many will be.
const starts_per_bill = 4

// Follows each monthly bill from each of its first few charges. Returns the runs that are still
// going, with each weekend habit.
fn monthly_readings(source: Source) -> List<Run> {
  proved require in_date_order(source.charges)
  claim every run in result {
    run.is_among(source.charges) and run.may_be_listed(source.period)
  }

  var readings = List<Run>(), followed = Set<(Cycle, Int)>(), passed = Set<Day>()
  for at, charge in source.charges {
    if source.charges.get(at - 1)?.day == charge.day or passed.has(charge.day) { continue }
    for cycle in calendar.cycles_near(:monthly, charge.day) {
      turn = cycle.turn_paid_on(charge.day) else continue
      if followed.has((cycle, turn)) { continue }
      payments = payments_from(Payment { cycle, turn, charge }, source)

      // Starting again from each charge of a long bill would take quadratic time.
      for i, each in payments {
        if each.timing is :on_time { followed.add((each.cycle, each.turn)) }
        if i >= starts_per_bill { passed.add(each.charge.day) }
      }

      run = Run.ending(payments)
      if not run.is_canceled(source.period.today) { readings.append(run.with_each_habit()) }
    }
  }

  readings
}

// Returns a bill's payments from `first` on, oldest first.
fn payments_from(first: Payment, source: Source) -> List<Payment> {
  proved require in_date_order(source.charges)
  proved require first.is_on_time(first.cycle)
    and first.cycle is :monthly(_)
    and source.charges.has(first.charge)
  claim source.is_chain(result) and result[0] == first

  var payments: List<Payment> = [first]
  var moves = follow_until_move(edit payments, source)
  if moves.is_empty() { return payments }

  // It has to have enough charges on its own day, or older pages that may show that it has.
  before = with_best_habit(Run.ending(payments))
  if pattern_of(Fit.new(before, [], source.charges), source) is none { return payments }

  while best_move(payments[payments.size - 1].charge, moves, before.habit, source) is some(move) {
    invariant every each in moves { source.may_follow(payments[payments.size - 1], each) }

    source.extend(edit payments, move)
    moves = follow_until_move(edit payments, source)
  }

  payments
}

// Adds the payments on the present cycle. If a move ends them, returns the ways to read it.
fn follow_until_move(edit payments: List<Payment>, source: Source) -> List<Payment> {
  proved require in_date_order(source.charges) and source.is_chain(payments)
  proved require payments[0].cycle is :monthly(_)
  claim source.is_chain(payments) and payments[0] == (old payments)[0]
  claim every move in result { source.may_follow(payments[payments.size - 1], move) }

  var turn = payments[payments.size - 1].turn + 1
  loop {
    invariant source.is_chain(payments) and turn > payments[payments.size - 1].turn

    last = payments[payments.size - 1]
    if turn > last.turn + 2 { return [] }
    if source.on_time_after(last, turn, _ => true) is some(payment) {
      source.extend(edit payments, payment)
    } else if stand_in(payments, turn, source) is some(charge) {
      if last.timing is :other_day {
        moves = moves_to(last.charge, charge)
        if not moves.is_empty() { return moves }
      } else {
        source.extend(edit payments, Payment {
          cycle: last.cycle,
          turn,
          charge,
          timing: :other_day,
        })
      }
    }

    turn += 1
  }
}

// Returns the charge that pays for a turn that has none in its allowed days.
fn stand_in(payments: [Payment], turn: Int, source: Source) -> Charge? {
  proved require in_date_order(source.charges) and payments.size > 0
  claim if result is some(charge) {
    source.may_stand_in(payments[payments.size - 1], turn, charge)
  }

  source.possible_stand_ins(payments[payments.size - 1], turn)
    .first_where(charge => not continues_another_bill(charge, payments, source))
}

// A bill that has just moved has no pattern yet, so its charges are known by those before them.
fn continues_another_bill(charge: Charge, own: [Payment], source: Source) -> Bool {
  proved require in_date_order(source.charges)

  recent = own.last_items(4)  // enough for those three months
  comes_monthly(charge.day, [-1, -2, -3], source.charges, other => {
    other.cents == charge.cents and not recent.any(payment => payment.charge.day == other.day)
  })
}

// Whether at least two of these months, counted from `day`'s, have a charge that fits on that day.
pub fn comes_monthly(day: Day, months: [Int], charges: [Charge], fits: fn(Charge) -> Bool) -> Bool {
  proved require in_date_order(charges)

  cycle = Cycle.monthly(calendar.date_of(day).day)
  turn = cycle.turn_at(day)
  months.count(month => within(charges, cycle.window(turn + month)).any(each => fits(each))) >= 2
}

// Returns `second` as a payment of each cycle that both charges are on time for.
fn moves_to(first: Charge, second: Charge) -> List<Payment> {
  claim every move in result {
    move.charge == second
      and move.timing is :moved
      and move.cycle is :monthly(_)
      and move.is_in_its_turn()
      and (move.cycle.allows(move.turn - 1, first.day)
        or move.cycle.allows(move.turn - 2, first.day))
  }

  cycles = [first.day, second.day].flat_map(day => calendar.cycles_near(:monthly, day))
  Set.of(cycles).keys().filter_map(cycle => {
    turn = try cycle.turn_paid_on(second.day)
    months = turn - try cycle.turn_paid_on(first.day)
    if months is 1 | 2 { Payment { cycle, turn, charge: second, timing: :moved } } else { none }
  })
}

// Two charges may not show the new day exactly, so the ones that follow them help to choose it, and
// then the weekend habit that the bill had before.
fn best_move(first: Charge, moves: [Payment], habit: WeekendHabit, source: Source) -> Payment? {
  proved require in_date_order(source.charges) and source.charges.has(first)
  proved require every move in moves { move.cycle is :monthly(_) }
  claim if result is some(move) { moves.has(move) }

  moves.min_by(move => {
    turn = move.cycle.turn_paid_on(first.day) else panic("both charges of a move are on time")
    var payments: List<Payment> = [Payment { cycle: move.cycle, turn, charge: first }]
    _ = follow_until_move(edit payments, source)
    run = Run.ending(payments)
    (-closeness(with_best_habit(run)), rank_by_closeness(run.with_habit(habit)))
  })
}

fn with_best_habit(run: Run) -> Run {
  run.with_each_habit().min_by(each => rank_by_closeness(each)) else panic("there are three habits")
}

pub fn loose_ends(pattern: Pattern, source: Source) -> List<Charge> {
  proved require in_date_order(source.charges)

  later = source.uncounted(pattern.run, (_, _) => true)
  if pattern.verdict is :series { later } else { earlier_payments(pattern.run, source) + later }
}

// Returns the charges just before a run, if older pages may show that they're its payments on other
// days. One may be a second in a row, which doesn't count.
fn earlier_payments(run: Run, source: Source) -> List<Charge> {
  proved require in_date_order(source.charges)

  earlier = source.same_price_before(run)
  if earlier.size <= 2 { earlier } else { [] }
}
