// The charges among which a bill is looked for, and the steps through them that both rules for
// payments on other days take.
import ./calendar { Day, Window }
import ./evidence { Verdict }
import ./runs { Charge, Fit, Payment, Period, Run, in_date_order, may_be_neighbors, within }

// Charges at one merchant that no other pattern has. `is_picked_out` says that they were chosen
// from among others, as by their price.
pub data Source { charges: [Charge], period: Period, is_picked_out: Bool }

pub spec fn Source.is_chain(self, payments: [Payment]) -> Bool {
  runs.is_chain(payments)
    and payments[0].cycle.rhythm().allows_skips()
    and every each in payments { @charges.has(each.charge) }
}

pub spec fn Source.may_follow(self, last: Payment, next: Payment) -> Bool {
  last.is_just_before(next)
    and next.is_in_its_turn()
    and next.cycle.rhythm() == last.cycle.rhythm()
    and @charges.has(next.charge)
}

pub fn Source.extend(self, edit payments: List<Payment>, take next: Payment) {
  proved require @is_chain(payments) and @may_follow(payments[payments.size - 1], next)
  claim @is_chain(payments) and payments[payments.size - 1] == old next
  claim payments[0] == (old payments)[0]

  payments.push(next)
}

// Of the turn's charges that are nearest in price, it takes one that `is_preferred`, and then the
// first. Another may be the next turn's payment.
pub fn Source.on_time_after(
  self,
  last: Payment,
  turn: Int,
  is_preferred: fn(Charge) -> Bool,
) -> Payment? {
  proved require in_date_order(@charges)
  claim if result is some(next) {
    next.turn == turn
      and next.is_on_time(last.cycle)
      and @charges.has(next.charge)
      and runs.match_in_price_or_name(last.charge, next.charge)
  }

  charge = try within(@charges, last.cycle.window(turn))
    .filter(each => may_be_neighbors(last.charge, each))
    .min_by(each => ((each.cents - last.charge.cents).abs(), not is_preferred(each)))
  Payment { cycle: last.cycle, turn, charge }
}

pub spec fn Source.may_stand_in(self, last: Payment, turn: Int, charge: Charge) -> Bool {
  @charges.has(charge)
    and charge.cents == last.charge.cents
    and charge.day > last.charge.day
    and last.cycle.is_too_early(turn + 1, charge.day)
}

// Returns the charges that could pay for a turn that has none in its allowed days. There are none
// until those days have passed.
pub fn Source.possible_stand_ins(self, last: Payment, turn: Int) -> List<Charge> {
  proved require in_date_order(@charges)
  claim every charge in result { @may_stand_in(last, turn, charge) }

  if last.cycle.window(turn).last >= @period.today { return [] }
  days = Window { first: last.charge.day + 1, last: last.cycle.window(turn + 1).first - 1 }
  @at_price(last.charge.cents, days)
}

// Returns the charges before a run that have its first price.
pub fn Source.same_price_before(self, run: Run) -> List<Charge> {
  proved require in_date_order(@charges)

  Payment { cycle, turn, charge: oldest, .. } = run.oldest()
  if run.size() == 1 and cycle.window(turn - 1).first < @period.since { return [] }
  @at_price(oldest.cents, Window { first: @period.since, last: cycle.window(turn).first - 1 })
}

// A run leaves a turn unpaid after its last payment, and may after one on another day. For each
// such payment, it returns the next charge at its price, if that `may_be_next`.
pub fn Source.uncounted(self, run: Run, may_be_next: fn(Payment, Charge) -> Bool) -> List<Charge> {
  proved require in_date_order(@charges)

  var found = List<Charge>()
  for at, payment in run.payments {
    later = run.payments.get(at - 1)
    is_unpaid = if later is some(next) {
      payment.timing is :other_day and next.timing is :on_time and next.turn == payment.turn + 2
    } else {
      run.size() > 1
    }

    if not is_unpaid { continue }
    days = Window { first: payment.charge.day + 1, last: later?.charge.day else @period.today }
    if @at_price(payment.charge.cents, days).first() is some(charge)
        and may_be_next(payment, charge) {
      found.push(charge)
    }
  }

  found
}

// Returns one charge for each day, since any others are for bills that come together with this one.
fn Source.at_price(self, cents: Int, days: Window) -> List<Charge> {
  proved require in_date_order(@charges)
  claim every charge in result {
    @charges.has(charge) and charge.cents == cents and days.first <= charge.day <= days.last
  }

  var found = within(@charges, days).filter(charge => charge.cents == cents)
  found.dedup_by(charge => charge.day)
  found
}

// A run that could be chance still waits for older pages if it has `earlier_payments`.
pub fn Source.judge(self, fit: Fit, earlier_payments: fn() -> List<Charge>) -> Verdict? {
  proved require in_date_order(@charges)
  claim if result is some(verdict) { verdict.is_fair(fit.run, @period) }

  evidence.judge(fit, @has_others_during(fit.run.before_moves()), @period)
    else Verdict.needs_history(try @unread_before(earlier_payments(), fit.run))
}

// Takes the charges just before a run that may be its payments on other days. That can't be told
// until the payment before them is read, so it returns how far back that is.
pub fn Source.unread_before(self, earlier: [Charge], run: Run) -> Day? {
  claim if result is some(day) { @period.may_ask_for(day) }

  if earlier.is_empty() { return none }
  Payment { cycle, turn, .. } = run.oldest()
  @period.unread(cycle.window(turn - 1 - earlier.size).first - 2)
}

// Later charges don't count, since they may be the same bill's.
pub fn Source.has_others_during(self, run: Run) -> Bool {
  proved require in_date_order(@charges)

  span = Window { first: run.oldest().charge.day, last: run.newest().charge.day }
  @is_picked_out or within(@charges, span).size > run.size()
}
