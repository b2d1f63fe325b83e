// Follows a cycle back through some charges, to find those that keep to it.
import ./calendar { Cycle, Day, Rhythm, WeekendHabit, Window }
import ./merchants

// Money that was paid out. `position` says which of the history's transactions it is, and `name` is
// its merchant's plain name.
pub data Charge { position: Size, day: Day, cents: Int, name: Frozen<Text> }

// Whether two charges at one merchant may be next to each other in a series. A short name such as
// "City" can join unrelated ones in a merchant, so the price or the names themselves have to match.
pub fn may_be_neighbors(earlier: Charge, later: Charge) -> Bool {
  claim result == match_in_price_or_name(earlier, later)

  earlier.cents == later.cents or merchants.are_alike(earlier.name.value, later.name.value)
}

pub spec fn match_in_price_or_name(a: Charge, b: Charge) -> Bool {
  a.cents == b.cents
    or (merchants.are_alike(a.name.value, b.name.value) returns _
      and merchants.are_alike(a.name.value, b.name.value))
}

// The days that a history covers so far, whether the caller has any before them, and whether it
// knows the extra rhythms.
pub data Period { since: Day, today: Day, has_older: Bool, has_extra_rhythms: Bool = false }

// Returns the rhythms to look for, shortest first.
pub fn Period.rhythms(self) -> [Rhythm] {
  claim every rhythm in result { @has_extra_rhythms or not rhythm.is_extra() }

  if @has_extra_rhythms { Rhythm.all } else { calendar.usual_rhythms }
}

// Three years, and the time for which a yearly bill may be overdue or early.
pub const max_days_back = 1140

// A request for the days back to `day` is for some that the caller has and hasn't sent. The limit
// on it brings the asking to an end, however long the history is.
pub spec fn Period.may_ask_for(self, day: Int) -> Bool {
  @has_older and @today - max_days_back <= day < @since
}

// Returns `day` if it can be asked for.
pub fn Period.unread(self, day: Day) -> Day? {
  claim result == if @may_ask_for(day) { day } else { none }

  if @has_older and @today - max_days_back <= day < @since { day } else { none }
}

// - `on_time` is within its due date's allowed days.
// - `other_day` stands in for a charge that didn't come on time, if it's monthly or in weeks.
// - `moved` is the second in a row to do that, and begins a new cycle that both are on time for.
pub type Timing = on_time | other_day | moved

pub data Payment { cycle: Cycle, turn: Int, charge: Charge, timing: Timing = :on_time }

// Charges that keep to a cycle, one for each turn, newest first.
pub type Run { pub readonly habit: WeekendHabit = :same_day, pub readonly payments: List<Payment> }
  where not payments.is_empty()
  claim every payment in @payments {
    payment.is_in_its_turn() and payment.cycle.rhythm() == @payments[0].cycle.rhythm()
  }
  claim every i in 1..@payments.size { @payments[i].is_just_before(@payments[i - 1]) }

pub spec fn Payment.is_in_its_turn(self) -> Bool {
  if @timing is :other_day {
    @cycle.is_too_early(@turn + 1, @charge.day)
      and (@cycle is :monthly(_) or @cycle.is_two_days_off(@turn, @charge.day))
  } else {
    @cycle.allows(@turn, @charge.day)
  }
}

pub spec fn Payment.is_on_time(self, cycle: Cycle) -> Bool {
  @cycle == cycle and @timing is :on_time and @is_in_its_turn()
}

pub spec fn Payment.is_just_before(self, later: Payment) -> Bool {
  // One turn may be skipped between them, unless the turns are longer than a month.
  may_skip = @cycle is :weekly(_) | :fortnightly(_) | :four_weekly(_) | :monthly(_)
  is_next_turn =
    later.cycle == @cycle and (later.turn == @turn + 1 or (later.turn == @turn + 2 and may_skip))
  may_stand_in = may_skip and later.charge.cents == @charge.cents and later.charge.day > @charge.day
  match later.timing {
    :on_time => is_next_turn and match_in_price_or_name(@charge, later.charge)
    :other_day => is_next_turn
      and may_stand_in
      and (@timing is not :other_day or (@cycle is not :monthly(_) and later.turn == @turn + 2))
    :moved => may_stand_in
      and @cycle is :monthly(_)
      and later.cycle is :monthly(_)
      and @timing is :other_day
      and (later.cycle.allows(later.turn - 1, @charge.day)
        or later.cycle.allows(later.turn - 2, @charge.day))
  }
}

pub spec fn in_date_order(charges: [Charge]) -> Bool {
  every j in 0..charges.size {
    every i in 0..j { charges[i].day <= charges[j].day }
  }
}

pub fn by_price(charges: [Charge]) -> Map<Int, List<Charge>> {
  proved require in_date_order(charges)
  claim every cents, same_price in result {
    in_date_order(same_price)
      and every charge in same_price { charges.has(charge) and charge.cents == cents }
  }

  charges.group_by(charge => charge.cents)
}

// No two different charges have the same position.
pub spec fn have_own_positions(charges: [Charge]) -> Bool {
  every a in charges {
    every b in charges { a.position != b.position or a == b }
  }
}

pub spec fn Run.is_among(self, charges: [Charge]) -> Bool {
  every payment in @payments { charges.has(payment.charge) }
}

pub spec fn Run.has_own_positions(self) -> Bool {
  every a in @payments {
    every b in @payments {
      a.charge.position != b.charge.position or a.charge == b.charge
    }
  }
}

pub spec fn Run.is_apart_from(self, other: Run) -> Bool {
  every a in @payments {
    every b in other.payments { a.charge.position != b.charge.position }
  }
}

pub fn Run.new(take payment: Payment) -> Run {
  proved require payment.is_in_its_turn()
  claim result.payments == [old payment]

  Run { payments: [payment] }
}

pub fn Run.add_older(edit self, payment: Payment) {
  proved require payment.is_in_its_turn() and payment.is_just_before(@oldest())
  claim @payments == old @payments + [payment]

  @payments.push(payment)
}

pub fn Run.add_newer(edit self, payment: Payment) {
  proved require payment.is_in_its_turn() and @newest().is_just_before(payment)

  @payments.insert(0, payment)
}

// Payments at one rhythm that follow one another, oldest first.
pub spec fn is_chain(payments: [Payment]) -> Bool {
  payments.size > 0
    and (every each in payments {
      each.is_in_its_turn() and each.cycle.rhythm() == payments[0].cycle.rhythm()
    })
    and every i in 1..payments.size { payments[i - 1].is_just_before(payments[i]) }
}

// Returns the end of a chain, back to where it has skipped too many turns.
pub fn Run.ending(chain: [Payment]) -> Run {
  proved require is_chain(chain)
  claim every payment in result.payments { chain.has(payment) }

  var start = chain.size - 1, skipped = 0
  for at in reverse 0..chain.size - 1 {
    later = chain[at + 1]
    if later.timing is not :moved and later.turn == chain[at].turn + 2 {
      if not has_room_to_skip(skipped, chain.size - 1 - at) { break }
      skipped += 1
    }

    if chain[at].timing is :on_time { start = at }
  }

  Run { payments: chain[start..].reversed() }
}

pub fn Run.with_habit(self, habit: WeekendHabit) -> Run { Run { ..self, habit } }

pub fn Run.with_each_habit(self) -> List<Run> {
  claim every run in result { run.payments == @payments }

  WeekendHabit.all.map(habit => @with_habit(habit))
}

pub fn Run.latest(self, count: Int) -> Run {
  require 1 <= count <= @size()
  claim result.is_end_of(self)

  Run { habit: @habit, payments: @payments[..count] }
}

pub spec fn Run.is_end_of(self, whole: Run) -> Bool {
  @newest() == whole.newest() and every payment in @payments { whole.payments.has(payment) }
}

pub spec fn Run.is_within(self, whole: Run) -> Bool {
  every part in @payments {
    any payment in whole.payments { payment.charge == part.charge }
  }
}

// Returns the charges for every `step`th turn, counting from `first`, which is less than `step`.
pub fn Run.charges_in_turns(self, first: Int, step: Int) -> List<Charge> {
  require step > 0
  claim in_date_order(result)
  claim every charge in result {
    any payment in @payments {
      payment.charge == charge and payment.turn.floor_mod(step) == first
    }
  }

  @payments
    .filter(payment => payment.turn.floor_mod(step) == first)
    .map(payment => payment.charge)
    .sorted_by(charge => charge.day)
}

// Returns the part of the run from before it first moved to another day.
pub fn Run.before_moves(self) -> Run {
  claim result.rhythm() == @rhythm() and result.count_on_time() <= @count_on_time()

  moved = @payments[..@size() - 1].find_last_where(each => each.timing is :moved) else return self
  Run { habit: @habit, payments: @payments[moved + 1..] }
}

pub proof fn is_newest_first(run: Run) {
  claim every j in 0..run.size() {
    every i in 0..j { run.payments[j].charge.day < run.payments[i].charge.day }
  }

  prove every j in 0..run.size() {
    every i in 0..j { run.payments[j].charge.day < run.payments[i].charge.day }
  } by {
    is_paid_before(run, i, j)
  }
}

proof fn is_paid_before(run: Run, newer: Int, older: Int) {
  require 0 <= newer < older < run.size()
  decreases older
  claim run.payments[older].charge.day < run.payments[newer].charge.day

  (a, b) = (run.payments[older], run.payments[older - 1])
  if b.timing is :on_time {
    calendar.turns_are_in_order(a.cycle, a.turn, a.charge.day, b.turn, b.charge.day)
  }

  if newer < older - 1 { is_paid_before(run, newer, older - 1) }
}

pub fn Run.size(self) -> Int { @payments.size }

pub fn Run.count_on_time(self) -> Int { @payments.count(payment => payment.timing is :on_time) }

// Three in four of the charges that came on time were on the very day.
pub fn Run.is_punctual(self) -> Bool {
  exact = @payments.count(payment => payment.timing is :on_time and @days_off(payment) == 0)
  exact * 4 >= @count_on_time() * 3
}

pub fn Run.has_other_days(self) -> Bool { @count_on_time() < @size() }

pub fn Run.has_day(self, day: Day) -> Bool { @payments.any(payment => payment.charge.day == day) }

// The cycle that it keeps to now.
pub fn Run.cycle(self) -> Cycle { @payments[0].cycle }

pub fn Run.rhythm(self) -> Rhythm { @cycle().rhythm() }

pub fn Run.newest(self) -> read Payment { @payments[0] }

pub fn Run.oldest(self) -> read Payment { @payments[@payments.size - 1] }

pub fn Run.charges(self) -> List<Charge> { @payments.map(payment => payment.charge) }

pub fn Run.positions(self) -> List<Size> { @payments.map(payment => payment.charge.position) }

pub fn Run.prices(self) -> List<Int> { @payments.map(payment => payment.charge.cents) }

// Counts the payments at a price that only they have, if most of the run's prices are repeated.
pub fn Run.count_odd_prices(self) -> Int {
  odd = @prices().group_by(cents => cents).count((_, same) => same.size == 1)
  if odd * 2 < @size() { odd } else { 0 }
}

pub fn Run.next_day(self) -> Day {
  // It's in the turn after the last charge's, and never on or before that charge.
  claim @cycle().allows(@newest().turn + 1, result)
  claim result > @newest().charge.day
  claim -2 <= result - @cycle().due_day(@newest().turn + 1) <= 2

  turn = @newest().turn
  day = @habit.charge_day(@cycle().due(turn + 1))
  proof calendar.turns_are_in_order(@cycle(), turn, @newest().charge.day, turn + 1, day)
  day
}

pub fn Run.is_overdue(self, today: Day) -> Bool {
  claim result == @has_missed_next_turn(today)

  @cycle().window(@newest().turn + 1).last < today
}

// Its next due date has passed, and a charge today would be too late for it.
pub spec fn Run.has_missed_next_turn(self, today: Int) -> Bool {
  @cycle().due_day(@newest().turn + 1) < today and not @cycle().allows(@newest().turn + 1, today)
}

// It hasn't gone unpaid for so long that it's taken to be canceled.
pub spec fn Run.is_going(self, today: Int) -> Bool {
  today - @cycle().due_day(@newest().turn + 1) <= days_listed(@rhythm())
}

pub spec fn Run.may_be_listed(self, period: Period) -> Bool {
  @is_going(period.today)
    and (period.has_extra_rhythms or @rhythm() is :weekly | :monthly | :yearly)
}

// These are written out, so that a slip in `Rhythm.grace` can't change the claims too.
pub spec fn days_listed(rhythm: Rhythm) -> Int {
  match rhythm {
    :weekly => 10
    :fortnightly => 17
    :four_weekly | :monthly | :two_monthly | :quarterly | :half_yearly | :yearly => 35
  }
}

pub fn Run.is_canceled(self, today: Day) -> Bool {
  claim result == not @is_going(today)

  @cycle().due(@newest().turn + 1) + @rhythm().grace < today
}

pub fn Run.skipped_turns(self) -> Int { @newest().turn - @oldest().turn + 1 - @size() }

// Skips have to be rare, or a fortnightly bill would pass for a weekly one.
fn has_room_to_skip(skipped: Int, size: Int) -> Bool { skipped * 4 < size }

pub fn Run.may_skip(self) -> Bool {
  @rhythm().allows_skips() and has_room_to_skip(@skipped_turns(), @size())
}

pub fn Run.days_off(self, payment: Payment) -> Int {
  (payment.charge.day - @habit.charge_day(payment.cycle.due(payment.turn))).abs()
}

pub fn Run.total_days_off(self) -> Int { @payments.sum(payment => @days_off(payment)) }

// The same, but for the payments that were made on other days.
pub fn Run.days_off_on_time(self) -> Int {
  @payments.sum(payment => if payment.timing is :on_time { @days_off(payment) } else { 0 })
}

pub fn Run.count_on_the_day(self) -> Int { @payments.count(payment => @days_off(payment) == 0) }

// Whether both are monthly, and the other was charged whenever this one was paid on time, and at
// its price the last time.
pub fn Run.comes_with(self, other: Run) -> Bool {
  if @rhythm() is not :monthly or other.rhythm() is not :monthly { return false }
  prices = Map.of(other.payments, payment => (payment.charge.day, payment.charge.cents))
  on_time = @payments.filter(payment => payment.timing is :on_time)
  on_time.first() is some(latest)
    and prices.get(latest.charge.day) == latest.charge.cents
    and on_time.all(payment => prices.has(payment.charge.day))
}

pub fn Run.may_have_become(self, other: Run) -> Bool {
  @rhythm() is :monthly and @newest().charge.day < other.oldest().charge.day
}

// A payment that's only a few days late fits a cycle between that day and the usual one. So a run
// with no more charges than the `known` one may still be truer, if they show a usual day.
pub fn Run.may_replace(self, known: Run) -> Bool {
  if @size() < known.size() { return false }
  @size() > known.size() or not @has_other_days() or @is_punctual()
}

pub fn Run.overlaps(self, other: Run) -> Bool {
  claim result or @is_apart_from(other)

  positions = Set.of(other.positions())
  @payments.any(payment => positions.has(payment.charge.position))
}

// If the run may go on into pages that haven't been read, returns how far back to read to find out.
pub fn Run.unread_back_to(self, period: Period) -> Day? {
  claim if result is some(day) { period.may_ask_for(day) }

  if not period.has_older { return none }
  Payment { cycle, turn, .. } = @oldest()

  // Older charges may show that it's due a few days earlier.
  if @rhythm().is_extra()
      and period.unread(cycle.window(turn - 1).first - @rhythm().reach) is some(previous) {
    return previous
  }

  // One charge doesn't show its day of the month, since a weekend may have moved it.
  margin = if @count_on_time() == 1 and @rhythm() is :monthly { 2 } else { 0 }
  if period.unread(cycle.window(turn - 1).first - margin) is some(previous) { return previous }
  if @size() > 1 and @may_skip() { period.unread(cycle.window(turn - 2).first) } else { none }
}

pub fn within(charges: [Charge], window: Window) -> [Charge] {
  proved require in_date_order(charges)
  claim every charge in result {
    charges.has(charge) and window.first <= charge.day <= window.last
  }

  rest = charges[charges.partition_point(charge => charge.day < window.first)..]
  rest[..rest.partition_point(charge => charge.day <= window.last)]
}

pub fn count_since(start: Day, charges: [Charge]) -> Int {
  charges.size - charges.partition_point(charge => charge.day < start)
}

// Returns the charges of the four weeks up to and including `last_day`, which none comes after.
// Those have four of a weekly bill's due dates, and at most one of a monthly bill's.
pub fn last_four_weeks(charges: [Charge], last_day: Day) -> [Charge] {
  charges.last_items(count_since(last_day + 1 - Rhythm.four_weekly.days, charges))
}

// A run, with or without a verdict on it.
pub trait RunLike { as_run(self) -> read Run }

pub Run is RunLike {
  fn as_run(self) -> read Run { self }
}

// Returns the charges that none of the runs has.
pub fn left_by(found: [any RunLike], charges: [Charge]) -> List<Charge> {
  proved require in_date_order(charges)
  claim in_date_order(result)
  claim every charge in result {
    charges.has(charge) and every each in found {
      every payment in each.as_run().payments { payment.charge.position != charge.position }
    }
  }

  taken = Set.of(found.flat_map(each => each.as_run().positions()))
  charges.filter(charge => not taken.has(charge.position))
}

// Adds older payments for as long as the cycle holds.
pub fn Run.extend_back(edit self, charges: [Charge]) {
  proved require in_date_order(charges) and @oldest().timing is :on_time
  claim @oldest().timing is :on_time
  claim every payment in @payments { (old @payments).has(payment) or charges.has(payment.charge) }
  claim @newest() == (old self).newest()

  loop {
    Payment { cycle, turn, charge: later, .. } = @oldest()
    if payment_before(cycle, turn - 1, charges, later) is some(payment) {
      @add_older(payment)
    } else if @may_skip() and payment_before(cycle, turn - 2, charges, later) is some(payment) {
      @add_older(payment)
    } else {
      return
    }
  }
}

// Returns the turn's payment in a run that goes on with `later`.
fn payment_before(cycle: Cycle, turn: Int, charges: [Charge], later: Charge) -> Payment? {
  proved require in_date_order(charges)
  claim if result is some(payment) {
    charges.has(payment.charge)
      and payment.turn == turn
      and payment.is_on_time(cycle)
      and match_in_price_or_name(payment.charge, later)
  }

  payment_for(cycle, turn, charges, later.cents, charge => may_be_neighbors(charge, later))
}

// Where several of a turn's charges fit, it takes the one that's nearest in price, so that two
// bills from one merchant stay apart.
fn payment_for(
  cycle: Cycle,
  turn: Int,
  charges: [Charge],
  price: Int?,
  fits: fn(Charge) -> Bool,
) -> Payment? {
  proved require in_date_order(charges)
  claim if result is some(payment) { charges.has(payment.charge) and fits(payment.charge) }
  claim if result is some(payment) { payment.turn == turn and payment.is_on_time(cycle) }

  due = cycle.due(turn)
  charge = try within(charges, cycle.window(turn)).min_by(charge => {
    // The days next to a weekly bill's may well be another's, so there the day counts for more.
    is_off_weekday = cycle is :weekly(_) and charge.day != due
    price_change = (charge.cents - (price else charge.cents)).abs()
    (not fits(charge), is_off_weekday, price_change, (charge.day - due).abs())
  })

  if fits(charge) { Payment { cycle, turn, charge } } else { none }
}

// Returns none unless the cycle was paid recently enough to be still going.
fn follow(cycle: Cycle, charges: [Charge], today: Day) -> Run? {
  proved require in_date_order(charges)
  claim if result is some(run) { run.is_among(charges) and run.oldest().timing is :on_time }
  claim if result is some(run) { run.cycle() == cycle and run.is_going(today) }

  var turn = cycle.turn_at(today) + 1  // The next turn may have been paid early.
  while cycle.due(turn + 1) + cycle.rhythm().grace >= today {
    usual_price = payment_for(cycle, turn - 1, charges, none, _ => true)?.charge.cents
    if payment_for(cycle, turn, charges, usual_price, _ => true) is some(payment)
        and not is_for_earlier_bill(payment, cycle, charges, today) {
      var run = Run.new(payment)
      run.extend_back(charges)
      return run
    }

    turn -= 1
  }

  none
}

// A charge that looks early is another bill's, if one also came just before the last payment and
// this turn's own may still come.
fn is_for_earlier_bill(payment: Payment, cycle: Cycle, charges: [Charge], today: Day) -> Bool {
  proved require in_date_order(charges)

  Payment { turn, charge, .. } = payment
  days_early = cycle.due(turn) - charge.day
  window = cycle.window(turn)
  if days_early <= 0 or window.last < today or within(charges, window).size > 1 { return false }

  previous = payment_before(cycle, turn - 1, charges, charge) else return false
  before_that = Window {
    first: min(cycle.window(turn - 1).first, cycle.due(turn - 1) - days_early),
    last: previous.charge.day - 1,
  }

  not within(charges, before_that).is_empty()
}

// The run that suits some charges best. If another reading of the same charges is just as good
// and has a different next date, `is_next_day_in_doubt` is set.
pub data Fit { run: Run, is_next_day_in_doubt: Bool, four_weekly: FourWeekly }

// Whether a monthly run is really part of a bill that comes every four weeks. It may be if its
// charges are about that far apart, and it is if another came four weeks before them.
pub type FourWeekly = no | maybe | yes

// Cycles are taken from the newest charges, and from enough of them to get past a series' strays,
// which are about a fifth of all. The upper limit keeps a shop's thousands of charges quick.
fn seeds(charges: [Charge]) -> [Charge] { charges.last_items(min(3 + charges.size / 5, 16)) }

pub fn best_fit(rhythm: Rhythm, charges: [Charge], today: Day) -> Fit? {
  proved require in_date_order(charges)
  claim if result is some(fit) {
    fit.run.is_among(charges) and fit.run.oldest().timing is :on_time
  }

  claim if result is some(fit) { fit.run.rhythm() == rhythm and fit.run.is_going(today) }

  cycles = seeds(charges).flat_map(seed => calendar.cycles_near(rhythm, seed.day))
  var readings = List<Run>()
  for cycle in Set.of(cycles).keys() {
    invariant every run in readings {
      run.rhythm() == rhythm
        and run.is_going(today)
        and run.is_among(charges)
        and run.oldest().timing is :on_time
    }

    run = follow(cycle, charges, today) else continue
    readings.append(run.with_each_habit())
  }

  Fit.new(try readings.min_by(run => run.rank_by_length(charges)), readings, charges)
}

// Takes the best of some readings of the charges.
pub fn Fit.new(best: Run, readings: [Run], charges: [Charge]) -> Fit {
  proved require in_date_order(charges)
  claim result.run == best

  days_off = best.days_off_on_time()
  is_next_day_in_doubt = best.is_new_day_unclear() or readings.any(other => {
    other.size() == best.size()
      and other.next_day() != best.next_day()
      and other.days_off_on_time() == days_off
      and other.positions() == best.positions()
  })

  Fit { run: best, is_next_day_in_doubt, four_weekly: best.before_moves().as_four_weekly(charges) }
}

// A weekend may have hidden the day that it moved to, and it hadn't shown its habit before.
fn Run.is_new_day_unclear(self) -> Bool {
  moved = @payments.find_where(payment => payment.timing is :moved) else return false
  since = @payments.first_items(moved + 2)
  cycle = @cycle()
  since.any(each => cycle.due(cycle.turn_at(each.charge.day)) != each.charge.day)
    and not @payments[since.size..].any(each => calendar.is_weekend(each.cycle.due(each.turn)))
}

// Lower is better. A tie goes to the plainest habit and then the latest date, so that charges on
// the 30th of short months are read as the last day of each month.
pub fn Run.rank_by_length(self, charges: [Charge]) -> (Int, Int, Int, Int, Int) {
  before_size = match @rhythm() {
    // A week is so short that the day between two bills can gather more charges than either's own.
    :weekly | :fortnightly | :four_weekly => @count_on_the_day()
    // A bill every 30 days slowly leaves its day, so its longest run may have ended a month ago.
    :monthly => if @has_latest(charges) { 1 } else { 0 }
    :two_monthly | :quarterly | :half_yearly | :yearly => 0
  }

  (-before_size, -@size(), @total_days_off(), Int(@habit), -@next_day())
}

// This many charges of a bill that drifts still fit one day of the month.
const charges_before_drift = 6

fn Run.has_latest(self, charges: [Charge]) -> Bool {
  @payments.get(charges_before_drift - 1) is some(payment)
    and charges.get(charges.size - charges_before_drift) == payment.charge
}

fn Run.as_four_weekly(self, charges: [Charge]) -> FourWeekly {
  proved require in_date_order(charges)

  if @rhythm() is not :monthly { return :no }
  Payment { turn: month, charge: newest, .. } =
    @payments.first_where(payment => payment.timing is :on_time) else return :no
  weeks = Cycle.weekly(calendar.weekday(newest.day))
  week = weeks.turn_at(newest.day)
  for payment in @payments {
    if payment.timing is not :on_time { continue }
    window = weeks.window(week - 4 * (month - payment.turn))
    if not (window.first <= payment.charge.day <= window.last) { return :no }
  }

  before_oldest = weeks.window(week - 4 * (month - @oldest().turn + 1))
  if within(charges, before_oldest).is_empty() { :maybe } else { :yes }
}
