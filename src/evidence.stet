// Decides whether a run of charges is a series, could be chance, or needs older pages to tell.
import ./calendar { Day, Rhythm }
import ./runs { Charge, Fit, Period, Run, count_since }

// How many charges make a series. Few will do, unless there are several reasons for doubt.
pub table charges_needed(rhythm: Rhythm, doubts: Int) -> Int {
  :weekly or :fortnightly or :four_weekly | 0..=1 => 4
  :weekly or :fortnightly or :four_weekly | _     => 6
  :monthly                                | 0..=1 => 3
  :monthly                                | 2     => 5
  :monthly                                | _     => 8
  :two_monthly or :quarterly              | 0..=1 => 3
  :two_monthly or :quarterly              | 2     => 5
  :two_monthly or :quarterly              | _     => 6
  :half_yearly                            | 0..=1 => 3
  :half_yearly                            | 2..=3 => 4
  :half_yearly                            | _     => 6
  :yearly                                 | 0..=1 => 2
  :yearly                                 | 2..=3 => 3
  :yearly                                 | _     => 4
}

// A year of monthly charges nearly always has a weekend, and has a month of each length.
const charges_to_settle_next_day = 12

// Half a year of weekly charges shows whether the late ones were exceptions.
const charges_to_settle_weekday = 26

pub type Verdict = series | needs_history(back_to: Day)

// A series has come on time often enough, and any other pattern asks only for what it may.
pub spec fn Verdict.is_fair(self, run: Run, period: Period) -> Bool {
  match self {
    :series => has_fewest_charges(run)
    :needs_history(back_to) => period.may_ask_for(back_to)
  }
}

pub spec fn has_fewest_charges(run: Run) -> Bool {
  run.size() >= run.count_on_time() >= fewest_charges(run.rhythm())
}

pub spec fn fewest_charges(rhythm: Rhythm) -> Int {
  match rhythm {
    :weekly | :fortnightly | :four_weekly => 4
    :monthly | :two_monthly | :quarterly | :half_yearly => 3
    :yearly => 2
  }
}

// Returns none if the run could be chance. `is_crowded` says that it was picked out from among
// other charges.
pub fn judge(fit: Fit, is_crowded: Bool, period: Period) -> Verdict? {
  claim if result is some(verdict) { verdict.is_fair(fit.run, period) }

  // A run can only move to another day once it's a series.
  run = fit.run.before_moves()
  needed = charges_needed_by(run, is_crowded)
  has_enough = run.count_on_time() >= needed
  if has_enough and fit.four_weekly is :yes { return none }
  if has_enough and not keeps_time(run) {
    if not may_yet_keep_time(run, is_crowded) { return none }
    return :needs_history(try run.unread_back_to(period))
  }

  // Shopping has many pairs of charges a year apart, and the weakest aren't worth years of pages.
  if not has_enough and run.rhythm() is :yearly and (is_crowded or needed > 3) { return none }

  // A lone charge asks for a year, which covers the extra rhythms. Among other charges, it takes
  // three on the very day to tell one of those from shopping.
  if not has_enough
      and run.rhythm().is_extra()
      and (run.size() == 1 or (is_crowded and run.count_on_the_day() < 3)) {
    return none
  }

  if (not has_enough or is_unsettled(fit)) and run.unread_back_to(period) is some(back_to) {
    return :needs_history(back_to)
  }

  if has_enough and monthly_rival_back_to(run, period) is some(back_to) {
    return :needs_history(back_to)
  }

  if has_enough { :series } else { none }
}

// A few visits to a shop may be any months apart, so for such a run even earlier charges count.
pub fn is_crowded(run: Run, charges: [Charge]) -> Bool {
  if run.rhythm() is :two_monthly | :quarterly | :half_yearly | :yearly {
    return charges.size > run.size()
  }

  count_since(run.oldest().charge.day, charges) > run.size()
}

// Whether older charges may change the next date or the rhythm of a run that has enough.
fn is_unsettled(fit: Fit) -> Bool {
  is_short = fit.run.size() < charges_to_settle_next_day
  match fit.run.rhythm() {
    :weekly | :yearly => false
    :monthly => is_short and (fit.is_next_day_in_doubt or fit.four_weekly is :maybe)
    :fortnightly | :four_weekly | :two_monthly | :quarterly | :half_yearly =>
      fit.is_next_day_in_doubt or (is_short and fit.run.days_off_on_time() > 0)
  }
}

// A few four-weekly charges may be a monthly bill's, and a few fortnightly ones two monthly bills'.
// If so, returns how far back to read to find out.
fn monthly_rival_back_to(run: Run, period: Period) -> Day? {
  claim if result is some(day) { period.may_ask_for(day) }

  if not period.has_older or run.rhythm() is not :fortnightly | :four_weekly { return none }
  bills = if run.rhythm() is :fortnightly { 2 } else { 1 }
  var wanted = List<Day>()
  for bill in 0..bills {
    charges = run.charges_in_turns(bill, bills)
    last = charges.last() else continue
    Fit { run: rival, .. } = try runs.best_fit(:monthly, charges, last.day)
    if rival.size() < charges.size { return none }
    if rival.unread_back_to(period) is some(day) { wanted.push(day) }
  }

  wanted.min()
}

// Whether it has the charges that a series takes if there's no reason for doubt.
pub fn has_enough_charges(run: Run) -> Bool {
  claim result == has_fewest_charges(run)

  run.count_on_time() >= charges_needed(run.rhythm(), 0)
}

// Only the charges that came on time count toward this.
pub fn charges_needed_by(run: Run, is_crowded: Bool) -> Int {
  charges_needed(run.rhythm(), count_doubts(run, is_crowded))
}

fn count_doubts(run: Run, is_crowded: Bool) -> Int {
  days_off = run.days_off_on_time()
  is_off_day = days_off > if is_crowded { 0 } else { 1 }  // A holiday can explain one day.
  is_often_off = days_off > run.count_on_time()
  has_skipped = run.skipped_turns() > 0

  // A bill that follows the seasons may double within months, but not from year to year.
  has_jumped = run.rhythm() is :yearly
    and not is_similar_price(run.newest().charge.cents, run.oldest().charge.cents)
  [is_crowded, is_off_day, is_often_off, has_skipped, has_varying_price(run), has_jumped].count(
    doubt => doubt
  )
}

// One change among three charges is a new price, but among two it may be an unrelated purchase.
pub fn has_varying_price(run: Run) -> Bool {
  var changes = 0
  for i in 1..run.size() {
    if run.payments[i].charge.cents != run.payments[i - 1].charge.cents { changes += 1 }
  }

  changes * 2 >= run.count_on_time()
}

// A charge that's off its day, at a price unlike its neighbors', may well be a purchase.
pub fn count_likely_payments(run: Run) -> Int {
  var count = 0
  for i, payment in run.payments {
    has_likely_price = [i - 1, i + 1].any(next_to => {
      run.payments.get(next_to) is some(other)
        and is_similar_price(payment.charge.cents, other.charge.cents)
    })

    if has_likely_price or run.days_off(payment) == 0 { count += 1 }
  }

  count
}

// Whether the higher price is at most half as much again as the lower.
pub fn is_similar_price(a: Int, b: Int) -> Bool { max(a, b) * 2 <= min(a, b) * 3 }

// Rules out charges that fall in a cycle's windows without really keeping to it.
pub fn keeps_time(run: Run) -> Bool {
  match run.rhythm() {
    // A weekly window covers about half of the week, so most charges have to be on the very day.
    :weekly | :fortnightly | :four_weekly => run.is_punctual()
    // A bill that comes every two or four weeks looks monthly until it drifts away.
    :monthly => run.payments.any(payment => {
      payment.timing is :on_time and (payment.charge.day - run.oldest().charge.day) % 14 != 0
    })
    :two_monthly | :quarterly | :half_yearly | :yearly => true
  }
}

// Holidays come in clusters, so older charges may make up for a weekly run's late ones.
fn may_yet_keep_time(run: Run, is_crowded: Bool) -> Bool {
  // Shopping doesn't stay within a day of every second or fourth week, with nothing between.
  if run.rhythm() is :fortnightly | :four_weekly and not is_crowded { return true }
  run.rhythm().is_in_weeks()
    and run.size() < charges_to_settle_weekday
    and run.count_on_the_day() * 2 >= run.count_on_time()
}
