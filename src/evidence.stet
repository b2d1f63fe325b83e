// Decides whether a run of charges is a series, could be chance, or needs older pages to tell.
import ./calendar { Day, Rhythm }
import ./runs { Fit, Period, Run }

// How many charges make a series. Few will do, unless there are several reasons for doubt.
table charges_needed(rhythm: Rhythm, is_doubtful: Bool) -> Int {
  :weekly  | false => 4
  :weekly  | true  => 6
  :monthly | false => 3
  :monthly | true  => 5
  :yearly  | false => 2
  :yearly  | true  => 3
}

// A year of monthly charges nearly always has a weekend, and has a month of each length.
const charges_to_settle_next_day = 12

pub type Verdict = series | needs_history(back_to: Day) | chance

// `is_crowded` says that the run was picked out from among other charges.
pub fn judge(fit: Fit, is_crowded: Bool, period: Period) -> Verdict {
  run = fit.run
  has_enough = run.size() >= charges_needed(run.rhythm(), is_doubtful(run, is_crowded))
  if has_enough and not keeps_time(run) { return :chance }

  // A busy shop has many pairs of charges a year apart, which aren't worth another year of pages.
  if not has_enough and is_crowded and run.rhythm() is :yearly { return :chance }

  is_unsettled = fit.is_next_day_in_doubt
    and run.rhythm() is :monthly
    and run.size() < charges_to_settle_next_day
  if (not has_enough or is_unsettled) and run.unread_back_to(period) is some(back_to) {
    return :needs_history(back_to)
  }

  if has_enough { :series } else { :chance }
}

fn is_doubtful(run: Run, is_crowded: Bool) -> Bool {
  is_loose = run.total_days_off() > if is_crowded { 0 } else { run.rhythm().slack / 2 }
  doubts = [is_loose, is_crowded, has_varying_price(run), run.skipped_turns() > 0]
  doubts.count(doubt => doubt) >= 2
}

// A single modest change is a new price, and not a sign of unrelated purchases.
fn has_varying_price(run: Run) -> Bool {
  prices = run.payments.map(payment => payment.charge.cents)
  if prices is [new, old_price] { return not is_similar_price(new, old_price) }
  var changes = 0
  for i in 1..prices.size {
    if prices[i] != prices[i - 1] { changes += 1 }
  }

  changes * 2 >= prices.size
}

// Whether the higher price is at most half as much again as the lower.
pub fn is_similar_price(a: Int, b: Int) -> Bool { max(a, b) * 2 <= min(a, b) * 3 }

// Rules out charges that fall in a cycle's windows without really keeping to it.
fn keeps_time(run: Run) -> Bool {
  match run.rhythm() {
    // A weekly window covers about half of the week, so most charges have to be on the very day.
    :weekly => run.payments.count(payment => run.days_off(payment) == 0) * 4 >= run.size() * 3
    // A bill that comes every two or four weeks looks monthly until it drifts away.
    :monthly =>
      run.payments.any(payment => { (run.newest().charge.day - payment.charge.day) % 14 != 0 })
    :yearly => true
  }
}
