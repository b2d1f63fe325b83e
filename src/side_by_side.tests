// These put several bills at one merchant, and stop or reprice some of them.
import random { Rng }
import ./calendar { Rhythm, WeekendHabit }
import ./expected_series { expect_answer, with_sizes }
import ./protocol { Series, Transaction }
import ./sample_bills { SampleBill, Terms, terms }
import ./samples { add, day, every_days, every_months }
import ./website { ninety_days, play, whole }

test "a bill stays listed when another at its merchant stops" {
  extra_rhythms = each(false, true)
  ee = "EE: {every_months(1, "2025-01-15", 24, 1500)} {every_months(1, "2025-01-15", 18, 1500)}"
  expect_answer("2026-12-20", ee, ["24 monthly at 1500, next 2027-01-15"], extra_rhythms)

  apple = "Apple: {every_months(1, "2026-09-08", 8, 899)} {every_months(1, "2026-09-18", 4, 899)}"
  expect_answer("2027-04-09", apple, ["8 monthly at 899, next 2027-05-08"], extra_rhythms)

  edf = """
    EDF: {every_months(1, "2026-01-08", 12, 9100, rise: 100)}
    EDF: {every_months(1, "2026-01-08", 6, 3100, rise: 100)}
    """
  expect_answer("2026-12-20", edf, ["12 monthly at 10200, next 2027-01-08"], extra_rhythms)
}

test "a bill for the end of the month goes on through February after its twin has stopped" {
  ee = "EE: {every_months(1, "2027-03-31", 12, 1500)} {every_months(1, "2027-03-31", 7, 1500)}"
  expect_answer("2028-03-05", ee, ["12 monthly at 1500, next 2028-03-31"], each(false, true))
}

test "two bills whose prices vary and cross are told apart by their days" {
  gas = """
    British Gas: 2026-07-02=4100 2026-08-02=4400 2026-09-02=6000
    British Gas: 2026-10-02=8000 2026-11-02=9900 2026-12-02=12000
    British Gas: 2026-07-15=5000 2026-08-15=5100 2026-09-15=5400
    British Gas: 2026-10-15=5900 2026-11-15=6300 2026-12-15=7000
    """
  expected: List<Text> = [
    "6 monthly at 12000, next 2027-01-02",
    "6 monthly at 7000, next 2027-01-15",
  ]
  expect_answer("2026-12-20", gas, expected, each(false, true))
}

test "two bills among purchases keep their charges when one leaves the price that they shared" {
  apple = """
    Apple: {every_months(1, "2026-01-18", 12, 899)}
    Apple: {every_months(1, "2026-01-06", 8, 899)} {every_months(1, "2026-09-06", 4, 1099)}
    Apple: 2026-03-11=4900 2026-05-27=2500 2026-08-25=7900 2026-10-28=3500
    """
  expected: List<Text> = [
    "12 monthly at 1099, next 2027-01-06",
    "12 monthly at 899, next 2027-01-18",
  ]
  expect_answer("2026-12-20", apple, expected, each(false, true))
}

test "a canceled bill doesn't come back with another's charges" {
  extra_rhythms = each(false, true)
  apple = "Apple: {every_months(1, "2025-07-12", 12, 299)} {every_months(1, "2026-03-07", 8, 1099)}"
  expect_answer("2026-10-15", apple, ["8 monthly at 1099, next 2026-11-07"], extra_rhythms)

  gym = "Gym: {every_months(1, "2026-03-05", 15, 2500)} {every_days(7, "2027-05-02", 13, 999)}"
  expect_answer("2027-07-29", gym, ["13 weekly at 999, next 2027-08-01"], extra_rhythms)
}

test "a canceled bill doesn't come back at longer rhythms beside another" {
  acme = "Acme: {every_months(3, "2025-05-09", 7, 2500)} {every_months(2, "2026-04-08", 7, 7900)}"
  expect_answer("2027-05-11", acme, ["7 two_monthly at 7900, next 2027-06-08"], true)
}

// A bill's charges, newest first, and the day of its next.
data Known { rhythm: Rhythm, charges: List<(Int, Int)>, next: Int }

// The bill's last charges up to `until`. `price` is told how many of them came later. Here a bill
// in weeks is charged on its due date, even at a weekend.
fn paid_until(plan: SampleBill, until: Int, count: Int, price: fn(Int) -> Int) -> Known {
  bill = SampleBill {
    ..plan,
    habit: if terms(plan.rhythm).days > 0 { :same_day } else { plan.habit },
  }

  last = bill.last_turn(until)
  charges = List.filled_by(count, i => (bill.charged(last - i), price(i)))
  Known { rhythm: bill.rhythm, charges, next: bill.charged(last + 1) }
}

// A few charges may not show the weekend habit, so a next date may be up to three days off.
fn Known.is_shown_by(self, series: Series, has_all: Bool) -> Bool {
  evidence = series.evidence.map(each => (Int(each.date.day_number()), Int(each.cents)))
  series.rhythm == @rhythm
    and not series.overdue
    and (series.next_date.day_number() - @next).abs()
      <= (if terms(@rhythm).days > 0 { 0 } else { 3 })
    and if has_all { evidence == @charges } else { evidence[..3] == @charges[..3] }
}

// Each paid bill has to be one series that has just its own charges, and nothing else may be
// listed.
fn expect_only(paid: [Known], others: [(Int, Int)], today: Int, seed: Int) {
  var history = List<Transaction>()
  for (on, cents) in paid.flat_map(bill => bill.charges) + others {
    add(edit history, "charge", on, "Acme", cents)
  }

  // README.md asks for a longer first page for an extra rhythm beside another bill.
  are_usual = paid.all(bill => bill.rhythm is :weekly | :monthly)
  for paging in [whole, ninety_days].first_items(if are_usual { 2 } else { 1 }) {
    found = play(history, today, paging, not are_usual or seed % 2 == 0)
    is_right = found.size == paid.size
      and paid.all(bill => found.any(series => bill.is_shown_by(series, paging == whole)))
    if not is_right { panic("{with_sizes(found)} for seed {seed}, with {paging}") }
  }
}

fn any_bill(rhythm: Rhythm, edit rng: Rng) -> SampleBill {
  SampleBill {
    rhythm,
    start: day("2027-01-01") + rng.below(1400),
    habit: WeekendHabit.all[rng.below(3)],
  }
}

// Each has its own price, which is unlike the bills'.
fn purchases(count: Int, today: Int, days: Int, edit rng: Rng) -> List<(Int, Int)> {
  List.filled_by(count, i => (today - rng.below(days), 20_000 + i))
}

test "whichever of a merchant's monthly bills stop, the others stay listed with all their charges" {
  set_time_limit(120s)
  (is_one_day, varies) = (each(false, true), each(false, true))
  for seed in 0..150 {
    var rng = random.new(seed)
    first = any_bill(:monthly, edit rng)
    today = first.start + rng.below(28)
    going = 1 + rng.below(3)
    count = 9 + rng.below(20)
    var paid = List<Known>()
    var others = purchases(if varies or seed % 3 > 0 { 0 } else { 60 }, today, 400, edit rng)
    for line in 0..going + 1 + rng.below(2) {
      plan = SampleBill { ..first, start: first.start - if is_one_day { 0 } else { 6 * line } }
      until = today - if line < going { 0 } else { 75 + rng.below(120) }
      (cents, rise) = if varies { (3000 * (line + 1), 7) } else { (1500, 0) }
      bill = paid_until(plan, until, count, later => cents - rise * later)
      if line < going {
        paid.push(bill)
      } else {
        // Before the others began, its charges could just as well have been theirs.
        others.extend(bill.charges.filter(((on, _)) => on >= paid[0].charges[count - 1].0))
      }
    }

    expect_only(paid, others, today, seed)
  }
}

test "two bills keep their charges, whenever one of them leaves or joins the other's price" {
  set_time_limit(120s)
  (rhythm, other_price) = (each<Rhythm>(:weekly, :monthly), each(899, 1099))
  for seed in 0..100 {
    var rng = random.new(seed)
    plan = any_bill(rhythm, edit rng)
    today = plan.start + rng.below(28)
    new_charges = 1 + rng.below(8)
    other = SampleBill { ..plan, start: plan.start - 7 * rng.below(3) - seed % 4 / 2 * 3 }
    paid = [
      paid_until(plan, today, 12, later => if later < new_charges { 1099 } else { 899 }),
      paid_until(other, today, 12, _ => other_price),
    ]

    // A purchase in the turn before a bill's first charge could be its payment at an earlier price.
    days = today - paid[0].charges[10].0
    expect_only(paid, purchases(seed % 3 * days / 7, today, days, edit rng), today, seed)
  }
}

test "a canceled bill is never listed beside a paid one, and they share no charges" {
  set_time_limit(120s)
  rhythms = Rhythm.all.filter(rhythm => terms(rhythm).months <= 3)
  (rhythm, canceled_rhythm) = (each(rhythms), each(rhythms))
  Terms { days, months, fewest, listed, .. } = terms(canceled_rhythm)
  for seed in 0..60 {
    var rng = random.new(seed)
    plan = any_bill(rhythm, edit rng)
    today = plan.start + rng.below(28)
    other = SampleBill {
      ..plan,
      rhythm: canceled_rhythm,
      start: plan.start - rng.below(if seed % 3 == 0 { 90 } else { 6 }),
    }

    until = today - days - 31 * months - listed - 7 - rng.below(60)
    stopped = paid_until(other, until, fewest + rng.below(14), later => 2500 + seed % 5 / 4 * later)

    // They overlap, or they could be one bill that changed its price.
    longest = paid_until(plan, today, 60, _ => 999)
    overlap = longest.charges.count(((on, _)) => on > stopped.charges[0].0) + 1
    paid = paid_until(plan, today, max(overlap, terms(rhythm).fewest) + rng.below(6), _ => 999)
    expect_only([paid], stopped.charges, today, seed)
  }
}
