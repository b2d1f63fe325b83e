// These play the website's part in a call, over made-up histories.
import random { Rng }
import ./calendar { WeekendHabit }
import ./protocol { Transaction }
import ./sample_bills { SampleBill }
import ./samples { add, charge, date, day }
import ./website { Paging, pages_of, play }

// With few names, prices and gaps, the streaks often collide.
type Small = Int where 0 <= it <= 4
type Gap = Int where 0 <= it <= 7
type Streak { name: Small, price: Small, gap: Gap, ended: u8, count: Small, raise_at: Small }

test "the rules hold for tangled histories" (
  streaks: List<Streak>,
  start: u16,
  pace: Small,
  extra_rhythms: Bool,
) {
  today = day("2027-01-07") + start
  var history = List<Transaction>()
  for streak in streaks.first_items(12) {
    name = ["Gym", "GYM LEEDS", "Gym York", "Power", "Powers"][streak.name]
    for i in 0..=streak.count * 2 {
      on = today - streak.ended % 50 - i * [14, 28, 56, 61, 122, 183, 365, 730][streak.gap] / 2
      cents = [-999, 999, 1099, 1299, 5000][streak.price]
        + if i < streak.raise_at { 100 } else { 0 }
      add(edit history, "any", on, name, cents)
    }
  }

  _ = play(history, today, pages_of([9, 31, 90, 400, 4000][pace]), extra_rhythms)
}

test "the rules hold for a monthly bill that's paid on any days" (
  delays: List<u8>,
  start: u16,
  pace: Small,
  extra_rhythms: Bool,
) {
  today = day("2027-01-07") + start
  var history = List<Transaction>()
  for month, delay in delays.first_items(24) + [0, 0, 0] {
    due = calendar.date_of(today - 30).plus_months(-month) else panic("the date is in range")
    add(
      edit history,
      "bill",
      due.day_number() + if delay % 2 == 0 { 0 } else { Int(delay) % 60 - 30 },
      "Gym",
      999,
    )
  }

  _ = play(history, today, pages_of([9, 31, 90, 400, 4000][pace]), extra_rhythms)
}

const bills: List<SampleBill> = [
  SampleBill { merchant: "Veg Box", rhythm: :weekly, cents: 1800 },
  SampleBill { merchant: "Netflix.com", rhythm: :monthly, cents: 1549 },
  SampleBill { merchant: "Oak Lettings", rhythm: :monthly, cents: 95000 },
  SampleBill { merchant: "Northern Power", rhythm: :monthly, cents: 6000 },
  SampleBill { merchant: "Apple.com/bill", rhythm: :monthly, cents: 299 },
  SampleBill { merchant: "Apple.com/bill", rhythm: :monthly, cents: 1099 },
  SampleBill { merchant: "Amazon", rhythm: :monthly, cents: 1499 },
  SampleBill { merchant: "Home Cover", rhythm: :yearly, cents: 31000 },
]

const varying_merchants: List<Text> = ["Northern Power", "Thames Water"]

const life_days = 1200

// The bill gets a due day, a weekend habit and one price rise, and one charge in ten is a day late.
fn add_bill(
  edit history: List<Transaction>,
  edit rng: Rng,
  tag: Str,
  bill: SampleBill,
  today: Int,
) {
  habit = WeekendHabit.all[rng.below(3)]
  raised_on = today - rng.below(400)
  dated = SampleBill { ..bill, start: today - rng.below(60), habit }
  for turn in -200..10 {
    var on = dated.charged(turn)
    if calendar.date_of(dated.due(turn)).weekday() < 5 and rng.below(10) == 0 { on += 1 }
    if on > today or on <= today - life_days { continue }

    price = if on < raised_on { bill.cents * 9 / 10 } else { bill.cents }
    cents = price + if varying_merchants.has(bill.merchant) { rng.below(price) } else { 0 }
    add(edit history, tag, on, "{bill.merchant} {1000 + rng.below(9000)}", cents)
  }
}

fn add_shopping(edit history: List<Transaction>, edit rng: Rng, today: Int) {
  // These are visited this many days in a hundred, and have this many prices.
  regulars = [
    ("Cafe", 50, 30),
    ("Bus", 35, 2),
    ("Grocer", 20, 9000),
    ("Amazon", 15, 5000),
    ("Fuel", 7, 3000),
  ]
  for on in today - life_days + 1..=today {
    for (merchant, visits, prices) in regulars {
      if rng.below(100) < visits {
        add(edit history, "shopping", on, merchant, 250 + rng.below(prices))
      }
    }

    if rng.below(4) == 0 {
      shop = rng.below(100)
      merchant = "X{shop}"
      add(edit history, "shopping", on, merchant, 500 + rng.below(8000))
    }
  }
}

fn Series.has_any(self, tag: Str) -> Bool { @evidence.any(each => each.id.starts_with("{tag}/")) }

fn Series.has_only(self, tag: Str) -> Bool { @evidence.all(each => each.id.starts_with("{tag}/")) }

test "every bill is found among a customer's shopping, and little else is" {
  set_time_limit(120s)

  // In these, a new price first came a day late among shopping, so the bill is shown as overdue.
  overdue_seeds = [217, 221]
  var invented = 0
  for seed in List.filled_by(50, i => i) + overdue_seeds {
    var rng = random.new(seed), history = List<Transaction>()
    today = day("2027-01-07") + rng.below(1500)
    for number, bill in bills { add_bill(edit history, edit rng, "{number}", bill, today) }
    add_shopping(edit history, edit rng, today)

    found = play(history, today, pages_of(90))
    for number, bill in bills {
      [series] = found.filter(each => each.has_any("{number}")) else panic("not one series")
      expect series.rhythm == bill.rhythm and series.has_only("{number}")
      expect series.overdue == (bill.merchant == "Amazon" and overdue_seeds.has(seed))
    }

    invented += found.size - bills.size
  }

  // Random visits do sometimes keep to a rhythm. These customers have about 1,800 each.
  expect invented <= 10
}

test "a customer's bills are the same in other pages" {
  set_time_limit(120s)
  for seed in 100..110 {
    var rng = random.new(seed), history = List<Transaction>()
    today = day("2027-01-07") + rng.below(1500)
    for number, bill in bills { add_bill(edit history, edit rng, "{number}", bill, today) }
    add_shopping(edit history, edit rng, today)

    for paging in [
      Paging { first_days: 95 },
      Paging { first_days: 400, later_days: 120, total_days: life_days },
      pages_of(life_days),
    ] {
      found = play(history, today, paging)
      for number, bill in bills {
        [series] = found.filter(each => each.has_any("{number}"))
          else panic("{bill.merchant} isn't one series for {seed}, with {paging}")
        expect series.rhythm == bill.rhythm and series.has_only("{number}")
      }
    }
  }
}

const extra_bills: List<SampleBill> = [
  SampleBill { merchant: "Oak Mortgage", rhythm: :fortnightly, cents: 62000 },
  SampleBill { merchant: "Pure Gym", rhythm: :four_weekly, cents: 2400 },
  SampleBill { merchant: "Eir", rhythm: :two_monthly, cents: 7000 },
  SampleBill { merchant: "Thames Water", rhythm: :quarterly, cents: 9000 },
  SampleBill { merchant: "Car Tax", rhythm: :half_yearly, cents: 9900 },
]

test "with extra rhythms, a customer keeps their bills and gains the others, and little else" {
  set_time_limit(120s)
  var invented = 0, invented_without = 0
  for seed in 200..220 {
    var rng = random.new(seed), history = List<Transaction>()
    today = day("2027-01-07") + rng.below(1500)
    for number, bill in bills + extra_bills {
      add_bill(edit history, edit rng, "{number}", bill, today)
    }

    add_shopping(edit history, edit rng, today)
    paging = pages_of(if seed % 4 == 0 { 90 } else { life_days })
    without = play(history, today, paging)
    found = play(history, today, paging, extra_rhythms: true)
    for number, bill in bills + extra_bills {
      [series] = found.filter(each => each.has_any("{number}")) else panic("not one series")
      expect series.rhythm == bill.rhythm and series.has_only("{number}")

      // Its evidence depends on how many pages had been read.
      is_known = without.any(each => {
        Series { ..each, evidence: each.evidence[..2] }
          == Series { ..series, evidence: series.evidence[..2] }
      })

      expect is_known == (number < bills.size)
    }

    invented += found.count(series => series.has_any("shopping"))
    invented_without += without.count(series => series.has_any("shopping"))
  }

  expect invented * 2 <= invented_without * 3
}

test "shopping asks for no more with extra rhythms than without" {
  today = date("2027-01-07")
  for seed in 0..40 {
    var rng = random.new(seed), history = List<Transaction>()
    add_shopping(edit history, edit rng, today.day_number())
    since = date("2026-10-10")
    transactions = history.filter(each => each.date >= since and not each.merchant.starts_with("X"))
    replies = [false, true].map(extra_rhythms => {
      var call = Call.new(1, today, extra_rhythms)
      call.add_page(Page { call: 1, since, more: true, transactions })
    })

    expect replies[0] == replies[1]
  }
}

test "a series that was sent doesn't ask for pages when older charges cast doubt on it" {
  var call = Call.new(1, date("2027-01-07"))
  recent = ["2026-10-15", "2026-11-16", "2026-12-15"].map(on => charge(on, on))
    + ["2026-11-20", "2026-12-20"].map(on => charge(on, on, "Music"))
  first = Page { call: 1, since: date("2026-10-01"), more: true, transactions: recent }
  expect call.add_page(first) is [:series(_), :need_page(_)]

  // The gym now has a skipped month and an early charge. The music began in November.
  older = [charge("august", "2026-08-13")]
  second = Page { call: 1, since: date("2026-08-01"), more: true, transactions: older }
  expect call.add_page(second) is [:done(_)]
}
