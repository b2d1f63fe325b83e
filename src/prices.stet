// Follows a subscription across a change of price, at a merchant that has other charges too.
import ./calendar { Day, Rhythm, Window }
import ./evidence { is_similar_price }
import ./runs { Charge, Payment, Run, in_date_order, within }

// Among more charges than this, one that looks like a change of price is likely to be chance. It
// also keeps the search from taking quadratic time.
const max_rival_charges = 500

// A merchant's charges that aren't in a pattern yet, oldest first.
pub type Pool {
  all: List<Charge>,
  removed: Set<Size> = Set(),  // by position, since `all` may be too long to shorten each time
  by_price: Map<Int, List<Charge>>,
}
  claim in_date_order(@all)
  claim every _, same_price in @by_price { in_date_order(same_price) }

pub fn Pool.new(take charges: List<Charge>) -> Pool {
  proved require in_date_order(charges)

  by_price = charges.group_by(charge => charge.cents)
  Pool { all: charges, by_price }
}

pub fn Pool.has(self, charge: Charge) -> Bool { not @removed.has(charge.position) }

pub fn Pool.charges(self) -> List<Charge> {
  claim in_date_order(result)

  @all.filter(charge => @has(charge))
}

// Returns the prices, starting with the one that was charged last. A subscription's new price then
// gets to claim the charges at its old one.
pub fn Pool.prices(self) -> List<Int> {
  Set.of(@charges().reversed().map(charge => charge.cents)).keys()
}

pub fn Pool.at_price(self, cents: Int) -> [Charge] { @by_price.get(cents) else [] }

pub fn Pool.remove(edit self, run: Run) {
  @removed.extend(run.positions())
  for cents in Set.of(run.payments.map(payment => payment.charge.cents)) {
    if edit @by_price.get(cents) is some(same_price) {
      same_price.retain(charge => not @removed.has(charge.position))
    }
  }
}

// Returns the charges at this price, and those of the same subscription at its earlier prices.
pub fn Pool.with_earlier_prices(self, cents: Int, today: Day) -> List<Charge> {
  claim in_date_order(result)

  same_price = @at_price(cents)
  var run = copy Rhythm.all
      .filter_map(rhythm => runs.best_fit(rhythm, same_price, today)?.run)
      .min_by(each => -each.size())
    else return same_price
  if run.size() < 2 { return same_price }

  while @earlier_payment(run) is some(payment) {
    run.add_older(payment)
    run.extend_back(@at_price(payment.charge.cents))
  }

  earlier = run.payments.map(payment => payment.charge).filter(charge => charge.cents != cents)
  (earlier + same_price).sorted_by(charge => charge.day)
}

// An earlier price was charged twice running, and stopped just as the run began. If it went on,
// it belongs to another subscription.
fn Pool.earlier_payment(self, run: Run) -> Payment? {
  claim if result is some(payment) {
    payment.turn == run.oldest().turn - 1 and payment.is_on_time(run.cycle)
  }

  Payment { turn, charge: oldest } = run.oldest()
  before_that = run.cycle.window(turn - 2)
  afterward = Window {
    first: run.cycle.window(turn - 1).last + 1,
    last: run.cycle.window(turn + 1).first - 1,
  }

  charge = try @similar_charges(run.cycle.window(turn - 1), oldest.cents)
    .filter(each => {
      within(@at_price(each.cents), afterward).is_empty()
        and not within(@at_price(each.cents), before_that).is_empty()
    })
    .min_by(each => (each.cents - oldest.cents).abs())
  Payment { turn: turn - 1, charge }
}

// Adds the first charge at a new price to a series. That price hasn't been repeated yet, so the
// charge has to be on the very day, or else the only one like it since the last payment.
pub fn Pool.add_new_price(self, edit run: Run) {
  claim run.cycle == old run.cycle and run.size() >= (old run).size()

  Payment { turn, charge: newest } = run.newest()
  window = run.cycle.window(turn + 1)
  similar = @similar_charges(Window { first: newest.day + 1, last: window.last }, newest.cents)
  next_day = run.next_day()
  charge = similar
      .filter(each => each.day == next_day or (similar.size == 1 and each.day >= window.first))
      .min_by(each => (each.cents - newest.cents).abs())
    else return
  run.add_newer(Payment { turn: turn + 1, charge })
}

fn Pool.similar_charges(self, window: Window, cents: Int) -> List<Charge> {
  claim every charge in result { window.first <= charge.day <= window.last }

  rivals = within(@all, window)
  if rivals.size > max_rival_charges { return [] }
  rivals.filter(charge => is_similar_price(charge.cents, cents) and @has(charge))
}
