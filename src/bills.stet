// Tells a merchant's bills apart over their whole lives, whether or not they're still paid.
import ./calendar { Day, Rhythm, WeekendHabit }
import ./evidence { is_similar_price }
import ./habits { has_room_for, max_series_together }
import ./owners { Owners }
import ./patterns { Pattern }
import ./runs {
  Charge, Payment, Run, count_since, in_date_order, left_by, may_be_neighbors, within,
}
import ./stretches

// Stretches that follow one another, the latest first. Its other charges, such as a late payment or
// the first at a new price, are added when it's read by itself.
pub data Bill { stretches: List<Run> }

pub fn Bill.latest(self) -> read Run { @stretches[0] }

pub fn Bill.size(self) -> Int { @stretches.sum(run => run.size()) }

pub fn Bill.positions(self) -> List<Size> { @stretches.flat_map(run => run.positions()) }

pub fn Bill.charges(self) -> List<Charge> { @stretches.flat_map(run => run.charges()) }

// `found` is the first pass's reading of the same charges. The bill that was paid last comes first.
pub fn at_merchant(merchant: [Charge], found: [Pattern], today: Day) -> List<Bill> {
  proved require in_date_order(merchant)

  pieces = cut_up(merchant, found, today)
  bills = joined(pieces.convincing_fixed() + pieces.varying + pieces.ends)
  pieces.without_bare_ends(bills).filter(bill => not pieces.is_outnumbered(bill))
}

// A merchant's charges, each in the first of these that can have it.
type Pieces {
  fixed: List<Run>,                // stretches that have one price
  varying: List<Run>,              // stretches that can only be told by their dates
  ends: List<Run>,                 // a few payments just before or after a fixed stretch
  strays: Map<Int, List<Charge>>,  // by price
}

fn cut_up(merchant: [Charge], found: [Pattern], today: Day) -> Pieces {
  proved require in_date_order(merchant)

  fixed = at_fixed_prices(merchant, found, today)
  var rest = left_by(fixed, merchant)

  // If every charge has the same price, their dates have been tried already.
  has_one_price = merchant.all(charge => charge.cents == merchant[0].cents)
  varying = if has_one_price { List<Run>() } else { by_date(rest, today) }
  rest = left_by(varying, rest)

  ends = short_ends(fixed, rest)
  rest = left_by(ends, rest)
  Pieces { fixed, varying, ends, strays: runs.by_price(rest) }
}

fn at_fixed_prices(merchant: [Charge], found: [Pattern], today: Day) -> List<Run> {
  proved require in_date_order(merchant)

  var fixed = List<Run>()
  by_price = runs.by_price(merchant)
  for _, same_price in by_price {
    fixed.append(few_stretches(same_price, same_price.size < merchant.size, today))
  }

  // A repeat takes a second price, and a rhythm that's shorter than its own.
  if by_price.size < 2 or fixed.all(run => run.rhythm() is :weekly) { return fixed }
  without_repeats(fixed, by_date(merchant, today) + found.map(pattern => pattern.run))
}

// The fixed stretches at one price stand or fall together, by the other charges at that price.
fn Pieces.convincing_fixed(self) -> List<Run> {
  at_ends = runs.by_price(@ends.flat_map(run => run.charges()).sorted_by(charge => charge.day))
  @fixed
    .group_by(run => run.newest().charge.cents)
    .filter((cents, group) => {
      stretches.are_convincing(group, at_ends.get(cents) else [], @strays.get(cents) else [])
    })
    .values()
    .flat_map(group => group)
}

// An end is no bill by itself, as when the stretch that it was found beside wasn't convincing.
fn Pieces.without_bare_ends(self, take bills: List<Bill>) -> List<Bill> {
  ends = Set.of(@ends.map(run => run.newest().charge.position))
  bills.retain(bill => bill.stretches.any(run => not ends.has(run.newest().charge.position)))
  bills
}

// It looks like shopping if, since its latest stretch began, most charges at its price are strays.
fn Pieces.is_outnumbered(self, bill: Bill) -> Bool {
  latest = bill.latest()
  same_price = @strays.get(latest.newest().charge.cents) else []
  count_since(latest.oldest().charge.day, same_price) > latest.size()
}

fn by_date(charges: [Charge], today: Day) -> List<Run> {
  proved require in_date_order(charges)

  found = few_stretches(charges, false, today)
  strays = left_by(found, charges)
  if stretches.are_convincing(found, [], strays) { found } else { [] }
}

// A bill's first or last price may have too few charges for a stretch of its own.
fn short_ends(found: [Run], rest: [Charge]) -> List<Run> {
  proved require in_date_order(rest)

  // A charge goes to the bill whose very day it's on, before one whose allowed days it's in.
  var ends = List<Run>(), spare = Spare { charges: rest }
  for may_be_off in [false, true] {
    spare.may_be_off = may_be_off
    for run in found {
      for (from, step) in [(run.newest(), 1), (run.oldest(), -1)] {
        end = spare.short_end(from, step, run.habit) else continue
        spare.taken.extend(end.positions())
        ends.push(end.with_habit(run.habit))
      }
    }
  }

  ends
}

// Charges that are in no stretch. One at a bill's last price `may_be_off` its day.
type Spare { charges: [Charge], taken: Set<Size> = Set(), may_be_off: Bool = false }
  claim in_date_order(@charges)

// Returns the payments that go on from `from` in the direction of `step`, if they have one price
// that's like its own. If they have several, they may be a bill that varies.
fn Spare.short_end(self, from: Payment, step: Int, habit: WeekendHabit) -> Run? {
  proved require step is 1 | -1

  var last = try @next_payment(from, step, habit)
  var end = Run.new(last)
  while @next_payment(last, step, habit) is some(payment) {
    invariant last.timing is :on_time and last == if step > 0 { end.newest() } else { end.oldest() }

    if payment.charge.cents != last.charge.cents and last.charge.cents != from.charge.cents {
      return none
    }

    if step > 0 { end.add_newer(payment) } else { end.add_older(payment) }
    last = payment
  }

  end
}

fn Spare.next_payment(self, from: Payment, step: Int, habit: WeekendHabit) -> Payment? {
  claim if result is some(next) {
    next.turn == from.turn + step
      and next.is_on_time(from.cycle)
      and runs.match_in_price_or_name(next.charge, from.charge)
      and runs.match_in_price_or_name(from.charge, next.charge)
  }

  Payment { cycle, turn, charge: last, .. } = from
  due = cycle.due(turn + step)
  day = habit.charge_day(due)
  charge = try within(@charges, cycle.window(turn + step))
    .first_items(max_rivals)
    .filter(each => {
      // A few monthly charges may not have shown the weekend habit.
      is_on_day = each.day == day
        or (not cycle.rhythm().is_in_weeks()
          and WeekendHabit.all.any(other => other.charge_day(due) == each.day))
      fits = if is_on_day {
        is_similar_price(each.cents, last.cents)
      } else {
        @may_be_off and each.cents == last.cents
      }

      fits and not @taken.has(each.position)
    })
    .filter(each => may_be_neighbors(each, last) and may_be_neighbors(last, each))
    .min_by(each => (each.day != day, (each.cents - last.cents).abs()))
  Payment { cycle, turn: turn + step, charge }
}

// Returns no stretches if more are still going than the finder would list.
fn few_stretches(charges: [Charge], is_picked_out: Bool, today: Day) -> List<Run> {
  proved require in_date_order(charges)

  if charges.size < 2 { return [] }
  found = stretches.find(charges, is_picked_out)
  var going = List<Run>()
  for run in found {
    if run.is_canceled(today) { continue }
    if not has_room_for(run, going) { return [] }
    going.push(run)
  }

  found
}

// A bill whose prices come round again has a stretch at each of them, within its own shorter
// rhythm.
fn without_repeats(fixed: [Run], by_date: [Run]) -> List<Run> {
  shortest_last = by_date.sorted_by(each => -each.rhythm().days)
  owners = Owners.of(shortest_last, run => run.positions())
  fixed.filter(run => {
    not run.positions().all(position => {
      owners.get(position) is some(at) and shortest_last[at].rhythm().days < run.rhythm().days
    })
  })
}

// Joins each stretch to the one that it's likeliest to have followed.
fn joined(take found: List<Run>) -> List<Bill> {
  found.sort_by(run => -run.newest().charge.day)
  var links = List<(Unlikeness, Size, Size)>()
  for later, run in found {
    first = found.partition_point(other => other.newest().charge.day >= run.oldest().charge.day)
    for earlier in first..min(first + max_rivals, found.size) {
      if unlikeness(found[earlier], run) is some(cost) { links.push((cost, later, earlier)) }
    }
  }

  var previous = Map<Size, Size>(), continued = Set<Size>()
  for (_, later, earlier) in links.sorted() {
    if not previous.has(later) and continued.add(earlier) { previous[later] = earlier }
  }

  var bills = List<Bill>()
  for latest, run in found {
    if continued.has(latest) { continue }
    var bill = Bill { stretches: [run] }, at = latest
    while previous.get(at) is some(earlier) {
      at = earlier
      bill.stretches.push(found[at])
    }

    bills.push(bill)
  }

  bills
}

// This keeps thousands of bills at one merchant from taking quadratic time.
const max_rivals = 5 * max_series_together

// The charges between two stretches of a bill are too few for a stretch of their own.
const max_turns_apart = 5

// Whether it moved to another day, whether it's off its day at all, whether its price changed, how
// many turns passed, and by how much the price changed.
type Unlikeness = (Bool, Bool, Bool, Int, Int)

// Returns none if they can't be one bill. That may change its day or its price, but not both.
fn unlikeness(earlier: Run, later: Run) -> Unlikeness? {
  if earlier.rhythm() != later.rhythm() { return none }
  (last, next, days) = (earlier.newest(), later.oldest(), later.rhythm().days)
  turns = (next.charge.day - last.charge.day + days / 2) / days
  if turns > max_turns_apart { return none }

  has_moved = turns == 0
    or (last.cycle.turn_paid_on(next.charge.day) is none
      and next.cycle.turn_paid_on(last.charge.day) is none)
  price_change = (next.charge.cents - last.charge.cents).abs()
  if price_change > 0 and (has_moved or turns > 2) { return none }
  is_on_day = earlier.days_off(Payment { ..last, turn: last.turn + turns, charge: next.charge })
      == 0
    or later.days_off(Payment { ..next, turn: next.turn - turns, charge: last.charge }) == 0
  (has_moved, not is_on_day, price_change > 0, turns, price_change)
}
