// Chooses between two readings of a merchant's charges, with and without the extra rhythms.
import graph
import ./evidence { has_fewest_charges }
import ./leftovers { is_part_of_another }
import ./owners { Owners }
import ./patterns { Pattern, are_apart }
import ./runs { Charge, Run, in_date_order }

// Wherever the two readings' patterns share charges, it takes those of the better one.
pub fn better_of(usual: [Pattern], wider: [Pattern], charges: [Charge]) -> List<Pattern> {
  proved require are_apart(usual) and are_apart(wider) and in_date_order(charges)
  claim are_apart(result)
  claim every pattern in result { usual.has(pattern) or wider.has(pattern) }

  winners = winners_among(wider, usual, charges)
  taken = Set.of(winners.flat_map(pattern => pattern.run.positions()))
  prove every pattern in winners {
    every payment in pattern.run.payments { taken.has(payment.charge.position) }
  }

  kept =
    usual.filter(pattern => not pattern.run.payments.any(each => taken.has(each.charge.position)))
  prove are_apart(kept)
  kept + winners
}

// Patterns that share charges, directly or through others, are in one contest.
fn winners_among(wider: [Pattern], usual: [Pattern], charges: [Charge]) -> List<Pattern> {
  proved require are_apart(wider) and in_date_order(charges)
  claim are_apart(result) and every pattern in result { wider.has(pattern) }

  var contests = graph.UnionFind.new()
  for pattern in usual + wider {
    for position in pattern.run.positions() { _ = contests.union(position, key(pattern)) }
  }

  usual_sides = usual.group_by(pattern => contests.find(key(pattern)))
  won = Set.of(
    wider
      .group_by(pattern => contests.find(key(pattern)))
      .filter_map((contest, side) => {
        rivals = usual_sides.get(contest) else return side
        if beats(side, rivals, charges) { side } else { none }
      })
      .flat_map(side => side.map(pattern => key(pattern)))
  )

  wider.filter(pattern => won.has(key(pattern)))
}

fn key(pattern: Pattern) -> Size { pattern.run.newest().charge.position }

fn beats(side: [Pattern], rivals: [Pattern], charges: [Charge]) -> Bool {
  proved require in_date_order(charges)

  if cuts_up_a_bill(side, rivals) { return false }
  cuts_up_a_bill(rivals, side) or coverage(side, charges) > coverage(rivals, charges)
}

// Whether one of the patterns mixes purchases with some, but not all, of the charges that the other
// reading knows as an infrequent bill at a fixed price.
pub fn cuts_up_a_bill(patterns: [Pattern], other: [Pattern]) -> Bool {
  mixed = Owners.of(patterns, (Pattern { run, .. }) => {
    if evidence.has_varying_price(run) { run.positions() } else { [] }
  })

  not mixed.is_empty() and other.any(bill => {
    is_sure(bill) and Set.of(bill.run.positions().map(position => mixed.get(position))).size > 1
  })
}

fn is_sure(bill: Pattern) -> Bool {
  run = bill.run
  bill.verdict is :series
    and run.rhythm() is not :weekly | :monthly
    and run.size() >= 2 * evidence.charges_needed(run.rhythm(), 0)
    and Set.of(run.prices()).size == 1
}

// It's better to explain more charges, then to have fewer series, and then to be four-weekly and
// not monthly. An undecided pattern counts, so that no rival is sent before its pages are read.
fn coverage(patterns: [Pattern], charges: [Charge]) -> (Int, Int, Int) {
  proved require in_date_order(charges)

  (
    patterns.sum(pattern => count_explained(pattern.run, charges)),
    -patterns.size,
    patterns.count(pattern => pattern.run.rhythm() is :four_weekly),
  )
}

fn count_explained(run: Run, charges: [Charge]) -> Int {
  proved require in_date_order(charges)

  // Yearly runs reach across a payment that a more frequent bill has missed.
  if run.rhythm() is :yearly and is_part_of_another(run, charges) { return 0 }

  // A purchase that happens to fit mustn't tip the balance against a bill at a fixed price.
  run.size() - run.count_odd_prices()
}

// This many payments in a row can't be two or three bills at longer rhythms that fall together.
const plain_payments = 4

// Whether it's plain from its latest payments that a series is weekly or monthly, whatever its
// older charges were.
pub fn has_plain_rhythm(pattern: Pattern) -> Bool {
  latest = pattern.run.payments.first_items(plain_payments)
  if pattern.verdict is not :series or latest.size < plain_payments { return false }
  (newest, oldest) = (latest[0], latest[latest.size - 1])
  is_plain_rhythm = match pattern.run.rhythm() {
    :weekly => true
    // Four-weekly is 4 days off at most.
    :monthly => newest.charge.day - oldest.charge.day > 3 * 28 + 4
    else => false
  }

  is_plain_rhythm
    and latest.all(payment => payment.timing is :on_time)
    and newest.turn - oldest.turn == latest.size - 1
    and latest.chunks_by(payment => payment.charge.cents).size <= 2
}

// A plain series can reach back past its start, to a charge of another bill at that merchant. It
// gives that up, if it has no other at that price and the merchant has several.
pub fn without_borrowed(patterns: [Pattern], merchant: [Charge]) -> List<Pattern> {
  claim result.size == patterns.size
  claim every i, each in result {
    each.run.is_end_of(patterns[i].run)
      and each.verdict == patterns[i].verdict
      and (not has_fewest_charges(patterns[i].run) or has_fewest_charges(each.run))
  }

  var counts = Map<Int, Int>()
  for charge in merchant { counts.increment(charge.cents) }
  patterns.map(pattern => {
    if not has_plain_rhythm(pattern) { return pattern }
    cents = pattern.run.oldest().charge.cents
    if counts[cents] < 3 or pattern.run.prices().count(each => each == cents) > 1 { return pattern }
    rest = pattern.run.latest(pattern.run.size() - 1)
    if evidence.has_enough_charges(rest) { Pattern { ..pattern, run: rest } } else { pattern }
  })
}
