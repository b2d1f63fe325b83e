// Judges patterns by the charges that they leave unexplained, which are called strays.
import ./calendar { Day }
import ./evidence { Pattern }
import ./other_days { Source }
import ./runs { Charge, in_date_order }

// Returns the charges that none of the patterns has.
pub fn left_by(patterns: [Pattern], charges: [Charge]) -> List<Charge> {
  proved require in_date_order(charges)
  claim in_date_order(result)
  claim every charge in result {
    charges.has(charge) and every pattern in patterns {
      every payment in pattern.run.payments { payment.charge.position != charge.position }
    }
  }

  taken = Set.of(patterns.flat_map(pattern => pattern.run.positions()))
  charges.filter(charge => not taken.has(charge.position))
}

pub fn count_since(start: Day, charges: [Charge]) -> Int {
  charges.size - charges.partition_point(charge => charge.day < start)
}

// One stray is allowed for about every four payments that came on time.
fn strays_allowed(pattern: Pattern) -> Int { (pattern.run.count_on_time() + 1) / 4 }

pub fn has_few_strays(pattern: Pattern, strays: [Charge]) -> Bool {
  count_since(pattern.start(), strays) <= strays_allowed(pattern)
}

// Judges a pattern that had too many strays until some were read as payments on other days. That
// makes it easy to see bills in shopping, so only convincing patterns may explain its strays.
pub fn stands_out(pattern: Pattern, patterns: [Pattern], all: Source) -> Bool {
  proved require in_date_order(all.charges)

  is_series = pattern.verdict is :series
  helpers = patterns.filter(each => {
    each.verdict is :series
      or are_together(each, pattern)
      or (not is_series and each.run.count_on_time() > 1 and each.run.is_punctual())
  })

  var strays = left_by(helpers, all.charges)
  exceptions = pattern.run.payments.count(payment => payment.timing is :other_day)
    + Source { ..all, charges: strays }.loose_ends(pattern).size
  for each in helpers {
    if is_series and not are_together(each, pattern) { continue }
    ends = Source { ..all, charges: strays }.loose_ends(each)
    strays.retain(charge => not ends.has(charge))
  }

  count = count_since(pattern.start(), strays)
  excess = count + exceptions - strays_allowed(pattern)
  if excess <= 0 { return true }

  // Exceptions count as strays among shopping, unless there's one and all else is in order.
  if all.is_picked_out { return count == 0 and exceptions == 1 }

  // Elsewhere one is free, and so are all if there are no strays. Too many aren't worth more pages.
  if is_series {
    count == 0 or (excess == 1 and exceptions > 0)
  } else {
    count == 0 and exceptions <= 2
  }
}

fn are_together(a: Pattern, b: Pattern) -> Bool {
  a == b or a.run.comes_with(b.run) or b.run.comes_with(a.run)
}
