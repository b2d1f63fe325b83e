// Finds the patterns that some charges make if only those within their allowed days count.
import ./evidence { is_crowded }
import ./glance
import ./habits { has_room_for, max_series_together }
import ./leftovers
import ./patterns { Pattern, are_apart, are_sound }
import ./runs { Charge, Period, Run, count_since, in_date_order }

// Finds a pattern that has all of the charges since it began, whatever their prices.
pub fn only_pattern(charges: [Charge], period: Period) -> Pattern? {
  proved require in_date_order(charges)
  claim if result is some(pattern) { pattern.run.is_among(charges) and pattern.is_fair(period) }

  longest_pattern(
    charges,
    period,
    run => is_crowded(run, charges),
    pattern => count_since(pattern.start(), charges) == pattern.run.size(),
  )
}

// Picks as many patterns as a merchant may have at one price, longest first.
pub fn patterns_in(
  charges: [Charge],
  period: Period,
  is_picked_out: Bool = false,
) -> List<Pattern> {
  proved require in_date_order(charges)
  claim are_sound(result, charges, period)

  var patterns = List<Pattern>(), strays = copy charges
  while patterns.size < max_series_together {
    invariant are_apart(patterns) and in_date_order(strays)
    invariant every stray in strays { charges.has(stray) }
    invariant every pattern in patterns {
      pattern.is_fair(period)
        and pattern.run.is_among(charges)
        and every payment in pattern.run.payments {
          every stray in strays { stray.position != payment.charge.position }
        }
    }

    longest = longest_pattern(
      strays,
      period,
      run => is_picked_out or is_crowded(run, charges),
      each => not (is_picked_out and is_common_price(each.run, charges)),
    )
    pattern = longest else break
    if not has_room_for(pattern.run, patterns) { break }
    positions = Set.of(pattern.run.positions())
    strays.retain(charge => not positions.has(charge.position))
    patterns.push(pattern)
  }

  if period.has_extra_rhythms and patterns.size > 1 {
    return leftovers.held_back(leftovers.without_parts(patterns, charges), charges, period)
  }

  patterns
}

// Returns the longest of each rhythm's best runs that `fits` and isn't chance. A tie goes to the
// shorter rhythm.
fn longest_pattern(
  charges: [Charge],
  period: Period,
  has_crowd: fn(Run) -> Bool,
  fits: fn(Pattern) -> Bool,
) -> Pattern? {
  proved require in_date_order(charges)
  claim if result is some(pattern) { pattern.run.is_among(charges) and pattern.is_fair(period) }

  var longest: Pattern? = none
  for rhythm in period.rhythms() {
    size = longest?.run.size() else 0
    if not glance.may_outdo(size, rhythm, charges) { break }
    if not glance.may_keep_to(rhythm, charges, period.today) { continue }
    var fit = runs.best_fit(rhythm, charges, period.today) else continue
    if period.has_extra_rhythms { fit = leftovers.own_part(fit, charges) else continue }
    if fit.run.size() <= size { continue }
    verdict = evidence.judge(fit, has_crowd(fit.run), period) else continue
    pattern = Pattern { run: take fit.run, verdict }
    if fits(pattern) { longest = pattern }
  }

  longest
}

// A price that's also paid at other times doesn't pick out a short run at an extra rhythm.
fn is_common_price(run: Run, same_price: [Charge]) -> Bool {
  run.rhythm().is_extra()
    and run.size() <= evidence.charges_needed(run.rhythm(), 0)
    and same_price.size > run.size()
}
