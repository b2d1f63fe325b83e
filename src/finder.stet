// Finds the series in a history. `find` groups its charges by merchant, and `merchant_patterns`
// takes each merchant's through the passes.
import ./lookalikes
import ./merchants
import ./new_weekday
import ./patterns { Pattern, are_apart, are_sound }
import ./runs { Charge, Period, Run, have_own_positions, in_date_order }
import ./sent { Sent }
import ./side_by_side
import ./together

// This is all that happens to a merchant's charges, in order. A pass may overrule those before it,
// and each is proved to leave the patterns sound.
fn merchant_patterns(merchant: [Charge], period: Period) -> List<Pattern> {
  proved require in_date_order(merchant)
  proved require have_own_positions(merchant)
  claim are_sound(result, merchant, period)

  // 1. Find the bills that are still going.
  //    - `search` tries the charges as one bill, and then by price, by name and by date.
  //    - In each of those `groups`, charges that came on time go before payments on other days.
  //    - With extra rhythms it searches again, and `readings` takes the better of the two. Then
  //      `taking_turns` splits two bills that pass for one, and `canceled` drops what's left of a
  //      canceled one.
  going = together.best_reading(merchant, period)

  // 2. A bill that has stopped or changed its price leaves charges that hide the others, or get
  //    mixed into them. If so, tell the bills apart, and give each to pass 1 by itself.
  untangled = side_by_side.untangle(going, merchant, period)

  // 3. Either pass may have made a monthly series of a bill in weeks that was once paid two
  //    working days off. Drop it, or hold it back until older pages decide.
  genuine = lookalikes.without_false_monthly(untangled, merchant, period)

  // 4. Those passes favor the longest run, which keeps a bill on a weekday that it has left. Its
  //    latest six charges have the last word.
  new_weekday.settle(genuine, merchant, period)
}

// `numbers` gives the same number to the names of all its charges.
pub spec fn is_at_one_merchant(run: Run, numbers: Map<Text, Int>) -> Bool {
  every payment in run.payments {
    numbers.has(payment.charge.name.value)
      and numbers.get(payment.charge.name.value) == numbers.get(run.newest().charge.name.value)
  }
}

// Returns the patterns other than the series that were sent already.
pub fn find(charges: [Charge], period: Period, sent: Sent = Sent.new()) -> List<Pattern> {
  proved require have_own_positions(charges)
  claim merchant_numbers(charges) returns _
  claim every pattern in result { is_at_one_merchant(pattern.run, merchant_numbers(charges)) }
  claim are_sound(result, charges, period)
  claim every pattern in result { not sent.overlaps(pattern.run) }

  numbers = merchant_numbers(charges)
  groups = by_merchant(charges, numbers)
  var patterns = List<Pattern>()
  for _, merchant in groups {
    invariant are_apart(patterns)
    invariant every pattern in patterns {
      pattern.is_fair(period)
        and not sent.overlaps(pattern.run)
        and any number, done in groups { not _rest.has(number) and pattern.run.is_among(done) }
    }

    found = unsent_patterns(merchant, period, sent)
    prove every earlier in patterns {
      every pattern in found { earlier.run.is_apart_from(pattern.run) }
    }

    patterns.append(found)
  }

  prove every pattern in patterns { is_at_one_merchant(pattern.run, numbers) }
  patterns
}

pub fn merchant_numbers(charges: [Charge]) -> Map<Text, Int> {
  claim every charge in charges { result.has(charge.name.value) }

  merchants.group(charges.map(charge => charge.name.value))
}

fn by_merchant(charges: [Charge], numbers: Map<Text, Int>) -> Map<Int, List<Charge>> {
  proved require every charge in charges { numbers.has(charge.name.value) }
  claim every _, merchant in result { in_date_order(merchant) }
  claim every number, merchant in result {
    every charge in merchant {
      charges.has(charge) and numbers.get(charge.name.value) == number
    }
  }

  in_order = charges.sorted_by(charge => (charge.day, charge.cents))
  in_order.group_by(charge => numbers[charge.name.value])
}

// Each search starts afresh, since older charges can explain newer ones. So it finds again the
// series that were sent after an earlier page, and those are left out.
fn unsent_patterns(merchant: [Charge], period: Period, sent: Sent) -> List<Pattern> {
  proved require in_date_order(merchant)
  proved require have_own_positions(merchant)
  claim are_sound(result, merchant, period)
  claim every pattern in result { not sent.overlaps(pattern.run) }

  var patterns = merchant_patterns(merchant, period)
  if not patterns.any(pattern => sent.is_split_by(pattern.run)) {
    patterns.retain(pattern => not sent.overlaps(pattern.run))
    return patterns
  }

  // A pattern that has only part of a sent series may be another bill, which mustn't be lost.
  continued = Set.of(patterns.flat_map(pattern => sent.continuation(pattern.run)))
  rest = merchant.filter(charge => {
    not sent.has(charge.position) and not continued.has(charge.position)
  })

  merchant_patterns(rest, period)
}
