// Rules out rhythms by counting plain days, which is far quicker than following their cycles.
import ./calendar { Day, Rhythm, Window }
import ./runs { Charge, in_date_order, within }

// A charge may be a week from its due date, and a turn up to three days longer or shorter than
// most.
const margin = 10

// No few bills explain more charges than this in the time that one at an extra rhythm stays listed.
const max_recent_charges = 24

// Whether the charges may have a pattern at this rhythm that's still going.
pub fn may_keep_to(rhythm: Rhythm, charges: [Charge], today: Day) -> Bool {
  proved require in_date_order(charges)

  latest = recent(rhythm, charges, today)
  if not rhythm.is_extra() { return not latest.is_empty() }

  // A pair only counts if it's alone.
  wanted = if charges.size == 2 { 1 } else { 2 }
  latest.size <= max_recent_charges
    and latest.any(newest => follows_others(newest, rhythm, charges, wanted))
}

// Whether `wanted` of the turns just before a charge's have charges too.
pub fn follows_others(newest: Charge, rhythm: Rhythm, charges: [Charge], wanted: Int) -> Bool {
  proved require in_date_order(charges)

  turns = if rhythm.allows_skips() { wanted + 1 } else { wanted }
  off = if rhythm.is_in_weeks() { 4 } else { 2 * rhythm.reach + 4 }
  var found = 0
  for back in 1..=turns {
    due = newest.day - back * rhythm.days
    if not within(charges, Window { first: due - off, last: due + off }).is_empty() { found += 1 }
  }

  found >= wanted
}

pub fn may_have_extra_rhythm(charges: [Charge], today: Day) -> Bool {
  proved require in_date_order(charges)

  charges.size > 1
    and Rhythm.all.any(each => each.is_extra() and may_keep_to(each, charges, today))
    and not Rhythm.all.any(each => has_ended(each, charges, today))
}

// This many charges in a row at a shorter rhythm leave no longer one a run of its own among them.
const charges_to_show_an_end = 7

// Whether the charges end with those of a bill at this rhythm that has been canceled.
fn has_ended(rhythm: Rhythm, charges: [Charge], today: Day) -> Bool {
  proved require in_date_order(charges)

  if charges.size < charges_to_show_an_end or not recent(rhythm, charges, today).is_empty() {
    return false
  }

  last = charges.last_items(charges_to_show_an_end)
  List
    .filled_by(last.size - 1, i => last[i + 1].day - last[i].day)
    .all(gap => (gap - rhythm.days).abs() <= 3)
}

// Returns the charges that may be the last of a series that's still going.
fn recent(rhythm: Rhythm, charges: [Charge], today: Day) -> [Charge] {
  proved require in_date_order(charges)

  within(charges, Window { first: today - rhythm.grace - rhythm.days - margin, last: today })
}

// Whether the charges span enough days to have a run at this rhythm with more than `size` payments.
pub fn may_outdo(size: Int, rhythm: Rhythm, charges: [Charge]) -> Bool {
  charges.size > size
    and charges[charges.size - 1].day - charges[0].day + 2 * margin >= size * rhythm.days
}
