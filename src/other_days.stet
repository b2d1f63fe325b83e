// Chooses the rule by which a bill may be paid outside its allowed days. One in weeks has to be two
// working days off, a monthly one may be on any day, and longer rhythms have no such payments.
import ./monthly_other_days
import ./patterns { Pattern }
import ./runs { Charge, in_date_order }
import ./source { Source }
import ./two_days_off

// Takes a pattern among the charges. Returns a better reading of the same bill, if it was also paid
// on other days.
pub fn reread(pattern: Pattern, source: Source) -> Pattern? {
  proved require in_date_order(source.charges)
  proved require source.period.has_extra_rhythms or not pattern.run.rhythm().is_extra()
  claim if result is some(found) {
    found.run.is_among(source.charges) and found.is_fair(source.period)
  }

  known = pattern.run
  if known.size() == source.charges.size and known.days_off_on_time() == 0 { return none }
  match known.rhythm() {
    :weekly | :fortnightly | :four_weekly => two_days_off.reread(known, source)
    :monthly => monthly_other_days.reread(pattern, source)
    :two_monthly | :quarterly | :half_yearly | :yearly => none
  }
}

// Returns the charges that the pattern doesn't have, but that may still be its bill's: those that
// wait for older pages, one since its last payment, and any second in a row on another day.
pub fn loose_ends(pattern: Pattern, source: Source) -> List<Charge> {
  proved require in_date_order(source.charges)

  match pattern.run.rhythm() {
    :weekly | :fortnightly | :four_weekly => two_days_off.loose_ends(pattern, source)
    :monthly => monthly_other_days.loose_ends(pattern, source)
    :two_monthly | :quarterly | :half_yearly | :yearly => []
  }
}
