// Reads a merchant's charges all together, which is the first of the finder's passes.
import ./canceled
import ./patterns { Pattern, are_sound }
import ./readings
import ./runs { Charge, Period, have_own_positions, in_date_order, left_by }
import ./search
import ./taking_turns

pub fn best_reading(merchant: [Charge], period: Period) -> List<Pattern> {
  proved require in_date_order(merchant)
  proved require have_own_positions(merchant)
  claim are_sound(result, merchant, period)

  usual = search.at_usual_rhythms(merchant, Period { ..period, has_extra_rhythms: false })
  if not period.has_extra_rhythms { return usual }

  best = with_extra_rhythms(usual, merchant, period)
  prove every each in best { each.run.has_own_positions() }
  bills = taking_turns.split(best, period)
  canceled.without_remains(bills, merchant, period)
}

// What was `found` at the usual rhythms stands wherever a reading with all of them is no better.
fn with_extra_rhythms(found: [Pattern], merchant: [Charge], period: Period) -> List<Pattern> {
  proved require in_date_order(merchant) and have_own_positions(merchant)
  proved require are_sound(found, merchant, period)
  claim are_sound(result, merchant, period)

  usual = readings.without_borrowed(found, merchant)
  prove every each in usual { each.run.is_among(merchant) }
  prove are_sound(usual, merchant, period)
  open = left_by(usual.filter(pattern => readings.has_plain_rhythm(pattern)), merchant)
  var wider = search.at_all_rhythms(open, period)

  // With no extra rhythm in it, it would only be a second chance to see a bill in shopping.
  if not wider.any(pattern => pattern.run.rhythm().is_extra()) { wider.clear() }
  readings.better_of(usual, wider, open)
}
