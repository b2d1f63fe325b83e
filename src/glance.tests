import ./evidence
import ./runs { Period }
import ./samples { day }

// The charges are a turn apart, and each is moved by up to as many days as the rhythm allows.
test "a glance never rules out a series" (moves: List<u8>, start: u16, ago: u8) {
  rhythm = each(Rhythm.all)
  today = day("2027-01-07") + start
  name = Frozen<Text>.of("gym")
  days = List.filled_by(8, i => {
    move = Int(moves.get(i) else 0) % (2 * rhythm.slack + 1) - rhythm.slack
    today - rhythm.slack - ago % (rhythm.days + rhythm.grace) - (7 - i) * rhythm.days + move
  })

  for count in 2..=8 {
    charges =
      List.filled_by(count, i => Charge { position: i, day: days[8 - count + i], cents: 999, name })
    fit = runs.best_fit(rhythm, charges, today) else continue
    expect may_outdo(fit.run.size() - 1, rhythm, charges)
    if evidence.judge(fit, false, Period { since: 0, today, has_older: false }) is not none {
      expect may_keep_to(rhythm, charges, today)
    }
  }
}
