// What the finder's passes hand to one another, and what each of them promises of it.
import ./calendar { Day }
import ./evidence { Verdict }
import ./runs { Charge, Period, Run, RunLike }

// A run that's a series, or may turn out to be one.
pub data Pattern { run: Run, verdict: Verdict }

pub Pattern is RunLike {
  fn as_run(self) -> read Run { @run }
}

pub spec fn Pattern.is_fair(self, period: Period) -> Bool {
  @verdict.is_fair(@run, period) and @run.may_be_listed(period)
}

// An undecided pattern stands on the guess that it began earlier, so it's judged from there.
pub fn Pattern.start(self) -> Day {
  if @verdict is :needs_history(back_to) { back_to } else { @run.oldest().charge.day }
}

// No charge is in two of the patterns.
pub spec fn are_apart(patterns: [Pattern]) -> Bool {
  every j in 0..patterns.size {
    every i in 0..j { patterns[i].run.is_apart_from(patterns[j].run) }
  }
}

// Each is made of these charges and may be reported, though two may share a charge.
pub spec fn are_fair(patterns: [Pattern], charges: [Charge], period: Period) -> Bool {
  every pattern in patterns { pattern.run.is_among(charges) and pattern.is_fair(period) }
}

pub spec fn are_sound(patterns: [Pattern], charges: [Charge], period: Period) -> Bool {
  are_apart(patterns) and are_fair(patterns, charges, period)
}
