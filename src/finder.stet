// Finds the series in a history.
import ./calendar { Day, Rhythm }
import ./evidence { Verdict }
import ./merchants
import ./runs { Charge, Period, Run }

// A charge, and its merchant's plain name.
pub data NamedCharge { name: Text, charge: Charge }

// `back_to` is the earliest day that an undecided pattern needs, if there's any such pattern.
pub data Findings { series: List<Run> = [], back_to: Day? = none }

// A run that's a series, or may turn out to be one.
data Pattern { run: Run, verdict: Verdict }

pub fn find(charges: [NamedCharge], period: Period) -> Findings {
  groups = merchants.group(charges.map(named => named.name))
  var findings = Findings {}
  for _, merchant in charges.group_by(named => groups[named.name]) {
    in_order = merchant.map(named => named.charge).sorted_by(charge => (charge.day, charge.cents))
    if only_pattern(in_order, period) is some(pattern) { findings.add(pattern) }
  }

  findings
}

fn Findings.add(edit self, take pattern: Pattern) {
  match pattern.verdict {
    :series => @series.push(pattern.run)
    :needs_history(day) => @back_to = min(day, @back_to else day)
    :chance => {}
  }
}

// Finds a pattern that has all of a merchant's charges since it began, whatever their prices.
fn only_pattern(charges: [Charge], period: Period) -> Pattern? {
  Rhythm.all
    .filter_map(rhythm => runs.best_fit(rhythm, charges, period.today))
    .map(fit => Pattern { run: fit.run, verdict: evidence.judge(fit, false, period) })
    .filter(pattern => pattern.verdict is not :chance)
    .filter(pattern => count_since(pattern.start(), charges) == pattern.run.size())
    .min_by(pattern => -pattern.run.size())
}

// An undecided pattern stands on the guess that it began earlier, so it's judged from there.
fn Pattern.start(self) -> Day {
  if @verdict is :needs_history(back_to) { back_to } else { @run.oldest().charge.day }
}

fn count_since(start: Day, charges: [Charge]) -> Int {
  charges.size - charges.partition_point(charge => charge.day < start)
}
