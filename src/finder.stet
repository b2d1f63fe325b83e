// Finds the series in a history.
import ./calendar { Rhythm }
import ./evidence
import ./merchants
import ./runs { Charge, Period, Run }

// A charge, and its merchant's plain name.
pub data NamedCharge { name: Text, charge: Charge }

pub data Findings { series: List<Run> = [] }

pub fn find(charges: [NamedCharge], period: Period) -> Findings {
  groups = merchants.group(charges.map(named => named.name))
  var findings = Findings {}
  for _, merchant in charges.group_by(named => groups[named.name]) {
    in_order = merchant.map(named => named.charge).sorted_by(charge => (charge.day, charge.cents))
    if only_run(in_order, period) is some(run) { findings.series.push(run) }
  }

  findings
}

// Finds a run that has all of a merchant's charges since it began, whatever their prices.
fn only_run(charges: [Charge], period: Period) -> Run? {
  Rhythm.all
    .filter_map(rhythm => runs.best_fit(rhythm, charges, period.today)?.run)
    .filter(run => count_since_start(run, charges) == run.size() and evidence.is_series(run, false))
    .min_by(run => -run.size())
}

fn count_since_start(run: Run, charges: [Charge]) -> Int {
  charges.size - charges.partition_point(charge => charge.day < run.oldest().charge.day)
}
