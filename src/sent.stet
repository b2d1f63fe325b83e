// The series that a call has sent. They're final, whatever a later search makes of their charges.
import ./runs { Run }

// A series is known by the position of its oldest charge.
data SentSeries { oldest: Size, size: Int }

pub type Sent { by_position: Map<Size, SentSeries> = Map() }

pub fn Sent.new() -> Sent { Sent {} }

pub fn Sent.has(self, position: Size) -> Bool { @by_position.has(position) }

pub fn Sent.add(edit self, run: Run) {
  claim every position: Size {
    @has(position) == ((old self).has(position) or run.positions().has(position))
  }

  series = SentSeries { oldest: run.oldest().charge.position, size: run.size() }
  for payment in run.payments { @by_position[payment.charge.position] = series }
}

pub fn Sent.overlaps(self, run: Run) -> Bool {
  run.payments.any(payment => @has(payment.charge.position))
}

// Whether the run has some of a sent series' charges, but not all of them.
pub fn Sent.is_split_by(self, run: Run) -> Bool {
  run.positions()
    .filter_map(position => @by_position.get(position))
    .group_by(series => series.oldest)
    .any((_, held) => held.size < held[0].size)
}

// If the run has a sent series' oldest charge, returns the positions of the charges before that.
pub fn Sent.continuation(self, run: Run) -> List<Size> {
  positions = run.positions()
  at = positions.find_where(position => @by_position.get(position)?.oldest == position)
    else return []
  positions[at + 1..]
}
