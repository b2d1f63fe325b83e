// Which of some patterns or bills has each charge. An owner is known by its place in their list.
import ./runs { Run }

pub type Owners { by_position: Map<Size, Size> }

// `positions` gives an owner's charges. One that's in several goes to the last of them.
pub fn Owners.of<T>(owners: [T], positions: fn(T) -> List<Size>) -> Owners {
  var by_position = Map<Size, Size>()
  for number, owner in owners {
    for position in positions(owner) { by_position[position] = number }
  }

  Owners { by_position }
}

pub fn Owners.is_empty(self) -> Bool { @by_position.is_empty() }

pub fn Owners.get(self, position: Size) -> Size? { @by_position.get(position) }

// Returns how many of the run's charges each owner has, if it has any.
pub fn Owners.shares(self, run: Run) -> Map<Size, Int> {
  var shares = Map<Size, Int>()
  for payment in run.payments {
    if @get(payment.charge.position) is some(owner) { shares.increment(owner) }
  }

  shares
}
