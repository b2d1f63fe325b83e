// How many series some charges may make before they're taken for a habit, like a coffee on each
// weekday.
import ./runs { Run, RunLike }

// One merchant may have this many series at the same price.
pub const max_alike_series = 3

// Monthly series that come together, like a family's phone lines, count as one toward that. This is
// the limit on them all.
pub const max_series_together = 10

pub fn has_room_for(run: Run, found: [any RunLike]) -> Bool {
  var separate = 0
  for i, each in found {
    if not found[..i].any(other => each.as_run().comes_with(other.as_run())) { separate += 1 }
  }

  separate < max_alike_series or found.any(other => run.comes_with(other.as_run()))
}
