// Lists the indexes of a collection, or a fair share of them.
import random

pub fn indexes_below(size: Size) -> List<Size> { List.filled_by(size, at => at) }

// Returns at most `limit` indexes below `size`, as a run of neighbors from each stretch of them. It
// starts with 0. Even steps could fall in with a pattern in the mail, so the others are uneven.
pub fn spread(size: Size, limit: Size, run: Size) -> List<Size> {
  if size <= limit { return indexes_below(size) }
  stretches = limit / run
  var picked = List<Size>(), rng = random.new(0)
  for stretch in 0..stretches {
    (start, end) = (stretch * size / stretches, (stretch + 1) * size / stretches)
    first = if stretch == 0 { 0 } else { start + rng.below(end - start - run + 1) }
    for index in first..first + run { picked.push(index) }
  }

  picked
}
