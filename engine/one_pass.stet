// A single bound in a sorted list whose items come from a function.
//
// One pass has no use for its earlier probes, so this needs no Run, and allocates nothing.

import ./gap { Gap, a_fall_is_unsorted, clamp_hint, next_position, read_item }
import ./shapes { Contradiction, Count }
import ./answers { is_bound, is_first_fall, neighbors_split }
import ./terms { has_shape, is_at, is_cut, is_just, is_order, unflawed_is_sorted }

// Returns the first position whose item `is_early` refuses, or the size.
pub fn sorted_bound<T: Copy, E>(
  size: Count,
  at: fn(Int) -> T fails E,
  before: pure fn(T, T) -> Bool,
  is_early: pure fn(T) -> Bool,
  hint: Int?,
) -> Int fails Contradiction | E {
  spec is_fair = is_order(before) and is_cut(before, is_early)

  claim if is_fair and fails Contradiction(problem) { is_just(problem, size, at, :sorted, before) }
  claim if is_fair and has_shape(size, at, :sorted, before) and succeeds {
    is_bound(result, size, at, :sorted, before, is_early)
  }

  var gap = Gap<T> { low: 0, high: size }
  near = clamp_hint(hint, size)
  while gap.low < gap.high {
    invariant gap.low <= gap.high <= size
    invariant if gap.below is some(item) {
      gap.low > 0 and is_at(at, gap.low - 1, item) and is_early(item)
    } else {
      gap.low == 0
    }

    invariant if gap.above is some(item) {
      gap.high < size and is_at(at, gap.high, item) and not is_early(item)
    } else {
      gap.high == size
    }

    position = next_position(gap.low, gap.high, near)
    proof a_fall_is_unsorted(gap.low - 1, position, size, at, before)
    proof a_fall_is_unsorted(position, gap.high, size, at, before)
    gap.narrow(position, read_item(at, position), before, is_early, landmarks: [])
  }

  // The gap's two items are now the answer's neighbors.
  proof if is_fair and has_shape(size, at, :sorted, before) {
    unflawed_is_sorted(size, at, before)
    neighbors_split(gap.low, 0, size, at, before, is_early)
    prove is_first_fall(size, size, at, before)
  }

  gap.low
}
