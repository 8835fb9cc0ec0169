// Plain bisection of a sorted list that's in memory, which is the commonest search.
//
// It reads and checks the same items as a Gap does with no hint. But a list's items cost nothing to
// look at again, so it keeps only positions, and can choose between them without a branch.

import ./shapes { Contradiction }

// Returns the first position whose item `is_early` refuses, or the list's size.
pub fn bisect<T>(items: [T], before: pure fn(T, T) -> Bool, is_early: pure fn(T) -> Bool) -> Int
    fails Contradiction {
  claim never panics
  claim terminates
  claim if succeeds {
    0 <= result <= items.size
      and (result == 0 or is_early(items[result - 1]))
      and (result == items.size or not is_early(items[result]))
  }

  claim if fails Contradiction(problem) {
    problem.positions is [earlier, later]
      and 0 <= earlier <= later < items.size
      and before(items[later], items[earlier])
  }

  var low = 0, high = items.size
  while low < high {
    half = (high - low) / 2
    position = low + half
    items.prefetch(low + half / 2)
    items.prefetch(position + half / 2)
    early = is_early(items[position])

    // An item with no neighbor on its side is compared with itself.
    below = if low > 0 { low - 1 } else { position }
    above = if high < items.size { high } else { position }
    earlier = if early { below } else { position }
    later = if early { position } else { above }
    if before(items[later], items[earlier]) { fail Contradiction { positions: [earlier, later] } }

    low = if early { position + 1 } else { low }
    high = if early { high } else { position }
  }

  low
}
