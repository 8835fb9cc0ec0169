// The searches of shapesearch.stet, for items that come from a function.
//
// `at` returns the item at a position from 0 up to `size`. One search calls it at most once for
// each position. If it fails, so does the search, in the same way.

pub module

import ./engine/gap { Gap }
import ./engine/shapes

pub type Shape = shapes.Shape
pub type Contradiction = shapes.Contradiction
pub type Count = Int where it >= 0

// Returns where to insert the target so that it comes before any equal items.
pub fn lower_bound<T: Copy, E>(
  size: Count,
  at: fn(Int) -> T fails E,
  shape: Shape,
  target: T,
  before: pure fn(T, T) -> Bool,
  hint: Int? = none,
) -> Int fails Contradiction | E {
  bound(size, at, shape, before, item => before(item, target), hint)
}

// Returns where to insert the target so that it comes after any equal items.
pub fn upper_bound<T: Copy, E>(
  size: Count,
  at: fn(Int) -> T fails E,
  shape: Shape,
  target: T,
  before: pure fn(T, T) -> Bool,
  hint: Int? = none,
) -> Int fails Contradiction | E {
  bound(size, at, shape, before, item => not before(target, item), hint)
}

fn bound<T: Copy, E>(
  size: Count,
  at: fn(Int) -> T fails E,
  shape: Shape,
  before: pure fn(T, T) -> Bool,
  is_early: pure fn(T) -> Bool,
  hint: Int?,
) -> Int fails Contradiction | E {
  match shape {
    :sorted => {
      var gap = Gap<T> { low: 0, high: size }
      gap.close(at, before, is_early, hint)
      gap.low
    }
  }
}
