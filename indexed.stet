// The searches of shapesearch.stet, for items that come from a function.
//
// `at` returns the item at a position from 0 up to `size`. One search calls it at most once for
// each position. If it fails, so does the search, in the same way.

pub module

import ./engine/gap { Gap }
import ./engine/run { Run }
import ./engine/shapes

pub type Shape = shapes.Shape
pub type Span = shapes.Span
pub type Contradiction = shapes.Contradiction
pub type Count = Int where it >= 0

// Returns where to insert the target so that it comes before any equal items.
pub fn lower_bound<T: Copy, E>(
  size: Count,
  at: fn(Int) -> T fails E,
  shape: Shape,
  target: T,
  before: pure fn(T, T) -> Bool,
  hint: Int? = none,
) -> Int fails Contradiction | E {
  bound(size, at, shape, before, item => before(item, target), hint)
}

// Returns where to insert the target so that it comes after any equal items.
pub fn upper_bound<T: Copy, E>(
  size: Count,
  at: fn(Int) -> T fails E,
  shape: Shape,
  target: T,
  before: pure fn(T, T) -> Bool,
  hint: Int? = none,
) -> Int fails Contradiction | E {
  bound(size, at, shape, before, item => not before(target, item), hint)
}

// Returns the first position whose item equals the target.
pub fn find<T: Copy, E>(
  size: Count,
  at: fn(Int) -> T fails E,
  shape: Shape,
  target: T,
  before: pure fn(T, T) -> Bool,
  hint: Int? = none,
) -> Int? fails Contradiction | E {
  var run = whole<T>(size, shape, hint)
  run.find(at, before, target)
}

// Returns each unbroken range of items that equal the target, in order.
pub fn equal_ranges<T: Copy, E>(
  size: Count,
  at: fn(Int) -> T fails E,
  shape: Shape,
  target: T,
  before: pure fn(T, T) -> Bool,
  hint: Int? = none,
) -> List<Span> fails Contradiction | E {
  var run = whole<T>(size, shape, hint)
  if run.equal_range(at, before, target) is some(span) { [span] } else { [] }
}

// Returns the position of the item with the least `distance(item, target)`, and the first if
// several tie. It's none only if there are no items. See `shapesearch.nearest` for what a distance
// must do.
pub fn nearest<T: Copy, D: Ordered, E>(
  size: Count,
  at: fn(Int) -> T fails E,
  shape: Shape,
  target: T,
  before: pure fn(T, T) -> Bool,
  distance: pure fn(T, T) -> D,
  hint: Int? = none,
) -> Int? fails Contradiction | E {
  var run = whole<T>(size, shape, hint)
  run.nearest(at, before, target, (a, b) => distance(a, target) < distance(b, target))?.position
}

fn whole<T>(size: Count, shape: Shape, hint: Int?) -> Run<T> {
  match shape {
    :sorted => Run { start: 0, end: size, hint }
  }
}

fn bound<T: Copy, E>(
  size: Count,
  at: fn(Int) -> T fails E,
  shape: Shape,
  before: pure fn(T, T) -> Bool,
  is_early: pure fn(T) -> Bool,
  hint: Int?,
) -> Int fails Contradiction | E {
  match shape {
    :sorted => {
      var gap = Gap<T> { low: 0, high: size }
      while gap.low < gap.high { _ = gap.narrow(at, before, is_early, hint) }
      gap.low
    }
  }
}
