// Searches a list by the shape that it's known to have.
//
// `before(a, b)` says whether a is strictly less than b, as it does for `sort_with`. Two items are
// equal if neither is before the other. A search fails with a Contradiction if the items that it
// read can't belong to a list of the declared shape.
//
// A `hint` is a position where the answer is likely to be. The search gallops out from there, so
// that its cost depends on how far off the hint is. Any number will do, and gives the same answer.

pub module

import ./engine/gap { read_item }
import ./engine/in_memory { bisect }
import ./engine/order { sorts_before }
import ./engine/shapes
import ./engine/windows
import ./indexed

pub type Shape = shapes.Shape
pub type Span = shapes.Span
pub type Contradiction = shapes.Contradiction
pub type UnsortedTargets = shapes.UnsortedTargets
pub type End<T> = windows.End<T>
pub type Window<T> = windows.Window<T>

// The usual order, to pass as `before`. As in `sort`, NaNs come last, and tie with each other.
pub fn ascending<T: Ordered>(a: T, b: T) -> Bool { sorts_before(a, b) }

// The opposite order, for a list that's sorted from largest to smallest.
pub fn descending<T: Ordered>(a: T, b: T) -> Bool { sorts_before(b, a) }

// Returns where to insert the target so that it comes before any equal items. In a rotated list,
// order is counted from the seam. In a peaked one, the position is on the way up.
pub fn lower_bound<T>(
  items: [T],
  shape: Shape,
  target: T,
  before: pure fn(T, T) -> Bool,
  hint: Int? = none,
) -> Int fails Contradiction {
  claim before read_item(_, position) { 0 <= position < items.size }
  claim terminates

  if shape is :sorted and hint is none {
    return bisect(items, before, item => before(item, target))
  }

  indexed.lower_bound<read T>(items.size, i => items[i], shape, target, before, hint)
}

// Returns where to insert the target so that it comes after any equal items.
pub fn upper_bound<T>(
  items: [T],
  shape: Shape,
  target: T,
  before: pure fn(T, T) -> Bool,
  hint: Int? = none,
) -> Int fails Contradiction {
  claim before read_item(_, position) { 0 <= position < items.size }
  claim terminates

  if shape is :sorted and hint is none {
    return bisect(items, before, item => not before(target, item))
  }

  indexed.upper_bound<read T>(items.size, i => items[i], shape, target, before, hint)
}

// Returns the first position whose item equals the target.
//
// In a rotated or peaked list, it reads the hint first. A hit needs no seam or top, and takes four
// reads at most, unless those can't show which equal item is first. That's so after two or more
// equal items, and on the way down a hill that starts below the target, where it takes a
// logarithmic number.
//
// A miss costs at most that one read more, except on a damaged hill. If the hint's item is above
// the target, it passes over flats, in which it might otherwise have met damage and failed sooner.
pub fn find<T>(
  items: [T],
  shape: Shape,
  target: T,
  before: pure fn(T, T) -> Bool,
  hint: Int? = none,
) -> Int? fails Contradiction {
  claim before read_item(_, position) { 0 <= position < items.size }
  claim terminates

  if shape is :sorted {
    position = lower_bound(items, shape, target, before, hint)
    return if before(target, try items.get(position)) { none } else { position }
  }

  indexed.find<read T>(items.size, i => items[i], shape, target, before, hint)
}

// Returns each unbroken range of items that equal the target, in order. A sorted list has at most
// one, and a list of another shape at most two.
pub fn equal_ranges<T>(
  items: [T],
  shape: Shape,
  target: T,
  before: pure fn(T, T) -> Bool,
  hint: Int? = none,
) -> List<Span> fails Contradiction {
  claim before read_item(_, position) { 0 <= position < items.size }
  claim terminates

  indexed.equal_ranges<read T>(items.size, i => items[i], shape, target, before, hint)
}

// Returns the position of the item with the least `distance(item, target)`, and the first if
// several tie. It's none only if there are no items. The distance has to agree with `before`: it's
// the same for equal items, and never shrinks as an item gets further from the target on either
// side. A distance that's a NaN counts as the least if its item equals the target, and otherwise as
// the greatest.
pub fn nearest<T, D: Ordered>(
  items: [T],
  shape: Shape,
  target: T,
  before: pure fn(T, T) -> Bool,
  distance: pure fn(T, T) -> D,
  hint: Int? = none,
) -> Int? fails Contradiction {
  claim before read_item(_, position) { 0 <= position < items.size }
  claim terminates

  indexed.nearest<read T, D>(items.size, i => items[i], shape, target, before, distance, hint)
}

// Returns the ranges of the items inside the window. There are at most two, and none is empty. In a
// rotated list they count from the seam, and none crosses it, so reading them in turn gives the
// items in order. Otherwise they're in order of position, and never touch. A hint is a guess at
// where the first one starts.
pub fn window_ranges<T>(
  items: [T],
  shape: Shape,
  window: Window<T>,
  before: pure fn(T, T) -> Bool,
  hint: Int? = none,
) -> List<Span> fails Contradiction {
  claim before read_item(_, position) { 0 <= position < items.size }
  claim terminates

  indexed.window_ranges<read T>(
    items.size,
    i => items[i],
    shape,
    borrowed_window(window),
    before,
    hint,
  )
}

// Returns the number of items inside the window, which is the total length of its ranges.
pub fn window_count<T>(
  items: [T],
  shape: Shape,
  window: Window<T>,
  before: pure fn(T, T) -> Bool,
  hint: Int? = none,
) -> Int fails Contradiction {
  claim before read_item(_, position) { 0 <= position < items.size }
  claim terminates

  indexed.window_count<read T>(
    items.size,
    i => items[i],
    shape,
    borrowed_window(window),
    before,
    hint,
  )
}

// Returns where a rotated list's smallest items start: the position of the one item that's less
// than the item before it, or 0 if the list is sorted.
pub fn seam<T>(items: [T], before: pure fn(T, T) -> Bool, hint: Int? = none) -> Int
    fails Contradiction {
  claim before read_item(_, position) { 0 <= position < items.size }
  claim terminates

  indexed.seam<read T>(items.size, i => items[i], before, hint)
}

// Returns the first position of a peaked list's largest item, or none if there are no items. With
// `descending`, it finds the bottom of a valley.
pub fn peak<T>(items: [T], before: pure fn(T, T) -> Bool, hint: Int? = none) -> Int?
    fails Contradiction {
  claim before read_item(_, position) { 0 <= position < items.size }
  claim terminates

  indexed.peak<read T>(items.size, i => items[i], before, hint)
}

// Batches: each of these answers the search of the same name for every target. The targets have to
// be sorted by `before`, whatever the shape. They share their reads, so m targets in n items cost
// about m * log2(n / m) of them, and a seam is only found, or a hill climbed, once. A batch pays
// for a flat only if one of its targets or windows would alone with no hint.

pub fn lower_bound_each<T>(
  items: [T],
  shape: Shape,
  targets: [T],
  before: pure fn(T, T) -> Bool,
  hint: Int? = none,
) -> List<Int> fails Contradiction | UnsortedTargets {
  claim before read_item(_, position) { 0 <= position < items.size }
  claim terminates

  indexed.lower_bound_each<read T>(
    items.size,
    i => items[i],
    shape,
    borrowed(targets),
    before,
    hint,
  )
}

pub fn upper_bound_each<T>(
  items: [T],
  shape: Shape,
  targets: [T],
  before: pure fn(T, T) -> Bool,
  hint: Int? = none,
) -> List<Int> fails Contradiction | UnsortedTargets {
  claim before read_item(_, position) { 0 <= position < items.size }
  claim terminates

  indexed.upper_bound_each<read T>(
    items.size,
    i => items[i],
    shape,
    borrowed(targets),
    before,
    hint,
  )
}

pub fn find_each<T>(
  items: [T],
  shape: Shape,
  targets: [T],
  before: pure fn(T, T) -> Bool,
  hint: Int? = none,
) -> List<Int?> fails Contradiction | UnsortedTargets {
  claim before read_item(_, position) { 0 <= position < items.size }
  claim terminates

  indexed.find_each<read T>(items.size, i => items[i], shape, borrowed(targets), before, hint)
}

pub fn equal_ranges_each<T>(
  items: [T],
  shape: Shape,
  targets: [T],
  before: pure fn(T, T) -> Bool,
  hint: Int? = none,
) -> List<List<Span>> fails Contradiction | UnsortedTargets {
  claim before read_item(_, position) { 0 <= position < items.size }
  claim terminates

  indexed.equal_ranges_each<read T>(
    items.size,
    i => items[i],
    shape,
    borrowed(targets),
    before,
    hint,
  )
}

pub fn nearest_each<T, D: Ordered>(
  items: [T],
  shape: Shape,
  targets: [T],
  before: pure fn(T, T) -> Bool,
  distance: pure fn(T, T) -> D,
  hint: Int? = none,
) -> List<Int?> fails Contradiction | UnsortedTargets {
  claim before read_item(_, position) { 0 <= position < items.size }
  claim terminates

  indexed.nearest_each<read T, D>(
    items.size,
    i => items[i],
    shape,
    borrowed(targets),
    before,
    distance,
    hint,
  )
}

// The windows may overlap or repeat. But from one to the next, neither end's value may fall,
// whether or not it's included. A missing low end counts as lowest, and a missing high end as
// highest.
pub fn window_ranges_each<T>(
  items: [T],
  shape: Shape,
  windows: [Window<T>],
  before: pure fn(T, T) -> Bool,
  hint: Int? = none,
) -> List<List<Span>> fails Contradiction | UnsortedTargets {
  claim before read_item(_, position) { 0 <= position < items.size }
  claim terminates

  indexed.window_ranges_each<read T>(
    items.size,
    i => items[i],
    shape,
    borrowed_windows(windows),
    before,
    hint,
  )
}

pub fn window_count_each<T>(
  items: [T],
  shape: Shape,
  windows: [Window<T>],
  before: pure fn(T, T) -> Bool,
  hint: Int? = none,
) -> List<Int> fails Contradiction | UnsortedTargets {
  claim before read_item(_, position) { 0 <= position < items.size }
  claim terminates

  indexed.window_count_each<read T>(
    items.size,
    i => items[i],
    shape,
    borrowed_windows(windows),
    before,
    hint,
  )
}

fn borrowed<T>(items: [T]) -> List<read T> { List<read T>.filled_by(items.size, i => items[i]) }

fn borrowed_windows<T>(windows: [Window<T>]) -> List<Window<read T>> {
  List<Window<read T>>.filled_by(windows.size, i => borrowed_window(windows[i]))
}

fn borrowed_window<T>(window: Window<T>) -> Window<read T> {
  Window { low: borrowed_end(window.low), high: borrowed_end(window.high) }
}

fn borrowed_end<T>(end: End<T>) -> End<read T> {
  match end {
    :included(value) => :included(value)
    :excluded(value) => :excluded(value)
    :missing => :missing
  }
}
