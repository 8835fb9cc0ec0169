// The searches of shapesearch.stet, for sorted items whose number isn't known.
//
// `at` returns the item at a position, or none past the end. The search gallops out from `hint`, so
// its cost depends on how far away the answer is, and not on the length. It never asks for a
// negative position, nor for one beyond a position where it got none. For another shape, measure
// the list with `size`, and use indexed.stet.

pub module

import ./engine/gap { read_item }
import ./engine/layout { Layout }
import ./engine/order { is_nearer }
import ./engine/shapes
import ./engine/surveys { check_order }
import ./engine/windows
import ./indexed

pub type Span = shapes.Span
pub type Contradiction = shapes.Contradiction
pub type UnsortedTargets = shapes.UnsortedTargets
pub type End<T> = windows.End<T>
pub type Window<T> = windows.Window<T>

// Positions are Ints, so even a list that never ends counts as ending here. The searches treat
// every list as being this long, and padded with nones that come after any item.
const longest = Int.max_value()

fn in_padded_order<T>(before: pure fn(T, T) -> Bool, a: T?, b: T?) -> Bool {
  before(a else return false, b else return true)
}

// A window with no high end still leaves out the padding.
fn padded_window<T: Copy>(window: Window<T>) -> Window<T?> {
  Window {
    low: padded_end(window.low),
    high: if window.high is :missing { :excluded(none) } else { padded_end(window.high) },
  }
}

fn padded_end<T: Copy>(end: End<T>) -> End<T?> {
  match end {
    :included(value) => :included(some(value))
    :excluded(value) => :excluded(some(value))
    :missing => :missing
  }
}

// Returns the number of items, which may be in any order. It never reads beyond a none, so it can't
// notice a list that has holes. There it returns the start of one of them, or the end.
pub fn size<T, E>(at: fn(Int) -> T? fails E, hint: Int = 0) -> Int fails Contradiction | E {
  claim before read_item(_, position) { position >= 0 }
  claim terminates

  indexed.lower_bound(longest, i => at(i) is none, :sorted, true, (a, b) => a < b, hint)
}

pub fn lower_bound<T: Copy, E>(
  at: fn(Int) -> T? fails E,
  target: T,
  before: pure fn(T, T) -> Bool,
  hint: Int = 0,
) -> Int fails Contradiction | E {
  claim before read_item(_, position) { position >= 0 }
  claim terminates

  indexed.lower_bound(
    longest,
    at,
    :sorted,
    some(target),
    (a, b) => in_padded_order(before, a, b),
    hint,
  )
}

pub fn upper_bound<T: Copy, E>(
  at: fn(Int) -> T? fails E,
  target: T,
  before: pure fn(T, T) -> Bool,
  hint: Int = 0,
) -> Int fails Contradiction | E {
  claim before read_item(_, position) { position >= 0 }
  claim terminates

  indexed.upper_bound(
    longest,
    at,
    :sorted,
    some(target),
    (a, b) => in_padded_order(before, a, b),
    hint,
  )
}

pub fn find<T: Copy, E>(
  at: fn(Int) -> T? fails E,
  target: T,
  before: pure fn(T, T) -> Bool,
  hint: Int = 0,
) -> Int? fails Contradiction | E {
  claim before read_item(_, position) { position >= 0 }
  claim terminates

  indexed.find(longest, at, :sorted, some(target), (a, b) => in_padded_order(before, a, b), hint)
}

pub fn equal_ranges<T: Copy, E>(
  at: fn(Int) -> T? fails E,
  target: T,
  before: pure fn(T, T) -> Bool,
  hint: Int = 0,
) -> List<Span> fails Contradiction | E {
  claim before read_item(_, position) { position >= 0 }
  claim terminates

  indexed.equal_ranges(
    longest,
    at,
    :sorted,
    some(target),
    (a, b) => in_padded_order(before, a, b),
    hint,
  )
}

pub fn nearest<T: Copy, D: Ordered, E>(
  at: fn(Int) -> T? fails E,
  target: T,
  before: pure fn(T, T) -> Bool,
  distance: pure fn(T, T) -> D,
  hint: Int = 0,
) -> Int? fails Contradiction | E {
  claim before read_item(_, position) { position >= 0 }
  claim terminates

  var layout = Layout<T?>.sorted(longest, hint)
  nearest_in(edit layout, at, target, before, distance)
}

// A window with no high end runs to the end of the list, and so has to find that.
pub fn window_ranges<T: Copy, E>(
  at: fn(Int) -> T? fails E,
  window: Window<T>,
  before: pure fn(T, T) -> Bool,
  hint: Int = 0,
) -> List<Span> fails Contradiction | E {
  claim before read_item(_, position) { position >= 0 }
  claim terminates

  indexed.window_ranges(
    longest,
    at,
    :sorted,
    padded_window(window),
    (a, b) => in_padded_order(before, a, b),
    hint,
  )
}

pub fn window_count<T: Copy, E>(
  at: fn(Int) -> T? fails E,
  window: Window<T>,
  before: pure fn(T, T) -> Bool,
  hint: Int = 0,
) -> Int fails Contradiction | E {
  claim before read_item(_, position) { position >= 0 }
  claim terminates

  indexed.window_count(
    longest,
    at,
    :sorted,
    padded_window(window),
    (a, b) => in_padded_order(before, a, b),
    hint,
  )
}

pub fn lower_bound_each<T: Copy, E>(
  at: fn(Int) -> T? fails E,
  targets: [T],
  before: pure fn(T, T) -> Bool,
  hint: Int = 0,
) -> List<Int> fails Contradiction | UnsortedTargets | E {
  claim before read_item(_, position) { position >= 0 }
  claim terminates

  indexed.lower_bound_each(
    longest,
    at,
    :sorted,
    targets.map(target => some(target)),
    (a, b) => in_padded_order(before, a, b),
    hint,
  )
}

pub fn upper_bound_each<T: Copy, E>(
  at: fn(Int) -> T? fails E,
  targets: [T],
  before: pure fn(T, T) -> Bool,
  hint: Int = 0,
) -> List<Int> fails Contradiction | UnsortedTargets | E {
  claim before read_item(_, position) { position >= 0 }
  claim terminates

  indexed.upper_bound_each(
    longest,
    at,
    :sorted,
    targets.map(target => some(target)),
    (a, b) => in_padded_order(before, a, b),
    hint,
  )
}

pub fn find_each<T: Copy, E>(
  at: fn(Int) -> T? fails E,
  targets: [T],
  before: pure fn(T, T) -> Bool,
  hint: Int = 0,
) -> List<Int?> fails Contradiction | UnsortedTargets | E {
  claim before read_item(_, position) { position >= 0 }
  claim terminates

  indexed.find_each(
    longest,
    at,
    :sorted,
    targets.map(target => some(target)),
    (a, b) => in_padded_order(before, a, b),
    hint,
  )
}

pub fn equal_ranges_each<T: Copy, E>(
  at: fn(Int) -> T? fails E,
  targets: [T],
  before: pure fn(T, T) -> Bool,
  hint: Int = 0,
) -> List<List<Span>> fails Contradiction | UnsortedTargets | E {
  claim before read_item(_, position) { position >= 0 }
  claim terminates

  indexed.equal_ranges_each(
    longest,
    at,
    :sorted,
    targets.map(target => some(target)),
    (a, b) => in_padded_order(before, a, b),
    hint,
  )
}

pub fn nearest_each<T: Copy, D: Ordered, E>(
  at: fn(Int) -> T? fails E,
  targets: [T],
  before: pure fn(T, T) -> Bool,
  distance: pure fn(T, T) -> D,
  hint: Int = 0,
) -> List<Int?> fails Contradiction | UnsortedTargets | E {
  claim before read_item(_, position) { position >= 0 }
  claim terminates

  check_order(targets, (earlier, later) => before(later, earlier))
  var layout = Layout<T?>.sorted(longest, hint)
  targets.map(target => nearest_in(edit layout, at, target, before, distance))
}

pub fn window_ranges_each<T: Copy, E>(
  at: fn(Int) -> T? fails E,
  windows: [Window<T>],
  before: pure fn(T, T) -> Bool,
  hint: Int = 0,
) -> List<List<Span>> fails Contradiction | UnsortedTargets | E {
  claim before read_item(_, position) { position >= 0 }
  claim terminates

  indexed.window_ranges_each(
    longest,
    at,
    :sorted,
    windows.map(window => padded_window(window)),
    (a, b) => in_padded_order(before, a, b),
    hint,
  )
}

pub fn window_count_each<T: Copy, E>(
  at: fn(Int) -> T? fails E,
  windows: [Window<T>],
  before: pure fn(T, T) -> Bool,
  hint: Int = 0,
) -> List<Int> fails Contradiction | UnsortedTargets | E {
  claim before read_item(_, position) { position >= 0 }
  claim terminates

  indexed.window_count_each(
    longest,
    at,
    :sorted,
    windows.map(window => padded_window(window)),
    (a, b) => in_padded_order(before, a, b),
    hint,
  )
}

fn nearest_in<T: Copy, D: Ordered, E>(
  edit layout: Layout<T?>,
  at: fn(Int) -> T? fails E,
  target: T,
  before: pure fn(T, T) -> Bool,
  distance: pure fn(T, T) -> D,
) -> Int? fails Contradiction | E {
  from at

  // Any item is nearer than the padding, which is only chosen if there are no items.
  probe = try layout.nearest(at, (a, b) => in_padded_order(before, a, b), some(target), (a, b) => {
    is_nearer(a else return false, b else return true, target, before, distance)
  })

  if probe.item is none { none } else { probe.position }
}
