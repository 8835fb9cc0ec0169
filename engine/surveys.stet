// Surveys a list only as far as a target, a window or a batch of either needs.
//
// Both kinds of batch take the same three steps. They check their order, return none if they need
// no reads, and only then survey the list, since even finding its turn could cost a flat.

import ./found { Found }
import ./gap { Probe, read_item }
import ./layout { Layout, survey }
import ./reach { Search }
import ./shapes { Contradiction, Count, Shape, UnsortedTargets }
import ./windows { Window, an_end_falls, are_unsorted_windows, holds_nothing, needs_higher }
import ./answers { is_window_found }
import ./terms { has_shape, is_just, is_order }

// Returns a layout that suits this search for the target. See peak.stet for `beacon`.
pub inline fn survey_for_target<T: Copy, E>(
  size: Count,
  at: fn(Int) -> T fails E,
  shape: Shape,
  search: Search,
  target: T,
  before: pure fn(T, T) -> Bool,
  hint: Int?,
  beacon: Probe<T>? = none,
) -> Layout<T> fails Contradiction | E {
  from at

  survey(size, at, shape, before, item => search.needs_higher(target, item, before), hint, beacon)
}

// Returns a layout that suits this search for each of the targets, or none if there are no targets.
pub fn survey_for_targets<T: Copy, E>(
  size: Count,
  at: fn(Int) -> T fails E,
  shape: Shape,
  search: Search,
  targets: [T],
  before: pure fn(T, T) -> Bool,
  hint: Int?,
) -> Layout<T>? fails Contradiction | UnsortedTargets | E {
  from at
  claim before read_item(_, position) { 0 <= position < size }
  claim if succeeds { (result is none) == targets.is_empty() }
  claim if succeeds and result is some(layout) { layout.size() == size and layout.shape == shape }
  claim if is_order(before) and succeeds and result is some(layout) { layout.is_sound(at, before) }
  claim if is_order(before) and fails Contradiction(problem) {
    is_just(problem, size, at, shape, before)
  }

  claim if is_order(before) and succeeds and result is some(layout) {
    every target in targets { layout.reaches(target, search.reach, at, before) }
  }

  claim (fails UnsortedTargets) == are_unsorted(targets, before)

  check_order(targets, (earlier, later) => before(later, earlier))
  if targets.is_empty() { return none }

  // What's high enough for the last target is high enough for them all.
  survey_for_target(size, at, shape, search, targets[targets.size - 1], before, hint)
}

// Returns a layout that suits each window that could hold an item, or none if no window could.
fn survey_for_windows<T: Copy, E>(
  size: Count,
  at: fn(Int) -> T fails E,
  shape: Shape,
  windows: [Window<T>],
  before: pure fn(T, T) -> Bool,
  hint: Int?,
) -> Layout<T>? fails Contradiction | UnsortedTargets | E {
  from at
  claim before read_item(_, position) { 0 <= position < size }
  claim if succeeds {
    (result is none) == windows.all(window => holds_nothing(window, before))
  }

  claim if succeeds and result is some(layout) { layout.size() == size and layout.shape == shape }
  claim if is_order(before) and succeeds and result is some(layout) { layout.is_sound(at, before) }
  claim if is_order(before) and fails Contradiction(problem) {
    is_just(problem, size, at, shape, before)
  }

  claim if is_order(before) and succeeds and result is some(layout) {
    every window in windows {
      holds_nothing(window, before) or layout.reaches_window(window, at, before)
    }
  }

  claim (fails UnsortedTargets) == are_unsorted_windows(windows, before)

  check_order(windows, (earlier, later) => an_end_falls(earlier, later, before))
  if windows.all(window => holds_nothing(window, before)) { return none }

  // The last window needn't be the one that climbs highest: it may have no high end, or exclude it.
  survey(size, at, shape, before, item => {
    windows.any(window => needs_higher(window, item, before) and not holds_nothing(window, before))
  }, hint)
}

// Fails at the first of a batch's targets or windows that falls from the one before it. Out of
// order, each could have to walk back over all the probes of those before it.
pub inline fn check_order<Q>(queries: [Q], is_fall: pure fn(Q, Q) -> Bool) fails UnsortedTargets {
  for position in 1..queries.size {
    if is_fall(queries[position - 1], queries[position]) { fail UnsortedTargets { position } }
  }
}

pub spec fn are_unsorted<T>(targets: [T], before: pure fn(T, T) -> Bool) -> Bool {
  any i in 1..targets.size { before(targets[i], targets[i - 1]) }
}

// Returns where the window's items are.
pub fn locate_window<T: Copy, E>(
  size: Count,
  at: fn(Int) -> T fails E,
  shape: Shape,
  window: Window<T>,
  before: pure fn(T, T) -> Bool,
  hint: Int?,
) -> Found fails Contradiction | E {
  claim if is_order(before) and succeeds { result.fits(size) }
  claim if is_order(before) and fails Contradiction(problem) {
    is_just(problem, size, at, shape, before)
  }

  claim if is_order(before) and has_shape(size, at, shape, before) and succeeds {
    is_window_found(result, size, at, shape, window, before)
  }

  if holds_nothing(window, before) { return Found {} }

  var layout = survey(size, at, shape, before, item => needs_higher(window, item, before), hint)
  layout.find_window(at, before, window)
}

pub fn locate_windows<T: Copy, E>(
  size: Count,
  at: fn(Int) -> T fails E,
  shape: Shape,
  windows: [Window<T>],
  before: pure fn(T, T) -> Bool,
  hint: Int?,
) -> List<Found> fails Contradiction | UnsortedTargets | E {
  claim (fails UnsortedTargets) == are_unsorted_windows(windows, before)
  claim if is_order(before) and succeeds {
    every found in result { found.fits(size) }
  }

  claim if is_order(before) and fails Contradiction(problem) {
    is_just(problem, size, at, shape, before)
  }

  claim if is_order(before) and has_shape(size, at, shape, before) and succeeds {
    result.size == windows.size
      and every i, window in windows { is_window_found(result[i], size, at, shape, window, before) }
  }

  var layout = survey_for_windows(size, at, shape, windows, before, hint)
    else return windows.map(_ => Found {})
  windows.map(window => {
    if holds_nothing(window, before) { Found {} } else { layout.find_window(at, before, window) }
  })
}
