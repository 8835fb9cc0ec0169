// The searches of shapesearch.stet, for items that come from a function.
//
// `at` returns the item at a position from 0 up to `size`. One search calls it at most once for
// each position. If it fails, so does the search, in the same way.

pub module

must only panic explicitly

import ./engine/gap { read_item }
import ./engine/hinted { find_from_hint }
import ./engine/one_pass { sorted_bound }
import ./engine/order { is_nearer }
import ./engine/peak { find_summit, sides_of_summit_are_sorted }
import ./engine/seam { find_seam, sides_of_seam_are_sorted }
import ./engine/shapes
import ./engine/surveys {
  are_unsorted, locate_window, locate_windows, survey_for_target, survey_for_targets,
}
import ./engine/windows { are_unsorted_windows }
import ./engine/answers {
  are_equal_ranges, are_window_ranges, is_first_equal, is_lower_bound, is_nearest, is_nearness,
  is_upper_bound, is_window_count,
}
import ./engine/terms {
  a_target_cuts, falls, has_shape, is_just, is_less, is_order, is_sorted, item_at,
}

pub type Shape = shapes.Shape
pub type Span = shapes.Span
pub type Contradiction = shapes.Contradiction
pub type UnsortedTargets = shapes.UnsortedTargets
pub type Count = shapes.Count
pub type End<T> = windows.End<T>
pub type Window<T> = windows.Window<T>

// Returns where to insert the target so that it comes before any equal items.
pub fn lower_bound<T: Copy, E>(
  size: Count,
  at: fn(Int) -> T fails E,
  shape: Shape,
  target: T,
  before: pure fn(T, T) -> Bool,
  hint: Int? = none,
) -> Int fails Contradiction | E {
  claim before read_item(_, position) { 0 <= position < size }
  claim terminates
  claim if is_order(before) and fails Contradiction(problem) {
    is_just(problem, size, at, shape, before)
  }

  claim if is_order(before) and has_shape(size, at, shape, before) and succeeds {
    is_lower_bound(result, size, at, shape, target, before)
  }

  proof a_target_cuts(before, target)
  if shape is :sorted {
    return sorted_bound(size, at, before, item => before(item, target), hint)
  }

  var layout = survey_for_target(size, at, shape, :lower_bound, target, before, hint)
  layout.bound(at, before, item => before(item, target))
}

// Returns where to insert the target so that it comes after any equal items.
pub fn upper_bound<T: Copy, E>(
  size: Count,
  at: fn(Int) -> T fails E,
  shape: Shape,
  target: T,
  before: pure fn(T, T) -> Bool,
  hint: Int? = none,
) -> Int fails Contradiction | E {
  claim before read_item(_, position) { 0 <= position < size }
  claim terminates
  claim if is_order(before) and fails Contradiction(problem) {
    is_just(problem, size, at, shape, before)
  }

  claim if is_order(before) and has_shape(size, at, shape, before) and succeeds {
    is_upper_bound(result, size, at, shape, target, before)
  }

  proof a_target_cuts(before, target)
  if shape is :sorted {
    return sorted_bound(size, at, before, item => not before(target, item), hint)
  }

  var layout = survey_for_target(size, at, shape, :upper_bound, target, before, hint)
  layout.bound(at, before, item => not before(target, item))
}

// Returns the first position whose item equals the target. See `shapesearch.find` for its hint.
pub fn find<T: Copy, E>(
  size: Count,
  at: fn(Int) -> T fails E,
  shape: Shape,
  target: T,
  before: pure fn(T, T) -> Bool,
  hint: Int? = none,
) -> Int? fails Contradiction | E {
  claim before read_item(_, position) { 0 <= position < size }
  claim terminates
  claim if is_order(before) and fails Contradiction(problem) {
    is_just(problem, size, at, shape, before)
  }

  claim if is_order(before) and has_shape(size, at, shape, before) and succeeds {
    is_first_equal(result, 0, size, at, target)
  }

  if shape is not :sorted and hint is some(near) {
    return find_from_hint(size, at, shape, target, before, near)
  }

  var layout = survey_for_target(size, at, shape, :find, target, before, hint)
  layout.find(at, before, target)
}

// Returns each unbroken range of items that equal the target, in order.
pub fn equal_ranges<T: Copy, E>(
  size: Count,
  at: fn(Int) -> T fails E,
  shape: Shape,
  target: T,
  before: pure fn(T, T) -> Bool,
  hint: Int? = none,
) -> List<Span> fails Contradiction | E {
  claim before read_item(_, position) { 0 <= position < size }
  claim terminates
  claim if is_order(before) and fails Contradiction(problem) {
    is_just(problem, size, at, shape, before)
  }

  claim if is_order(before) and has_shape(size, at, shape, before) and succeeds {
    are_equal_ranges(result, size, at, target)
  }

  var layout = survey_for_target(size, at, shape, :equal_ranges, target, before, hint)
  layout.equal_ranges(at, before, target)
}

// Returns the position of the item with the least `distance(item, target)`, and the first if
// several tie. It's none only if there are no items. See `shapesearch.nearest` for what a distance
// must do.
pub fn nearest<T: Copy, D: Ordered, E>(
  size: Count,
  at: fn(Int) -> T fails E,
  shape: Shape,
  target: T,
  before: pure fn(T, T) -> Bool,
  distance: pure fn(T, T) -> D,
  hint: Int? = none,
) -> Int? fails Contradiction | E {
  spec is_fair = is_order(before)
    and is_nearness((a, b) => is_nearer(a, b, target, before, distance), before, target)

  claim before read_item(_, position) { 0 <= position < size }
  claim terminates
  claim if is_fair and fails Contradiction(problem) { is_just(problem, size, at, shape, before) }
  claim if is_fair and has_shape(size, at, shape, before) and succeeds {
    is_nearest(result, 0, size, at, (a, b) => is_nearer(a, b, target, before, distance))
  }

  var layout = survey_for_target(size, at, shape, :nearest, target, before, hint)
  layout.nearest(at, before, target, (a, b) => is_nearer(a, b, target, before, distance))?.position
}

// Returns the ranges of the items inside the window. See `shapesearch.window_ranges`.
pub fn window_ranges<T: Copy, E>(
  size: Count,
  at: fn(Int) -> T fails E,
  shape: Shape,
  window: Window<T>,
  before: pure fn(T, T) -> Bool,
  hint: Int? = none,
) -> List<Span> fails Contradiction | E {
  claim before read_item(_, position) { 0 <= position < size }
  claim terminates
  claim if is_order(before) and fails Contradiction(problem) {
    is_just(problem, size, at, shape, before)
  }

  claim if is_order(before) and has_shape(size, at, shape, before) and succeeds {
    are_window_ranges(result, size, at, shape, window, before)
  }

  locate_window(size, at, shape, window, before, hint).ranges(shape)
}

// Returns the number of items inside the window, which is the total length of its ranges.
pub fn window_count<T: Copy, E>(
  size: Count,
  at: fn(Int) -> T fails E,
  shape: Shape,
  window: Window<T>,
  before: pure fn(T, T) -> Bool,
  hint: Int? = none,
) -> Int fails Contradiction | E {
  claim before read_item(_, position) { 0 <= position < size }
  claim terminates
  claim if is_order(before) and fails Contradiction(problem) {
    is_just(problem, size, at, shape, before)
  }

  claim if is_order(before) and has_shape(size, at, shape, before) and succeeds {
    is_window_count(result, size, at, shape, window, before)
  }

  locate_window(size, at, shape, window, before, hint).count()
}

// Returns where a rotated list's smallest items start. See `shapesearch.seam`.
pub fn seam<T: Copy, E>(
  size: Count,
  at: fn(Int) -> T fails E,
  before: pure fn(T, T) -> Bool,
  hint: Int? = none,
) -> Int fails Contradiction | E {
  claim before read_item(_, position) { 0 <= position < size }
  claim terminates
  claim if is_order(before) and fails Contradiction(problem) {
    is_just(problem, size, at, :rotated, before)
  }

  claim if is_order(before) and has_shape(size, at, :rotated, before) and succeeds {
    is_sorted(at, before, 0, result)
      and is_sorted(at, before, result, size)
      and (result == 0 or (0 < result < size and falls(at, before, result - 1, result)))
  }

  turn = find_seam(size, at, before, hint)
  proof sides_of_seam_are_sorted(turn.position, turn.landmarks, size, at, before)
  if turn.position == size { 0 } else { turn.position }
}

// Returns the first position of a peaked list's largest item, or none if there are no items.
pub fn peak<T: Copy, E>(
  size: Count,
  at: fn(Int) -> T fails E,
  before: pure fn(T, T) -> Bool,
  hint: Int? = none,
) -> Int? fails Contradiction | E {
  claim before read_item(_, position) { 0 <= position < size }
  claim terminates
  claim if is_order(before) and fails Contradiction(problem) {
    is_just(problem, size, at, :peaked, before)
  }

  claim if is_order(before) and has_shape(size, at, :peaked, before) and succeeds {
    if result is some(top) {
      0 <= top < size
        and (every i in 0..top { is_less(before, item_at(at, i), item_at(at, top)) })
        and every i in top..size { not is_less(before, item_at(at, top), item_at(at, i)) }
    } else {
      size == 0
    }
  }

  summit = try find_summit(size, at, before, _ => true, hint)
  proof sides_of_summit_are_sorted(summit.first, summit.level_end(), summit.last, size, at, before)
  summit.first
}

// Batches: each of these answers the search of the same name for every target, and reads no item
// twice in the whole batch. The targets have to be sorted by `before`, whatever the shape.

pub fn lower_bound_each<T: Copy, E>(
  size: Count,
  at: fn(Int) -> T fails E,
  shape: Shape,
  targets: [T],
  before: pure fn(T, T) -> Bool,
  hint: Int? = none,
) -> List<Int> fails Contradiction | UnsortedTargets | E {
  claim before read_item(_, position) { 0 <= position < size }
  claim terminates
  claim (fails UnsortedTargets) == are_unsorted(targets, before)
  claim if is_order(before) and fails Contradiction(problem) {
    is_just(problem, size, at, shape, before)
  }

  claim if is_order(before) and has_shape(size, at, shape, before) and succeeds {
    result.size == targets.size
      and every i, target in targets { is_lower_bound(result[i], size, at, shape, target, before) }
  }

  var layout =
    survey_for_targets(size, at, shape, :lower_bound, targets, before, hint) else return []
  targets.map(target => {
    invariant layout.size() == size and layout.shape == shape
    invariant if is_order(before) { layout.is_sound(at, before) }

    proof a_target_cuts(before, target)
    layout.bound(at, before, item => before(item, target))
  })
}

pub fn upper_bound_each<T: Copy, E>(
  size: Count,
  at: fn(Int) -> T fails E,
  shape: Shape,
  targets: [T],
  before: pure fn(T, T) -> Bool,
  hint: Int? = none,
) -> List<Int> fails Contradiction | UnsortedTargets | E {
  claim before read_item(_, position) { 0 <= position < size }
  claim terminates
  claim (fails UnsortedTargets) == are_unsorted(targets, before)
  claim if is_order(before) and fails Contradiction(problem) {
    is_just(problem, size, at, shape, before)
  }

  claim if is_order(before) and has_shape(size, at, shape, before) and succeeds {
    result.size == targets.size
      and every i, target in targets { is_upper_bound(result[i], size, at, shape, target, before) }
  }

  var layout =
    survey_for_targets(size, at, shape, :upper_bound, targets, before, hint) else return []
  targets.map(target => {
    invariant layout.size() == size and layout.shape == shape
    invariant if is_order(before) { layout.is_sound(at, before) }

    proof a_target_cuts(before, target)
    layout.bound(at, before, item => not before(target, item))
  })
}

pub fn find_each<T: Copy, E>(
  size: Count,
  at: fn(Int) -> T fails E,
  shape: Shape,
  targets: [T],
  before: pure fn(T, T) -> Bool,
  hint: Int? = none,
) -> List<Int?> fails Contradiction | UnsortedTargets | E {
  claim before read_item(_, position) { 0 <= position < size }
  claim terminates
  claim (fails UnsortedTargets) == are_unsorted(targets, before)
  claim if is_order(before) and fails Contradiction(problem) {
    is_just(problem, size, at, shape, before)
  }

  claim if is_order(before) and has_shape(size, at, shape, before) and succeeds {
    result.size == targets.size
      and every i, target in targets { is_first_equal(result[i], 0, size, at, target) }
  }

  var layout = survey_for_targets(size, at, shape, :find, targets, before, hint) else return []
  targets.map(target => {
    invariant layout.size() == size and layout.shape == shape
    invariant if is_order(before) { layout.is_sound(at, before) }

    layout.find(at, before, target)
  })
}

pub fn equal_ranges_each<T: Copy, E>(
  size: Count,
  at: fn(Int) -> T fails E,
  shape: Shape,
  targets: [T],
  before: pure fn(T, T) -> Bool,
  hint: Int? = none,
) -> List<List<Span>> fails Contradiction | UnsortedTargets | E {
  claim before read_item(_, position) { 0 <= position < size }
  claim terminates
  claim (fails UnsortedTargets) == are_unsorted(targets, before)
  claim if is_order(before) and fails Contradiction(problem) {
    is_just(problem, size, at, shape, before)
  }

  claim if is_order(before) and has_shape(size, at, shape, before) and succeeds {
    result.size == targets.size
      and every i, target in targets { are_equal_ranges(result[i], size, at, target) }
  }

  var layout =
    survey_for_targets(size, at, shape, :equal_ranges, targets, before, hint) else return []
  targets.map(target => {
    invariant layout.size() == size and layout.shape == shape
    invariant if is_order(before) { layout.is_sound(at, before) }

    layout.equal_ranges(at, before, target)
  })
}

pub fn nearest_each<T: Copy, D: Ordered, E>(
  size: Count,
  at: fn(Int) -> T fails E,
  shape: Shape,
  targets: [T],
  before: pure fn(T, T) -> Bool,
  distance: pure fn(T, T) -> D,
  hint: Int? = none,
) -> List<Int?> fails Contradiction | UnsortedTargets | E {
  spec is_fair = is_order(before) and every target in targets {
    is_nearness((a, b) => is_nearer(a, b, target, before, distance), before, target)
  }

  claim before read_item(_, position) { 0 <= position < size }
  claim terminates
  claim (fails UnsortedTargets) == are_unsorted(targets, before)
  claim if is_fair and fails Contradiction(problem) { is_just(problem, size, at, shape, before) }
  claim if is_fair and has_shape(size, at, shape, before) and succeeds {
    result.size == targets.size and every i, target in targets {
      is_nearest(result[i], 0, size, at, (a, b) => is_nearer(a, b, target, before, distance))
    }
  }

  var layout = survey_for_targets(size, at, shape, :nearest, targets, before, hint) else return []
  targets.map(target => {
    invariant layout.size() == size and layout.shape == shape
    invariant if is_fair { layout.is_sound(at, before) }

    layout.nearest(
      at,
      before,
      target,
      (a, b) => is_nearer(a, b, target, before, distance),
    )?.position
  })
}

// From one window to the next, neither end's value may fall. See `shapesearch.window_ranges_each`.
pub fn window_ranges_each<T: Copy, E>(
  size: Count,
  at: fn(Int) -> T fails E,
  shape: Shape,
  windows: [Window<T>],
  before: pure fn(T, T) -> Bool,
  hint: Int? = none,
) -> List<List<Span>> fails Contradiction | UnsortedTargets | E {
  claim before read_item(_, position) { 0 <= position < size }
  claim terminates
  claim (fails UnsortedTargets) == are_unsorted_windows(windows, before)
  claim if is_order(before) and fails Contradiction(problem) {
    is_just(problem, size, at, shape, before)
  }

  claim if is_order(before) and has_shape(size, at, shape, before) and succeeds {
    result.size == windows.size and every i, window in windows {
      are_window_ranges(result[i], size, at, shape, window, before)
    }
  }

  locate_windows(size, at, shape, windows, before, hint).map(found => found.ranges(shape))
}

pub fn window_count_each<T: Copy, E>(
  size: Count,
  at: fn(Int) -> T fails E,
  shape: Shape,
  windows: [Window<T>],
  before: pure fn(T, T) -> Bool,
  hint: Int? = none,
) -> List<Int> fails Contradiction | UnsortedTargets | E {
  claim before read_item(_, position) { 0 <= position < size }
  claim terminates
  claim (fails UnsortedTargets) == are_unsorted_windows(windows, before)
  claim if is_order(before) and fails Contradiction(problem) {
    is_just(problem, size, at, shape, before)
  }

  claim if is_order(before) and has_shape(size, at, shape, before) and succeeds {
    result.size == windows.size
      and every i, window in windows { is_window_count(result[i], size, at, shape, window, before) }
  }

  locate_windows(size, at, shape, windows, before, hint).map(found => found.count())
}
