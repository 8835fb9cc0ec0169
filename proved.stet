// Laws that tie the searches of a list of Ints to a scan from the front. Users can't import this.

part proofs/scans

import ./engine/found { Found, Stretch, total_length }
import ./engine/terms { Suspects }
import ./shapesearch { Contradiction, End, Shape, Span, UnsortedTargets, Window, ascending }
import ./open_ended

spec fn is_in_order(items: [Int]) -> Bool {
  every j in 0..items.size {
    every i in 0..j { items[i] <= items[j] }
  }
}

spec fn has_shape(items: [Int], shape: Shape) -> Bool {
  opaque
  match shape {
    :sorted => is_in_order(items)
    :rotated => any turn in 0..=items.size { is_in_order(items[turn..] + items[..turn]) }
    :peaked => any turn in 0..=items.size {
      is_in_order(items[..turn]) and is_in_order(items[turn..].reversed())
    }
  }
}

// The positions are in the list, in order, and have no repeats.
spec fn are_positions(positions: [Int], items: [Int]) -> Bool {
  terms.is_increasing(positions) and every position in positions { 0 <= position < items.size }
}

// The items at these positions, taken alone, don't have the shape.
spec fn contradicts(positions: [Int], items: [Int], shape: Shape) -> Bool {
  opaque
  are_positions(positions, items)
    and not has_shape(positions.map(position => items[position]), shape)
}

// The first position whose item is less than the one before it, or else the size.
spec fn first_fall(items: [Int]) -> Int {
  claim min(1, items.size) <= result <= items.size
  claim result == items.size or items[result] < items[result - 1]
  claim every i in 1..result { items[i - 1] <= items[i] }

  for i in 1..items.size {
    if items[i] < items[i - 1] { return i }
  }

  items.size
}

pub fn seam(items: [Int], hint: Int?) -> Int {
  claim if has_shape(items, :rotated) {
    succeeds and result == if first_fall(items) == items.size { 0 } else { first_fall(items) }
  }

  claim if fails Contradiction(problem) { contradicts(problem.positions, items, :rotated) }

  proof flaws_break_the_shape(items, :rotated)
  shapesearch.seam(items, ascending, hint)
}

pub fn peak(items: [Int], hint: Int?) -> Int? {
  claim if has_shape(items, :peaked) {
    succeeds and result == items.find_where(top => items.all(item => item <= top))
  }

  claim if fails Contradiction(problem) { contradicts(problem.positions, items, :peaked) }

  proof flaws_break_the_shape(items, :peaked)
  found = shapesearch.peak(items, ascending, hint)
  prove if has_shape(items, :peaked) and found is some(top) {
    every i, item in items {
      if i < top { item < items[top] } else { item <= items[top] }
    }
  }

  found
}

// Where the first item that's at least `least` is. A rotated list's order starts after its fall,
// and a hill's ends there.
spec fn scanned_bound(items: [Int], shape: Shape, least: Int) -> Int {
  opaque
  turn = first_fall(items)
  if shape is :rotated and items[turn..].find_where(item => item >= least) is some(i) {
    return turn + i
  }

  items[..turn].find_where(item => item >= least) else turn
}

pub fn lower_bound(items: [Int], shape: Shape, target: Int, hint: Int?) -> Int {
  claim if has_shape(items, shape) { succeeds and result == scanned_bound(items, shape, target) }
  claim if fails Contradiction(problem) { contradicts(problem.positions, items, shape) }

  proof flaws_break_the_shape(items, shape)
  proof neighbors_make_a_bound(items, target)
  shapesearch.lower_bound(items, shape, target, ascending, hint) catch problem {
    proof a_fall_contradicts(items, problem.positions)
    fail problem
  }
}

pub fn upper_bound(items: [Int], shape: Shape, target: Int, hint: Int?) -> Int {
  claim if has_shape(items, shape) {
    succeeds and result == scanned_bound(items, shape, target + 1)
  }

  claim if fails Contradiction(problem) { contradicts(problem.positions, items, shape) }

  proof flaws_break_the_shape(items, shape)
  proof neighbors_make_a_bound(items, target + 1)
  shapesearch.upper_bound(items, shape, target, ascending, hint) catch problem {
    proof a_fall_contradicts(items, problem.positions)
    fail problem
  }
}

pub fn find(items: [Int], shape: Shape, target: Int, hint: Int?) -> Int? {
  claim if has_shape(items, shape) { succeeds and result == items.find(target) }
  claim if fails Contradiction(problem) { contradicts(problem.positions, items, shape) }

  proof flaws_break_the_shape(items, shape)
  proof neighbors_make_a_bound(items, target)
  shapesearch.find(items, shape, target, ascending, hint) catch problem {
    proof a_fall_contradicts(items, problem.positions)
    fail problem
  }
}

// The spans hold just the items that equal the target. They're in order, and none is empty or
// touches the next, so only one list of spans will do.
spec fn are_equal_ranges(spans: [Span], items: [Int], target: Int) -> Bool {
  (every span in spans { 0 <= span.start < span.end <= items.size })
    and (every i in 1..spans.size { spans[i - 1].end < spans[i].start })
    and every i, item in items {
      (item == target) == spans.any(span => span.start <= i < span.end)
    }
}

pub fn equal_ranges(items: [Int], shape: Shape, target: Int, hint: Int?) -> List<Span> {
  claim if has_shape(items, shape) { succeeds and are_equal_ranges(result, items, target) }
  claim if fails Contradiction(problem) { contradicts(problem.positions, items, shape) }

  proof flaws_break_the_shape(items, shape)
  shapesearch.equal_ranges(items, shape, target, ascending, hint)
}

// The distance never shrinks as an item gets further from the target.
spec fn grows_from(target: Int, distance: pure fn(Int, Int) -> i128) -> Bool {
  every inner: Int {
    every outer: Int {
      if outer <= inner <= target or target <= inner <= outer {
        distance(inner, target) <= distance(outer, target)
      }
    }
  }
}

// The position is the first with the least distance, or none if there are no items.
spec fn is_nearest(
  found: Int?,
  items: [Int],
  target: Int,
  distance: pure fn(Int, Int) -> i128,
) -> Bool {
  position = found else return items.is_empty()
  0 <= position < items.size and every i, item in items {
    if i < position {
      distance(items[position], target) < distance(item, target)
    } else {
      distance(items[position], target) <= distance(item, target)
    }
  }
}

pub fn nearest(
  items: [Int],
  shape: Shape,
  target: Int,
  distance: pure fn(Int, Int) -> i128,
  hint: Int?,
) -> Int? {
  claim if grows_from(target, distance) and has_shape(items, shape) {
    succeeds and is_nearest(result, items, target, distance)
  }

  claim if grows_from(target, distance) and fails Contradiction(problem) {
    contradicts(problem.positions, items, shape)
  }

  proof flaws_break_the_shape(items, shape)
  shapesearch.nearest(items, shape, target, ascending, distance, hint)
}

pub fn lower_bound_each(items: [Int], shape: Shape, targets: [Int], hint: Int?) -> List<Int> {
  claim (fails UnsortedTargets) == not targets.is_sorted()
  claim if has_shape(items, shape) and targets.is_sorted() {
    succeeds
      and result.size == targets.size
      and every i, target in targets { result[i] == scanned_bound(items, shape, target) }
  }

  claim if fails Contradiction(problem) { contradicts(problem.positions, items, shape) }

  proof flaws_break_the_shape(items, shape)
  bounds = shapesearch.lower_bound_each(items, shape, targets, ascending, hint)
  prove if has_shape(items, shape) {
    every i, target in targets { is_bound(bounds[i], items, shape, target) }
  }

  bounds
}

pub fn upper_bound_each(items: [Int], shape: Shape, targets: [Int], hint: Int?) -> List<Int> {
  claim (fails UnsortedTargets) == not targets.is_sorted()
  claim if has_shape(items, shape) and targets.is_sorted() {
    succeeds
      and result.size == targets.size
      and every i, target in targets { result[i] == scanned_bound(items, shape, target + 1) }
  }

  claim if fails Contradiction(problem) { contradicts(problem.positions, items, shape) }

  proof flaws_break_the_shape(items, shape)
  bounds = shapesearch.upper_bound_each(items, shape, targets, ascending, hint)
  prove if has_shape(items, shape) {
    every i, target in targets { is_bound(bounds[i], items, shape, target + 1) }
  }

  bounds
}

pub fn find_each(items: [Int], shape: Shape, targets: [Int], hint: Int?) -> List<Int?> {
  claim (fails UnsortedTargets) == not targets.is_sorted()
  claim if has_shape(items, shape) and targets.is_sorted() {
    succeeds
      and result.size == targets.size
      and every i, target in targets { result[i] == items.find(target) }
  }

  claim if fails Contradiction(problem) { contradicts(problem.positions, items, shape) }

  proof flaws_break_the_shape(items, shape)
  shapesearch.find_each(items, shape, targets, ascending, hint)
}

pub fn equal_ranges_each(
  items: [Int],
  shape: Shape,
  targets: [Int],
  hint: Int?,
) -> List<List<Span>> {
  claim (fails UnsortedTargets) == not targets.is_sorted()
  claim if has_shape(items, shape) and targets.is_sorted() {
    succeeds
      and result.size == targets.size
      and every i, target in targets { are_equal_ranges(result[i], items, target) }
  }

  claim if fails Contradiction(problem) { contradicts(problem.positions, items, shape) }

  proof flaws_break_the_shape(items, shape)
  shapesearch.equal_ranges_each(items, shape, targets, ascending, hint)
}

pub fn nearest_each(
  items: [Int],
  shape: Shape,
  targets: [Int],
  distance: pure fn(Int, Int) -> i128,
  hint: Int?,
) -> List<Int?> {
  spec is_fair = every target in targets { grows_from(target, distance) }

  claim (fails UnsortedTargets) == not targets.is_sorted()
  claim if is_fair and has_shape(items, shape) and targets.is_sorted() {
    succeeds
      and result.size == targets.size
      and every i, target in targets { is_nearest(result[i], items, target, distance) }
  }

  claim if is_fair and fails Contradiction(problem) { contradicts(problem.positions, items, shape) }

  proof flaws_break_the_shape(items, shape)
  shapesearch.nearest_each(items, shape, targets, ascending, distance, hint)
}

// Windows.

spec fn is_inside(item: Int, window: Window<Int>) -> Bool {
  (if window.low is :included(low) { item >= low })
    and (if window.low is :excluded(low) { item > low })
    and (if window.high is :included(high) { item <= high })
    and if window.high is :excluded(high) { item < high }
}

// The spans hold just the items inside the window, and none is empty. In a rotated list none
// crosses the seam, and if there are two then the seam is between them, with the later one first.
// Otherwise they're in order, and don't touch.
spec fn are_window_ranges(spans: [Span], items: [Int], shape: Shape, window: Window<Int>) -> Bool {
  spans.size <= 2
    and (every span in spans {
      0 <= span.start < span.end <= items.size
        and if shape is :rotated {
          every i in span.start + 1..span.end { items[i - 1] <= items[i] }
        }
    })
    and (if spans is [first, second] {
      if shape is :rotated {
        any seam in second.end..=first.start { items[seam] < items[seam - 1] }
      } else {
        first.end < second.start
      }
    })
    and every i, item in items {
      is_inside(item, window) == spans.any(span => span.start <= i < span.end)
    }
}

// Someone who reads such spans in turn never meets an item that's less than an earlier one.
pub proof fn ranges_read_in_order(spans: [Span], items: [Int], shape: Shape, window: Window<Int>) {
  require has_shape(items, shape),
    shape is not :peaked,
    are_window_ranges(spans, items, shape, window)
  claim every span in spans { is_in_order(items[span.start..span.end]) }
  claim if spans is [first, second] {
    every i in first.start..first.end {
      every j in second.start..second.end { items[i] <= items[j] }
    }
  }
}

// The total length of such spans is the count that a scan gives.
pub proof fn ranges_add_up_to_the_count(
  spans: [Span],
  items: [Int],
  shape: Shape,
  window: Window<Int>,
) {
  require are_window_ranges(spans, items, shape, window)
  claim total_length(spans) == items.count(item => is_inside(item, window))

  (first, second) = (stretch_of(spans.get(0)), stretch_of(spans.get(1)))
  found = if shape is :rotated {
    Found { front: second, back: first }
  } else {
    Found { front: first, back: second }
  }

  count_up_to(items.size, found, items, window)
}

pub fn window_ranges(items: [Int], shape: Shape, window: Window<Int>, hint: Int?) -> List<Span> {
  claim if has_shape(items, shape) { succeeds and are_window_ranges(result, items, shape, window) }
  claim if fails Contradiction(problem) { contradicts(problem.positions, items, shape) }

  proof flaws_break_the_shape(items, shape)
  shapesearch.window_ranges(items, shape, window, ascending, hint)
}

pub fn window_count(items: [Int], shape: Shape, window: Window<Int>, hint: Int?) -> Int {
  claim if has_shape(items, shape) {
    succeeds and result == items.count(item => is_inside(item, window))
  }

  claim if fails Contradiction(problem) { contradicts(problem.positions, items, shape) }

  proof flaws_break_the_shape(items, shape)
  proof a_length_is_a_count(items, window)
  shapesearch.window_count(items, shape, window, ascending, hint)
}

spec fn value_of(end: End<Int>) -> Int? {
  if end is :included(value) | :excluded(value) { value } else { none }
}

// Neither end's value falls. A missing low end is lowest, and a missing high end is highest.
spec fn may_follow(earlier: Window<Int>, later: Window<Int>) -> Bool {
  (if value_of(earlier.low) is some(was) { value_of(later.low) is some(now) and was <= now })
    and if value_of(later.high) is some(now) { value_of(earlier.high) is some(was) and was <= now }
}

spec fn are_in_batch_order(windows: [Window<Int>]) -> Bool {
  every i in 1..windows.size { may_follow(windows[i - 1], windows[i]) }
}

pub fn window_ranges_each(
  items: [Int],
  shape: Shape,
  windows: [Window<Int>],
  hint: Int?,
) -> List<List<Span>> {
  claim (fails UnsortedTargets) == not are_in_batch_order(windows)
  claim if has_shape(items, shape) and are_in_batch_order(windows) {
    succeeds
      and result.size == windows.size
      and every i, window in windows { are_window_ranges(result[i], items, shape, window) }
  }

  claim if fails Contradiction(problem) { contradicts(problem.positions, items, shape) }

  proof flaws_break_the_shape(items, shape)
  shapesearch.window_ranges_each(items, shape, windows, ascending, hint)
}

pub fn window_count_each(
  items: [Int],
  shape: Shape,
  windows: [Window<Int>],
  hint: Int?,
) -> List<Int> {
  claim (fails UnsortedTargets) == not are_in_batch_order(windows)
  claim if has_shape(items, shape) and are_in_batch_order(windows) {
    succeeds
      and result.size == windows.size
      and every i, window in windows { result[i] == items.count(item => is_inside(item, window)) }
  }

  claim if fails Contradiction(problem) { contradicts(problem.positions, items, shape) }

  proof flaws_break_the_shape(items, shape)
  proof lengths_are_counts(items, windows)
  shapesearch.window_count_each(items, shape, windows, ascending, hint)
}

// In a sorted list, the scans for a bound come down to the plainest ones.

pub fn sorted_lower_bound(items: [Int], target: Int, hint: Int?) -> Int {
  claim if is_in_order(items) {
    succeeds and result == (items.find_where(item => item >= target) else items.size)
  }

  lower_bound(items, :sorted, target, hint)
}

pub fn sorted_upper_bound(items: [Int], target: Int, hint: Int?) -> Int {
  claim if is_in_order(items) {
    succeeds and result == (items.find_where(item => item > target) else items.size)
  }

  upper_bound(items, :sorted, target, hint)
}

// The same list, read as one of unknown length.

fn item_or_none(items: [Int], position: Int) -> Int? { items.get(position) }

pub fn open_size(items: [Int], hint: Int) -> Int {
  claim succeeds and result == items.size

  open_ended.size(i => item_or_none(items, i), hint)
}

pub fn open_lower_bound(items: [Int], target: Int, hint: Int) -> Int {
  claim if is_in_order(items) {
    succeeds and result == (items.find_where(item => item >= target) else items.size)
  }

  open_ended.lower_bound(i => item_or_none(items, i), target, ascending, hint)
}

pub fn open_upper_bound(items: [Int], target: Int, hint: Int) -> Int {
  claim if is_in_order(items) {
    succeeds and result == (items.find_where(item => item > target) else items.size)
  }

  open_ended.upper_bound(i => item_or_none(items, i), target, ascending, hint)
}

pub fn open_find(items: [Int], target: Int, hint: Int) -> Int? {
  claim if is_in_order(items) { succeeds and result == items.find(target) }

  open_ended.find(i => item_or_none(items, i), target, ascending, hint)
}

pub fn open_equal_ranges(items: [Int], target: Int, hint: Int) -> List<Span> {
  claim if is_in_order(items) { succeeds and are_equal_ranges(result, items, target) }

  open_ended.equal_ranges(i => item_or_none(items, i), target, ascending, hint)
}

pub fn open_nearest(
  items: [Int],
  target: Int,
  distance: pure fn(Int, Int) -> i128,
  hint: Int,
) -> Int? {
  claim if is_in_order(items) and grows_from(target, distance) {
    succeeds and is_nearest(result, items, target, distance)
  }

  open_ended.nearest(i => item_or_none(items, i), target, ascending, distance, hint)
}

pub fn open_lower_bound_each(items: [Int], targets: [Int], hint: Int) -> List<Int> {
  claim (fails UnsortedTargets) == not targets.is_sorted()

  open_ended.lower_bound_each(i => item_or_none(items, i), targets, ascending, hint)
}

pub fn open_upper_bound_each(items: [Int], targets: [Int], hint: Int) -> List<Int> {
  claim (fails UnsortedTargets) == not targets.is_sorted()

  open_ended.upper_bound_each(i => item_or_none(items, i), targets, ascending, hint)
}

pub fn open_find_each(items: [Int], targets: [Int], hint: Int) -> List<Int?> {
  claim (fails UnsortedTargets) == not targets.is_sorted()
  claim if is_in_order(items) and targets.is_sorted() {
    succeeds
      and result.size == targets.size
      and every i, target in targets { result[i] == items.find(target) }
  }

  open_ended.find_each(i => item_or_none(items, i), targets, ascending, hint)
}

pub fn open_equal_ranges_each(items: [Int], targets: [Int], hint: Int) -> List<List<Span>> {
  claim (fails UnsortedTargets) == not targets.is_sorted()

  open_ended.equal_ranges_each(i => item_or_none(items, i), targets, ascending, hint)
}

pub fn open_nearest_each(
  items: [Int],
  targets: [Int],
  distance: pure fn(Int, Int) -> i128,
  hint: Int,
) -> List<Int?> {
  claim (fails UnsortedTargets) == not targets.is_sorted()

  open_ended.nearest_each(i => item_or_none(items, i), targets, ascending, distance, hint)
}

pub fn open_window_ranges(items: [Int], window: Window<Int>, hint: Int) -> List<Span> {
  claim if is_in_order(items) {
    succeeds and are_window_ranges(result, items, :sorted, window)
  }

  open_ended.window_ranges(i => item_or_none(items, i), window, ascending, hint)
}

pub fn open_window_count(items: [Int], window: Window<Int>, hint: Int) -> Int {
  claim if is_in_order(items) {
    succeeds and result == items.count(item => is_inside(item, window))
  }

  proof a_length_is_a_count(items, window)
  open_ended.window_count(i => item_or_none(items, i), window, ascending, hint)
}

pub fn open_window_ranges_each(
  items: [Int],
  windows: [Window<Int>],
  hint: Int,
) -> List<List<Span>> {
  claim (fails UnsortedTargets) == not are_in_batch_order(windows)
  claim if is_in_order(items) and are_in_batch_order(windows) {
    succeeds
      and result.size == windows.size
      and every i, window in windows { are_window_ranges(result[i], items, :sorted, window) }
  }

  open_ended.window_ranges_each(i => item_or_none(items, i), windows, ascending, hint)
}

pub fn open_window_count_each(items: [Int], windows: [Window<Int>], hint: Int) -> List<Int> {
  claim (fails UnsortedTargets) == not are_in_batch_order(windows)
  claim if is_in_order(items) and are_in_batch_order(windows) {
    succeeds
      and result.size == windows.size
      and every i, window in windows { result[i] == items.count(item => is_inside(item, window)) }
  }

  proof lengths_are_counts(items, windows)
  open_ended.window_count_each(i => item_or_none(items, i), windows, ascending, hint)
}
