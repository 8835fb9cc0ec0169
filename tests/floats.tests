// `<` doesn't put every float in order, and the proofs are about Ints. So these tests take the
// order from the prelude's `sort`, and the nearest item from a scan.

import shapesearch { Shape, Span, Window, ascending, descending }
import ../open_ended
import ./helpers/lists { by_key, row_at, target_row }
import ./helpers/windows { all_windows, converted }
import ./scan

const infinity = F64.infinity()
const nan = F64.nan()

// The kinds of float, in the order that `sort` gives.
const floats: List<F64> = [-infinity, -1.5, 0.0, 2.0, infinity, nan]

type Rank = Int where 0 <= it < 6
type Ranks = List<Rank> where it.size <= 12

fn difference(a: F64, b: F64) -> F64 { (a - b).abs() }

// A NaN isn't equal to itself, so the lists are compared as text.
test "the two comparators agree with sort, even where an item holds a NaN" (
  ranks: List<(Rank, Rank)>,
) {
  pairs = ranks.map(((a, b)) => (floats[a], floats[b]))
  var rising = copy pairs, falling = pairs.reversed()
  rising.sort_with(ascending)
  falling.sort_with(descending)
  expect "{rising}" == "{pairs.sorted()}"
  expect "{falling.reversed()}" == "{pairs.sorted()}"
}

test "floats are searched as their ranks are" (drawn: Ranks, shape: Shape, turn: u8, hint: u8?) {
  ranks = scan.shaped(drawn.map(Int), shape, turn)
  items = ranks.map(rank => floats[rank])
  for rank, target in floats {
    expect shapesearch.lower_bound(items, shape, target, ascending, hint)
      == scan.lower_bound(ranks, shape, rank)
    expect shapesearch.upper_bound(items, shape, target, ascending, hint)
      == scan.upper_bound(ranks, shape, rank)
    expect shapesearch.find(items, shape, target, ascending, hint) == ranks.find(rank)
    expect shapesearch.equal_ranges(items, shape, target, ascending, hint)
      == scan.equal_ranges(ranks, rank)
  }

  if shape is not :peaked {
    expect shapesearch.seam(items, ascending, hint) == scan.seam(ranks)
  }

  if shape is not :rotated {
    expect shapesearch.peak(items, ascending, hint) == scan.peak(ranks)
  }
}

// So a NaN is inside a window with no high end, and not inside one that ends at infinity.
test "a window of floats holds what one of their ranks does" (
  drawn: Ranks,
  shape: Shape,
  turn: u8,
) {
  ranks = scan.shaped(drawn.map(Int), shape, turn)
  items = ranks.map(rank => floats[rank])
  for window in all_windows([0, 1, 2, 3, 4, 5]) {
    expect shapesearch.window_ranges(
      items,
      shape,
      converted(window, rank => floats[rank]),
      ascending,
    ) == scan.window_ranges(ranks, shape, window)
  }
}

// Each of these is a NaN for some equal items. The last ties all the others at the least number.
type Distance = patched | absolute | relative | only_equal_is_nan

fn measure(distance: Distance, item: F64, target: F64) -> F64 {
  match distance {
    :patched => if item == target { 0.0 } else { difference(item, target) }
    :absolute => difference(item, target)
    :relative => difference(item, target) / target.abs()
    :only_equal_is_nan => if is_same(item, target) { nan } else { -infinity }
  }
}

fn is_same(a: F64, b: F64) -> Bool { a == b or (a.is_nan() and b.is_nan()) }

// An equal item's NaN is the least distance. For `find_min_by`, any other is the greatest.
fn scanned_nearest(items: [F64], target: F64, distance: Distance) -> Int? {
  items.find_where(item => is_same(item, target) and measure(distance, item, target).is_nan())
    else items.find_min_by(item => measure(distance, item, target))
}

test "the nearest float is the one that a scan finds" (
  drawn: Ranks,
  shape: Shape,
  turn: u8,
  hint: u8?,
) {
  distance = each(Distance.all)
  items = scan.shaped(drawn.map(Int), shape, turn).map(rank => floats[rank])
  expected = floats.map(target => scanned_nearest(items, target, distance))
  expect floats.map(target => {
    shapesearch.nearest(items, shape, target, ascending, (a, b) => measure(distance, a, b), hint)
  }) == expected

  expect shapesearch.nearest_each(
    items,
    shape,
    floats,
    ascending,
    (a, b) => measure(distance, a, b),
    hint,
  ) == expected
}

// The NaNs come first here, so a search that lets them tie with a number chooses one.
test "the nearest float in a falling list of unknown length is the one that a scan finds" (
  drawn: Ranks,
  hint: u8,
) {
  distance = each(Distance.all)
  items = drawn.map(rank => floats[rank]).sorted().reversed()
  targets = floats.reversed()
  expected = targets.map(target => scanned_nearest(items, target, distance))
  expect targets.map(target => {
    open_ended.nearest(
      i => items.get(i),
      target,
      descending,
      (a, b) => measure(distance, a, b),
      hint,
    )
  }) == expected

  expect open_ended.nearest_each(
    i => items.get(i),
    targets,
    descending,
    (a, b) => measure(distance, a, b),
    hint,
  ) == expected
}

test "a target that's in the list is never passed over for another item" (
  drawn: Ranks,
  shape: Shape,
  turn: u8,
  hint: u8?,
) {
  distance = each(Distance.all)
  ranks = scan.shaped(drawn.map(Int), shape, turn)
  rows = List.filled_by(ranks.size, i => row_at(i, floats[ranks[i]]))
  for rank in ranks {
    target = target_row(floats[rank])
    expect shapesearch.nearest(
      rows,
      shape,
      target,
      by_key,
      (a, b) => measure(distance, a.key, b.key),
      hint,
    ) == ranks.find(rank)
  }
}

fn nearest(items: [F64], shape: Shape, target: F64, hint: Int?) -> Int? {
  shapesearch.nearest(items, shape, target, ascending, difference, hint)
}

test "an infinity is nearest to itself, though their difference is a NaN" {
  hint: Int? = each(none, 0, 1, 2, 3)
  items = [1.0, 2.0, infinity]
  expect nearest(items, :sorted, infinity, hint) == 2
  expect open_ended.nearest(i => items.get(i), infinity, ascending, difference, hint else 0) == 2
  expect nearest([1.0, infinity, 2.0], :peaked, infinity, hint) == 1
  expect nearest([1.0, infinity, infinity, nan], :sorted, infinity, hint) == 1
  expect nearest([1.0, 2.0, -infinity], :rotated, -infinity, hint) == 2
  expect shapesearch.nearest_each(items, :sorted, [2.0, infinity], ascending, difference, hint)
    == [some(1), some(2)]
}

test "a NaN is nearest to a NaN, and furthest from a number" {
  expect nearest([1.0, 2.0, nan, nan], :sorted, nan, none) == 2
  expect nearest([1.0, 2.0, nan, nan], :sorted, 9.0, none) == 1
}

test "all numbers are equally far from a NaN, and from an infinity" {
  expect nearest([1.0, 2.0, 3.0], :sorted, each(nan, infinity), none) == 0
}

test "with ascending, every record that holds a NaN comes last, and equals every other that does" {
  expect shapesearch.find([(1, 1.0), (3, 1.0), (2, nan)], :sorted, (99, nan), ascending) == 2
}

test "records that hold a NaN keep their places if they're compared by key" {
  pairs = [(1, 1.0), (2, nan), (3, 1.0)]
  expect shapesearch.find(pairs, :sorted, (3, 1.0), (a, b) => a.0 < b.0) == 2
  expect shapesearch.find(pairs, :sorted, (99, nan), (a, b) => a.0 < b.0) is none
}

test "zero and minus zero are equal, as targets and as a window's ends" {
  items = [-1.0, 0.0, -0.0, 0.0, 1.0]
  expect shapesearch.equal_ranges(items, :sorted, each(0.0, -0.0), ascending)
    == [Span { start: 1, end: 4 }]
  expect shapesearch.window_count(items, :sorted, Window { low: :excluded(-0.0) }, ascending) == 1
}

test "unequal items tie if rounding makes them equally far" {
  expect shapesearch.nearest([1.0, 2.0, 3.0], :sorted, 1e30, ascending, difference) == 0
}

test "a NaN isn't taken for a number" {
  expect shapesearch.find([1.0, 2.0, 3.0], :sorted, nan, ascending) is none

  readings = [nan, 2.0, nan, 1.0].sorted()
  hint: Int? = each(none, 0)
  expect shapesearch.find(readings, :sorted, 9.0, ascending, hint) is none
  expect shapesearch.upper_bound(readings, :sorted, 1.0, ascending, hint) == 1
}

test "a NaN isn't nearer than a number" {
  expect shapesearch.nearest([nan, 1.0, 2.0], :rotated, 2.0, ascending, difference) == 2
}
