// `<` doesn't put every float in order, and the proofs are about Ints. So these tests take the
// order from the prelude's `sort`, and the nearest item from its `find_min_by`.

import shapesearch { Shape, ascending, descending }
import ../open_ended
import ./scan
import ./window_rules { all_windows, converted }

// The kinds of float, in the order that `sort` gives.
const floats: List<F64> = [-F64.infinity(), -1.5, 0.0, 2.0, F64.infinity(), F64.nan()]

type Rank = Int where 0 <= it < 6
type Ranks = List<Rank> where it.size <= 12

fn apart(a: F64, b: F64) -> F64 {
  if a == b { 0.0 } else { (a - b).abs() }
}

// A NaN isn't equal to itself, so the lists are compared as text.
test "the two comparators agree with sort, even where an item holds a NaN" (
  ranks: List<(Rank, Rank)>,
) {
  pairs = ranks.map(((a, b)) => (floats[a], floats[b]))
  var rising = copy pairs, falling = pairs.reversed()
  rising.sort_with(ascending)
  falling.sort_with(descending)
  expect "{rising}" == "{pairs.sorted()}"
  expect "{falling.reversed()}" == "{pairs.sorted()}"
}

test "floats are searched as their ranks are" (drawn: Ranks, shape: Shape, turn: u8, hint: u8?) {
  ranks = scan.shaped(drawn.map(Int), shape, turn)
  items = ranks.map(rank => floats[rank])
  for rank, target in floats {
    expect shapesearch.lower_bound(items, shape, target, ascending, hint)
      == scan.lower_bound(ranks, shape, rank)
    expect shapesearch.upper_bound(items, shape, target, ascending, hint)
      == scan.upper_bound(ranks, shape, rank)
    expect shapesearch.find(items, shape, target, ascending, hint) == ranks.find(rank)
    expect shapesearch.equal_ranges(items, shape, target, ascending, hint)
      == scan.equal_ranges(ranks, rank)
  }

  if shape is not :peaked {
    expect shapesearch.seam(items, ascending, hint) == scan.seam(ranks)
  }

  if shape is not :rotated {
    expect shapesearch.peak(items, ascending, hint) == scan.peak(ranks)
  }
}

// So a NaN is inside a window with no high end, and not inside one that ends at infinity.
test "a window of floats holds what one of their ranks does" (
  drawn: Ranks,
  shape: Shape,
  turn: u8,
) {
  ranks = scan.shaped(drawn.map(Int), shape, turn)
  items = ranks.map(rank => floats[rank])
  for window in all_windows([0, 1, 2, 3, 4, 5]) {
    expect shapesearch.window_ranges(
      items,
      shape,
      converted(window, rank => floats[rank]),
      ascending,
    ) == scan.window_ranges(ranks, shape, window)
  }
}

test "the nearest float is the one that find_min_by finds" (
  drawn: Ranks,
  shape: Shape,
  turn: u8,
  hint: u8,
) {
  items = scan.shaped(drawn.map(Int), shape, turn).map(rank => floats[rank])
  expected = floats.map(target => items.find_min_by(item => apart(item, target)))
  expect floats.map(target => shapesearch.nearest(items, shape, target, ascending, apart, hint))
    == expected
  expect shapesearch.nearest_each(items, shape, floats, ascending, apart) == expected
}

// The NaNs come first here, so a search that lets them tie with a number chooses one.
test "so is the nearest in a falling list of unknown length" (drawn: Ranks, hint: u8) {
  items = drawn.map(rank => floats[rank]).sorted().reversed()
  targets = floats.reversed()
  expected = targets.map(target => items.find_min_by(item => apart(item, target)))
  expect targets.map(
    target => open_ended.nearest(i => items.get(i), target, descending, apart, hint)
  ) == expected
  expect open_ended.nearest_each(i => items.get(i), targets, descending, apart, hint) == expected
}

fn difference(a: F64, b: F64) -> F64 { (a - b).abs() }

fn nearest(items: [F64], shape: Shape, target: F64, hint: Int?) -> Int? {
  shapesearch.nearest(items, shape, target, ascending, difference, hint)
}

const infinity = F64.infinity()
const nan = F64.nan()

test "an infinity is nearest to itself, though their difference is a NaN" {
  hint: Int? = each(none, 0, 1, 2, 3)
  items = [1.0, 2.0, infinity]
  expect nearest(items, :sorted, infinity, hint) == 2
  expect open_ended.nearest(i => items.get(i), infinity, ascending, difference, hint else 0) == 2
  expect nearest([1.0, infinity, 2.0], :peaked, infinity, hint) == 1
  expect nearest([1.0, infinity, infinity, nan], :sorted, infinity, hint) == 1
  expect nearest([1.0, 2.0, -infinity], :rotated, -infinity, hint) == 2
  expect shapesearch.nearest_each(items, :sorted, [2.0, infinity], ascending, difference, hint)
    == [some(1), some(2)]
}

test "a NaN is nearest to a NaN, and furthest from a number" {
  expect nearest([1.0, 2.0, nan, nan], :sorted, nan, none) == 2
  expect nearest([1.0, 2.0, nan, nan], :sorted, 9.0, none) == 1
}

test "all numbers are equally far from a NaN, and from an infinity" {
  expect nearest([1.0, 2.0, 3.0], :sorted, each(nan, infinity), none) == 0
}
