// A batch's targets or windows have to be in order, or it fails and names the first that isn't.

import shapesearch { Contradiction, Shape, UnsortedTargets, Window, ascending, descending }
import ../open_ended
import ./helpers/searches {
  Batch, searched_each, searched_each_in_list, searched_open_each, with_target,
}
import ./helpers/windows { all_windows, closed, pairs_of }
import ./scan

const digits: List<Int> = [0, 1, 2, 3, 4, 5, 6, 7, 8, 9]

test "a batch refuses targets that are out of order, and says where" {
  expect shapesearch.find_each([1, 2], :sorted, [1, 2, 1], ascending) fails UnsortedTargets {
    position: 2,
  }

  expect shapesearch.find_each([1, 2, 3], :sorted, [5, 3], ascending) fails UnsortedTargets(problem)
    and "{problem}" == "the target or window at position 1 is out of order"
}

test "every batch of targets names the first that's out of order" {
  search = each(with_target)
  items = digits[..each(0, 10)]
  batch = Batch { search, shape: each(Shape.all), targets: [1, 5, 5, 4, 7, 2], hint: none }
  expect searched_each_in_list(items, batch) fails UnsortedTargets { position: 3 }
  expect searched_each(items.size, i => items[i], batch) fails UnsortedTargets { position: 3 }
  expect searched_open_each(i => items.get(i), search, batch.targets, 0) fails UnsortedTargets {
    position: 3,
  }
}

test "a batch names the first window that falls" {
  windows = [closed(1, 9), closed(3, 8), closed(2, 7)][..each(2, 3)].list()
  expect shapesearch.window_count_each(
    [1, 3, 3, 3, 8, 9],
    :sorted,
    windows,
    ascending,
  ) fails UnsortedTargets { position: 1 }
}

test "a batch of windows doesn't blame a target when only a high end falls" {
  windows = [closed(1, 3), closed(2, 8), closed(3, 7)]
  expect shapesearch.window_ranges_each(
    [1, 2, 3],
    :sorted,
    windows,
    ascending,
  ) fails UnsortedTargets(problem)
    and "{problem}" == "the target or window at position 2 is out of order"
}

fn refusal(batch: fn() -> Int fails Contradiction | UnsortedTargets) -> UnsortedTargets? {
  _ = batch() catch UnsortedTargets(problem) { return problem }
  none
}

test "every batch refuses a pair of windows just if an end falls" {
  items = [2, 4][..each(0, 2)].list()
  shape = each(Shape.all)
  for pair in pairs_of(all_windows([1, 3, 5])) {
    expected = scan.first_falling_window(pair).map(position => UnsortedTargets { position })
    expect refusal(() => shapesearch.window_ranges_each(items, shape, pair, ascending).size)
      == expected
    expect refusal(() => shapesearch.window_count_each(items, shape, pair, ascending).size)
      == expected
    expect refusal(() => open_ended.window_ranges_each(i => items.get(i), pair, ascending).size)
      == expected
    expect refusal(() => open_ended.window_count_each(i => items.get(i), pair, ascending).size)
      == expected
  }
}

// For the model, a target is a window that holds just that value.
test "either kind of batch says which position is out of order, and nothing untrue of it" (
  ends: List<(u8, u8)>,
) {
  windows = ends.map(((low, high)) => closed(low, high))
  expect text_of(
    refusal(() => shapesearch.window_count_each(digits, :sorted, windows, ascending).size)
  ) == fair_text(windows)

  targets = ends.map(((low, _)) => Int(low))
  for search in with_target {
    batch = Batch { search, shape: :sorted, targets, hint: none }
    expect text_of(refusal(() => searched_each_in_list(digits, batch).size))
      == fair_text(targets.map(target => closed(target, target)))
  }
}

fn text_of(problem: UnsortedTargets?) -> Text? { "{try problem}" }

fn fair_text(windows: [Window<Int>]) -> Text? {
  "the target or window at position {try scan.first_falling_window(windows)} is out of order"
}

const falling: List<Int> = [9, 7, 7, 4, 2]

test "the order of a batch's targets goes by the comparator" {
  expect shapesearch.lower_bound_each(falling, :sorted, [8, 7, 1], descending) == [1, 1, 5]
  expect shapesearch.lower_bound_each(
    falling,
    :sorted,
    [8, 1, 7],
    descending,
  ) fails UnsortedTargets { position: 2 }
}

test "the order of a batch's windows goes by the comparator" {
  windows = [closed(9, 7), closed(7, 2)]
  expect shapesearch.window_count_each(falling, :sorted, windows, descending) == [3, 4]
  expect shapesearch.window_count_each(
    falling,
    :sorted,
    windows.reversed(),
    descending,
  ) fails UnsortedTargets { position: 1 }
}
