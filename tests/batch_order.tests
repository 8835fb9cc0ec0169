// A batch's targets or windows have to be in order, or it fails and names the first that isn't.

import shapesearch { UnsortedTargets, descending }
import ./helpers/windows { closed }

const falling: List<Int> = [9, 7, 7, 4, 2]

test "the order of a batch's targets goes by the comparator" {
  expect shapesearch.lower_bound_each(falling, :sorted, [8, 7, 1], descending) == [1, 1, 5]
  expect shapesearch.lower_bound_each(
    falling,
    :sorted,
    [8, 1, 7],
    descending,
  ) fails UnsortedTargets { position: 2 }
}

test "the order of a batch's windows goes by the comparator" {
  windows = [closed(9, 7), closed(7, 2)]
  expect shapesearch.window_count_each(falling, :sorted, windows, descending) == [3, 4]
  expect shapesearch.window_count_each(
    falling,
    :sorted,
    windows.reversed(),
    descending,
  ) fails UnsortedTargets { position: 1 }
}
