// A search or a batch that has nothing to look for reads nothing, so no flat can slow it.

import shapesearch { Shape, Window, ascending }
import ../indexed
import ./helpers/reads { Reads }
import ./helpers/searches { Batch, searched_each, with_target }
import ./helpers/windows { closed, half_open }

test "a batch with no targets reads nothing" {
  shape = each(Shape.rotated, :peaked)
  batch = Batch { search: each(with_target), shape, targets: [], hint: each(none, some(5)) }
  var reads = Reads { limit: 0 }
  found = searched_each(1_000_000, i => reads.note(i, 0), batch)
  expect found.is_empty()
}

test "a batch of no windows has no answers" {
  items = [1, 3, 3, 3, 8, 9]
  expect shapesearch.window_ranges_each(items, :sorted, [], ascending).is_empty()
  expect shapesearch.window_count_each(items, :sorted, [], ascending).is_empty()
}

test "a window that leaves no room for an item isn't looked for" {
  window = each(closed(8, 3), half_open(3, 3), Window { low: :excluded(3), high: :included(3) })
  var reads = Reads { limit: 0 }
  spans = indexed.window_ranges(9, i => reads.note(i, 0), each(Shape.all), window, ascending)
  expect spans.is_empty()
}

test "a batch reads nothing if no window leaves room for an item" {
  windows = [half_open(3, 3), closed(8, 3)][..each(0..=2)].list()
  var reads = Reads { limit: 0 }
  counts = indexed.window_count_each(9, i => reads.note(i, 0), each(Shape.all), windows, ascending)
  expect counts == List.filled(windows.size, 0)
}
