// Windows on lists that are small enough to check by eye.

import shapesearch { Contradiction, Shape, Window, ascending, descending }
import ./helpers/windows { at_least, closed, half_open, shown }

fn ranges(items: [Int], shape: Shape, window: Window<Int>) -> Text {
  shown(shapesearch.window_ranges(items, shape, window, ascending))
}

fn count(items: [Int], shape: Shape, window: Window<Int>) -> Int {
  shapesearch.window_count(items, shape, window, ascending)
}

const sorted: List<Int> = [1, 3, 3, 3, 8, 9]
const ring: List<Int> = [40, 50, 50, 10, 20, 30, 40]
const hill: List<Int> = [1, 4, 7, 7, 9, 7, 3, 1]

test "each end of a window is included or excluded" {
  expect ranges(sorted, :sorted, closed(3, 8)) == "1..5"
  expect ranges(sorted, :sorted, half_open(3, 8)) == "1..4"
  expect ranges(sorted, :sorted, Window { low: :excluded(3), high: :included(8) }) == "4..5"
}

test "a window with no items has no ranges" {
  window = each(closed(4, 7), closed(8, 3), half_open(3, 3), Window {
    low: :excluded(3),
    high: :included(3),
  })

  expect ranges(sorted, :sorted, window) == "" and count(sorted, :sorted, window) == 0
}

test "items that contradict the shape are named, though each is beside a different end" {
  expect ranges([6, 5], :sorted, closed(0, 10)) fails Contradiction { positions: [0, 1] }
  expect count([6, 5], :sorted, closed(0, 10)) fails Contradiction { positions: [0, 1] }
}

test "a ring's ranges count from its seam" {
  expect ranges(ring, :rotated, closed(20, 40)) == "4..7, 0..1"
  expect ranges(ring, :rotated, closed(40, 40)) == "6..7, 0..1"
  expect ranges(ring, :rotated, Window { low: :excluded(40) }) == "1..3"
  expect ranges(ring, :rotated, Window {}) == "3..7, 0..3"
  expect ranges(ring, :rotated, closed(41, 49)) == ""
}

test "a hill has a range on each side, unless the window holds its top" {
  expect ranges(hill, :peaked, closed(3, 7)) == "1..4, 5..7"
  expect ranges(hill, :peaked, closed(4, 9)) == "1..6"
  expect ranges(hill, :peaked, closed(2, 3)) == "6..7"
}

test "in descending order, the low end is the larger number" {
  valley = [9, 5, 2, 5, 8]
  expect shown(shapesearch.window_ranges(valley, :peaked, closed(8, 5), descending)) == "1..2, 3..5"
  expect shapesearch.window_ranges(valley, :peaked, closed(5, 8), descending).is_empty()
}

test "a count covers both ranges" {
  expect count(sorted, :sorted, closed(3, 8)) == 4
  expect count(ring, :rotated, closed(20, 40)) == 4
  expect count(ring, :rotated, Window {}) == 7
  expect count(hill, :peaked, closed(3, 7)) == 5
}

test "a batch counts a histogram" {
  bins = [Window { high: :excluded(3) }, half_open(3, 8), at_least(8)]
  expect shapesearch.window_count_each(sorted, :sorted, bins, ascending) == [1, 3, 2]
  expect shapesearch.window_ranges_each(sorted, :sorted, bins, ascending).map(shown)
    == ["0..1", "1..4", "4..6"]
}
