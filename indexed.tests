import ./shapesearch { ascending }

const largest = Int.max_value()

test "the largest size and the wildest hints don't overflow" {
  target = each(0, 1, largest / 2, largest - 1)
  hint: Int? = each(none, Int.min_value(), -1, 0, largest / 2, largest - 1, largest)
  expect lower_bound(largest, i => i, :sorted, target, ascending, hint) == target
  expect upper_bound(largest, i => i, :sorted, target, ascending, hint) == target + 1
}

test "the largest rotated list doesn't overflow" {
  start = each(1, largest / 2, largest - 1)
  expect seam(largest, i => if i < start { 2 } else { 1 }, ascending) == start
  expect seam(largest, i => Int(not largest - (1 << 55) <= i < largest - 1), ascending)
    == largest - (1 << 55)
}

test "the largest peaked list doesn't overflow" {
  top = each(0, largest / 2, largest - 1)
  hint: Int? = each(none, Int.min_value(), largest)
  expect peak(largest, i => -(i - top).abs(), ascending, hint) == top
}

test "the largest flat is passed over, and doesn't overflow" {
  hint: Int? = each(none, Int.min_value(), largest / 2, largest)
  expect lower_bound(largest, _ => 7, :peaked, 7, ascending, hint) == 0
  expect find(largest, _ => 7, :peaked, 6, ascending, hint) is none
  expect equal_ranges(largest, i => min(min(i, 7), largest - 1 - i), :peaked, 6, ascending, hint)
    == [Span { start: 6, end: 7 }, Span { start: largest - 7, end: largest - 6 }]
}

test "a window of the largest list doesn't overflow" {
  hint: Int? = each(none, Int.min_value(), largest / 2, largest)
  window = each(Window<Int> {}, Window { low: :included(0), high: :excluded(largest) })
  expect window_count(largest, i => i, :sorted, window, ascending, hint) == largest
  expect window_count(largest, i => (i - 9).floor_mod(largest), :rotated, window, ascending, hint)
    == largest
  expect window_count(largest, i => min(i, largest - i), :peaked, window, ascending, hint)
    == largest
  expect window_count(
    largest,
    i => Int(i == largest / 2),
    :peaked,
    Window { high: :excluded(1) },
    ascending,
    hint,
  ) == largest - 1
}
