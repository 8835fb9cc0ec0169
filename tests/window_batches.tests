// Holds batches of windows to the rules in NOTES.md.

import shapesearch { Shape, Window }
import ./helpers/lists { Level, Stretches, all_lists, shaped }
import ./helpers/window_checks { check_open_windows, check_windows }
import ./helpers/windows { all_windows, half_open, in_batch_order, pairs_of }
import ./scan

test "the rules hold for every pair of windows on every short list" {
  set_time_limit(120s)
  pairs = pairs_of(all_windows([2, 4])).filter(pair => scan.first_falling_window(pair) is none)
  hint: Int? = each(none, 2)
  for items in all_lists(each(0..=4)) {
    for pair in pairs {
      for shape in Shape.all { check_windows(items, shape, :batch(pair), hint) }
      check_open_windows(items, :batch(pair), hint else 0)
    }
  }
}

test "the rules hold for batches of windows on longer lists, even with some wrong items" (
  stretches: Stretches,
  shape: Shape,
  turn: u8,
  drawn: List<Window<Level>>,
  hint: u8?,
  damage: List<(u8, Level)>,
) {
  var items = shaped(stretches, shape, turn)
  windows = in_batch_order(drawn)
  check_windows(items, shape, :batch(windows), hint)
  check_open_windows(items, :batch(windows), hint else 0)
  if items.is_empty() { return }

  for (pick, wrong) in damage {
    items[pick % items.size] = wrong
    check_windows(items, shape, :batch(windows), hint)
    check_open_windows(items, :batch(windows), hint else 0)
  }
}

// Each window's near end lies in a gap that other windows have partly read.
test "the rules hold for rolling windows, wherever a wrong item is" {
  shape = each(Shape.all)
  hint: Int? = each(none, 0, 70, 200)
  width = each(5, 40, 150)
  windows = List.filled_by(20, i => half_open(13 * i - 30, 13 * i - 30 + width))
  error = each(-5, 5)
  for wrong in 0..=200 {
    var items = scan.shaped(List.filled_by(200, i => i * 77 % 200), shape, 90)
    if wrong < items.size { items[wrong] += error }
    check_windows(items, shape, :batch(windows), hint)
    check_open_windows(items, :batch(windows), hint else 0)
  }
}
