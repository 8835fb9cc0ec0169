// Every window agrees with a scan, alone or in a batch. On data of the right shape, that means the
// scan's answer. On any data, it means a contradiction just if the items read have one.

import shapesearch { Shape, Window, ascending }
import ../open_ended
import ./helpers/checks { check_report, check_silence }
import ./helpers/lists { Level, Stretches, all_lists, hole, item_or_hole, shaped }
import ./helpers/reads { Reads }
import ./helpers/window_checks { check_open_windows, check_windows }
import ./helpers/windows { all_windows, half_open, in_batch_order, pairs_of }
import ./scan

// The items are even, so including or excluding one also covers the values between them.
const short_windows = all_windows([0, 2, 4, 6])

test "every window agrees with a scan on every short list" {
  set_time_limit(120s)
  shape = each(Shape.all)
  size = each(0..=5)
  hint = [none, some(0), some(size / 2), some(size)][each(0..4)]
  for items in all_lists(size) {
    for window in short_windows { check_windows(items, shape, :single(window), hint) }
  }
}

test "every window agrees with a scan on longer lists of three levels" {
  set_time_limit(120s)
  shape = each(Shape.rotated, :peaked)
  windows = all_windows([2])
  for items in all_lists(each(6..=9), levels: 3) {
    for window in windows { check_windows(items, shape, :single(window), none) }
  }
}

test "a window agrees with a scan on longer lists, even when any one item is wrong" (
  stretches: Stretches,
  shape: Shape,
  turn: u8,
  ends: (Level, Level),
  hint: u8?,
  wrong: Level,
) {
  items = shaped(stretches, shape, turn)
  windows = all_windows([ends.0, ends.1])
  for window in windows { check_windows(items, shape, :single(window), hint) }
  for position in 0..items.size {
    var damaged = copy items
    damaged[position] = wrong
    for window in windows { check_windows(damaged, shape, :single(window), hint) }
  }
}

test "every window agrees with a scan on every short list of unknown length" {
  hint = each(0, 3, 50)
  for items in all_lists(each(0..=5)) {
    for window in short_windows { check_open_windows(items, :single(window), hint) }
  }
}

test "a window agrees with a scan on longer lists of unknown length" (
  stretches: Stretches,
  ends: (Level, Level),
  hint: u8,
) {
  items = shaped(stretches, :sorted, 0)
  for window in all_windows([ends.0, ends.1]) { check_open_windows(items, :single(window), hint) }
}

test "an item that a window's search read past a none is always reported" {
  hint = each(0..=5)
  for start in all_lists(5) {
    items = start + List<Int>.filled(5, hole)
    for window in all_windows([0, 4]) {
      var reads = Reads {}
      _ = open_ended.window_ranges(
        i => reads.note_open(i, item_or_hole(items, i)),
        window,
        ascending,
        hint,
      ) catch problem {
        check_report(items, :sorted, reads, problem)
        continue
      }

      check_silence(items, :sorted, reads)
    }
  }
}

test "every batch of two windows agrees with a scan on every short list" {
  set_time_limit(120s)
  pairs = pairs_of(all_windows([2, 4])).filter(pair => scan.first_falling_window(pair) is none)
  hint: Int? = each(none, 2)
  for items in all_lists(each(0..=4)) {
    for pair in pairs {
      for shape in Shape.all { check_windows(items, shape, :batch(pair), hint) }
      check_open_windows(items, :batch(pair), hint else 0)
    }
  }
}

test "a batch of windows agrees with a scan on longer lists, even with some wrong items" (
  stretches: Stretches,
  shape: Shape,
  turn: u8,
  drawn: List<Window<Level>>,
  hint: u8?,
  damage: List<(u8, Level)>,
) {
  var items = shaped(stretches, shape, turn)
  windows = in_batch_order(drawn)
  check_windows(items, shape, :batch(windows), hint)
  check_open_windows(items, :batch(windows), hint else 0)
  if items.is_empty() { return }

  for (pick, wrong) in damage {
    items[pick % items.size] = wrong
    check_windows(items, shape, :batch(windows), hint)
    check_open_windows(items, :batch(windows), hint else 0)
  }
}

// Each window's near end lies in a gap that other windows have partly read.
test "rolling windows agree with a scan, wherever a wrong item is" {
  shape = each(Shape.all)
  hint: Int? = each(none, 0, 70, 200)
  width = each(5, 40, 150)
  windows = List.filled_by(20, i => half_open(13 * i - 30, 13 * i - 30 + width))
  error = each(-5, 5)
  for wrong in 0..=200 {
    var items = scan.shaped(List.filled_by(200, i => i * 77 % 200), shape, 90)
    if wrong < items.size { items[wrong] += error }
    check_windows(items, shape, :batch(windows), hint)
    check_open_windows(items, :batch(windows), hint else 0)
  }
}
