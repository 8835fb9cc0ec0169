// Holds windows to the rules in NOTES.md, on data of the right shape and of the wrong one.

import shapesearch { Shape, ascending }
import ../open_ended
import ./helpers/checks { check_report, check_silence }
import ./helpers/lists {
  Level, Stretches, all_lists, by_falling_key, hole, item_or_hole, row_at, shaped, target_row,
}
import ./helpers/reads { Reads }
import ./helpers/window_checks { check_open_windows, check_windows }
import ./helpers/windows { all_windows, converted }
import ./scan

// The items are even, so including or excluding one also covers the values between them.
const short_windows = all_windows([0, 2, 4, 6])

test "the rules hold for every window of every short list" {
  set_time_limit(120s)
  shape = each(Shape.all)
  size = each(0..=5)
  hint = [none, some(0), some(size / 2), some(size)][each(0..4)]
  for items in all_lists(size) {
    for window in short_windows { check_windows(items, shape, :single(window), hint) }
  }
}

test "the rules hold for every window of longer lists of three levels" {
  set_time_limit(120s)
  shape = each(Shape.rotated, :peaked)
  windows = all_windows([2])
  for items in all_lists(each(6..=9), levels: 3) {
    for window in windows { check_windows(items, shape, :single(window), none) }
  }
}

test "the rules hold for windows of longer lists, even when any one item is wrong" (
  stretches: Stretches,
  shape: Shape,
  turn: u8,
  ends: (Level, Level),
  hint: u8?,
  wrong: Level,
) {
  items = shaped(stretches, shape, turn)
  windows = all_windows([ends.0, ends.1])
  for window in windows { check_windows(items, shape, :single(window), hint) }
  for position in 0..items.size {
    var damaged = copy items
    damaged[position] = wrong
    for window in windows { check_windows(damaged, shape, :single(window), hint) }
  }
}

test "the rules hold for every window of every short list of unknown length" {
  hint = each(0, 3, 50)
  for items in all_lists(each(0..=5)) {
    for window in short_windows { check_open_windows(items, :single(window), hint) }
  }
}

test "the rules hold for windows of longer lists of unknown length" (
  stretches: Stretches,
  ends: (Level, Level),
  hint: u8,
) {
  items = shaped(stretches, :sorted, 0)
  for window in all_windows([ends.0, ends.1]) { check_open_windows(items, :single(window), hint) }
}

test "an item that a window's search read past a none is always reported" {
  hint = each(0..=5)
  for start in all_lists(5) {
    items = start + List<Int>.filled(5, hole)
    for window in all_windows([0, 4]) {
      var reads = Reads {}
      _ = open_ended.window_ranges(
        i => reads.note_open(i, item_or_hole(items, i)),
        window,
        ascending,
        hint,
      ) catch problem {
        check_report(items, :sorted, reads, problem)
        continue
      }

      check_silence(items, :sorted, reads)
    }
  }
}

test "the comparator says which rows are inside a window" (
  stretches: Stretches,
  shape: Shape,
  turn: u8,
  ends: (Level, Level),
  hint: u8?,
) {
  items = shaped(stretches, shape, turn)
  rows = List.filled_by(items.size, i => row_at(i, -items[i]))
  for window in all_windows([ends.0, ends.1]) {
    of_rows = converted(window, level => target_row(-level))
    spans = scan.window_ranges(items, shape, window)
    expect shapesearch.window_ranges(rows, shape, of_rows, by_falling_key, hint) == spans
    expect shapesearch.window_ranges_each(rows, shape, [of_rows, of_rows], by_falling_key, hint)
      == [spans, spans]
    if shape is :sorted {
      expect open_ended.window_ranges(i => rows.get(i), of_rows, by_falling_key) == spans
    }
  }
}
