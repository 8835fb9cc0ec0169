// Holds batches of windows to the rules in NOTES.md.

import shapesearch { Contradiction, Shape, UnsortedTargets, Window, ascending }
import ../indexed
import ../open_ended
import ./helpers/checks { check_ranges, check_report, check_silence }
import ./helpers/lists { Level, Stretches, all_lists, shaped }
import ./helpers/reads { Reads }
import ./helpers/windows { all_windows, half_open, in_batch_order, pairs_of, total_length }
import ./scan

fn check(items: [Int], shape: Shape, windows: [Window<Int>], hint: Int?) {
  var reads = Reads { size: items.size }, count_reads = Reads { size: items.size }
  answers = indexed.window_ranges_each(
    items.size,
    i => reads.note(i, items[i]),
    shape,
    windows,
    ascending,
    hint,
  ) catch Contradiction(problem) {
    check_report(items, shape, reads, problem)
    expect shapesearch.window_ranges_each(
      items, shape, windows, ascending, hint,
    ) fails Contradiction(same) and same == problem
    expect shapesearch.window_count_each(
      items, shape, windows, ascending, hint,
    ) fails Contradiction(same) and same == problem
    return
  }

  check_silence(items, shape, reads)
  expect answers.size == windows.size
  for i, window in windows { check_ranges(items, shape, window, answers[i]) }
  counts = indexed.window_count_each(
    items.size,
    i => count_reads.note(i, items[i]),
    shape,
    windows,
    ascending,
    hint,
  )
  expect counts == answers.map(total_length) and count_reads.positions() == reads.positions()
  expect shapesearch.window_ranges_each(items, shape, windows, ascending, hint) == answers
  expect shapesearch.window_count_each(items, shape, windows, ascending, hint) == counts
}

fn check_open(items: [Int], windows: [Window<Int>], hint: Int) {
  var reads = Reads {}
  answers = open_ended.window_ranges_each(
    i => reads.note_open(i, items.get(i)),
    windows,
    ascending,
    hint,
  ) catch Contradiction(problem) {
    check_report(items, :sorted, reads, problem)
    return
  }

  check_silence(items, :sorted, reads)
  expect answers.size == windows.size
  for i, window in windows { check_ranges(items, :sorted, window, answers[i]) }
  expect open_ended.window_count_each(i => items.get(i), windows, ascending, hint)
    == answers.map(total_length)
}

test "the rules hold for every pair of windows on every short list" {
  set_time_limit(120s)
  pairs = pairs_of(all_windows([2, 4])).filter(pair => scan.first_falling_window(pair) is none)
  hint: Int? = each(none, 2)
  for items in all_lists(each(0..=4)) {
    for pair in pairs {
      for shape in Shape.all { check(items, shape, pair, hint) }
      check_open(items, pair, hint else 0)
    }
  }
}

test "every batch refuses a pair of windows just if an end falls" {
  items = [2, 4][..each(0, 2)].list()
  shape = each(Shape.all)
  for pair in pairs_of(all_windows([1, 3, 5])) {
    expected = scan.first_falling_window(pair)
    expect refused(() => shapesearch.window_ranges_each(items, shape, pair, ascending).size)
      == expected
    expect refused(() => shapesearch.window_count_each(items, shape, pair, ascending).size)
      == expected
    expect refused(() => open_ended.window_ranges_each(i => items.get(i), pair, ascending).size)
      == expected
    expect refused(() => open_ended.window_count_each(i => items.get(i), pair, ascending).size)
      == expected
  }
}

fn refused(batch: fn() -> Int fails Contradiction | UnsortedTargets) -> Int? {
  _ = batch() catch UnsortedTargets(problem) { return problem.position }
  none
}

test "the rules hold for batches of windows on longer lists, even with some wrong items" (
  stretches: Stretches,
  shape: Shape,
  turn: u8,
  drawn: List<Window<Level>>,
  hint: u8?,
  damage: List<(u8, Level)>,
) {
  var items = shaped(stretches, shape, turn)
  windows = in_batch_order(drawn)
  check(items, shape, windows, hint)
  check_open(items, windows, hint else 0)
  if items.is_empty() { return }

  for (pick, wrong) in damage {
    items[pick % items.size] = wrong
    check(items, shape, windows, hint)
    check_open(items, windows, hint else 0)
  }
}

// Each window's near end lies in a gap that other windows have partly read.
test "the rules hold for rolling windows, wherever a wrong item is" {
  shape = each(Shape.all)
  hint: Int? = each(none, 0, 70, 200)
  width = each(5, 40, 150)
  windows = List.filled_by(20, i => half_open(13 * i - 30, 13 * i - 30 + width))
  error = each(-5, 5)
  for wrong in 0..=200 {
    var items = scan.shaped(List.filled_by(200, i => i * 77 % 200), shape, 90)
    if wrong < items.size { items[wrong] += error }
    check(items, shape, windows, hint)
    check_open(items, windows, hint else 0)
  }
}
