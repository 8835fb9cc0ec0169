// Items, comparators and distances of the caller's own. The proofs only cover Ints in ascending
// order, and distances that are integers.

import shapesearch { Contradiction, Shape, ascending }
import ../indexed
import ../open_ended
import ./helpers/lists { Level, Stretches, all_lists, by_falling_key, row_at, shaped, target_row }
import ./helpers/reads { Reads }
import ./helpers/windows { all_windows, converted }
import ./scan { apart }

test "rows whose keys tie are searched as equal items are" (
  stretches: Stretches,
  shape: Shape,
  turn: u8,
  level: Level,
  hint: u8?,
) {
  items = shaped(stretches, shape, turn)
  rows = List.filled_by(items.size, i => row_at(i, -items[i]))
  target = target_row(-Int(level))
  expect shapesearch.lower_bound(rows, shape, target, by_falling_key, hint)
    == scan.lower_bound(items, shape, level)
  expect shapesearch.upper_bound(rows, shape, target, by_falling_key, hint)
    == scan.upper_bound(items, shape, level)
  expect shapesearch.find(rows, shape, target, by_falling_key, hint) == items.find(level)
  expect shapesearch.equal_ranges(rows, shape, target, by_falling_key, hint)
    == scan.equal_ranges(items, level)
  expect shapesearch.nearest(
    rows,
    shape,
    target,
    by_falling_key,
    (a, b) => scan.apart(a.key, b.key),
    hint,
  ) == scan.nearest(items, level, scan.apart)
  if shape is not :peaked {
    expect shapesearch.seam(rows, by_falling_key, hint) == scan.seam(items)
  }

  if shape is not :rotated {
    expect shapesearch.peak(rows, by_falling_key, hint) == scan.peak(items)
  }
}

test "the comparator says which rows are inside a window" (
  stretches: Stretches,
  shape: Shape,
  turn: u8,
  ends: (Level, Level),
  hint: u8?,
) {
  items = shaped(stretches, shape, turn)
  rows = List.filled_by(items.size, i => row_at(i, -items[i]))
  for window in all_windows([ends.0, ends.1]) {
    of_rows = converted(window, level => target_row(-level))
    spans = scan.window_ranges(items, shape, window)
    expect shapesearch.window_ranges(rows, shape, of_rows, by_falling_key, hint) == spans
    expect shapesearch.window_ranges_each(rows, shape, [of_rows, of_rows], by_falling_key, hint)
      == [spans, spans]
    if shape is :sorted {
      expect open_ended.window_ranges(i => rows.get(i), of_rows, by_falling_key) == spans
    }
  }
}

test "items that own their memory can be hit and missed" {
  words: List<Text> = ["pear", "plum", "fig", "kiwi"]
  hint = each(0..words.size)
  expect indexed.find(words.size, i => copy words[i], :rotated, words[2], ascending, hint) == 2
  expect shapesearch.find(words, :rotated, words[2], ascending, hint) == 2
}

// Of two items that are equally far from the target, this prefers the one above it.
fn apart_then_below(item: Int, target: Int) -> (Int, Bool) { (apart(item, target), item < target) }

test "a distance can be a pair, whose second part breaks a tie" {
  (items, shape, by_number, by_pair) = each(
    ([1, 3, 7, 9], Shape.sorted, 1, 2),
    ([3, 7, 9, 1], Shape.rotated, 0, 1),
    ([1, 3, 9, 7], Shape.peaked, 1, 3),
  )

  expect shapesearch.nearest(items, shape, 5, ascending, apart) == by_number
  expect shapesearch.nearest(items, shape, 5, ascending, apart_then_below) == by_pair
}

type BadOrder = less_or_equal | not_equal | always_true

fn BadOrder.before(self, a: Int, b: Int) -> Bool {
  match self {
    :less_or_equal => a <= b
    :not_equal => a != b
    :always_true => true
  }
}

// Any answer or contradiction will do. A find that hung would overrun the test's time limit.
test "a comparator that isn't a strict order can't make a find hang or read outside the list" {
  order = each(BadOrder.all)
  shape = each(Shape.all)
  size = each(0..=6)
  hints = [none] + List.filled_by(size, i => some(i))

  // These lists have 0, 2 and 4, so halving gives every list of 0, 1 and 2.
  for doubled in all_lists(size, levels: 3) {
    items = doubled.map(item => item / 2)
    for target in 0..=2 {
      for hint in hints {
        _ = shapesearch.find(
          items,
          shape,
          target,
          (a, b) => order.before(a, b),
          hint,
        ) catch Contradiction(_) {
          none
        }

        var reads = Reads { size: items.size }
        _ = indexed.find(
          size,
          i => reads.note(i, items[i]),
          shape,
          target,
          (a, b) => order.before(a, b),
          hint,
        ) catch Contradiction(_) {
          none
        }
      }
    }
  }
}
