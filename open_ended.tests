import ./shapesearch { ascending }
import ./tests/helpers/reads { Reads }

test "a list that never ends can be searched" {
  expect lower_bound(i => some(i * i), 1_000_001, ascending) == 1001
  expect nearest(i => some(i * i), 1_000_001, ascending, (a, b) => (a - b).abs()) == 1000
}

test "a list that never ends counts as having the largest size" {
  expect size(i => some(i)) == Int.max_value()
  expect lower_bound(_ => some(0), 1, ascending) == Int.max_value()
}

test "the size is found from any hint" {
  items = List.filled(each(0..20), 1)
  hint = each(Int.min_value(), 0, 7, 100, Int.max_value())
  expect size(i => items.get(i), hint) == items.size
}

test "an item past the end is a contradiction" {
  expect find(i => if i == 4 { none } else { some(i) }, 0, ascending, hint: 5) fails Contradiction {
    positions: [4, 5],
  }
}

test "a list with holes is measured up to one of them, or to its end" {
  for present in 0..256 {
    for hint in 0..10 {
      found = size(i => if has_bit(present, i) { some(i) } else { none }, hint)
      expect not has_bit(present, found) and (found == 0 or has_bit(present, found - 1))
    }
  }
}

fn has_bit(bits: Int, position: Int) -> Bool { position < 8 and ((bits >> position) & 1) == 1 }

test "a none that's an item isn't taken for the end" {
  items: List<Int?> = [none, none, 3]
  expect size<Int?>(i => items.get(i)) == 3
}

test "a window is found without looking far beyond it" {
  window = Window { low: :included(100), high: :excluded(10_000) }
  var reads = Reads { size: 1001 }, count_reads = Reads { size: 1001 }
  expect window_ranges(i => some(reads.note(i, i * i)), window, ascending)
    == [Span { start: 10, end: 100 }]
  expect window_count(i => some(count_reads.note(i, i * i)), window, ascending) == 90
}

test "a window with no high end runs to the list's end" {
  items = [2, 4, 4, 6]
  window = Window { low: :excluded(2) }
  expect window_ranges(i => items.get(i), window, ascending) == [Span { start: 1, end: 4 }]
  expect window_count(i => some(i), window, ascending) == Int.max_value() - 3
}

test "a ring of unknown length can be measured, and then searched by its size" {
  ring = [40, 50, 10, 20, 30]
  length = size(i => ring.get(i))
  expect length == 5
  expect indexed.seam(length, i => ring[i], ascending) == 2

  window = Window { low: :included(30), high: :included(40) }
  expect indexed.window_ranges(length, i => ring[i], :rotated, window, ascending)
    == [Span { start: 4, end: 5 }, Span { start: 0, end: 1 }]
}
