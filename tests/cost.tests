// Counts what the searches read. The items come from formulas, so the lists can be huge.

import shapesearch { Window, ascending }
import ../indexed
import ../open_ended
import ./helpers/reads { Reads, bits }
import ./helpers/windows { at_least, half_open }

type Size40 = Int where 1 <= it <= 1 << 40

test "bisection reads one item for each bit of the size" (size: Size40, pick: Size40) {
  var reads = Reads { size }
  target = pick % (size + 1)
  expect indexed.lower_bound(size, i => reads.note(i, i), :sorted, target, ascending) == target
  expect reads.count() <= bits(size)
}

test "galloping reads two items for each bit of the hint's error" (pick: Size40, error: i32) {
  var reads = Reads { size: 1 << 50 }
  target = pick + (1 << 32)
  hint = target + error
  found = indexed.lower_bound(1 << 50, i => reads.note(i, i), :sorted, target, ascending, hint)
  expect found == target
  expect reads.count() <= 2 * bits(Int(error).abs()) + 2
}

test "the seam among distinct items costs one bisection and the two ends" (
  size: Size40,
  pick: Size40,
) {
  var reads = Reads { size }
  seam = pick % size
  expect indexed.seam(size, i => reads.note(i, (i - seam).floor_mod(size)), ascending) == seam
  expect reads.count() <= bits(size) + 2
}

test "a right hint finds the seam in four reads" {
  size = 1 << 40
  var reads = Reads { size }
  expect indexed.seam(size, i => reads.note(i, (i - 999).floor_mod(size)), ascending, 999) == 999
  expect reads.count() == 4
}

test "equal ends cost little if a thousandth of the items differ" (pick: Size40) {
  size = 1000 << 32
  var reads = Reads { size }
  start = 1 + pick
  found = indexed.seam(size, i => reads.note(i, Int(not start <= i < start + (1 << 32))), ascending)
  expect found == start
  expect reads.count() <= 2000 + bits(size)
}

// Its two sides have the same slope, so items on opposite sides often tie.
fn hill(top: Int, position: Int) -> Int { -(position - top).abs() }

test "a top with no equal neighbors costs two reads for each bit" (size: Size40, pick: Size40) {
  expect reads_to_top(size, pick % size, none) <= 2 * bits(size)
}

test "a hinted top costs four reads for each bit of the hint's error" (pick: Size40, error: i32) {
  top = pick + (1 << 32)
  expect reads_to_top(1 << 50, top, top + error) <= 4 * bits(Int(error).abs()) + 3
}

test "a long flat costs little if a thousandth of the items rise above it" (pick: Size40) {
  size = 1000 << 32
  var reads = Reads { size }
  top = pick + (1 << 32)
  expect indexed.peak(size, i => reads.note(i, max(hill(top, i), -(1 << 31))), ascending) == top
  expect reads.count() <= 2000 + 2 * bits(size)
}

test "every top of a small hill costs two reads a bit, or four for each bit of a hint's error" {
  size = each(1..=70)
  for top in 0..size {
    expect reads_to_top(size, top, none) <= 2 * bits(size)
    for hint in 0..size {
      expect reads_to_top(size, top, hint) <= 4 * bits((hint - top).abs()) + 3
    }
  }
}

fn reads_to_top(size: Int, top: Int, hint: Int?) -> Int {
  var reads = Reads { size }
  expect indexed.peak(size, i => reads.note(i, hill(top, i)), ascending, hint) == top
  reads.count()
}

test "a bound on a hill with no equal neighbors costs a top and a bisection" (
  size: Size40,
  pick: Size40,
  place: Size40,
) {
  var reads = Reads { size }
  top = pick % size
  position = place % (top + 1)
  target = hill(top, position)
  expect indexed.lower_bound(size, i => reads.note(i, hill(top, i)), :peaked, target, ascending)
    == position
  expect reads.count() <= 3 * bits(size)
}

test "a batch shares its reads" {
  spacing = each(1, 3, 1000, 1 << 30)
  var reads = Reads { size: 1000 * spacing }
  targets = List.filled_by(1000, i => i * spacing)
  found = indexed.find_each(1000 * spacing, i => reads.note(i, i), :sorted, targets, ascending)
  expect found == targets.map(target => some(target))
  expect reads.count() <= 1000 * (bits(spacing) + 1)
}

test "a list of unknown length costs two reads for each bit of the answer" (target: Size40) {
  var reads = Reads {}
  expect open_ended.find(i => some(reads.note(i, i)), target, ascending) == target
  expect reads.count() <= 2 * bits(target) + 2
}

test "a window costs a bisection for each end that it has, however many items it holds" (
  size: Size40,
  picks: (Size40, Size40),
) {
  (low, high) = (picks.0 % size, picks.1 % size)
  (window, ends, count) = each(
    (half_open(low, high), 2, max(high - low, 0)),
    (at_least(low), 1, size - low),
    (Window { high: :excluded(high) }, 1, high),
    (Window<Int> {}, 0, size),
  )

  var reads = Reads { size }
  expect indexed.window_count(size, i => reads.note(i, i), :sorted, window, ascending) == count
  expect reads.count() <= ends * bits(size)

  // A ring also has its seam to find.
  reads = Reads { size }
  ring = indexed.window_count(
    size,
    i => reads.note(i, (i + size / 3) % size),
    :rotated,
    window,
    ascending,
  )
  expect ring == count and reads.count() <= (ends + 1) * bits(size) + 2
}

test "a window on a hill with no equal neighbors costs a top and four bisections" (
  size: Size40,
  pick: Size40,
  depths: (Size40, Size40),
) {
  var reads = Reads { size }
  window = half_open(-(depths.0 % size), -(depths.1 % size))
  _ = indexed.window_count(
    size,
    i => reads.note(i, hill(pick % size, i)),
    :peaked,
    window,
    ascending,
  )
  expect reads.count() <= 6 * bits(size)
}

test "a window of a list of unknown length costs by how far off its ends are" (
  low: Size40,
  width: Size40,
) {
  var reads = Reads {}
  high = low + width
  expect open_ended.window_count(i => some(reads.note(i, i)), half_open(low, high), ascending)
    == width
  expect reads.count() <= 2 * bits(high) + bits(low) + 2
}

test "a batch of windows shares its reads" {
  spacing = each(1, 3, 1000, 1 << 30)
  var reads = Reads { size: 1500 * spacing }
  width = each(1, 500) * spacing
  windows = List.filled_by(1000, i => half_open(i * spacing, i * spacing + width))
  counts =
    indexed.window_count_each(1500 * spacing, i => reads.note(i, i), :sorted, windows, ascending)
  expect counts == List.filled(1000, width)
  expect reads.count() <= 1500 * (bits(spacing) + 1)
}
