// A find in a rotated or peaked list looks at its hint first.

import shapesearch { Contradiction, Shape, ascending, descending }
import ../indexed
import ./helpers/lists { Level, Stretches, all_lists, million, shaped }
import ./helpers/reads { Reads, bits }
import ./helpers/searches { Batch, Question, searched, searched_each }
import ./scan

fn ring(position: Int) -> Int { (position + 300_000) % million }
fn hill(position: Int) -> Int { min(2 * position, 1_999_999 - 2 * position) }

// Returns a find's answer, and the positions that it read.
fn find(
  size: Int,
  at: pure fn(Int) -> Int,
  shape: Shape,
  target: Int,
  hint: Int?,
) -> (Int?, List<Int>) {
  var reads = Reads { size }
  found = indexed.find(size, i => reads.note(i, at(i)), shape, target, ascending, hint)
  (found, reads.positions())
}

fn finds(run: (Int?, List<Int>), answer: Int?, most_reads: Int) -> Bool {
  run.0 == answer and run.1.size <= most_reads
}

test "a hit in a ring takes four reads at most, even at its ends" {
  (target, hint, answer) = each(
    (999_990, 699_990, 699_990),
    (5, 700_005, 700_005),
    (0, 700_000, 700_000),
    (300_000, 0, 0),
    (300_000, -7, 0),
    (299_999, 999_999, 999_999),
    (299_999, 2_000_000, 999_999),
  )

  expect finds(find(million, ring, :rotated, target, hint), answer, most_reads: 4)
}

test "a hit on a hill's way up or top, or on a valley's way down, takes four reads at most" {
  expect finds(find(million, hill, :peaked, 1000, 500), 500, most_reads: 4)
  expect finds(find(million, hill, :peaked, 999_999, 500_000), 500_000, most_reads: 4)

  var reads = Reads { size: million }
  expect indexed.find(million, i => reads.note(i, -hill(i)), :peaked, -1000, descending, hint: 500)
    == 500
  expect reads.count() <= 4
}

test "a hit gives the first equal item, wherever that is" {
  expect shapesearch.find([1, 3, 3, 3, 3, 0], :rotated, 3, ascending, hint: 4) == 1
  expect shapesearch.find([5, 9, 1, 5], :rotated, 5, ascending, hint: 3) == 0
  expect shapesearch.find([1, 4, 9, 4, 2], :peaked, 4, ascending, hint: 3) == 1
}

test "a hit on the hill's way down bisects the way up, which might hold an equal item" {
  expect finds(find(million, hill, :peaked, 1001, 999_499), 999_499, most_reads: 3 + bits(million))
}

test "a hit never pays for the equal items that hide a seam or a top" {
  shape = each(Shape.rotated, :peaked)
  size = Int.max_value()
  spike = each(1, size / 3, size - 1)
  hint = if spike == size - 1 { size } else { spike }
  expect finds(find(size, i => Int(i == spike), shape, 1, hint), spike, most_reads: 4)
  expect finds(find(size, i => Int(i == spike), shape, 0, size - 2), 0, most_reads: 4)
}

// A List's reads can't be watched, but the search for a turn would meet this damage.
test "a hit in a List doesn't look for the seam or the top" {
  shape = each(Shape.rotated, :peaked)
  items = [3, 4, 5, 6, 1, 0, 2, 9, 0, 8, 1, 2]
  expect shapesearch.find(items, shape, 5, ascending) fails Contradiction(_)
  expect shapesearch.find(items, shape, 5, ascending, hint: 2) == 2
}

test "the comparator says what's a hit" {
  shape = each(Shape.rotated, :peaked)
  var reads = Reads { size: million }
  found = indexed.find(
    million,
    i => reads.note(i, (i, "row")),
    shape,
    (500, "key"),
    (a, b) => a.0 < b.0,
    hint: 500,
  )

  expect found == 500 and reads.count() <= 4
}

// The ring's seam takes its two ends and a bisection.
const seam_reads = 2 + bits(million)

// That bisection reads 699,983 and 699,998. So 999,990, which is at 699,990, is then one of 14
// unread items, and a bisection of those finds it.
const reads_after_seam = bits(14)

test "a miss in a ring costs its hint, the seam, and the search of what's left" {
  expect finds(
    find(million, ring, :rotated, 999_990, 699_980),
    699_990,
    most_reads: 1 + seam_reads + reads_after_seam,
  )

  // The seam shows that this target is above every item.
  expect finds(find(million, ring, :rotated, million, 5), none, most_reads: 1 + seam_reads)
}

test "a miss on a hill costs its hint, a climb, and the search of each side that it needs" {
  hint_and_climb = 1 + 2 * bits(million)

  // The first target is a gallop of 10 from its hint. The second is on the other side.
  expect finds(
    find(million, hill, :peaked, 1000, 510),
    500,
    most_reads: hint_and_climb + 2 * bits(10),
  )
  expect finds(
    find(million, hill, :peaked, 1001, 500),
    999_499,
    most_reads: hint_and_climb + bits(million),
  )
}

test "a hint hits or misses in a list of four items, of one or of none" {
  items = [7, 9, 1, 3]
  expect shapesearch.find(items, :rotated, 3, ascending, hint: each(3, 1)) == 3
  expect shapesearch.find(items, :rotated, 8, ascending, hint: 1) is none
  expect finds(find(1, _ => 4, :peaked, 4, 0), 0, most_reads: 1)
  expect finds(find(0, _ => 4, each(Shape.all), 4, 0), none, most_reads: 0)
}

test "a find with no hint, a bound and a batch all pay for a ring's seam" {
  (found, probes) = find(million, ring, :rotated, 999_990, none)
  expect found == 699_990 and probes.size == seam_reads + reads_after_seam

  var bound = Reads { size: million }, batch = Reads { size: million }
  expect indexed.lower_bound(
    million,
    i => bound.note(i, ring(i)),
    :rotated,
    999_990,
    ascending,
    hint: 699_990,
  ) == 699_990
  expect indexed.find_each(
    million,
    i => batch.note(i, ring(i)),
    :rotated,
    [5, 999_990],
    ascending,
    hint: 700_005,
  ) == [some(700_005), some(699_990)]

  // A right hint takes two reads, of its own item and the one before. The batch's hint is right for
  // its first target, and its second is the one that the find looked for.
  expect bound.count() == seam_reads + 2
  expect batch.count() == seam_reads + 2 + reads_after_seam
}

// What README.md allows for a hit at this position.
fn most_reads_for_hit(items: [Int], shape: Shape, position: Int) -> Int {
  target = items[position]
  if items[0] == target { return 2 }

  repeats = position - 1 - (items[..position].find_last_where(item => item != target) else -1)
  gallop = if repeats < 2 { 3 + repeats } else { 2 + 2 * bits(repeats) }
  is_way_down = shape is :peaked and items[..position].any(item => item > target)
  gallop + if is_way_down and items[0] < target { bits(items.size) } else { 0 }
}

fn check_cost(items: [Int], shape: Shape, target: Int, hint: Int) {
  size = items.size
  position = hint.clamp(0, size - 1)
  (found, probes) = find(size, i => items[i], shape, target, hint)
  expect found == items.find(target) and probes.first() == position
  if items[position] == target {
    expect probes.size <= most_reads_for_hit(items, shape, position)
    return
  }

  // A batch of one target is the search that doesn't look at its hint first.
  var usual = Reads { size }
  _ = indexed.find_each(size, i => usual.note(i, items[i]), shape, [target], ascending, hint)
  expect probes[1..].all(i => usual.seen.has(i))
}

test "in every short list, a hit reads little, and a miss nothing extra but its hint" {
  shape = each(Shape.rotated, :peaked)
  size = each(1..=8)
  for items in all_lists(size).filter(items => scan.has_shape(items, shape)) {
    for hint in -1..=size {
      for target in -1..=7 { check_cost(items, shape, target, hint) }
    }
  }
}

test "in longer lists, a hit reads little, and a miss nothing extra but its hint" (
  stretches: Stretches,
  turn: u8,
  target: Level,
) {
  shape = each(Shape.rotated, :peaked)
  items = shaped(stretches, shape, turn)
  for hint in 0..items.size { check_cost(items, shape, target, hint) }
}

test "on data of any shape, a miss reads what a batch does, unless it may pass over flats" (
  levels: List<Level>,
  target: Level,
) {
  shape = each(Shape.rotated, :peaked)
  items = levels.map(Int)
  for hint, item in items {
    if item == target or (shape is :peaked and item > target) { continue }

    var reads = Reads { size: items.size }, usual = Reads { size: items.size }
    question = Question { search: :find, shape, target, hint }
    batch = Batch { search: :find, shape, targets: [target], hint }
    _ = searched(items.size, i => reads.note(i, items[i]), question) catch Contradiction(_) {}
    _ = searched_each(items.size, i => usual.note(i, items[i]), batch) catch Contradiction(_) {}
    expect reads.positions() == [hint] + usual.positions().filter(i => i != hint)
  }
}

test "a dip at the hint is reported, even in a flat top that the search skips" {
  items = List.filled_by(100, i => if i == 40 { 3 } else { min(min(i, 99 - i), 10) })
  expect shapesearch.find(items, :peaked, 5, ascending) == 5
  expect shapesearch.find(items, :peaked, 5, ascending, hint: 40) fails Contradiction(problem)
    and problem.positions.has(40)
}

fn damaged_hill(position: Int) -> Int {
  match position {
    381_072 => -1
    999_999 => 9
    else => 0
  }
}

test "on a damaged hill, a miss passes over the flat in which its batch meets the damage" {
  (found, probes) = find(million, damaged_hill, :peaked, 5, 999_999)
  expect found is none and probes.size < 200
  expect indexed.find_each(
    million,
    damaged_hill,
    :peaked,
    [5],
    ascending,
    hint: 999_999,
  ) fails Contradiction { positions: [250_000, 381_072, 500_000] }
}
