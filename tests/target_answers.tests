// Every search for a target, a seam or a top agrees with a scan. On data of the right shape, that
// means the scan's answer. On any data, it means a contradiction just if the items read have one.

import shapesearch { Contradiction, Shape, ascending }
import ../indexed
import ./helpers/checks { check, check_batch, check_open, check_report, check_silence }
import ./helpers/lists { Level, Stretches, all_lists, hole, item_or_hole, shaped }
import ./helpers/reads { Reads }
import ./helpers/searches { Batch, Question, Search, searched_open_each, with_target }
import ./scan

test "every search agrees with a scan on every short list" {
  search = each(Search.all)
  shape = each(Shape.all)
  size = each(0..=5)
  hint = [none, some(0), some(size / 2), some(size)][each(0..4)]
  for items in all_lists(size) {
    for target in -1..=7 { check(items, Question { search, shape, target, hint }) }
  }
}

// It takes a longer list to make a flat that needs several sweeps, or several flats.
test "a seam, a top and equal ranges agree with a scan on every list of three levels" {
  set_time_limit(120s)
  shape = each(Shape.rotated, :peaked)
  size = each(6..=9)
  for items in all_lists(size, levels: 3) {
    check(items, Question { search: :turn, shape, target: 0, hint: none })
    for hint in 0..size {
      check(items, Question { search: :turn, shape, target: 0, hint })
    }

    for target in 1..=3 {
      check(items, Question { search: :equal_ranges, shape, target, hint: none })
    }
  }
}

test "every search agrees with a scan on longer lists" (
  stretches: Stretches,
  shape: Shape,
  turn: u8,
  target: Level,
  hint: u8?,
) {
  items = shaped(stretches, shape, turn)
  expect scan.has_shape(items, shape)
  for search in Search.all { check(items, Question { search, shape, target, hint }) }
}

test "every search agrees with a scan when any one item is wrong" (
  stretches: Stretches,
  shape: Shape,
  turn: u8,
  target: Level,
  hint: u8?,
  wrong: Level,
) {
  items = shaped(stretches, shape, turn)
  for position in 0..items.size {
    var damaged = copy items
    damaged[position] = wrong
    for search in Search.all { check(damaged, Question { search, shape, target, hint }) }
  }
}

test "a find agrees with a scan from every hint, in every list of three levels" {
  set_time_limit(120s)
  shape = each(Shape.rotated, :peaked)
  size = each(1..=8)
  for items in all_lists(size, levels: 3) {
    for hint in 0..size {
      for target in 0..=4 {
        check(items, Question { search: :find, shape, target, hint })
      }
    }
  }
}

test "a find agrees with a scan when the item at its hint is wrong" (
  stretches: Stretches,
  turn: u8,
  target: Level,
  wrong: Level,
) {
  shape = each(Shape.rotated, :peaked)
  items = shaped(stretches, shape, turn)
  for hint in 0..items.size {
    var damaged = copy items
    damaged[hint] = wrong
    check(damaged, Question { search: :find, shape, target, hint })
    check(damaged, Question { search: :find, shape, target: wrong, hint })
  }
}

test "inserting at either bound keeps the shape" (
  stretches: Stretches,
  shape: Shape,
  turn: u8,
  target: Level,
) {
  items = shaped(stretches, shape, turn)
  lower = shapesearch.lower_bound(items, shape, target, ascending)
  upper = shapesearch.upper_bound(items, shape, target, ascending)
  for position in [lower, upper] {
    expect scan.has_shape(items[..position] + [target] + items[position..], shape)
  }
}

test "every batch agrees with a scan on every short list" {
  search = each(with_target)
  shape = each(Shape.all)
  size = each(0..=5)
  hint: Int? = each(none, size / 2)
  for items in all_lists(size) {
    check_batch(items, Batch { search, shape, targets: [-1, 0, 1, 2, 2, 3, 4, 5, 6, 7], hint })
    check_batch(items, Batch { search, shape, targets: [1, 6], hint })
  }
}

test "every batch agrees with a scan on longer lists, even with some wrong items" (
  stretches: Stretches,
  shape: Shape,
  turn: u8,
  levels: List<Level>,
  hint: u8?,
  damage: List<(u8, Level)>,
) {
  var items = shaped(stretches, shape, turn)
  targets = levels.map(Int).sorted()
  for search in with_target { check_batch(items, Batch { search, shape, targets, hint }) }
  if items.is_empty() { return }

  for (pick, wrong) in damage {
    items[pick % items.size] = wrong
    for search in with_target { check_batch(items, Batch { search, shape, targets, hint }) }
  }
}

// Each target's tie reaches back by its own amount, into gaps that other targets have partly read.
fn erratically_apart(item: Int, target: Int) -> Int {
  scan.apart(item, target) / (1 + target * 37 % 101)
}

test "a batch of nearest items agrees with a scan when its ties reach far back" {
  shape = each(Shape.all)
  hint: Int? = each(none, 0, 70, 200)
  targets = List.filled_by(20, i => 13 * i)
  for wrong in 0..=200 {
    var items = scan.shaped(List.filled_by(200, i => i * 77 % 200), shape, 90)
    if wrong < items.size { items[wrong] += 5 }

    var reads = Reads { size: items.size }
    found = indexed.nearest_each(
      items.size,
      i => reads.note(i, items[i]),
      shape,
      targets,
      ascending,
      erratically_apart,
      hint,
    ) catch Contradiction(problem) {
      check_report(items, shape, reads, problem)
      continue
    }

    check_silence(items, shape, reads)
    if scan.has_shape(items, shape) {
      expect found == targets.map(target => scan.nearest(items, target, erratically_apart))
    }
  }
}

test "every search agrees with a scan on every short list of unknown length" {
  search = each(with_target)
  hint = each(0, 3, 50)
  for items in all_lists(each(0..=5)) {
    for target in -1..=7 { check_open(items, search, [target], hint) }
    check_open(items, search, [-1, 0, 1, 2, 2, 3, 4, 5, 6, 7], hint)
  }
}

test "an item that was read past a none is always reported" {
  search = each(with_target)
  hint = each(0..=5)
  for start in all_lists(5) {
    items = start + List<Int>.filled(5, hole)
    var reads = Reads {}
    _ = searched_open_each(
      i => reads.note_open(i, item_or_hole(items, i)),
      search,
      [1, 4],
      hint,
    ) catch Contradiction(problem) {
      check_report(items, :sorted, reads, problem)
      continue
    }

    check_silence(items, :sorted, reads)
  }
}

test "every search agrees with a scan on longer lists of unknown length" (
  stretches: Stretches,
  levels: List<Level>,
  hint: u8,
) {
  items = shaped(stretches, :sorted, 0)
  for search in with_target {
    for level in levels { check_open(items, search, [level], hint) }
    check_open(items, search, levels.map(Int).sorted(), hint)
  }
}

test "the nearest item on a hill may lie beyond a higher one" {
  expect shapesearch.nearest([0, 10, 90, 90, 90, 42, 0], :peaked, 40, ascending, scan.apart) == 5
  expect shapesearch.nearest([0, 100, 50, 0], :peaked, 40, ascending, scan.apart) == 2
}
