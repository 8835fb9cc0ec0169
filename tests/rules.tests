// Holds every search to the rules in NOTES.md, on data of the right shape and of the wrong one.

import shapesearch { Contradiction, Shape, ascending }
import ../indexed
import ./helpers/reads { Reads }
import ./scan
import ./searches {
  Batch, Question, Search, scanned, searched, searched_each, searched_each_in_list,
  searched_in_list, searched_open, searched_open_each, with_target,
}

// A list's probes can't be watched, so its search has to end just as the indexed one does.
pub fn check(items: [Int], question: Question) {
  var reads = Reads { size: items.size }
  answer = searched(items.size, i => reads.note(i, items[i]), question) catch problem {
    check_report(items, question.shape, reads, problem)
    expect searched_in_list(items, question) fails Contradiction(same) and same == problem
    return
  }

  check_silence(items, question.shape, reads)
  expect searched_in_list(items, question) == answer
  if scan.has_shape(items, question.shape) { expect answer == scanned(items, question) }
}

fn check_batch(items: [Int], batch: Batch) {
  Batch { search, shape, targets, hint } = batch
  var reads = Reads { size: items.size }
  answers = searched_each(
    items.size,
    i => reads.note(i, items[i]),
    batch,
  ) catch Contradiction(problem) {
    check_report(items, shape, reads, problem)
    expect searched_each_in_list(items, batch) fails Contradiction(same) and same == problem
    return
  }

  check_silence(items, shape, reads)
  expect searched_each_in_list(items, batch) == answers
  if scan.has_shape(items, shape) {
    expect answers
      == targets.map(target => scanned(items, Question { search, shape, target, hint }))
  }
}

// A report names items that were read, and that contradict the shape with no help from others.
pub fn check_report(items: [Int], shape: Shape, reads: Reads, problem: Contradiction) {
  expect problem.positions.is_sorted() and problem.positions.all(i => reads.seen.has(i))
  expect not scan.has_shape(problem.positions.map(i => items[i]), shape)
}

// With no report, all that was read has to fit the shape. Past the end, there was nothing to read.
pub fn check_silence(items: [Int], shape: Shape, reads: Reads) {
  expect scan.has_shape(reads.positions().sorted().filter_map(i => items.get(i)), shape)
}

// Every list of this size whose items are among the first few even numbers. Odd targets then fall
// between them.
pub fn all_lists(size: Int, levels: Int = 4) -> List<List<Int>> {
  List.filled_by(
    levels.pow(size),
    code => List.filled_by(size, i => code / levels.pow(i) % levels * 2),
  )
}

test "the rules hold for every short list" {
  search = each(Search.all)
  shape = each(Shape.all)
  size = each(0..=5)
  hint = [none, some(0), some(size / 2), some(size)][each(0..4)]
  for items in all_lists(size) {
    for target in -1..=7 { check(items, Question { search, shape, target, hint }) }
  }
}

// It takes a longer list to make a flat that needs several sweeps, or several flats.
test "the rules hold for every list of three levels, in which equal items hide the turn" {
  set_time_limit(120s)
  shape = each(Shape.rotated, :peaked)
  size = each(6..=9)
  for items in all_lists(size, levels: 3) {
    check(items, Question { search: :turn, shape, target: 0, hint: none })
    for hint in 0..size {
      check(items, Question { search: :turn, shape, target: 0, hint })
    }

    for target in 1..=3 {
      check(items, Question { search: :equal_ranges, shape, target, hint: none })
    }
  }
}

// A list is drawn as stretches of equal items, since those are what make a search hard.
pub type Level = Int where 0 <= it <= 20
pub type Width = Int where 1 <= it <= 12
pub type Stretches = List<(Level, Width)> where it.size <= 24

pub fn shaped(stretches: Stretches, shape: Shape, turn: u8) -> List<Int> {
  scan.shaped(stretches.flat_map(((level, width)) => List<Int>.filled(width, level)), shape, turn)
}

test "the rules hold for longer lists" (
  stretches: Stretches,
  shape: Shape,
  turn: u8,
  target: Level,
  hint: u8?,
) {
  items = shaped(stretches, shape, turn)
  expect scan.has_shape(items, shape)
  for search in Search.all { check(items, Question { search, shape, target, hint }) }
}

test "the rules hold when any one item is wrong" (
  stretches: Stretches,
  shape: Shape,
  turn: u8,
  target: Level,
  hint: u8?,
  wrong: Level,
) {
  items = shaped(stretches, shape, turn)
  for position in 0..items.size {
    var damaged = copy items
    damaged[position] = wrong
    for search in Search.all { check(damaged, Question { search, shape, target, hint }) }
  }
}

test "inserting at either bound keeps the shape" (
  stretches: Stretches,
  shape: Shape,
  turn: u8,
  target: Level,
) {
  items = shaped(stretches, shape, turn)
  lower = shapesearch.lower_bound(items, shape, target, ascending)
  upper = shapesearch.upper_bound(items, shape, target, ascending)
  for position in [lower, upper] {
    expect scan.has_shape(items[..position] + [target] + items[position..], shape)
  }
}

test "the rules hold for batches on every short list" {
  search = each(with_target)
  shape = each(Shape.all)
  size = each(0..=5)
  hint: Int? = each(none, size / 2)
  for items in all_lists(size) {
    check_batch(items, Batch { search, shape, targets: [-1, 0, 1, 2, 2, 3, 4, 5, 6, 7], hint })
    check_batch(items, Batch { search, shape, targets: [1, 6], hint })
  }
}

test "the rules hold for batches on longer lists, even with some wrong items" (
  stretches: Stretches,
  shape: Shape,
  turn: u8,
  levels: List<Level>,
  hint: u8?,
  damage: List<(u8, Level)>,
) {
  var items = shaped(stretches, shape, turn)
  targets = levels.map(Int).sorted()
  for search in with_target { check_batch(items, Batch { search, shape, targets, hint }) }
  if items.is_empty() { return }

  for (pick, wrong) in damage {
    items[pick % items.size] = wrong
    for search in with_target { check_batch(items, Batch { search, shape, targets, hint }) }
  }
}

// Each target's tie reaches back by its own amount, into gaps that other targets have partly read.
fn erratically_apart(item: Int, target: Int) -> Int {
  scan.apart(item, target) / (1 + target * 37 % 101)
}

test "the rules hold for a batch whose ties reach far back" {
  shape = each(Shape.all)
  hint: Int? = each(none, 0, 70, 200)
  targets = List.filled_by(20, i => 13 * i)
  for wrong in 0..=200 {
    var items = scan.shaped(List.filled_by(200, i => i * 77 % 200), shape, 90)
    if wrong < items.size { items[wrong] += 5 }

    var reads = Reads { size: items.size }
    found = indexed.nearest_each(
      items.size,
      i => reads.note(i, items[i]),
      shape,
      targets,
      ascending,
      erratically_apart,
      hint,
    ) catch Contradiction(problem) {
      check_report(items, shape, reads, problem)
      continue
    }

    check_silence(items, shape, reads)
    if scan.has_shape(items, shape) {
      expect found == targets.map(target => scan.nearest(items, target, erratically_apart))
    }
  }
}

// One target goes to the single search, and any other number of them to the batch.
fn check_open(items: [Int], search: Search, targets: [Int], hint: Int) {
  var reads = Reads {}
  answers = (if targets is [target] {
    [searched_open(i => reads.note_open(i, items.get(i)), search, target, hint)].list()
  } else {
    searched_open_each(i => reads.note_open(i, items.get(i)), search, targets, hint)
  }) catch Contradiction(problem) {
    check_report(items, :sorted, reads, problem)
    return
  }

  check_silence(items, :sorted, reads)
  if items.is_sorted() {
    expect answers
      == targets.map(target => scanned(items, Question { search, shape: :sorted, target, hint }))
  }
}

test "the rules hold for every short list of unknown length" {
  search = each(with_target)
  hint = each(0, 3, 50)
  for items in all_lists(each(0..=5)) {
    for target in -1..=7 { check_open(items, search, [target], hint) }
    check_open(items, search, [-1, 0, 1, 2, 2, 3, 4, 5, 6, 7], hint)
  }
}

// A none comes after every item, so here the highest level stands for one.
pub const hole = 6

pub fn item_or_hole(items: [Int], position: Int) -> Int? {
  if items[position] == hole { none } else { items[position] }
}

test "an item that was read past a none is always reported" {
  search = each(with_target)
  hint = each(0..=5)
  for start in all_lists(5) {
    items = start + List<Int>.filled(5, hole)
    var reads = Reads {}
    _ = searched_open_each(
      i => reads.note_open(i, item_or_hole(items, i)),
      search,
      [1, 4],
      hint,
    ) catch Contradiction(problem) {
      check_report(items, :sorted, reads, problem)
      continue
    }

    check_silence(items, :sorted, reads)
  }
}

test "the rules hold for longer lists of unknown length" (
  stretches: Stretches,
  levels: List<Level>,
  hint: u8,
) {
  items = shaped(stretches, :sorted, 0)
  for search in with_target {
    for level in levels { check_open(items, search, [level], hint) }
    check_open(items, search, levels.map(Int).sorted(), hint)
  }
}

// The proofs only cover an order in which equal items are identical.
data Row { key: Int, id: Int }

fn by_key(a: Row, b: Row) -> Bool { shapesearch.descending(a.key, b.key) }

test "rows whose keys tie are searched as equal items are" (
  stretches: Stretches,
  shape: Shape,
  turn: u8,
  level: Level,
  hint: u8?,
) {
  items = shaped(stretches, shape, turn)
  rows = List.filled_by(items.size, id => Row { key: -items[id], id })
  target = Row { key: -level, id: -1 }
  expect shapesearch.lower_bound(rows, shape, target, by_key, hint)
    == scan.lower_bound(items, shape, level)
  expect shapesearch.upper_bound(rows, shape, target, by_key, hint)
    == scan.upper_bound(items, shape, level)
  expect shapesearch.find(rows, shape, target, by_key, hint) == items.find(level)
  expect shapesearch.equal_ranges(rows, shape, target, by_key, hint)
    == scan.equal_ranges(items, level)
  expect shapesearch.nearest(rows, shape, target, by_key, (a, b) => scan.apart(a.key, b.key), hint)
    == scan.nearest(items, level, scan.apart)
  if shape is not :peaked {
    expect shapesearch.seam(rows, by_key, hint) == scan.seam(items)
  }

  if shape is not :rotated {
    expect shapesearch.peak(rows, by_key, hint) == scan.peak(items)
  }
}
