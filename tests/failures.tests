// The ways that a search can fail, other than by a contradiction.

import shapesearch { Contradiction, Shape, UnsortedTargets, Window, ascending }
import ../indexed
import ../open_ended
import ./helpers/reads { Reads }
import ./helpers/searches {
  Batch, Question, searched, searched_each, searched_each_in_list, searched_open,
  searched_open_each, with_target,
}
import ./helpers/windows { at_least, closed }
import ./scan

data Unreadable { position: Int }

// A list that can only be read a few times.
type Flaky { items: List<Int>, good_reads: Int, reads: Reads = Reads {} }

fn Flaky.get(edit self, position: Int) -> Int? {
  item: Int? = @reads.note_open(position, @items.get(position))
  if @reads.count() > @good_reads { fail Unreadable { position } }
  item
}

fn Flaky.at(edit self, position: Int) -> Int {
  @get(position) else panic("a read is outside the list")
}

// Makes each of the search's reads fail in turn.
fn check_each_read(
  items: [Int],
  search: fn(edit Flaky) fails Contradiction | UnsortedTargets | Unreadable,
) {
  var good_reads = 0
  loop {
    var list = Flaky { items: copy items, good_reads }
    search(edit list) catch Unreadable(problem) {
      expect list.reads.count() == good_reads + 1
        and list.reads.positions().last() == problem.position
      good_reads += 1
      continue
    }

    expect list.reads.count() == good_reads and good_reads > 0
    return
  }
}

// The second has flats, which are read by code of their own.
const samples: List<List<Int>> = [[0, 1, 2, 3, 4, 5, 6, 7, 8, 9], [6, 6, 6, 6, 6, 6, 6, 6, 6, 9]]

test "a read that fails ends any search, and its failure reaches the caller" {
  shape = each(Shape.all)
  hint: Int? = each(none, 1)
  items = scan.shaped(samples[each(0..2)], shape, 7)
  for search in with_target {
    check_each_read(items, (edit list) => {
      _ = searched(items.size, i => list.at(i), Question { search, shape, target: 6, hint })
    })

    check_each_read(items, (edit list) => {
      _ = searched_each(items.size, i => list.at(i), Batch { search, shape, targets: [3, 8], hint })
    })
  }

  if shape is not :sorted {
    check_each_read(items, (edit list) => {
      _ = searched(items.size, i => list.at(i), Question { search: :turn, shape, target: 0, hint })
    })
  }
}

test "a read that fails isn't taken for the end of a list" {
  hint = each(0, 50)
  items = samples[each(0..2)]
  check_each_read(items, (edit list) => { _ = open_ended.size(i => list.get(i), hint) })
  for search in with_target {
    check_each_read(items, (edit list) => { _ = searched_open(i => list.get(i), search, 6, hint) })
    check_each_read(items, (edit list) => {
      _ = searched_open_each(i => list.get(i), search, [3, 8], hint)
    })
  }
}

test "a read that fails ends a window's search too" {
  shape = each(Shape.all)
  items = scan.shaped(samples[each(0..2)], shape, 7)
  windows = [closed(3, 6), at_least(8)]
  check_each_read(items, (edit list) => {
    _ = indexed.window_ranges(items.size, i => list.at(i), shape, windows[0], ascending)
  })

  check_each_read(items, (edit list) => {
    _ = indexed.window_count_each(items.size, i => list.at(i), shape, windows, ascending)
  })

  if shape is not :sorted { return }
  check_each_read(items, (edit list) => {
    _ = open_ended.window_count(i => list.get(i), windows[1], ascending)
  })

  check_each_read(items, (edit list) => {
    _ = open_ended.window_ranges_each(i => list.get(i), windows, ascending)
  })
}

test "every batch names the first target that's out of order" {
  search = each(with_target)
  items = samples[0][..each(0, 10)]
  batch = Batch { search, shape: each(Shape.all), targets: [1, 5, 5, 4, 7, 2], hint: none }
  expect searched_each_in_list(items, batch) fails UnsortedTargets { position: 3 }
  expect searched_each(items.size, i => items[i], batch) fails UnsortedTargets { position: 3 }
  expect searched_open_each(i => items.get(i), search, batch.targets, 0) fails UnsortedTargets {
    position: 3,
  }
}

// Returns what a refused batch tells its user.
fn complaint(batch: fn() -> Int fails Contradiction | UnsortedTargets) -> Text? {
  _ = batch() catch UnsortedTargets(problem) { return "{problem}" }
  none
}

// For the model, a target is a window that holds just that value.
test "either kind of batch says which position is out of order, and nothing untrue of it" (
  ends: List<(u8, u8)>,
) {
  items = samples[0]
  windows = ends.map(((low, high)) => closed(low, high))
  expect complaint(() => shapesearch.window_count_each(items, :sorted, windows, ascending).size)
    == fair_complaint(windows)

  targets = ends.map(((low, _)) => Int(low))
  for search in with_target {
    batch = Batch { search, shape: :sorted, targets, hint: none }
    expect complaint(() => searched_each_in_list(items, batch).size)
      == fair_complaint(targets.map(target => closed(target, target)))
  }
}

fn fair_complaint(windows: [Window<Int>]) -> Text? {
  "the target or window at position {try scan.first_falling_window(windows)} is out of order"
}
