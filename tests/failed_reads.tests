// A failure of the indexing function ends the search, and reaches the caller unchanged.

import shapesearch { Contradiction, Shape, UnsortedTargets, ascending }
import ../indexed
import ../open_ended
import ./helpers/reads { Reads }
import ./helpers/searches {
  Batch, Question, searched, searched_each, searched_open, searched_open_each, with_target,
}
import ./helpers/windows { at_least, closed }
import ./scan

data Unreadable { position: Int }

// A list that can only be read a few times.
type Flaky { items: List<Int>, good_reads: Int, reads: Reads = Reads {} }

fn Flaky.get(edit self, position: Int) -> Int? {
  item: Int? = @reads.note_open(position, @items.get(position))
  if @reads.count() > @good_reads { fail Unreadable { position } }
  item
}

fn Flaky.at(edit self, position: Int) -> Int {
  @get(position) else panic("a read is outside the list")
}

// Makes each of the search's reads fail in turn.
fn check_each_read(
  items: [Int],
  search: fn(edit Flaky) fails Contradiction | UnsortedTargets | Unreadable,
) {
  var good_reads = 0
  loop {
    var list = Flaky { items: copy items, good_reads }
    search(edit list) catch Unreadable(problem) {
      expect list.reads.count() == good_reads + 1
        and list.reads.positions().last() == problem.position
      good_reads += 1
      continue
    }

    expect list.reads.count() == good_reads and good_reads > 0
    return
  }
}

// The second has flats, which are read by code of their own.
const samples: List<List<Int>> = [[0, 1, 2, 3, 4, 5, 6, 7, 8, 9], [6, 6, 6, 6, 6, 6, 6, 6, 6, 9]]

test "a read that fails ends any search, and its failure reaches the caller" {
  shape = each(Shape.all)
  hint: Int? = each(none, 1)
  items = scan.shaped(samples[each(0..2)], shape, 7)
  for search in with_target {
    check_each_read(items, (edit list) => {
      _ = searched(items.size, i => list.at(i), Question { search, shape, target: 6, hint })
    })

    check_each_read(items, (edit list) => {
      _ = searched_each(items.size, i => list.at(i), Batch { search, shape, targets: [3, 8], hint })
    })
  }

  if shape is not :sorted {
    check_each_read(items, (edit list) => {
      _ = searched(items.size, i => list.at(i), Question { search: :turn, shape, target: 0, hint })
    })
  }
}

test "a read that fails isn't taken for the end of a list" {
  hint = each(0, 50)
  items = samples[each(0..2)]
  check_each_read(items, (edit list) => { _ = open_ended.size(i => list.get(i), hint) })
  for search in with_target {
    check_each_read(items, (edit list) => { _ = searched_open(i => list.get(i), search, 6, hint) })
    check_each_read(items, (edit list) => {
      _ = searched_open_each(i => list.get(i), search, [3, 8], hint)
    })
  }
}

test "a read that fails ends a window's search" {
  shape = each(Shape.all)
  items = scan.shaped(samples[each(0..2)], shape, 7)
  windows = [closed(3, 6), at_least(8)]
  check_each_read(items, (edit list) => {
    _ = indexed.window_ranges(items.size, i => list.at(i), shape, windows[0], ascending)
  })

  check_each_read(items, (edit list) => {
    _ = indexed.window_count_each(items.size, i => list.at(i), shape, windows, ascending)
  })

  if shape is not :sorted { return }
  check_each_read(items, (edit list) => {
    _ = open_ended.window_count(i => list.get(i), windows[1], ascending)
  })

  check_each_read(items, (edit list) => {
    _ = open_ended.window_ranges_each(i => list.get(i), windows, ascending)
  })
}

fn unreadable(position: Int) -> Int { fail Unreadable { position } }

test "a first read's failure reaches the caller" {
  expect indexed.lower_bound(9, unreadable, :sorted, 1, ascending) fails Unreadable { position: 4 }
}
