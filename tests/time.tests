// A batch can be slow without reading much, if it goes over its earlier probes for each target. A
// comparator is pure, so its calls can't be counted. Instead these batches are so long that such
// work would take minutes, and overrun a test's time limit.

import shapesearch { Shape, Span, Window, ascending }
import ../indexed
import ../open_ended
import ./helpers/lists { mesa, million }
import ./helpers/reads { Reads }
import ./helpers/searches {
  Batch, Question, searched, searched_each, searched_each_in_list, searched_in_list, with_target,
}
import ./helpers/windows { half_open }

const size = 1 << 25
const target_count = 20_000

// Where the targets lie among the items.
type Spread = throughout | below_all | above_all | all_alike

fn spread_out(spread: Spread) -> List<Int> {
  List.filled_by(target_count, i => match spread {
    :throughout => i * (size / target_count)
    :below_all => i * (size / target_count) - size
    :above_all => i * (size / target_count) + size
    :all_alike => size / 3
  })
}

fn item_at(shape: Shape, position: Int) -> Int {
  match shape {
    :sorted => position
    :rotated => (position + size / 2) % size
    :peaked => 2 * min(position, size - position)
  }
}

// How far the items that tie for nearest reach.
type Tolerance = wide | erratic

fn coarsely_apart(tolerance: Tolerance, item: Int, target: Int) -> Int {
  (item - target).abs() / match tolerance {
    :wide => size / 3
    :erratic => 1 + (target * 7919).floor_mod(size)
  }
}

test "a long batch of any search is quick" {
  search = each(with_target)
  shape = each(Shape.all)
  targets = spread_out(each(Spread.all))
  found = searched_each(size, i => item_at(shape, i), Batch { search, shape, targets, hint: none })
  for n in 0..target_count by 97 {
    question = Question { search, shape, target: targets[n], hint: none }
    expect found[n] == searched(size, i => item_at(shape, i), question)
  }
}

test "a long batch is quick however far its ties reach" {
  tolerance = each(Tolerance.all)
  shape = each(Shape.all)
  targets = spread_out(each(Spread.all))
  found = indexed.nearest_each(
    size,
    i => item_at(shape, i),
    shape,
    targets,
    ascending,
    (a, b) => coarsely_apart(tolerance, a, b),
  )
  for n in 0..target_count by 97 {
    expect found[n] == indexed.nearest(
      size,
      i => item_at(shape, i),
      shape,
      targets[n],
      ascending,
      (a, b) => coarsely_apart(tolerance, a, b),
    )
  }
}

test "a long batch of unknown length is quick however far its ties reach" {
  tolerance = each(Tolerance.all)
  targets = spread_out(each(Spread.all))
  found = open_ended.nearest_each(
    i => some(i),
    targets,
    ascending,
    (a, b) => coarsely_apart(tolerance, a, b),
  )
  for n in 0..target_count by 97 {
    expect found[n] == open_ended.nearest(
      i => some(i),
      targets[n],
      ascending,
      (a, b) => coarsely_apart(tolerance, a, b),
    )
  }
}

// With a capped distance, every item ties for every target, so each answer is the list's first
// item.
test "a batch doesn't walk back over its probes for each far-reaching tie" {
  targets = List.filled_by(20_000, i => i * 1000 + 50)
  found = indexed.nearest_each(
    1 << 20,
    i => i * 100,
    :sorted,
    targets,
    ascending,
    (a, b) => min((a - b).abs(), 10),
  )
  expect found.all(position => position == 0)
}

// Every item within a wide tolerance ties, so each target's answer lies far behind it, among items
// that haven't been read.
test "a batch doesn't walk back over its probes for a tie whose start keeps moving" {
  tolerance = 10_000_333
  targets = List.filled_by(20_000, i => i * 1000)
  found = indexed.nearest_each(
    1 << 25,
    i => i,
    :sorted,
    targets,
    ascending,
    (a, b) => (a - b).abs() / tolerance,
  )
  expect found == targets.map(target => some(max(0, target - tolerance + 1)))
}

// A List's reads can't be counted either. Reading the flat for each of these would take minutes.
test "searches below a List's long flat are quick" {
  search = each(with_target)
  items = List.filled_by(million, i => mesa(100_000, i))
  for target in 0..100_000 by 20 {
    question = Question { search, shape: :peaked, target, hint: none }
    batch = Batch { search, shape: :peaked, targets: [target], hint: none }
    expect searched_each_in_list(items, batch)[0] == searched_in_list(items, question)
  }
}

fn rolling_windows() -> List<Window<Int>> {
  List.filled_by(200_000, j => half_open(j, j + 500_000))
}

// test/rolling.sh times these two batches in a built program.
test "200,000 rolling windows get their ranges, and nothing is read twice" {
  var reads = Reads { size: 1_000_000 }
  found = indexed.window_ranges_each(
    1_000_000,
    i => reads.note(i, i),
    :sorted,
    rolling_windows(),
    ascending,
  )
  expect found == List.filled_by(200_000, j => [Span { start: j, end: j + 500_000 }].list())
}

test "200,000 rolling windows get their counts, and nothing is read twice" {
  var reads = Reads { size: 1_000_000 }
  counts = indexed.window_count_each(
    1_000_000,
    i => reads.note(i, i),
    :sorted,
    rolling_windows(),
    ascending,
  )
  expect counts == List.filled(200_000, 500_000)
}

// How a batch's windows lie. A fickle end changes between included and excluded each time.
type Overlap = rolling | growing | shrinking | fickle | every_other_empty

fn overlapping(overlap: Overlap) -> List<Window<Int>> {
  List.filled_by(target_count, i => {
    value = i * (size / target_count)
    match overlap {
      :rolling => half_open(value - size / 4, value + size / 4)
      :growing => Window { high: :included(value) }
      :shrinking => Window { low: :included(value) }
      :fickle if i % 2 == 0 => half_open(value / 1000, size / 2)
      :fickle => Window { low: :excluded(value / 1000), high: :included(size / 2) }
      :every_other_empty => half_open(value, value + i % 2 * (size / target_count))
    }
  })
}

test "a long batch of windows is quick however they overlap" {
  shape = each(Shape.all)
  hint: Int? = each(none, size / 5)
  windows = overlapping(each(Overlap.all))
  found = indexed.window_ranges_each(size, i => item_at(shape, i), shape, windows, ascending, hint)
  for n in 0..target_count by 97 {
    expect found[n]
      == indexed.window_ranges(size, i => item_at(shape, i), shape, windows[n], ascending)
  }
}

test "a long batch of windows of unknown length is quick however they overlap" {
  windows = overlapping(each(Overlap.all))
  found = open_ended.window_ranges_each(i => some(i), windows, ascending)
  for n in 0..target_count by 97 {
    expect found[n] == open_ended.window_ranges(i => some(i), windows[n], ascending)
  }
}
