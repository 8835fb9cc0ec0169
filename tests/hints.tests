// A search that loses its hint still gives the right answer, so these tests watch what it reads.
// A List's reads can't be watched, but target_answers.tests has it meet the same contradictions
// as these searches do, which depend on the hint.

import shapesearch { Shape, Window, ascending }
import ../indexed
import ../open_ended
import ./helpers/reads { Reads, bits }
import ./helpers/searches {
  Batch, Question, Search, searched, searched_each, searched_open, searched_open_each, with_target,
}
import ./helpers/windows { closed }

const size = 1 << 50

// Where the rotated and the peaked list first fall.
const turn = size / 3

type Side = front | back
type Offset = Int where 0 <= it <= 1 << 40

// Each list is huge, and has no equal neighbors.
fn item_at(shape: Shape, position: Int) -> Int {
  10 * match shape {
    :sorted => position
    :rotated => (position - turn).floor_mod(size)
    :peaked => -(position - (turn - 1)).abs()
  }
}

// A position that's far from both ends of its side, so that a search from either would be slow.
fn position_on(side: Side, offset: Offset) -> Int {
  offset + if side is :front { turn / 3 } else { 2 * turn }
}

// Returns the positions that a search reads, or that a batch with just that target does.
fn probes_of(question: Question, is_batch: Bool) -> List<Int> {
  Question { search, shape, target, hint } = question
  var reads = Reads { size }
  if is_batch {
    batch = Batch { search, shape, targets: [target], hint }
    _ = searched_each(size, i => reads.note(i, item_at(shape, i)), batch)
  } else {
    _ = searched(size, i => reads.note(i, item_at(shape, i)), question)
  }

  reads.positions()
}

// Returns what a search reads before it looks for its target, which is all that a window with no
// ends reads. This hill's two sides tie, and only `peak` has to look between them, as no target is
// that high.
fn probes_to_turn(shape: Shape) -> List<Int> {
  var reads = Reads { size }
  _ = indexed.window_count(size, i => reads.note(i, item_at(shape, i)), shape, Window {}, ascending)
  probes = reads.positions()
  if shape is :peaked {
    expect probes.size <= 2 * bits(size)
  } else {
    expect probes
      == probes_of(Question { search: :turn, shape, target: 0, hint: none }, is_batch: false)
  }

  probes
}

// A range has two ends to find, and a nearest item may tie with the ones before it.
fn passes(search: Search) -> Int {
  if search is :lower_bound | :upper_bound | :find { 1 } else { 2 }
}

// An upper bound is one past the item that the error is measured from.
fn gallop_reads(error: i32) -> Int { 2 * bits(Int(error).abs() + 1) + 2 }

test "every search finds the turn without its hint, and then gallops from it on either side" (
  offset: Offset,
  error: i32,
) {
  shape = each(Shape.all)
  position = position_on(each(Side.all), offset)
  is_batch = each(false, true)
  to_turn = probes_to_turn(shape)
  for search in with_target {
    question = Question { search, shape, target: item_at(shape, position), hint: position + error }
    probes = probes_of(question, is_batch)

    // A single find reads its hint first. If that misses, it goes on as its batch does.
    if search is :find and shape is not :sorted and not is_batch {
      hint = position + error
      if error != 0 {
        expect probes == [hint] + probes_of(question, is_batch: true).filter(i => i != hint)
      } else if shape is :peaked and position >= turn {
        expect probes.size <= 3 + bits(size)
      } else {
        expect probes == [hint, 0, hint - 1]
      }

      continue
    }

    expect probes.first_items(to_turn.size) == to_turn

    // A hint says nothing about the other side of a turn, which may cost a whole search.
    elsewhere =
      probes[to_turn.size..].count(i => shape is not :sorted and (i < turn) != (position < turn))
    expect probes.size - to_turn.size - elsewhere <= passes(search) * gallop_reads(error)
    expect elsewhere <= passes(search) * 2 * bits(size)
  }
}

test "a seam costs the two ends and a gallop from its hint" (error: i32) {
  question = Question { search: :turn, shape: :rotated, target: 0, hint: turn + error }
  expect probes_of(question, is_batch: false).size <= 2 + gallop_reads(error)
}

test "every search of unknown length gallops from its hint" (offset: Offset, error: i32) {
  position = position_on(:back, offset)
  target = item_at(:sorted, position)
  for search in with_target {
    var single = Reads {}, batch = Reads {}
    _ = searched_open(i => single.note(i, item_at(:sorted, i)), search, target, position + error)
    _ = searched_open_each(
      i => batch.note(i, item_at(:sorted, i)),
      search,
      [target],
      position + error,
    )
    expect single.positions().first() == position + error
      and batch.positions() == single.positions()
    expect single.count() <= passes(search) * gallop_reads(error)
  }
}

test "measuring a list gallops from the hint" (error: i32) {
  var reads = Reads {}
  found =
    open_ended.size(i => reads.note_open(i, if i < size { some(i) } else { none }), size + error)
  expect found == size and reads.count() <= gallop_reads(error)
}

test "a hint outside the list stands for the nearer end" {
  (end, hint) = each((0, -1), (0, Int.min_value()), (size, size + 9), (size, Int.max_value()))
  shape = each(Shape.all)
  target = item_at(shape, each(0, size - 1))
  for search in Search.all {
    outside = Question { search, shape, target, hint }
    for is_batch in [false, search != :turn] {
      expect probes_of(outside, is_batch) == probes_of(Question { ..outside, hint: end }, is_batch)
    }
  }
}

test "the last item is found at once from a hint that's far past it" {
  target = item_at(:sorted, size - 1)
  question = Question { search: :lower_bound, shape: :sorted, target, hint: Int.max_value() }
  expect probes_of(question, is_batch: false).size <= gallop_reads(0)
}

test "a window's search gallops from its hint to each end of the first range" (
  offset: Offset,
  error: i32,
) {
  shape = each(Shape.all)
  start = position_on(:front, offset)
  window = closed(item_at(shape, start), item_at(shape, start + 100))
  hint = start + error
  few = gallop_reads(error) + 2 * bits(Int(error).abs() + 101) + 2

  var single = Reads { size }, batch = Reads { size }
  spans = indexed.window_ranges(
    size,
    i => single.note(i, item_at(shape, i)),
    shape,
    window,
    ascending,
    hint,
  )
  _ = indexed.window_ranges_each(
    size,
    i => batch.note(i, item_at(shape, i)),
    shape,
    [window],
    ascending,
    hint,
  )
  expect spans[0].start == start and batch.positions() == single.positions()
  expect single.positions()[probes_to_turn(shape).size..]
      .count(i => shape is not :peaked or i < turn)
    <= few
}

test "a window of a list of unknown length is galloped to from its hint" (
  offset: Offset,
  error: i32,
) {
  start = position_on(:back, offset)
  window = closed(item_at(:sorted, start), item_at(:sorted, start + 100))
  hint = start + error

  var reads = [Reads {}; 4]
  _ = open_ended.window_ranges(i => reads[0].note(i, item_at(:sorted, i)), window, ascending, hint)
  _ = open_ended.window_count(i => reads[1].note(i, item_at(:sorted, i)), window, ascending, hint)
  _ = open_ended.window_ranges_each(
    i => reads[2].note(i, item_at(:sorted, i)),
    [window],
    ascending,
    hint,
  )
  _ = open_ended.window_count_each(
    i => reads[3].note(i, item_at(:sorted, i)),
    [window],
    ascending,
    hint,
  )
  expect reads.all(other => other.positions() == reads[0].positions())
  expect reads[0].count() <= gallop_reads(error) + 2 * bits(Int(error).abs() + 101) + 2
}
