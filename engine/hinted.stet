// A find in a rotated or peaked list, which reads its hint before anything else.

part proofs/hinted

import ./gap { Probe, out_of_order, read_item }
import ./layout { in_back_order }
import ./order { is_equal }
import ./run { Run }
import ./shapes { Contradiction, Count, Shape }
import ./surveys { survey_for_target }
import ./answers { is_first_equal }
import ./probes { are_in_order, are_true }
import ./terms {
  falls, has_flaw, has_shape, is_at, is_just, is_less, is_order, item_at, rule_out_flaw, show_flaw,
}

// Returns the first position whose item equals the target.
pub fn find_from_hint<T: Copy, E>(
  size: Count,
  at: fn(Int) -> T fails E,
  shape: Shape,
  target: T,
  before: pure fn(T, T) -> Bool,
  hint: Int,
) -> Int? fails Contradiction | E {
  spec is_fair = is_order(before) and shape is not :sorted

  claim before read_item(_, position) { 0 <= position < size }
  claim if is_fair and fails Contradiction(problem) { is_just(problem, size, at, shape, before) }
  claim if is_fair and has_shape(size, at, shape, before) and succeeds {
    is_first_equal(result, 0, size, at, target)
  }

  if size == 0 { return none }

  position = hint.clamp(0, size - 1)
  seen = Probe { position, item: read_item(at, position) }
  if is_equal(seen.item, target, before) {
    first_like(size, at, shape, before, seen)
  } else {
    proof recalling_changes_nothing(size, at, seen, shape, before)
    find_elsewhere(size, i => recall(at, seen, i), shape, target, before, hint, seen)
  }
}

// Returns the first position whose item equals the hit's. It never needs the seam or the top.
fn first_like<T: Copy, E>(
  size: Count,
  at: fn(Int) -> T fails E,
  shape: Shape,
  before: pure fn(T, T) -> Bool,
  hit: Probe<T>,
) -> Int fails Contradiction | E {
  spec is_fair = is_order(before) and shape is not :sorted and is_at(at, hit.position, hit.item)
  spec is_answerable = is_fair and has_shape(size, at, shape, before)

  require hit.position < size
  claim before read_item(_, position) { 0 <= position < size }
  claim if is_fair and fails Contradiction(problem) { is_just(problem, size, at, shape, before) }
  claim if is_answerable and succeeds { is_first_equal(result, 0, size, at, hit.item) }

  if hit.position == 0 { return 0 }

  // A ring's equal items lie together, unless they wrap around to its start.
  start = Probe { position: 0, item: read_item(at, 0) }
  if is_equal(start.item, hit.item, before) { return 0 }

  // The turn may lie in this run, so it gets a comparator that never finds its items out of order.
  // They're checked against the shape at the end.
  var run = Run {
    start: 0,
    end: hit.position + 1,
    hint: hit.position - 1,
    behind: [start],
    ahead: [hit],
  }

  var first = run.seek(at, (_, _) => false, item => not is_equal(item, hit.item, before))
  proof if is_answerable { equal_items_start(first, size, at, shape, before, hit.item) }

  // A hill's way up may have equal items too. This reads nothing if the hit is on the way up, or if
  // the hill starts above it. Otherwise the hint says nothing about where they are.
  if shape is :peaked {
    run.hint = none
    rise = run.seek(at, (_, _) => false, item => before(item, hit.item))
    proof if is_answerable {
      the_way_up_comes_first(rise, first, size, at, before, hit.item)
    }

    if run.ahead.last() is some(probe) and is_equal(probe.item, hit.item, before) { first = rise }
  }

  check_shape(run.probes(), size, at, shape, before)
  first
}

fn recall<T: Copy, E>(at: fn(Int) -> T fails E, seen: Probe<T>, position: Int) -> T fails E {
  if position == seen.position { seen.item } else { at(position) }
}

// Searches as if the hint hadn't been read, since any other path could take many more reads. But an
// item that's above the target has to spare it a hill's flats.
fn find_elsewhere<T: Copy, E>(
  size: Count,
  at: fn(Int) -> T fails E,
  shape: Shape,
  target: T,
  before: pure fn(T, T) -> Bool,
  hint: Int,
  seen: Probe<T>,
) -> Int? fails Contradiction | E {
  spec is_fair = is_order(before)
    and shape is not :sorted
    and seen.position < size
    and is_at(at, seen.position, seen.item)

  claim before read_item(_, position) { 0 <= position < size }
  claim if is_fair and fails Contradiction(problem) { is_just(problem, size, at, shape, before) }
  claim if is_fair and has_shape(size, at, shape, before) and succeeds {
    is_first_equal(result, 0, size, at, target)
  }

  beacon = if before(target, seen.item) { some(seen) } else { none }
  var layout = survey_for_target(size, at, shape, :find, target, before, hint, beacon)
  found = layout.find(at, before, target)

  // The search needn't have come to the hint, whose item then hasn't been checked.
  var probes = layout.probes()
  probes.insert(probes.partition_point(probe => probe.position < seen.position), seen)
  check_shape(probes, size, at, shape, before)
  found
}

// Fails unless these items, taken alone, have the shape, which is rotated or peaked. The probes are
// in order of position. Only the claim needs `size` and `at`.
fn check_shape<T, E>(
  probes: [Probe<T>],
  size: Count,
  at: fn(Int) -> T fails E,
  shape: Shape,
  before: pure fn(T, T) -> Bool,
) fails Contradiction {
  spec is_fair = is_order(before)
    and shape is not :sorted
    and are_in_order(probes, 0, size)
    and are_true(probes, at)

  claim if is_fair and fails Contradiction(problem) { is_just(problem, size, at, shape, before) }

  turn = find_fall(probes, 0, before) else return
  (high, low) = (probes[turn].position, probes[turn + 1].position)

  // Once it has fallen, a hill can't rise, and a ring can't fall again or end above its start.
  if find_fall(probes, turn + 1, (a, b) => in_back_order(shape, before, a, b)) is some(i) {
    (earlier, later) = (probes[i].position, probes[i + 1].position)
    problem = out_of_order(earlier, later, [high, low])
    proof show_flaw(problem.positions, at, shape, before, high, low, earlier, later)
    fail problem
  }

  first = probes[0]
  last = probes[probes.size - 1]
  if shape is :rotated and before(first.item, last.item) {
    problem = out_of_order(high, low, [first.position, last.position])
    proof show_flaw(problem.positions, at, shape, before, high, low, first.position, last.position)
    fail problem
  }
}

// Returns the index of the first probe from `start` on whose item is greater than the next one's.
fn find_fall<T>(probes: [Probe<T>], start: Size, before: pure fn(T, T) -> Bool) -> Size? {
  claim if result is some(i) { start <= i < probes.size - 1 }

  for i in start..probes.size - 1 {
    if before(probes[i + 1].item, probes[i].item) { return i }
  }

  none
}
