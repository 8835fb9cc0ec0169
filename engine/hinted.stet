// A find in a rotated or peaked list, which reads its hint before anything else.

import ./gap { Probe, out_of_order, read_item }
import ./layout { in_back_order, survey }
import ./run { Run }
import ./shapes { Contradiction, Count, Shape }

// Returns the first position whose item equals the target.
pub fn find_from_hint<T: Copy, E>(
  size: Count,
  at: fn(Int) -> T fails E,
  shape: Shape,
  target: T,
  before: pure fn(T, T) -> Bool,
  hint: Int,
) -> Int? fails Contradiction | E {
  if size == 0 { return none }

  position = hint.clamp(0, size - 1)
  seen = Probe { position, item: read_item(at, position) }
  if is_equal(seen.item, target, before) {
    first_like(seen, at, shape, before)
  } else {
    find_elsewhere(size, i => recall(at, seen, i), shape, target, before, hint, seen)
  }
}

fn is_equal<T>(a: T, b: T, before: pure fn(T, T) -> Bool) -> Bool {
  not before(a, b) and not before(b, a)
}

// Returns the first position whose item equals the hit's. It never needs the seam or the top.
fn first_like<T: Copy, E>(
  hit: Probe<T>,
  at: fn(Int) -> T fails E,
  shape: Shape,
  before: pure fn(T, T) -> Bool,
) -> Int fails Contradiction | E {
  if hit.position == 0 { return 0 }

  // A ring's equal items lie together, unless they wrap around to its start.
  start = Probe { position: 0, item: read_item(at, 0) }
  if is_equal(start.item, hit.item, before) { return 0 }

  // The turn may lie in this run, so it gets a comparator that never finds its items out of order.
  // They're checked against the shape at the end.
  var run = Run {
    start: 0,
    end: hit.position + 1,
    hint: hit.position - 1,
    behind: [start],
    ahead: [hit],
  }

  var first = run.seek(at, (_, _) => false, item => not is_equal(item, hit.item, before))

  // A hill's way up may have equal items too. This reads nothing if the hit is on the way up, or if
  // the hill starts above it. Otherwise the hint says nothing about where they are.
  if shape is :peaked {
    run.hint = none
    rise = run.seek(at, (_, _) => false, item => before(item, hit.item))
    if run.ahead.last() is some(probe) and is_equal(probe.item, hit.item, before) { first = rise }
  }

  check_shape(run.probes(), shape, before)
  first
}

fn recall<T: Copy, E>(at: fn(Int) -> T fails E, seen: Probe<T>, position: Int) -> T fails E {
  if position == seen.position { seen.item } else { at(position) }
}

// Searches as if the hint hadn't been read, since any other path could take many more reads. But an
// item that's above the target has to spare it a hill's flats.
fn find_elsewhere<T: Copy, E>(
  size: Count,
  at: fn(Int) -> T fails E,
  shape: Shape,
  target: T,
  before: pure fn(T, T) -> Bool,
  hint: Int,
  seen: Probe<T>,
) -> Int? fails Contradiction | E {
  beacon = if before(target, seen.item) { some(seen) } else { none }
  var layout = survey(size, at, shape, before, item => before(item, target), hint, beacon)
  found = layout.find(at, before, target)

  // The search needn't have come to the hint, whose item then hasn't been checked.
  var probes = layout.probes()
  probes.insert(probes.partition_point(probe => probe.position < seen.position), seen)
  check_shape(probes, shape, before)
  found
}

// Fails unless these items, taken alone, have the shape, which is rotated or peaked. The probes are
// in order of position.
fn check_shape<T>(probes: [Probe<T>], shape: Shape, before: pure fn(T, T) -> Bool)
    fails Contradiction {
  turn = find_fall(probes, 0, before) else return
  (high, low) = (probes[turn].position, probes[turn + 1].position)

  // Once it has fallen, a hill can't rise, and a ring can't fall again or end above its start.
  if find_fall(probes, turn + 1, (a, b) => in_back_order(shape, before, a, b)) is some(i) {
    fail out_of_order(probes[i].position, probes[i + 1].position, [high, low])
  }

  first = probes[0]
  last = probes[probes.size - 1]
  if shape is :rotated and before(first.item, last.item) {
    fail out_of_order(high, low, [first.position, last.position])
  }
}

// Returns the index of the first probe from `start` on whose item is greater than the next one's.
fn find_fall<T>(probes: [Probe<T>], start: Size, before: pure fn(T, T) -> Bool) -> Size? {
  claim if result is some(i) { start <= i < probes.size - 1 }

  for i in start..probes.size - 1 {
    if before(probes[i + 1].item, probes[i].item) { return i }
  }

  none
}
