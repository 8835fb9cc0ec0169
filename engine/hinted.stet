// A find in a rotated or peaked list, which reads its hint before anything else.

import ./gap { Probe, out_of_order, read_item }
import ./layout { in_back_order, survey }
import ./shapes { Contradiction, Count, Shape }

// Returns the first position whose item equals the target.
pub fn find_from_hint<T: Copy, E>(
  size: Count,
  at: fn(Int) -> T fails E,
  shape: Shape,
  target: T,
  before: pure fn(T, T) -> Bool,
  hint: Int,
) -> Int? fails Contradiction | E {
  if size == 0 { return none }

  position = hint.clamp(0, size - 1)
  seen = Probe { position, item: read_item(at, position) }
  find_elsewhere(size, i => recall(at, seen, i), shape, target, before, hint, seen)
}

fn recall<T: Copy, E>(at: fn(Int) -> T fails E, seen: Probe<T>, position: Int) -> T fails E {
  if position == seen.position { seen.item } else { at(position) }
}

// Searches as if the hint hadn't been read, since any other path could take many more reads. But an
// item that's high enough for the target has to spare it a hill's flats.
fn find_elsewhere<T: Copy, E>(
  size: Count,
  at: fn(Int) -> T fails E,
  shape: Shape,
  target: T,
  before: pure fn(T, T) -> Bool,
  hint: Int,
  seen: Probe<T>,
) -> Int? fails Contradiction | E {
  beacon = if before(seen.item, target) { none } else { some(seen) }
  var layout = survey(size, at, shape, before, item => before(item, target), hint, beacon)
  found = layout.find(at, before, target)

  // The search needn't have come to the hint, whose item then hasn't been checked.
  var probes = layout.probes()
  probes.push(seen)
  check_shape(probes, shape, before)
  found
}

// Fails unless these items, taken alone, have the shape, which is rotated or peaked.
fn check_shape<T>(take probes: List<Probe<T>>, shape: Shape, before: pure fn(T, T) -> Bool)
    fails Contradiction {
  probes.sort_by(probe => probe.position)
  turn = find_fall(probes, 0, before) else return
  (high, low) = (probes[turn].position, probes[turn + 1].position)

  // Once it has fallen, a hill can't rise, and a ring can't fall again or end above its start.
  if find_fall(probes, turn + 1, (a, b) => in_back_order(shape, before, a, b)) is some(i) {
    fail out_of_order(probes[i].position, probes[i + 1].position, [high, low])
  }

  first = probes[0]
  last = probes[probes.size - 1]
  if shape is :rotated and before(first.item, last.item) {
    fail out_of_order(high, low, [first.position, last.position])
  }
}

// Returns the index of the first probe from `start` on whose item is greater than the next one's.
fn find_fall<T>(probes: [Probe<T>], start: Size, before: pure fn(T, T) -> Bool) -> Size? {
  claim if result is some(i) { start <= i < probes.size - 1 }

  for i in start..probes.size - 1 {
    if before(probes[i + 1].item, probes[i].item) { return i }
  }

  none
}
