// Finds where a rotated list falls from its largest item to its smallest.

import ./flat { Bump, Flat }
import ./gap { Probe, clamp_hint, names, read_item }
import ./run { Run }
import ./shapes { Contradiction, Count }
import ./turn { Turn }
import ./probes { are_true }
import ./terms {
  falls, has_shape, is_at, is_just, is_less, is_order, is_sorted, item_at, rises, rule_out_flaw,
  show_flaw,
}

// What the search has found out, on any data. Either the list falls at the turn, or else it rises
// from end to end, or all of its items are equal.
pub spec fn is_seam<T, E>(
  position: Int,
  landmarks: [Int],
  size: Int,
  at: fn(Int) -> T fails E,
  before: pure fn(T, T) -> Bool,
) -> Bool {
  if position < size {
    position > 0
      and falls(at, before, position - 1, position)
      and landmarks == [position - 1, position]
  } else {
    (rises(at, before, 0, size - 1) and landmarks == [0, size - 1])
      or every i in 0..size { identical(item_at(at, i), item_at(at, 0)) }
  }
}

pub fn find_seam<T: Copy, E>(
  size: Count,
  at: fn(Int) -> T fails E,
  before: pure fn(T, T) -> Bool,
  hint: Int?,
) -> Turn<T> fails Contradiction | E {
  claim before read_item(_, position) { 0 <= position < size }
  claim if succeeds { result.is_valid(size) }
  claim if is_order(before) and succeeds {
    are_true(result.behind, at)
      and are_true(result.ahead, at)
      and is_seam(result.position, result.landmarks, size, at, before)
  }

  claim if is_order(before) and fails Contradiction(problem) {
    is_just(problem, size, at, :rotated, before)
  }

  if size < 2 { return Turn { position: size } }

  first = Probe { position: 0, item: read_item(at, 0) }
  last = Probe { position: size - 1, item: read_item(at, size - 1) }
  ends = [first.position, last.position].list()
  no_seam = Turn { position: size, behind: [first, last], landmarks: ends }
  if before(first.item, last.item) { return no_seam }

  // The seam lies between the stacks. Items before it are at least `pivot`, and the rest are less.
  var run = Run {
    start: 0,
    end: size,
    hint: clamp_hint(hint, size),
    behind: [first],
    ahead: [last],
    landmarks: ends,
  }

  var pivot = first.item

  // Equal ends don't say which side of the seam an item like them is on. One that differs does.
  if not before(last.item, first.item) {
    Bump { left, probe, right } = find_bump(size, at, before, first.item) else return no_seam
    if left > first.position { run.behind.push(Probe { position: left, item: first.item }) }
    if right < last.position { run.ahead.push(Probe { position: right, item: first.item }) }
    run.landmarks.push(probe.position)
    run.anchor = proof_only(some(probe.position))
    if before(first.item, probe.item) {
      pivot = probe.item
      run.behind.push(probe)
    } else {
      run.ahead.push(probe)
    }
  }

  prove if is_order(before) {
    falls_across(pivot, run.landmarks, run.anchor, size, at, before) and run.is_true(at)
  }

  position = run.seek(at, before, item => not before(item, pivot))

  Turn { position, behind: run.behind, ahead: run.ahead, landmarks: [position - 1, position] }
}

fn find_bump<T: Copy, E>(
  size: Count,
  at: fn(Int) -> T fails E,
  before: pure fn(T, T) -> Bool,
  level: T,
) -> Bump<T>? fails E {
  from at
  require size >= 2
  claim if succeeds and result is some(bump) {
    0 <= bump.left < bump.probe.position < bump.right < size
  }

  claim if succeeds and is_order(before) and is_at(at, 0, level) and is_at(at, size - 1, level) {
    if result is some(bump) {
      bump.is_true(at, level)
    } else {
      every i in 0..size { is_at(at, i, level) }
    }
  }

  var flat = Flat(0, size - 1)
  while not flat.is_read() {
    decreases flat.stride
    invariant if is_order(before) and is_at(at, 0, level) and is_at(at, size - 1, level) {
      flat.is_level(at, level)
    }

    if flat.sweep(at, before, level) is some(bump) { return bump }
  }

  none
}

pub proof fn sides_of_seam_are_sorted<T, E>(
  seam: Int,
  landmarks: [Int],
  size: Int,
  at: fn(Int) -> T fails E,
  before: pure fn(T, T) -> Bool,
) {
  spec is_rotated = is_order(before)
    and has_shape(size, at, :rotated, before)
    and is_seam(seam, landmarks, size, at, before)

  require 0 <= seam <= size

  claim if is_rotated {
    is_sorted(at, before, 0, seam) and is_sorted(at, before, seam, size)
  }

  if not is_rotated { return }
  prove every i in 0..size {
    every j in 0..size {
      if falls(at, before, i, j) { i < seam <= j }
    }
  } by {
    rule_out_flaw(size, at, :rotated, before, i, j, seam - 1, seam)
    rule_out_flaw(size, at, :rotated, before, seam - 1, seam, i, j)
    rule_out_flaw(size, at, :rotated, before, i, j, 0, size - 1)
  }
}

// The positions of the pivot and of a later item that's lower. One of them is the bump, if any.
spec fn known_fall<T, E>(pivot: T, bump: Int?, size: Int, at: fn(Int) -> T fails E) -> (Int, Int) {
  position = bump else return (0, size - 1)
  if is_at(at, position, pivot) { (position, size - 1) } else { (0, position) }
}

// Whether the landmarks show that fall.
spec fn falls_across<T, E>(
  pivot: T,
  landmarks: [Int],
  bump: Int?,
  size: Int,
  at: fn(Int) -> T fails E,
  before: pure fn(T, T) -> Bool,
) -> Bool {
  opaque
  (high, low) = known_fall(pivot, bump, size, at)
  (every position in landmarks { 0 <= position < size })
    and landmarks.has(high)
    and landmarks.has(low)
    and is_at(at, high, pivot)
    and falls(at, before, high, low)
}

// So a fall that stays on one side of the pivot is a second one.
proof fn a_second_fall_is_a_flaw<T, E>(
  problem: Contradiction,
  earlier: Int,
  later: Int,
  pivot: T,
  landmarks: [Int],
  bump: Int?,
  size: Int,
  at: fn(Int) -> T fails E,
  before: pure fn(T, T) -> Bool,
) {
  about names(problem, earlier, later, landmarks),
    falls_across(pivot, landmarks, bump, size, at, before)

  require names(problem, earlier, later, landmarks),
    falls_across(pivot, landmarks, bump, size, at, before)
  require is_order(before), 0 <= earlier, later < size, falls(at, before, earlier, later)
  require is_less(before, item_at(at, earlier), pivot) == is_less(before, item_at(at, later), pivot)
  require not (bump is some(b) and earlier < b < later)

  claim is_just(problem, size, at, :rotated, before)

  (high, low) = known_fall(pivot, bump, size, at)
  show_flaw(problem.positions, at, :rotated, before, earlier, later, later, low)
  show_flaw(problem.positions, at, :rotated, before, high, earlier, earlier, later)
  show_flaw(problem.positions, at, :rotated, before, high, low, earlier, later)
  show_flaw(problem.positions, at, :rotated, before, earlier, later, high, low)
}
