// Lemmas about a find that reads its hint first.

part of hinted

proof fn recalling_changes_nothing<T: Copy, E>(
  size: Int,
  at: fn(Int) -> T fails E,
  seen: Probe<T>,
  shape: Shape,
  before: pure fn(T, T) -> Bool,
) {
  require is_at(at, seen.position, seen.item)
  claim every position: Int {
    identical(item_at(i => recall(at, seen, i), position), item_at(at, position))
  }

  claim if has_shape(size, at, shape, before) {
    has_shape(size, i => recall(at, seen, i), shape, before)
  }

  claim every problem: Contradiction {
    if is_just(problem, size, i => recall(at, seen, i), shape, before) {
      is_just(problem, size, at, shape, before)
    }
  }
}

// Whether a stretch of items that equal the target starts here, after one that doesn't.
spec fn starts_a_stretch<T, E>(position: Int, at: fn(Int) -> T fails E, target: T) -> Bool {
  position > 0 and is_at(at, position, target) and not is_at(at, position - 1, target)
}

// If a ring has two stretches of equal items, the first is at its start.
proof fn equal_items_start<T, E>(
  first: Int,
  size: Int,
  at: fn(Int) -> T fails E,
  shape: Shape,
  before: pure fn(T, T) -> Bool,
  target: T,
) {
  require is_order(before), has_shape(size, at, shape, before)
  require first < size, starts_a_stretch(first, at, target), not is_at(at, 0, target)
  claim if shape is :rotated { is_first_equal(first, 0, size, at, target) }

  if shape is not :rotated { return }
  prove every i in 0..first { not is_at(at, i, target) } by {
    rule_out_flaw(size, at, :rotated, before, 0, i, i, first - 1)
    rule_out_flaw(size, at, :rotated, before, 0, i, first - 1, first)
    rule_out_flaw(size, at, :rotated, before, i, first - 1, 0, first)
    rule_out_flaw(size, at, :rotated, before, first - 1, first, 0, first)
  }
}

// A hill's first equal item is where it stops being lower, or else it's on the way down.
proof fn the_way_up_comes_first<T, E>(
  rise: Int,
  first: Int,
  size: Int,
  at: fn(Int) -> T fails E,
  before: pure fn(T, T) -> Bool,
  target: T,
) {
  require is_order(before), has_shape(size, at, :peaked, before)
  require first < size, starts_a_stretch(first, at, target)
  require 0 <= rise < size, not is_less(before, item_at(at, rise), target)
  require rise == 0 or is_less(before, item_at(at, rise - 1), target)
  claim is_first_equal(if is_at(at, rise, target) { rise } else { first }, 0, size, at, target)

  prove every i in 0..rise { not is_at(at, i, target) } by {
    rule_out_flaw(size, at, :peaked, before, i, rise - 1, rise - 1, rise)
  }

  if is_at(at, rise, target) { return }
  prove every i in rise..first { not is_at(at, i, target) } by {
    rule_out_flaw(size, at, :peaked, before, i, first - 1, first - 1, first)
    rule_out_flaw(size, at, :peaked, before, rise, i, i, first - 1)
  }
}
