// The words that the engine's claims use for the items behind an indexing function.
//
// A caller's function may fail or panic, so these treat an item as optional, and have a value
// whatever that function does.

import ./shapes { Contradiction, Shape }

pub spec fn item_at<T, E>(at: fn(Int) -> T fails E, position: Int) -> T? {
  opaque
  if not 0 <= position < Int.max_value() or not (fetch(at, position) returns _) { return none }
  if fetch(at, position) returns item { some(item) } else { none }
}

// A claim can only ask whether a call panics if it's of a named function.
fn fetch<T, E>(at: fn(Int) -> T fails E, position: Int) -> T fails E { at(position) }

pub inline spec fn is_at<T, E>(at: fn(Int) -> T fails E, position: Int, item: T) -> Bool {
  identical(item_at(at, position), some(item))
}

// A missing item comes after all the others. Without `Exact`, no proof works for optional items.
pub spec fn is_less<T: Exact>(before: pure fn(T, T) -> Bool, a: T?, b: T?) -> Bool {
  first = a else return false
  second = b else return true
  before(first, second)
}

// Whether the comparator is a strict order in which no two different items tie.
pub spec fn is_order<T>(before: pure fn(T, T) -> Bool) -> Bool {
  opaque
  every a: T? {
    every b: T? {
      (is_less(before, a, b) == not (is_less(before, b, a) or identical(a, b))) and every c: T? {
        if is_less(before, a, b) and is_less(before, b, c) { is_less(before, a, c) }
      }
    }
  }
}

pub proof fn order_is_total<T>(before: pure fn(T, T) -> Bool, a: T?, b: T?) {
  about is_order(before), is_less(before, a, b)

  require is_order(before)

  claim is_less(before, a, b) == not (is_less(before, b, a) or identical(a, b))
}

pub proof fn order_is_transitive<T>(before: pure fn(T, T) -> Bool, a: T?, b: T?, c: T?) {
  about is_order(before), is_less(before, a, b), is_less(before, b, c)

  require is_order(before), is_less(before, a, b), is_less(before, b, c)

  claim is_less(before, a, c)
}

pub spec fn passes<T: Exact>(test: pure fn(T) -> Bool, item: T?) -> Bool {
  item is some(found) and test(found)
}

// Whether `is_early` accepts the items up to some point in the order, and no others.
pub spec fn is_cut<T>(before: pure fn(T, T) -> Bool, is_early: pure fn(T) -> Bool) -> Bool {
  opaque
  every a: T? {
    every b: T? {
      if passes(is_early, a) and not passes(is_early, b) { is_less(before, a, b) }
    }
  }
}

pub proof fn early_is_less<T>(
  before: pure fn(T, T) -> Bool,
  is_early: pure fn(T) -> Bool,
  a: T?,
  b: T?,
) {
  require is_cut(before, is_early)
  claim if passes(is_early, a) and not passes(is_early, b) { is_less(before, a, b) }
}

pub proof fn a_target_cuts<T>(before: pure fn(T, T) -> Bool, target: T) {
  claim if is_order(before) {
    is_cut(before, item => before(item, target))
      and is_cut(before, item => not before(target, item))
  }

  prove every a: T? {
    passes(item => before(item, target), a) == is_less(before, a, some(target))
  }

  prove every a: T? {
    passes(item => not before(target, item), a) != is_less(before, some(target), a)
  }
}

pub spec fn falls<T, E>(
  at: fn(Int) -> T fails E,
  before: pure fn(T, T) -> Bool,
  earlier: Int,
  later: Int,
) -> Bool {
  earlier < later
    and item_at(at, earlier) is not none
    and is_less(before, item_at(at, later), item_at(at, earlier))
}

pub spec fn rises<T, E>(
  at: fn(Int) -> T fails E,
  before: pure fn(T, T) -> Bool,
  earlier: Int,
  later: Int,
) -> Bool {
  earlier < later
    and item_at(at, later) is not none
    and is_less(before, item_at(at, earlier), item_at(at, later))
}

pub spec fn is_sorted<T, E>(
  at: fn(Int) -> T fails E,
  before: pure fn(T, T) -> Bool,
  start: Int,
  end: Int,
) -> Bool {
  every i in start..end {
    item_at(at, i) is not none and every j in start..end { not falls(at, before, i, j) }
  }
}

// Whether a fall from i to j rules out the shape, given the items at k and l. A rotated list can't
// fall again, or rise across its fall. A hill can't rise after it has fallen.
pub spec fn is_flaw<T, E>(
  at: fn(Int) -> T fails E,
  shape: Shape,
  before: pure fn(T, T) -> Bool,
  i: Int,
  j: Int,
  k: Int,
  l: Int,
) -> Bool {
  falls(at, before, i, j) and match shape {
    :sorted => true
    :rotated =>
      (j <= k and falls(at, before, k, l)) or (k <= i and j <= l and rises(at, before, k, l))
    :peaked => j <= k and rises(at, before, k, l)
  }
}

// Four positions that may make a flaw.
pub spec data Suspects { i: Int, j: Int, k: Int, l: Int }

pub spec fn Suspects.are_among(self, positions: [Int]) -> Bool {
  positions.has(@i) and positions.has(@j) and positions.has(@k) and positions.has(@l)
}

pub spec fn has_flaw<T, E>(
  positions: [Int],
  at: fn(Int) -> T fails E,
  shape: Shape,
  before: pure fn(T, T) -> Bool,
) -> Bool {
  opaque
  any suspects: Suspects {
    suspects.are_among(positions)
      and is_flaw(at, shape, before, suspects.i, suspects.j, suspects.k, suspects.l)
  }
}

pub spec fn has_shape<T, E>(
  size: Int,
  at: fn(Int) -> T fails E,
  shape: Shape,
  before: pure fn(T, T) -> Bool,
) -> Bool {
  (every i in 0..size { item_at(at, i) is not none })
    and not has_flaw(range_list(0, size), at, shape, before)
}

pub spec fn is_increasing(positions: [Int]) -> Bool {
  every j in 0..positions.size {
    every i in 0..j { positions[i] < positions[j] }
  }
}

// Whether a report says what a Contradiction promises to.
pub spec fn is_just<T, E>(
  problem: Contradiction,
  size: Int,
  at: fn(Int) -> T fails E,
  shape: Shape,
  before: pure fn(T, T) -> Bool,
) -> Bool {
  opaque
  is_increasing(problem.positions)
    and (every position in problem.positions { 0 <= position < size })
    and has_flaw(problem.positions, at, shape, before)
}

pub proof fn show_flaw<T, E>(
  positions: [Int],
  at: fn(Int) -> T fails E,
  shape: Shape,
  before: pure fn(T, T) -> Bool,
  i: Int,
  j: Int,
  k: Int,
  l: Int,
) {
  claim if positions.has(i)
      and positions.has(j)
      and positions.has(k)
      and positions.has(l)
      and is_flaw(at, shape, before, i, j, k, l) {
    has_flaw(positions, at, shape, before)
  }
}

pub proof fn rule_out_flaw<T, E>(
  size: Int,
  at: fn(Int) -> T fails E,
  shape: Shape,
  before: pure fn(T, T) -> Bool,
  i: Int,
  j: Int,
  k: Int,
  l: Int,
) {
  require has_shape(size, at, shape, before)
  claim if 0 <= i and j < size and 0 <= k < size and 0 <= l < size {
    not is_flaw(at, shape, before, i, j, k, l)
  }
}

pub proof fn unflawed_is_sorted<T, E>(
  size: Int,
  at: fn(Int) -> T fails E,
  before: pure fn(T, T) -> Bool,
) {
  require has_shape(size, at, :sorted, before)
  claim is_sorted(at, before, 0, size)

  prove every i in 0..size {
    every j in 0..size { not falls(at, before, i, j) }
  } by {
    rule_out_flaw(size, at, :sorted, before, i, j, i, j)
  }
}
