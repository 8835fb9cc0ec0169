// Lemmas about a run's probes.

part of run

spec fn Run.has_only_probes_of(self, other: Run<T>) -> Bool {
  (every probe in @behind { other.holds(probe) }) and every probe in @ahead { other.holds(probe) }
}

spec fn Run.holds(self, probe: Probe<T>) -> Bool {
  @behind.any(other => identical(other, probe)) or @ahead.any(other => identical(other, probe))
}

proof fn moved_probes_stay_sound<T, E>(
  was: Run<T>,
  now: Run<T>,
  at: fn(Int) -> T fails E,
  before: pure fn(T, T) -> Bool,
) {
  require now.is_like(was), now.has_only_probes_of(was), identical(now.aside, was.aside)
  claim if was.is_true(at) { now.is_true(at) }
  claim if was.is_sound(at, before) { now.is_sound(at, before) }
}

// Whether the cut lies between the items on either side of a gap. The anchor is outside the gap,
// and in order with the nearer of those.
spec fn Run.frames<T, E>(
  self,
  gap: Gap<T>,
  at: fn(Int) -> T fails E,
  before: pure fn(T, T) -> Bool,
  is_early: pure fn(T) -> Bool,
) -> Bool {
  (if gap.below is some(item) {
    gap.low > @start and is_at(at, gap.low - 1, item) and is_early(item)
  } else {
    gap.low == @start
  })
    and (if gap.above is some(item) {
      gap.high < @end and is_at(at, gap.high, item) and not is_early(item)
    } else {
      gap.high == @end
    })
    and if @anchor is some(anchor) {
      (@start <= anchor < gap.low and not falls(at, before, anchor, gap.low - 1))
        or (gap.high <= anchor < @end and not falls(at, before, gap.high, anchor))
    }
}

// A new probe is only compared with the one beside it, which is enough to place it by the anchor.
proof fn a_probe_fits_or_clashes<T, E>(
  run: Run<T>,
  gap: Gap<T>,
  position: Int,
  at: fn(Int) -> T fails E,
  before: pure fn(T, T) -> Bool,
  is_early: pure fn(T) -> Bool,
) {
  spec is_behind = passes(is_early, item_at(at, position))
  spec earlier = if is_behind { gap.low - 1 } else { position }
  spec later = if is_behind { position } else { gap.high }

  require gap.low <= position < gap.high

  claim if is_order(before) and is_cut(before, is_early) and run.frames(gap, at, before, is_early) {
    if run.start <= earlier and later < run.end and falls(at, before, earlier, later) {
      clashes(earlier, later, run.anchor, at, before)
    } else if run.anchor is some(anchor) {
      not falls(at, before, position, anchor) and not falls(at, before, anchor, position)
    }
  }

  if not is_cut(before, is_early) { return }

  // The cut puts it in order with the other side.
  early_is_less(before, is_early, item_at(at, gap.low - 1), item_at(at, position))
  early_is_less(before, is_early, item_at(at, position), item_at(at, gap.high))
}

// Whether the items before this position are just those that are less than the target.
spec fn follows_the_less<T, E>(
  position: Int,
  start: Int,
  end: Int,
  at: fn(Int) -> T fails E,
  before: pure fn(T, T) -> Bool,
  target: T,
) -> Bool {
  start <= position <= end and every i in start..end {
    is_less(before, item_at(at, i), some(target)) == (i < position)
  }
}

proof fn equal_items_come_next<T, E>(
  position: Int,
  start: Int,
  end: Int,
  at: fn(Int) -> T fails E,
  before: pure fn(T, T) -> Bool,
  target: T,
) {
  spec is_bounded = is_order(before)
    and is_sorted(at, before, start, end)
    and follows_the_less(position, start, end, at, before, target)

  claim if is_bounded {
    if position == end or is_less(before, some(target), item_at(at, position)) {
      is_first_equal(none, start, end, at, target)
    } else {
      is_first_equal(position, start, end, at, target)
    }
  }

  if not is_bounded { return }
  prove not is_less(before, some(target), some(target))

  // If the next item is greater than the target, so are all the rest.
  prove every i in position..end { not is_less(before, item_at(at, i), item_at(at, position)) } by {
    prove not falls(at, before, position, i)
  }
}

proof fn equal_items_are_together<T, E>(
  first: Int,
  greater: Int,
  start: Int,
  end: Int,
  at: fn(Int) -> T fails E,
  before: pure fn(T, T) -> Bool,
  target: T,
) {
  require is_order(before),
    is_sorted(at, before, start, end),
    is_first_equal(first, start, end, at, target)
  require every i in start..end {
    is_less(before, some(target), item_at(at, i)) == (i >= greater)
  }

  claim first < greater and every i in start..end { is_at(at, i, target) == (first <= i < greater) }

  prove not is_less(before, some(target), item_at(at, first))
  prove every i in start..end { is_at(at, i, target) == (first <= i < greater) } by {
    prove not falls(at, before, first, i)
  }
}

// Whether the item at `first` is as near as the one at `last`, and the one before it isn't.
spec fn starts_a_tie<T, E>(
  first: Int,
  last: Int,
  start: Int,
  at: fn(Int) -> T fails E,
  is_nearer: pure fn(T, T) -> Bool,
) -> Bool {
  start <= first <= last
    and not is_less(is_nearer, item_at(at, last), item_at(at, first))
    and (first == start or is_less(is_nearer, item_at(at, last), item_at(at, first - 1)))
}

proof fn inner_is_as_near<T>(
  inner: T?,
  outer: T?,
  before: pure fn(T, T) -> Bool,
  target: T,
  is_nearer: pure fn(T, T) -> Bool,
) {
  require is_order(before), is_nearness(is_nearer, before, target)
  claim if (not is_less(before, inner, outer) and is_less(before, inner, some(target)))
      or (not is_less(before, outer, inner) and not is_less(before, inner, some(target))) {
    not is_less(is_nearer, outer, inner)
  }

  rank(is_nearer, outer, inner, none)
  prove if is_between(inner, outer, some(target), before) {
    not is_less(is_nearer, outer, inner)
  } by {
    unfold agrees_with_order(is_nearer, before, target)
  }
}

proof fn a_tie_cuts<T>(
  before: pure fn(T, T) -> Bool,
  target: T,
  is_nearer: pure fn(T, T) -> Bool,
  near: T,
) {
  require is_order(before), is_nearness(is_nearer, before, target)
  claim is_cut(before, item => before(item, target) and is_nearer(near, item))

  prove every a: T? {
    passes(item => before(item, target) and is_nearer(near, item), a)
      == (is_less(before, a, some(target)) and is_less(is_nearer, some(near), a))
  }

  prove every a: T? {
    every b: T? {
      if is_less(before, a, some(target))
          and is_less(is_nearer, some(near), a)
          and not is_less(before, a, b) {
        is_less(before, b, some(target)) and is_less(is_nearer, some(near), b)
      }
    }
  } by {
    inner_is_as_near(a, b, before, target, is_nearer)
    rank(is_nearer, some(near), a, b)
  }
}

// The nearest item is the one at the target's lower bound, or else ties with the one before that.
proof fn the_nearest_is_beside_the_bound<T, E>(
  bound: Int,
  start: Int,
  end: Int,
  at: fn(Int) -> T fails E,
  before: pure fn(T, T) -> Bool,
  target: T,
  is_nearer: pure fn(T, T) -> Bool,
) {
  spec below = item_at(at, bound - 1)
  spec above = item_at(at, bound)
  spec is_above = bound < end and (bound == start or is_less(is_nearer, above, below))

  require is_order(before),
    is_nearness(is_nearer, before, target),
    is_sorted(at, before, start, end)
  require follows_the_less(bound, start, end, at, before, target)

  claim if is_above { is_nearest(bound, start, end, at, is_nearer) }
  claim if not is_above {
    every first in start..bound {
      if starts_a_tie(first, bound - 1, start, at, is_nearer) {
        is_nearest(first, start, end, at, is_nearer)
      }
    }
  }

  // Items get nearer on the way up to the bound, and further after it.
  prove every j in start..bound {
    every i in start..=j { not is_less(is_nearer, item_at(at, i), item_at(at, j)) }
  } by {
    prove not falls(at, before, i, j)
    inner_is_as_near(item_at(at, j), item_at(at, i), before, target, is_nearer)
  }

  prove every i in bound..end { not is_less(is_nearer, item_at(at, i), above) } by {
    prove not falls(at, before, bound, i)
    inner_is_as_near(above, item_at(at, i), before, target, is_nearer)
  }

  if is_above {
    prove every i in start..bound { is_less(is_nearer, above, item_at(at, i)) } by {
      rank(is_nearer, above, below, item_at(at, i))
    }

    return
  }

  // An item that ties with the one below the bound ranks as that one does.
  prove every first in start..bound {
    every i in start..end {
      if starts_a_tie(first, bound - 1, start, at, is_nearer) {
        not is_less(is_nearer, item_at(at, i), item_at(at, first))
          and (i >= first or is_less(is_nearer, item_at(at, first), item_at(at, i)))
      }
    }
  } by {
    rank(is_nearer, item_at(at, i), item_at(at, first), below)
    rank(is_nearer, item_at(at, i), below, above)
    rank(is_nearer, below, item_at(at, first - 1), item_at(at, i))
    rank(is_nearer, below, item_at(at, i), item_at(at, first))
  }
}

// Where the items are sorted, the two beside a window's end speak for all the rest.
proof fn the_first_lie_below<T, E>(
  position: Int,
  start: Int,
  end: Int,
  at: fn(Int) -> T fails E,
  before: pure fn(T, T) -> Bool,
  low: End<T>,
) {
  require is_order(before), is_sorted(at, before, start, end), start <= position <= end
  require position == start or lies_below(item_at(at, position - 1), low, before)
  require position == end or not lies_below(item_at(at, position), low, before)
  claim every i in start..end { lies_below(item_at(at, i), low, before) == (i < position) }
}
