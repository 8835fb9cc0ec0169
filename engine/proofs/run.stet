// Lemmas about a run's probes.

part of run

spec fn Run.has_only_probes_of(self, other: Run<T>) -> Bool {
  (every probe in @behind { other.holds(probe) }) and every probe in @ahead { other.holds(probe) }
}

spec fn Run.holds(self, probe: Probe<T>) -> Bool {
  @behind.any(other => identical(other, probe)) or @ahead.any(other => identical(other, probe))
}

proof fn moved_probes_stay_sound<T, E>(
  was: Run<T>,
  now: Run<T>,
  at: fn(Int) -> T fails E,
  before: pure fn(T, T) -> Bool,
) {
  require now.is_like(was), now.has_only_probes_of(was)
  claim if was.is_true(at) { now.is_true(at) }
  claim if was.is_sound(at, before) { now.is_sound(at, before) }
}

// A new probe is only compared with the one beside it, which is enough to place it by the anchor.
proof fn a_probe_fits_or_clashes<T, E>(
  run: Run<T>,
  position: Int,
  at: fn(Int) -> T fails E,
  before: pure fn(T, T) -> Bool,
  is_early: pure fn(T) -> Bool,
) {
  spec is_behind = passes(is_early, item_at(at, position))
  spec earlier = if is_behind { run.low() - 1 } else { position }
  spec later = if is_behind { position } else { run.high() }

  require run.is_valid(), run.meets_at(is_early), run.low() <= position < run.high()

  claim if run.is_sound(at, before) and is_cut(before, is_early) {
    if run.start <= earlier and later < run.end and falls(at, before, earlier, later) {
      clashes(earlier, later, run.anchor, at, before)
    } else if run.anchor is some(anchor) {
      not falls(at, before, position, anchor) and not falls(at, before, anchor, position)
    }
  }

  if not is_cut(before, is_early) { return }
  early_is_less(before, is_early, item_at(at, run.low() - 1), item_at(at, position))
  early_is_less(before, is_early, item_at(at, position), item_at(at, run.high()))
}

// Whether the items before this position are just those that are less than the target.
spec fn follows_the_less<T, E>(
  position: Int,
  start: Int,
  end: Int,
  at: fn(Int) -> T fails E,
  before: pure fn(T, T) -> Bool,
  target: T,
) -> Bool {
  start <= position <= end and every i in start..end {
    is_less(before, item_at(at, i), some(target)) == (i < position)
  }
}

proof fn equal_items_come_next<T, E>(
  position: Int,
  start: Int,
  end: Int,
  at: fn(Int) -> T fails E,
  before: pure fn(T, T) -> Bool,
  target: T,
) {
  spec is_bounded = is_order(before)
    and is_sorted(at, before, start, end)
    and follows_the_less(position, start, end, at, before, target)

  claim if is_bounded {
    if position == end or is_less(before, some(target), item_at(at, position)) {
      is_first_equal(none, start, end, at, target)
    } else {
      is_first_equal(position, start, end, at, target)
    }
  }

  if not is_bounded { return }
  prove not is_less(before, some(target), some(target))
  prove every i in position..end { not is_less(before, item_at(at, i), item_at(at, position)) } by {
    prove not falls(at, before, position, i)
  }
}

proof fn equal_items_are_together<T, E>(
  first: Int,
  greater: Int,
  start: Int,
  end: Int,
  at: fn(Int) -> T fails E,
  before: pure fn(T, T) -> Bool,
  target: T,
) {
  require is_order(before),
    is_sorted(at, before, start, end),
    is_first_equal(first, start, end, at, target)
  require every i in start..end {
    is_less(before, some(target), item_at(at, i)) == (i >= greater)
  }

  claim first < greater and every i in start..end { is_at(at, i, target) == (first <= i < greater) }

  prove not is_less(before, some(target), item_at(at, first))
  prove every i in start..end { is_at(at, i, target) == (first <= i < greater) } by {
    prove not falls(at, before, first, i)
  }
}
