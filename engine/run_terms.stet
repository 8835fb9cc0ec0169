// The words that claims use for a run's state, and for its reports.

part of run

// The probes are inside the run, and their positions rise through `behind` and on down `ahead`.
pub spec fn Run.is_valid(self) -> Bool {
  @start <= @end
    and are_stacked(@behind, @ahead, @start, @end)
    and if @anchor is some(anchor) { has_probe(@behind, anchor) or has_probe(@ahead, anchor) }
}

// Whether the runs differ only in their probes.
pub spec fn Run.is_like(self, other: Run<T>) -> Bool {
  @start == other.start
    and @end == other.end
    and identical(@landmarks, other.landmarks)
    and @anchor == other.anchor
}

// The positions from `low` up to `high` lie between the stacks.
pub spec fn Run.low(self) -> Int {
  if @behind.last() is some(top) { top.position + 1 } else { @start }
}

pub spec fn Run.high(self) -> Int { @ahead.last()?.position else @end }

pub spec fn Run.meets_at(self, is_early: pure fn(T) -> Bool) -> Bool {
  (if @behind.last() is some(top) { is_early(top.item) })
    and if @ahead.last() is some(top) { not is_early(top.item) }
}

pub spec fn Run.is_true<T, E>(self, at: fn(Int) -> T fails E) -> Bool {
  are_true(@behind, at)
    and are_true(@ahead, at)
    and every position, item in @aside { is_at(at, position, item) }
}

// Whether each probe is in order with the anchor.
pub spec fn fit_anchor<T, E>(
  probes: [Probe<T>],
  anchor: Int,
  at: fn(Int) -> T fails E,
  before: pure fn(T, T) -> Bool,
) -> Bool {
  every probe in probes {
    not falls(at, before, probe.position, anchor) and not falls(at, before, anchor, probe.position)
  }
}

pub spec fn Run.is_sound<T, E>(
  self,
  at: fn(Int) -> T fails E,
  before: pure fn(T, T) -> Bool,
) -> Bool {
  is_order(before)
    and @is_true(at)
    and if @anchor is some(anchor) {
      fit_anchor(@behind, anchor, at, before) and fit_anchor(@ahead, anchor, at, before)
    }
}

// Whether the items fall from `earlier` to `later`, and the nearer one is in order with the anchor.
pub spec fn clashes<T, E>(
  earlier: Int,
  later: Int,
  anchor: Int?,
  at: fn(Int) -> T fails E,
  before: pure fn(T, T) -> Bool,
) -> Bool {
  falls(at, before, earlier, later)
    and if anchor is some(position) {
      (position <= earlier and not falls(at, before, position, earlier))
        or (later <= position and not falls(at, before, later, position))
    }
}

pub spec fn names_a_clash<T, E>(
  problem: Contradiction,
  start: Int,
  end: Int,
  landmarks: [Int],
  anchor: Int?,
  at: fn(Int) -> T fails E,
  before: pure fn(T, T) -> Bool,
) -> Bool {
  opaque
  any earlier in start..end {
    any later in start..end {
      names(problem, earlier, later, landmarks) and clashes(earlier, later, anchor, at, before)
    }
  }
}

pub spec fn Run.is_broken<T, E>(
  self,
  problem: Contradiction,
  at: fn(Int) -> T fails E,
  before: pure fn(T, T) -> Bool,
) -> Bool {
  names_a_clash(problem, @start, @end, @landmarks, @anchor, at, before)
}

// Whether a report names a fall that crosses neither the anchor nor the cut that's being sought.
pub spec fn Run.has_one_sided_fall<T, E>(
  self,
  problem: Contradiction,
  at: fn(Int) -> T fails E,
  before: pure fn(T, T) -> Bool,
  is_early: pure fn(T) -> Bool,
) -> Bool {
  any earlier in @start..@end {
    any later in @start..@end {
      names(problem, earlier, later, @landmarks)
        and falls(at, before, earlier, later)
        and passes(is_early, item_at(at, earlier)) == passes(is_early, item_at(at, later))
        and not (@anchor is some(anchor) and earlier < anchor < later)
    }
  }
}
