// What the engine's claims mean by a right answer. proved.stet shows that these are a scan's.

import ./found { Found, Stretch, covers }
import ./shapes { Shape, Span }
import ./windows { End, Window, is_too_high, is_too_low }
import ./terms {
  early_is_less, falls, is_at, is_cut, is_less, is_order, is_sorted, item_at, passes,
}

// Whether the items from `start` up to `end` are early just if they come before this position.
pub spec fn splits<T, E>(
  position: Int,
  start: Int,
  end: Int,
  at: fn(Int) -> T fails E,
  is_early: pure fn(T) -> Bool,
) -> Bool {
  start <= position <= end
    and every i in start..end { passes(is_early, item_at(at, i)) == (i < position) }
}

// A bound lies before the list's first fall, unless a rotated list has a late item after that.
pub spec fn is_bound<T, E>(
  position: Int,
  size: Int,
  at: fn(Int) -> T fails E,
  shape: Shape,
  before: pure fn(T, T) -> Bool,
  is_early: pure fn(T) -> Bool,
) -> Bool {
  any turn in 0..=size {
    is_first_fall(turn, size, at, before)
      and ((shape is :rotated and position < size and splits(position, turn, size, at, is_early))
        or (splits(position, 0, turn, at, is_early)
          and if shape is :rotated { splits(size, turn, size, at, is_early) }))
  }
}

pub spec fn is_first_fall<T, E>(
  turn: Int,
  size: Int,
  at: fn(Int) -> T fails E,
  before: pure fn(T, T) -> Bool,
) -> Bool {
  opaque
  is_sorted(at, before, 0, turn)
    and (turn == size or (turn > 0 and falls(at, before, turn - 1, turn)))
}

pub spec fn is_lower_bound<T, E>(
  position: Int,
  size: Int,
  at: fn(Int) -> T fails E,
  shape: Shape,
  target: T,
  before: pure fn(T, T) -> Bool,
) -> Bool {
  opaque
  is_bound(position, size, at, shape, before, item => before(item, target))
}

pub spec fn is_upper_bound<T, E>(
  position: Int,
  size: Int,
  at: fn(Int) -> T fails E,
  shape: Shape,
  target: T,
  before: pure fn(T, T) -> Bool,
) -> Bool {
  opaque
  is_bound(position, size, at, shape, before, item => not before(target, item))
}

pub spec fn is_first_equal<T, E>(
  found: Int?,
  start: Int,
  end: Int,
  at: fn(Int) -> T fails E,
  target: T,
) -> Bool {
  (if found is some(position) { start <= position < end and is_at(at, position, target) })
    and every i in start..(found else end) { not is_at(at, i, target) }
}

// Whether the span, if any, isn't empty and has just the items that equal the target.
pub spec fn is_equal_range<T, E>(
  found: Span?,
  start: Int,
  end: Int,
  at: fn(Int) -> T fails E,
  target: T,
) -> Bool {
  (if found is some(span) { start <= span.start < span.end <= end }) and every i in start..end {
    is_at(at, i, target) == (found is some(span) and span.start <= i < span.end)
  }
}

pub spec fn are_equal_ranges<T, E>(
  spans: [Span],
  size: Int,
  at: fn(Int) -> T fails E,
  target: T,
) -> Bool {
  opaque
  spans.size <= 2
    and (every span in spans { 0 <= span.start < span.end <= size })
    and (if spans is [first, second] { first.end < second.start })
    and every i in 0..size {
      is_at(at, i, target) == spans.any(span => span.start <= i < span.end)
    }
}

pub spec fn lies_below<T>(item: T?, low: End<T>, before: pure fn(T, T) -> Bool) -> Bool {
  match low {
    :included(value) => is_less(before, item, some(value))
    :excluded(value) => not is_less(before, some(value), item)
    :missing => false
  }
}

pub spec fn lies_above<T>(item: T?, high: End<T>, before: pure fn(T, T) -> Bool) -> Bool {
  match high {
    :included(value) => is_less(before, some(value), item)
    :excluded(value) => not is_less(before, item, some(value))
    :missing => false
  }
}

pub spec fn is_inside<T>(
  item: T?,
  low: End<T>,
  high: End<T>,
  before: pure fn(T, T) -> Bool,
) -> Bool {
  not lies_below(item, low, before) and not lies_above(item, high, before)
}

// Whether the stretch, if any, has just those items from `start` up to `end` that are inside.
pub spec fn is_stretch_inside<T, E>(
  found: Stretch?,
  start: Int,
  end: Int,
  at: fn(Int) -> T fails E,
  low: End<T>,
  high: End<T>,
  before: pure fn(T, T) -> Bool,
) -> Bool {
  every i in start..end {
    is_inside(item_at(at, i), low, high, before) == covers(found, i)
  }
}

// Whether just the items inside the window were found. Only a hill's stretches may be out of order,
// and only a hill's may lack a fall between them.
pub spec fn is_window_found<T, E>(
  found: Found,
  size: Int,
  at: fn(Int) -> T fails E,
  shape: Shape,
  window: Window<T>,
  before: pure fn(T, T) -> Bool,
) -> Bool {
  opaque
  found.fits(size)
    and (every i in 0..size {
      is_inside(item_at(at, i), window.low, window.high, before) == found.has(i)
    })
    and if shape is not :peaked {
      (if found.front is some(front) { is_sorted(at, before, front.start, front.end) })
        and (if found.back is some(back) {
          shape is :rotated and is_sorted(at, before, back.start, back.end)
        })
        and if found.front is some(front) and found.back is some(back) {
          any seam in front.end..=back.start { falls(at, before, seam - 1, seam) }
        }
    }
}

pub spec fn is_window_count<T, E>(
  count: Int,
  size: Int,
  at: fn(Int) -> T fails E,
  shape: Shape,
  window: Window<T>,
  before: pure fn(T, T) -> Bool,
) -> Bool {
  opaque
  any found: Found {
    is_window_found(found, size, at, shape, window, before) and count == found.length()
  }
}

// Whether the spans have just the items that are inside the window. A rotated list's spans are each
// in order, and lie on opposite sides of a fall, with the later one first.
pub spec fn are_window_ranges<T, E>(
  spans: [Span],
  size: Int,
  at: fn(Int) -> T fails E,
  shape: Shape,
  window: Window<T>,
  before: pure fn(T, T) -> Bool,
) -> Bool {
  opaque
  spans.size <= 2
    and (every span in spans {
      0 <= span.start < span.end <= size
        and if shape is not :peaked { is_sorted(at, before, span.start, span.end) }
    })
    and (if spans is [first, second] {
      if shape is :rotated {
        any seam in second.end..=first.start { falls(at, before, seam - 1, seam) }
      } else {
        first.end < second.start
      }
    })
    and every i in 0..size {
      is_inside(item_at(at, i), window.low, window.high, before)
        == spans.any(span => span.start <= i < span.end)
    }
}

// Whether `is_nearer` ranks the items, and never prefers one to another that's between it and the
// target.
pub spec fn is_nearness<T>(
  is_nearer: pure fn(T, T) -> Bool,
  before: pure fn(T, T) -> Bool,
  target: T,
) -> Bool {
  is_ranking(is_nearer) and agrees_with_order(is_nearer, before, target)
}

pub spec fn is_ranking<T>(is_nearer: pure fn(T, T) -> Bool) -> Bool {
  opaque
  every a: T? {
    every b: T? {
      if is_less(is_nearer, a, b) {
        not is_less(is_nearer, b, a)
          and every c: T? { is_less(is_nearer, a, c) or is_less(is_nearer, c, b) }
      }
    }
  }
}

pub spec fn agrees_with_order<T>(
  is_nearer: pure fn(T, T) -> Bool,
  before: pure fn(T, T) -> Bool,
  target: T,
) -> Bool {
  opaque
  every outer: T? {
    every inner: T? {
      if is_between(inner, outer, some(target), before) { not is_less(is_nearer, outer, inner) }
    }
  }
}

pub spec fn is_between<T: Exact>(
  inner: T?,
  outer: T?,
  target: T?,
  before: pure fn(T, T) -> Bool,
) -> Bool {
  (is_less(before, outer, inner) and not is_less(before, target, inner))
    or (is_less(before, inner, outer) and not is_less(before, inner, target))
}

// Whether the item is nearer than those before it, and no later one is nearer still.
pub spec fn is_nearest<T, E>(
  found: Int?,
  start: Int,
  end: Int,
  at: fn(Int) -> T fails E,
  is_nearer: pure fn(T, T) -> Bool,
) -> Bool {
  position = found else return start == end
  start <= position < end
    and (every i in start..position { is_less(is_nearer, item_at(at, position), item_at(at, i)) })
    and every i in position..end {
      not is_less(is_nearer, item_at(at, i), item_at(at, position))
    }
}

pub proof fn rank<T>(is_nearer: pure fn(T, T) -> Bool, a: T?, b: T?, c: T?) {
  require is_ranking(is_nearer)
  claim if is_less(is_nearer, a, b) {
    not is_less(is_nearer, b, a) and (is_less(is_nearer, a, c) or is_less(is_nearer, c, b))
  }
}

// Where the items are sorted, the two beside a position speak for all the rest.
pub proof fn neighbors_split<T, E>(
  position: Int,
  start: Int,
  end: Int,
  at: fn(Int) -> T fails E,
  before: pure fn(T, T) -> Bool,
  is_early: pure fn(T) -> Bool,
) {
  require is_order(before), is_cut(before, is_early), is_sorted(at, before, start, end)
  require start <= position <= end
  require position == start or passes(is_early, item_at(at, position - 1))
  require position == end or not passes(is_early, item_at(at, position))
  claim splits(position, start, end, at, is_early)

  // An item on the wrong side would be out of order with one of the two.
  prove every i in start..end { passes(is_early, item_at(at, i)) == (i < position) } by {
    early_is_less(before, is_early, item_at(at, position - 1), item_at(at, i))
    early_is_less(before, is_early, item_at(at, i), item_at(at, position))
    prove not falls(at, before, i, position - 1) and not falls(at, before, position, i)
  }
}

pub proof fn an_end_cuts<T>(before: pure fn(T, T) -> Bool, end: End<T>) {
  claim every a: T? {
    passes(item => is_too_low(item, end, before), a)
      == (a is not none and lies_below(a, end, before))
  }

  claim every a: T? {
    passes(item => not is_too_high(item, end, before), a)
      == (a is not none and not lies_above(a, end, before))
  }

  claim if is_order(before) {
    is_cut(before, item => is_too_low(item, end, before))
      and is_cut(before, item => not is_too_high(item, end, before))
  }
}
