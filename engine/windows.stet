// A window of values, and which items are inside it.

// One end of a window. A missing end sets no limit.
pub type End<T> = included(T) | excluded(T) | missing

// The values from `low` to `high`. Which of two values is the lower goes by the comparator.
pub data Window<T> { low: End<T> = :missing, high: End<T> = :missing }

pub fn is_too_low<T>(item: T, low: End<T>, before: pure fn(T, T) -> Bool) -> Bool {
  match low {
    :included(value) => before(item, value)
    :excluded(value) => not before(value, item)
    :missing => false
  }
}

pub fn is_too_high<T>(item: T, high: End<T>, before: pure fn(T, T) -> Bool) -> Bool {
  match high {
    :included(value) => before(value, item)
    :excluded(value) => not before(item, value)
    :missing => false
  }
}

// Whether the ends alone show that no item is inside.
pub fn holds_nothing<T>(window: Window<T>, before: pure fn(T, T) -> Bool) -> Bool {
  (:included(low) | :excluded(low)) = window.low else return false
  (:included(high) | :excluded(high)) = window.high else return false
  is_too_high(low, window.high, before) or is_too_low(high, window.low, before)
}

// Whether a hill's flats still matter to the window, if this is the highest item so far. They don't
// once all that they could hide is too high, or else all of it is inside.
pub fn needs_higher<T>(window: Window<T>, item: T, before: pure fn(T, T) -> Bool) -> Bool {
  if window.high is :missing { return is_too_low(item, window.low, before) }
  not is_too_high(item, window.high, before)
}

// Whether either end's value falls from one window to the next, be it included or not.
pub fn an_end_falls<T>(
  earlier: Window<T>,
  later: Window<T>,
  before: pure fn(T, T) -> Bool,
) -> Bool {
  is_looser(later.low, earlier.low, before)
    or is_looser(earlier.high, later.high, (a, b) => before(b, a))
}

pub spec fn are_unsorted_windows<T>(windows: [Window<T>], before: pure fn(T, T) -> Bool) -> Bool {
  any i in 1..windows.size { an_end_falls(windows[i - 1], windows[i], before) }
}

// Whether a's value is further out than b's. A missing end is the furthest out of all.
fn is_looser<T>(a: End<T>, b: End<T>, is_further_out: pure fn(T, T) -> Bool) -> Bool {
  (:included(inner) | :excluded(inner)) = b else return false
  (:included(outer) | :excluded(outer)) = a else return true
  is_further_out(outer, inner)
}
