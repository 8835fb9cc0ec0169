// The types that every kind of search shares.

// What the caller knows about the order of a list. Every shape allows equal neighbors.
// - `:sorted`: the items never fall.
// - `:rotated`: a sorted list, with any number of its first items moved to its end.
// - `:peaked`: the items rise to a top and then fall. Either side may be empty.
pub type Shape = sorted | rotated | peaked

// A list's size, or a place between its items. An indexing function can have more than a List can.
pub type Count = Int where it >= 0

// The positions from `start` up to, but not including, `end`.
pub data Span { start: Int, end: Int }

// The items at these positions, taken alone, don't have the declared shape. The positions are in
// increasing order, and the search read them all.
pub data Contradiction { positions: List<Int> }

Contradiction is Shown {
  fn text(self) -> Text {
    "the items at positions {@positions} contradict the declared shape"
  }
}

// In a batch, the target at this position is less than the one before it. For a window, that goes
// for one of its ends.
pub data UnsortedTargets { position: Int }

UnsortedTargets is Shown {
  fn text(self) -> Text {
    "the target or window at position {@position} is out of order"
  }
}
