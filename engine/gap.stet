// Bisection and galloping, checked against the items on either side.

import ./shapes { Contradiction, Count }
import ./terms { falls, is_at, is_increasing, is_just, show_flaw }

// An item's position is less than its list's size, so the next one is still an Int.
pub type Position = Int where 0 <= it < Int.max_value()

// An item that has been read.
pub data Probe<T> { position: Position, item: T }

// Every call of an indexing function goes through here, so that claims can say where it's read.
pub fn read_item<T, E>(at: fn(Int) -> T fails E, position: Int) -> T fails E {
  claim if succeeds and 0 <= position < Int.max_value() { is_at(at, position, result) }

  at(position)
}

// The positions from `low` up to `high` haven't been read. `below` is the item just before them and
// `above` is the item at `high`, where those have been read.
pub data Gap<T> { low: Count, high: Count, below: T? = none, above: T? = none }

// Drops one item of the gap, along with the side that it rules out. A gap that's narrowed to
// nothing stands at the first position whose item `is_early` refuses. See Run for `landmarks`.
pub inline fn Gap.narrow<T: Copy>(
  edit self,
  position: Position,
  item: T,
  before: pure fn(T, T) -> Bool,
  is_early: pure fn(T) -> Bool,
  landmarks: [Int],
) fails Contradiction {
  from item
  require @low <= position < @high

  // Early items come before the others, so an item can only be out of order with its own side.
  if is_early(item) {
    if @below is some(below) and before(item, below) {
      fail out_of_order(@low - 1, position, landmarks)
    }

    @low = position + 1
    @below = item
  } else {
    if @above is some(above) and before(above, item) {
      fail out_of_order(position, @high, landmarks)
    }

    @high = position
    @above = item
  }
}

// Whether a report has just these positions, in order.
pub spec fn names(problem: Contradiction, earlier: Int, later: Int, landmarks: [Int]) -> Bool {
  opaque
  is_increasing(problem.positions)
    and problem.positions.has(earlier)
    and problem.positions.has(later)
    and (every position in landmarks { problem.positions.has(position) })
    and every position in problem.positions {
      position == earlier or position == later or landmarks.has(position)
    }
}

pub fn out_of_order(earlier: Int, later: Int, landmarks: [Int]) -> Contradiction {
  claim names(result, earlier, later, landmarks)

  var positions = copy landmarks
  positions.extend([earlier, later])
  positions.sort()
  positions.dedup()
  Contradiction { positions }
}

// A hint may be stale, and one that's outside the list stands for the nearer end.
pub fn clamp_hint(hint: Int?, size: Count) -> Count? { (try hint).clamp(0, size) }

// Chooses which position of a gap to read. With no hint, that's the middle. Otherwise it's the
// hint, and then twice as far from it each time, until the middle is nearer.
pub fn next_position(low: Int, high: Int, hint: Count?) -> Int {
  require 0 <= low < high
  claim low <= result < high

  half = (high - low) / 2
  start = hint else return low + half
  if start < low {
    low + min(low - 1 - start, half)
  } else if start >= high {
    high - 1 - min(start - high, half)
  } else {
    start
  }
}

pub proof fn a_fall_is_unsorted<T, E>(
  earlier: Int,
  later: Int,
  size: Int,
  at: fn(Int) -> T fails E,
  before: pure fn(T, T) -> Bool,
) {
  claim every problem: Contradiction {
    if names(problem, earlier, later, [])
        and 0 <= earlier
        and later < size
        and falls(at, before, earlier, later) {
      is_just(problem, size, at, :sorted, before)
    }
  } by {
    show_flaw(problem.positions, at, :sorted, before, earlier, later, earlier, later)
  }
}
