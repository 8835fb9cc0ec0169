// A sorted stretch of a list, and everything that has been read of it.
//
// Each search starts from what the earlier ones read. So no item is read twice, and every new item
// is checked against its nearest known neighbors, whichever search found those.

import ./gap { Gap, Probe }
import ./shapes { Contradiction, Span }

// The run covers the positions from `start` up to `end`. Its probes are in two stacks, whose tops
// meet at the latest answer: `behind` has those before it, and `ahead` has the rest.
//
// Only in a sorted list are two items enough to contradict the shape. In others, `landmarks` has
// the positions whose items show that this stretch has to be in order, and a report includes them.
pub data Run<T> {
  start: Int,
  end: Int,
  hint: Int?,
  behind: List<Probe<T>> = [],
  ahead: List<Probe<T>> = [],
  landmarks: List<Int> = [],
}

// Where a list first falls, or its size if it never does, and the probes on each side of that, in
// the order of a Run's stacks.
pub data Turn<T> {
  position: Int,
  behind: List<Probe<T>> = [],
  ahead: List<Probe<T>> = [],
  landmarks: List<Int> = [],
}

// Returns the first position whose item `is_early` refuses, or the run's end. The items on both
// sides of that position are then on top of the stacks, if they're in the run.
pub fn Run.seek<T: Copy, E>(
  edit self,
  at: fn(Int) -> T fails E,
  before: pure fn(T, T) -> Bool,
  is_early: pure fn(T) -> Bool,
) -> Int fails Contradiction | E {
  while @ahead.last() is some(probe) and is_early(probe.item) {
    move_top(edit @ahead, edit @behind)
  }

  while @behind.last() is some(probe) and not is_early(probe.item) {
    move_top(edit @behind, edit @ahead)
  }

  var gap = Gap<T> {
    low: if @behind.last() is some(probe) { probe.position + 1 } else { @start },
    high: @ahead.last()?.position else @end,
    below: @behind.last()?.item,
    above: @ahead.last()?.item,
  }

  while gap.low < gap.high {
    probe = gap.narrow(at, before, is_early, @hint, @landmarks)
    if probe.position < gap.low { @behind.push(probe) } else { @ahead.push(probe) }
  }

  gap.low
}

fn move_top<T>(edit from: List<T>, edit to: List<T>) {
  if from.pop() is some(top) { to.push(top) }
}

// Returns the first position in the run whose item equals the target.
pub fn Run.find<T: Copy, E>(
  edit self,
  at: fn(Int) -> T fails E,
  before: pure fn(T, T) -> Bool,
  target: T,
) -> Int? fails Contradiction | E {
  position = @seek(at, before, item => before(item, target))
  if before(target, (try @ahead.last()).item) { none } else { position }
}

// Returns the positions in the run whose items equal the target, if there are any.
pub fn Run.equal_range<T: Copy, E>(
  edit self,
  at: fn(Int) -> T fails E,
  before: pure fn(T, T) -> Bool,
  target: T,
) -> Span? fails Contradiction | E {
  start = try @find(at, before, target)
  Span { start, end: @seek(at, before, item => not before(target, item)) }
}

// Returns the first of the run's items that no other is nearer than, or none if the run is empty.
pub fn Run.nearest<T: Copy, E>(
  edit self,
  at: fn(Int) -> T fails E,
  before: pure fn(T, T) -> Bool,
  target: T,
  is_nearer: pure fn(T, T) -> Bool,
) -> Probe<T>? fails Contradiction | E {
  _ = @seek(at, before, item => before(item, target))
  below = copy @behind.last() else return @ahead.last()
  if @ahead.last() is some(above) and is_nearer(above.item, below.item) { return above }

  // Earlier items may be just as near, even unequal ones, and a scan would meet those first.
  _ = @seek(at, before, item => before(item, target) and is_nearer(below.item, item))
  @ahead.last()
}
