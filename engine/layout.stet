// Splits a list of any shape into two runs, and puts their answers together.

import ./gap { Probe, clamp_hint, read_item }
import ./peak { find_summit }
import ./run { Run, Turn }
import ./seam { find_seam }
import ./shapes { Contradiction, Count, Shape, Span, UnsortedTargets }

// The front run ends where the list first falls, so the back one is empty if it never does.
pub type Layout<T> { shape: Shape, front: Run<T>, back: Run<T> }
  claim @front.is_valid() and @back.is_valid() and @front.end <= @back.end

pub spec fn Layout.size(self) -> Int { @back.end }

pub fn survey<T: Copy, E>(
  size: Count,
  at: fn(Int) -> T fails E,
  shape: Shape,
  before: pure fn(T, T) -> Bool,
  hint: Int?,
) -> Layout<T> fails Contradiction | E {
  claim before read_item(_, position) { 0 <= position < size }
  claim if succeeds { result.size() == size }

  // The hint is about the target, and says nothing about the turn.
  turn: Turn<T> = match shape {
    :sorted => Turn { position: size }
    :rotated => find_seam(size, at, before, none)
    :peaked => find_summit(size, at, before, none)?.into_turn() else Turn { position: size }
  }

  Turn { position, behind, ahead, landmarks } = take turn
  Layout {
    shape,
    front: Run { start: 0, end: position, hint: clamp_hint(hint, size), behind, landmarks },
    back: Run { start: position, end: size, hint: clamp_hint(hint, size), ahead, landmarks },
  }
}

pub fn survey_for_batch<T: Copy, E>(
  size: Count,
  at: fn(Int) -> T fails E,
  shape: Shape,
  targets: [T],
  before: pure fn(T, T) -> Bool,
  hint: Int?,
) -> Layout<T> fails Contradiction | UnsortedTargets | E {
  from at
  claim before read_item(_, position) { 0 <= position < size }
  claim if succeeds { result.size() == size }

  // Out of order, each target could have to walk back over all the probes of those before it.
  for position in 1..targets.size {
    if before(targets[position], targets[position - 1]) { fail UnsortedTargets { position } }
  }

  survey(size, at, shape, before, hint)
}

// A hill's back run is sorted too, but in the opposite order.
fn in_back_order<T>(shape: Shape, before: pure fn(T, T) -> Bool, a: T, b: T) -> Bool {
  if shape is :peaked { before(b, a) } else { before(a, b) }
}

// Returns the insertion point that comes after the items that `is_early` accepts. On a hill, that's
// on the way up.
pub fn Layout.bound<T: Copy, E>(
  edit self,
  at: fn(Int) -> T fails E,
  before: pure fn(T, T) -> Bool,
  is_early: pure fn(T) -> Bool,
) -> Int fails Contradiction | E {
  claim before read_item(_, position) { 0 <= position < (old self).size() }
  claim @size() == (old self).size()

  // A rotated list's smallest items are at the back. Its last item has been read already, so it
  // takes no reads to pass over them.
  if @shape is :rotated {
    position = @back.seek(at, before, is_early)
    if position < @back.end { return position }
  }

  @front.seek(at, before, is_early)
}

pub fn Layout.find<T: Copy, E>(
  edit self,
  at: fn(Int) -> T fails E,
  before: pure fn(T, T) -> Bool,
  target: T,
) -> Int? fails Contradiction | E {
  claim before read_item(_, position) { 0 <= position < (old self).size() }
  claim @size() == (old self).size()

  @front.find(at, before, target)
    else @back.find(at, (a, b) => in_back_order(@shape, before, a, b), target)
}

// The items on the two sides of the turn differ, so the runs' ranges never touch.
pub fn Layout.equal_ranges<T: Copy, E>(
  edit self,
  at: fn(Int) -> T fails E,
  before: pure fn(T, T) -> Bool,
  target: T,
) -> List<Span> fails Contradiction | E {
  claim before read_item(_, position) { 0 <= position < (old self).size() }
  claim @size() == (old self).size()

  var spans = List<Span>()
  if @front.equal_range(at, before, target) is some(span) { spans.push(span) }
  if @back.equal_range(at, (a, b) => in_back_order(@shape, before, a, b), target) is some(span) {
    spans.push(span)
  }

  spans
}

pub fn Layout.nearest<T: Copy, E>(
  edit self,
  at: fn(Int) -> T fails E,
  before: pure fn(T, T) -> Bool,
  target: T,
  is_nearer: pure fn(T, T) -> Bool,
) -> Probe<T>? fails Contradiction | E {
  claim before read_item(_, position) { 0 <= position < (old self).size() }
  claim @size() == (old self).size()

  // The front run is only empty if the list is.
  front = try @front.nearest(at, before, target, is_nearer)
  back = @back.nearest(at, (a, b) => in_back_order(@shape, before, a, b), target, is_nearer)
    else return front
  if is_nearer(back.item, front.item) { back } else { front }
}
