// Finds where a rotated list falls from its largest item to its smallest.

import ./flat { Bump, Flat }
import ./gap { Probe, clamp_hint, read_item }
import ./run { Run, Turn }
import ./shapes { Contradiction, Count }

pub fn find_seam<T: Copy, E>(
  size: Count,
  at: fn(Int) -> T fails E,
  before: pure fn(T, T) -> Bool,
  hint: Int?,
) -> Turn<T> fails Contradiction | E {
  claim before read_item(_, position) { 0 <= position < size }
  claim if succeeds { result.is_valid(size) }

  if size < 2 { return Turn { position: size } }

  first = Probe { position: 0, item: read_item(at, 0) }
  last = Probe { position: size - 1, item: read_item(at, size - 1) }
  ends = [first.position, last.position].list()
  no_seam = Turn { position: size, behind: [first, last], landmarks: ends }
  if before(first.item, last.item) { return no_seam }

  // The seam lies between the stacks. Items before it are at least `pivot`, and the rest are less.
  var run = Run {
    start: 0,
    end: size,
    hint: clamp_hint(hint, size),
    behind: [first],
    ahead: [last],
    landmarks: ends,
  }

  var pivot = first.item

  // Equal ends don't say which side of the seam an item like them is on. One that differs does.
  if not before(last.item, first.item) {
    Bump { left, probe, right } = find_bump(size, at, before, first.item) else return no_seam
    if left > first.position { run.behind.push(Probe { position: left, item: first.item }) }
    if right < last.position { run.ahead.push(Probe { position: right, item: first.item }) }
    run.landmarks.push(probe.position)
    if before(first.item, probe.item) {
      pivot = probe.item
      run.behind.push(probe)
    } else {
      run.ahead.push(probe)
    }
  }

  position = run.seek(at, before, item => not before(item, pivot))
  Turn { position, behind: run.behind, ahead: run.ahead, landmarks: [position - 1, position] }
}

fn find_bump<T: Copy, E>(
  size: Count,
  at: fn(Int) -> T fails E,
  before: pure fn(T, T) -> Bool,
  level: T,
) -> Bump<T>? fails E {
  from at
  require size >= 2
  claim if succeeds and result is some(bump) {
    0 <= bump.left < bump.probe.position < bump.right < size
  }

  var flat = Flat(0, size - 1)
  while not flat.is_read() {
    decreases flat.stride

    if flat.sweep(at, before, level) is some(bump) { return bump }
  }

  none
}
