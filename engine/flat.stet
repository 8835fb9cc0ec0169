// Looks between two equal items for one that differs.
//
// Comparisons can't say where such an item would be, so to rule it out they all have to be read.
// They're read in sweeps, each twice as fine as the last, which finds a bump that's w wide in a
// flat that's n wide within about 2n / w reads. Only the stride has to be remembered.

import ./gap { Position, Probe, read_item }

// The items at `start` and `end` are equal, and so is every one that's a multiple of twice `stride`
// past `start`. The stride is a power of two, or 0 once every item has been read.
pub type Flat { pub readonly start: Position, pub readonly end: Position, pub readonly stride: Int }
  where start < end and stride >= 0

// An item that differs from its flat, and the nearest positions on each side that are known not to.
pub data Bump<T> { left: Position, probe: Probe<T>, right: Position }

pub fn Flat.new(start: Position, end: Position) -> Flat {
  require start < end
  claim result.start == start and result.end == end

  inside = end - start - 1
  var stride = min(inside, 1)
  while 0 < stride <= inside / 2 { stride *= 2 }
  Flat { start, end, stride }
}

pub fn Flat.is_read(self) -> Bool { @stride == 0 }

// Reads the next sweep, up to the first item that doesn't equal `level`.
pub fn Flat.sweep<T: Copy, E>(
  edit self,
  at: fn(Int) -> T fails E,
  before: pure fn(T, T) -> Bool,
  level: T,
) -> Bump<T>? fails E {
  from at
  claim before read_item(_, position) { old @start < position < old @end }
  claim @start == old @start and @end == old @end
  claim if succeeds {
    if result is some(bump) {
      @start <= bump.left < bump.probe.position < bump.right <= @end
    } else {
      @stride == old @stride / 2
    }
  }

  if @is_read() { return none }

  var left = @start
  while @end - left > @stride {
    decreases @end - left

    position = left + @stride
    right = position + min(@stride, @end - position)
    item = read_item(at, position)
    if before(item, level) or before(level, item) {
      return Bump { left, probe: Probe { position, item }, right }
    }

    left = right
  }

  @stride /= 2
  none
}
