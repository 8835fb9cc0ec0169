// Looks between two equal items for one that differs.
//
// Comparisons can't say where such an item would be, so to rule it out they all have to be read.
// They're read in sweeps, each twice as fine as the last, which finds a bump that's w wide in a
// flat that's n wide within about 2n / w reads. Only the stride has to be remembered.

import ./gap { Position, Probe, read_item }
import ./order { is_equal }
import ./shapes { Count }
import ./terms { is_at, is_less, is_order }

// The items at `start` and `end` are equal, and so is every one that's a multiple of twice `stride`
// past `start`. The stride is a power of two, or 0 once every item has been read.
pub type Flat { pub readonly start: Position, pub readonly end: Position, pub readonly stride: Int }
  where start < end and stride >= 0
  claim @stride == 0 or is_power_of_two(@stride)

spec fn is_power_of_two(n: Int) -> Bool {
  n == 1 or (n > 1 and n % 2 == 0 and is_power_of_two(n / 2))
}

// Whether a flat with this stride has read the item that's this far past its start.
spec fn is_swept(offset: Int, stride: Int) -> Bool {
  opaque
  stride == 0 or offset % (2 * stride) == 0
}

// Whether all the items that have been read equal `level`.
pub spec fn Flat.is_level<T, E>(self, at: fn(Int) -> T fails E, level: T) -> Bool {
  is_at(at, @start, level) and is_at(at, @end, level) and every position in @start..@end {
    if @stride == 0 or is_swept(position - @start, @stride) { is_at(at, position, level) }
  }
}

pub spec fn Flat.has_read_only_its_ends(self) -> Bool {
  every position in @start + 1..@end { @stride > 0 and not is_swept(position - @start, @stride) }
}

// An item that differs from its flat, and the nearest positions on each side that are known not to.
pub data Bump<T> { left: Position, probe: Probe<T>, right: Position }

pub spec fn Bump.is_true<T, E>(self, at: fn(Int) -> T fails E, level: T) -> Bool {
  is_at(at, @left, level)
    and is_at(at, @right, level)
    and is_at(at, @probe.position, @probe.item)
    and not identical(@probe.item, level)
}

pub fn Flat.new(start: Position, end: Position) -> Flat {
  require start < end
  claim result.start == start and result.end == end
  claim result.has_read_only_its_ends()

  Flat { start, end, stride: first_stride(end - start - 1) }
}

// The stride of a flat that has this many items between its ends, and hasn't been swept.
fn first_stride(inside: Count) -> Int {
  claim min(inside, 1) <= result <= inside

  var stride = min(inside, 1)
  while 0 < stride <= inside / 2 { stride *= 2 }

  stride
}

pub fn Flat.is_read(self) -> Bool { @stride == 0 }

// Reads the next sweep, up to the first item that doesn't equal `level`.
pub fn Flat.sweep<T: Copy, E>(
  edit self,
  at: fn(Int) -> T fails E,
  before: pure fn(T, T) -> Bool,
  level: T,
) -> Bump<T>? fails E {
  from at
  claim before read_item(_, position) { old @start < position < old @end }
  claim @start == old @start and @end == old @end
  claim if succeeds {
    if result is some(bump) {
      @start <= bump.left < bump.probe.position < bump.right <= @end
    } else {
      @stride == old @stride / 2
    }
  }

  claim if succeeds and is_order(before) and (old self).is_level(at, level) {
    @is_level(at, level) and if result is some(bump) { bump.is_true(at, level) }
  }

  if @is_read() { return none }

  var left = @start
  while @end - left > @stride {
    decreases @end - left
    invariant @start <= left <= @end and (left == @end or is_swept(left - @start, @stride))
    invariant if is_order(before) and @is_level(at, level) {
      every position in @start..left {
        if is_swept(position - @start, @stride / 2) { is_at(at, position, level) }
      }
    }

    proof sweep_halves_a_step(left - @start, @stride)
    position = left + @stride
    right = position + min(@stride, @end - position)
    item = read_item(at, position)
    if not is_equal(item, level, before) {
      return Bump { left, probe: Probe { position, item }, right }
    }

    left = right
  }

  @stride /= 2
  none
}

// Makes just those reads of the sweeps that are on the way to an item that's known to differ, which
// is one for each sweep at most. The flat mustn't have been swept, or an item may be read again.
pub fn Flat.close_in<T: Copy, E>(
  self,
  at: fn(Int) -> T fails E,
  before: pure fn(T, T) -> Bool,
  level: T,
  beacon: Position,
) -> Bump<T> fails E {
  from at
  spec has_level_ends = is_order(before) and is_at(at, @start, level) and is_at(at, @end, level)

  require @start < beacon < @end
  claim before read_item(_, position) { @start < position < @end }
  claim if succeeds {
    @start <= result.left < result.probe.position < result.right <= @end
  }

  claim if succeeds and has_level_ends and not is_at(at, beacon, level) {
    result.is_true(at, level)
  }

  var left = @start, right = @end
  loop {
    decreases right - left
    invariant @start <= left < beacon < right <= @end
    invariant if has_level_ends { is_at(at, left, level) and is_at(at, right, level) }

    position = left + first_stride(right - left - 1)
    item = read_item(at, position)
    if position == beacon or not is_equal(item, level, before) {
      return Bump { left, probe: Probe { position, item }, right }
    }

    if position < beacon { left = position } else { right = position }
  }
}

// Between two items that have been read, the next sweep only has to read the middle one.
proof fn sweep_halves_a_step(left: Int, stride: Int) {
  require left >= 0, is_power_of_two(stride), is_swept(left, stride)
  claim is_swept(left + 2 * stride, stride)
  claim every offset in left + 1..left + 2 * stride {
    if is_swept(offset, stride / 2) { offset == left + stride }
  }
}
