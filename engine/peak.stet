// Finds the top of a list that rises and then falls.
//
// The search keeps the highest items that it has read. A lower item rules out everything beyond it,
// and a higher one rules out everything beyond those. An equal one rules out nothing, since the top
// could be on either side of it, so the flat that it makes is searched too.
//
// A hint is a guess at where the top is. The search starts there, and gallops outward on each side
// until it meets a lower item. Without one, it starts in the middle, and bisects each side.
//
// A search for a target can leave the flats unread once the summit is high enough for that target.
// It still finds the summit's two edges. On a hill, nothing between those is any lower.
//
// A beacon is a high item that was read before the search began. The search doesn't start from it,
// which could take more reads. It goes its usual way, but leaves out what the beacon rules out.
// It may ask `at` for the beacon's item too.

import ./flat { Bump, Flat }
import ./gap { Position, Probe, clamp_hint, next_position, read_item }
import ./shapes { Contradiction, Count }
import ./turn { Turn }
import ./probes { are_stacked, are_true }
import ./terms {
  falls, has_shape, is_at, is_just, is_less, is_order, is_sorted, item_at, rises, rule_out_flaw,
  show_flaw,
}

// In a hill that's flat only at its foot, a rise is found in few reads if it has at least one item
// in this many. That's the quarter that README.md promises.
const wide_rise_ratio = 4

// The highest items so far equal `level`, and reach from `first` to `last`. `flats` covers the
// positions between those. The lower probes are on two stacks, whose tops are nearest the summit.
pub type Summit<T> {
  pub readonly size: Int,
  level: T,
  pub readonly first: Position,
  pub readonly last: Position,
  flats: List<Flat> = [],
  rising: List<Probe<T>> = [],
  falling: List<Probe<T>> = [],
}
  claim 0 <= @first <= @last < @size
  claim are_stacked(@rising, [], 0, @first) and are_stacked([], @falling, @last + 1, @size)
  claim every flat in @flats { @first <= flat.start and flat.end <= @last }
  claim every position in @first..@last { is_covered(@flats, position) }

spec fn is_covered(flats: [Flat], position: Int) -> Bool {
  flats.any(flat => flat.start <= position < flat.end)
}

// Whether all that the summit records is true of the items.
pub spec fn Summit.is_true<T, E>(
  self,
  at: fn(Int) -> T fails E,
  before: pure fn(T, T) -> Bool,
) -> Bool {
  is_at(at, @first, @level)
    and is_at(at, @last, @level)
    and climbs_to(@level, @rising, at, before)
    and climbs_to(@level, @falling, at, before)
    and every flat in @flats { flat.is_level(at, @level) }
}

// Whether a stack's top is its highest probe, and is lower than `level`.
spec fn climbs_to<T, E>(
  level: T,
  probes: [Probe<T>],
  at: fn(Int) -> T fails E,
  before: pure fn(T, T) -> Bool,
) -> Bool {
  are_true(probes, at)
    and if probes.last() is some(top) {
      is_less(before, top.item, level)
        and every probe in probes { not is_less(before, top.item, probe.item) }
    }
}

// What the search finds out, on any data: the items from `first` up to `level_end` equal the one at
// `last`, and those just outside `first` and `last` are lower.
pub spec fn is_summit<T, E>(
  first: Int,
  level_end: Int,
  last: Int,
  size: Int,
  at: fn(Int) -> T fails E,
  before: pure fn(T, T) -> Bool,
) -> Bool {
  0 <= first < level_end <= last + 1 <= size
    and (every i in first..level_end { identical(item_at(at, i), item_at(at, last)) })
    and (first == 0 or rises(at, before, first - 1, last))
    and (last + 1 == size or falls(at, before, last, last + 1))
}

pub spec fn is_true_beacon<T, E>(beacon: Probe<T>?, size: Int, at: fn(Int) -> T fails E) -> Bool {
  if beacon is some(probe) {
    probe.position < size and is_at(at, probe.position, probe.item)
  }
}

// Only searches the flats while `needs_higher` accepts the summit's level. Returns none if there
// are no items.
pub fn find_summit<T: Copy, E>(
  size: Count,
  at: fn(Int) -> T fails E,
  before: pure fn(T, T) -> Bool,
  needs_higher: pure fn(T) -> Bool,
  hint: Int?,
  beacon: Probe<T>? = none,
) -> Summit<T>? fails Contradiction | E {
  from at
  spec is_fair = is_order(before) and is_true_beacon(beacon, size, at)

  claim before read_item(_, position) { 0 <= position < size }
  claim if succeeds and result is some(summit) {
    summit.size == size and summit.is_settled(needs_higher)
  }

  claim if succeeds { (result is none) == (size == 0) }
  claim if is_fair and succeeds and result is some(summit) {
    summit.is_true(at, before)
      and is_summit(summit.first, summit.level_end(), summit.last, size, at, before)
  }

  claim if is_fair and fails Contradiction(problem) { is_just(problem, size, at, :peaked, before) }

  if size == 0 { return none }

  near = clamp_hint(hint, size)
  start = next_position(0, size, near)
  var summit = Summit { size, level: read_item(at, start), first: start, last: start }

  // Each pass looks inside the summit, then to its left, and then to its right, so that a long flat
  // can't hold up a wide rise beside it. A narrow one may only be found once the flat is all read.
  while not summit.is_settled(needs_higher) {
    decreases (summit.width(), summit.unread_beside(), strides(summit.flats))
    invariant if is_fair { summit.is_true(at, before) }

    if needs_higher(summit.level) {
      if beacon is some(higher) and summit.can_follow(higher, before) {
        summit.look_toward(at, before, higher.position)
      } else {
        is_galloping = near is not none and not summit.knows_its_edges()
        summit.look_between(at, before, if is_galloping { summit.coarse_stride() } else { 0 })
      }
    }

    if summit.low() < summit.first { summit.look_left(at, before, near) }
    if summit.last + 1 < summit.high() { summit.look_right(at, before, near) }
  }

  summit
}

// The items from `first` up to here are known to be equal. An unread flat may hide a higher one.
pub fn Summit.level_end(self) -> Count {
  if @is_read() { @last + 1 } else { @first + 1 }
}

// The list falls just after its summit. The turn skips any of the summit that may not be level.
pub fn Summit.into_turn<T: Copy>(take self) -> Turn<T> {
  claim result.is_valid(old @size)

  level_end = @level_end()
  Summit { level, first, last, rising, falling, .. } = take self
  spec foot = rising.last()?.position
  spec drop = falling.last()?.position
  var behind = rising
  behind.push(Probe { position: first, item: level })
  if first < last < level_end { behind.push(Probe { position: last, item: level }) }
  Turn {
    position: last + 1,
    skips_from: level_end,
    behind,
    ahead: falling,
    landmarks: [last],
    anchor_behind: proof_only(foot),
    anchor_ahead: proof_only(drop),
  }
}

// The top is at a position from `low` up to `high`.
fn Summit.low(self) -> Int {
  if @rising.last() is some(probe) { probe.position + 1 } else { 0 }
}

fn Summit.high(self) -> Int { @falling.last()?.position else @size }

// A lower or a higher item narrows the search, and an equal one leaves less beside the summit.
spec fn Summit.width(self) -> Int { @high() - @low() }
spec fn Summit.unread_beside(self) -> Int { @width() - (@last - @first) }

spec fn strides(flats: [Flat]) -> Int { flats.sum(flat => flat.stride) }

spec fn Summit.has_edges_of(self, other: Summit<T>) -> Bool {
  @low() == other.low()
    and @first == other.first
    and @last == other.last
    and @high() == other.high()
}

spec fn Summit.is_ahead_of(self, earlier: Summit<T>) -> Bool {
  @width() < earlier.width()
    or (@width() == earlier.width() and @unread_beside() < earlier.unread_beside())
}

fn Summit.is_read(self) -> Bool { @flats.all(flat => flat.is_read()) }

fn Summit.knows_its_edges(self) -> Bool { @low() == @first and @last + 1 == @high() }

fn Summit.is_settled(self, needs_higher: pure fn(T) -> Bool) -> Bool {
  @knows_its_edges() and (@is_read() or not needs_higher(@level))
}

// The finest stride that's worth a sweep while a gallop from a hint goes on.
//
// A gallop across a flat takes a pass for each doubling, and a flat's sweeps double with each pass
// too, so sweeping all that's behind it would cost the square root of its length. It's enough not
// to step over a wide rise. Strides halve, so the last one that's at least half of such a rise's
// width is still less than its whole width.
fn Summit.coarse_stride(self) -> Int { (@last - @first) / (2 * wide_rise_ratio) }

// Whether the summit reaches this position, and it's at the end of a flat rather than inside one.
fn Summit.has_an_end_at(self, position: Int) -> Bool {
  @first <= position <= @last and not @flats.any(flat => flat.start < position < flat.end)
}

// Whether the beacon shows the way to a higher item. If the comparator isn't an order, it may call
// the beacon higher even though that's one of the summit's own items.
fn Summit.can_follow(self, beacon: Probe<T>, before: pure fn(T, T) -> Bool) -> Bool {
  before(@level, beacon.item) and not @has_an_end_at(beacon.position)
}

fn Summit.look_left<T: Copy, E>(
  edit self,
  at: fn(Int) -> T fails E,
  before: pure fn(T, T) -> Bool,
  hint: Count?,
) fails Contradiction | E {
  require @low() < @first
  claim before read_item(_, position) { 0 <= position < old @size }
  claim @size == old @size
  claim if is_order(before) and (old self).is_true(at, before) {
    (if succeeds { @is_true(at, before) })
      and if fails Contradiction(problem) { is_just(problem, @size, at, :peaked, before) }
  }

  claim if succeeds { @is_ahead_of(old self) }

  position = next_position(@low(), @first, hint)
  probe = Probe { position, item: read_item(at, position) }
  if before(@level, probe.item) {
    @rise_to(probe, left: none, right: @first)
  } else if before(probe.item, @level) {
    if @rising.last() is some(outer) and before(probe.item, outer.item) {
      proof dip_is_a_flaw(outer.position, position, @first, @size, at, before)
      fail dip(outer.position, position, @first)
    }

    @rising.push(probe)
  } else {
    @flats.push(Flat(position, @first))
    @first = position
  }
}

fn Summit.look_right<T: Copy, E>(
  edit self,
  at: fn(Int) -> T fails E,
  before: pure fn(T, T) -> Bool,
  hint: Count?,
) fails Contradiction | E {
  require @last + 1 < @high()
  claim before read_item(_, position) { 0 <= position < old @size }
  claim @size == old @size
  claim if is_order(before) and (old self).is_true(at, before) {
    (if succeeds { @is_true(at, before) })
      and if fails Contradiction(problem) { is_just(problem, @size, at, :peaked, before) }
  }

  claim if succeeds { @is_ahead_of(old self) }

  position = next_position(@last + 1, @high(), hint)
  probe = Probe { position, item: read_item(at, position) }
  if before(@level, probe.item) {
    @rise_to(probe, left: @last, right: none)
  } else if before(probe.item, @level) {
    if @falling.last() is some(outer) and before(probe.item, outer.item) {
      proof dip_is_a_flaw(@last, position, outer.position, @size, at, before)
      fail dip(@last, position, outer.position)
    }

    @falling.push(probe)
  } else {
    @flats.push(Flat(@last, position))
    @last = position
  }
}

// Gives each flat one more sweep, unless its stride is less than `finest_stride`.
fn Summit.look_between<T: Copy, E>(
  edit self,
  at: fn(Int) -> T fails E,
  before: pure fn(T, T) -> Bool,
  finest_stride: Int,
) fails Contradiction | E {
  claim before read_item(_, position) { 0 <= position < old @size }
  claim @size == old @size
  claim if is_order(before) and (old self).is_true(at, before) {
    (if succeeds { @is_true(at, before) })
      and if fails Contradiction(problem) { is_just(problem, @size, at, :peaked, before) }
  }

  claim if succeeds and not @is_ahead_of(old self) {
    @has_edges_of(old self)
      and strides(@flats) <= strides(old @flats)
      and (strides(@flats) < strides(old @flats)
        or (old @flats).all(flat => flat.is_read())
        or finest_stride != 0)
  }

  for i in 0..@flats.size {
    invariant if is_order(before) and (old self).is_true(at, before) { @is_true(at, before) }
    invariant @has_edges_of(old self) and @flats.size == (old @flats).size
    invariant identical(@flats[i..], (old @flats)[i..])
    invariant strides(@flats) <= strides(old @flats)
    invariant if finest_stride == 0 and strides(@flats) == strides(old @flats) {
      every j in 0..i { (old @flats)[j].is_read() }
    }

    if @flats[i].stride < finest_stride { continue }
    bump = @flats[i].sweep(at, before, @level) else continue
    proof dip_is_a_flaw(bump.left, bump.probe.position, bump.right, @size, at, before)
    @climb(bump, before)
    return
  }
}

// A hill's items that are above the summit lie together, so only the beacon's flat can hide any.
fn Summit.look_toward<T: Copy, E>(
  edit self,
  at: fn(Int) -> T fails E,
  before: pure fn(T, T) -> Bool,
  beacon: Position,
) fails Contradiction | E {
  spec is_higher =
    beacon < old @size and item_at(at, beacon) is some(item) and is_less(before, old @level, item)

  claim before read_item(_, position) { 0 <= position < old @size }
  claim @size == old @size
  claim if is_order(before) and (old self).is_true(at, before) and is_higher {
    (if succeeds { @is_true(at, before) })
      and if fails Contradiction(problem) { is_just(problem, @size, at, :peaked, before) }
  }

  claim if succeeds and not (old self).has_an_end_at(beacon) {
    @is_ahead_of(old self) or (identical(self, old self) and not @knows_its_edges())
  }

  proof dip_is_a_flaw(beacon, @low() - 1, @first, @size, at, before)
  proof dip_is_a_flaw(@last, @high(), beacon, @size, at, before)
  if beacon < @low() { fail dip(beacon, @low() - 1, @first) }
  if beacon >= @high() { fail dip(@last, @high(), beacon) }

  // A beacon that's beside the summit is left to `look_left` or `look_right`.
  flat = @flats.first_where(flat => flat.start < beacon < flat.end) else return
  bump = flat.close_in(at, before, @level, beacon)
  proof dip_is_a_flaw(bump.left, bump.probe.position, bump.right, @size, at, before)
  @climb(bump, before)
}

// Rises to a flat's bump, unless that's a dip.
inline fn Summit.climb<T: Copy>(edit self, take bump: Bump<T>, before: pure fn(T, T) -> Bool)
    fails Contradiction {
  if before(bump.probe.item, @level) { fail dip(bump.left, bump.probe.position, bump.right) }
  @rise_to(bump.probe, bump.left, bump.right)
}

// Makes a higher item the summit. `left` and `right` are the old summit's nearest known positions
// on each side of it. The items at those and at the old summit's ends say all that its others
// would.
fn Summit.rise_to<T: Copy>(edit self, take probe: Probe<T>, left: Position?, right: Position?) {
  proved require @low() <= probe.position < @high()
  proved require if left is some(position) { @first <= position < probe.position }
  proved require if right is some(position) { probe.position < position <= @last }
  claim @size == old @size
  claim if left is not none or right is not none { @width() < (old self).width() }

  if left is some(position) {
    @rising.push(Probe { position: @first, item: @level })
    if @first < position { @rising.push(Probe { position, item: @level }) }
  }

  if right is some(position) {
    @falling.push(Probe { position: @last, item: @level })
    if position < @last { @falling.push(Probe { position, item: @level }) }
  }

  @first = probe.position
  @last = probe.position
  @level = probe.item
  @flats.clear()
}

// No hill has an item that's lower than one on each side of it.
fn dip(left: Int, bottom: Int, right: Int) -> Contradiction {
  Contradiction { positions: [left, bottom, right] }
}

proof fn dip_is_a_flaw<T, E>(
  left: Int,
  bottom: Int,
  right: Int,
  size: Int,
  at: fn(Int) -> T fails E,
  before: pure fn(T, T) -> Bool,
) {
  claim if 0 <= left
      and right < size
      and falls(at, before, left, bottom)
      and rises(at, before, bottom, right) {
    is_just(dip(left, bottom, right), size, at, :peaked, before)
  }

  show_flaw([left, bottom, right], at, :peaked, before, left, bottom, bottom, right)
}

pub proof fn sides_of_summit_are_sorted<T, E>(
  first: Int,
  level_end: Int,
  last: Int,
  size: Int,
  at: fn(Int) -> T fails E,
  before: pure fn(T, T) -> Bool,
) {
  spec is_hill = is_order(before)
    and has_shape(size, at, :peaked, before)
    and is_summit(first, level_end, last, size, at, before)

  claim if is_hill {
    is_sorted(at, before, 0, level_end) and every i in last..size {
      every j in last..size { not rises(at, before, i, j) }
    }
  }

  claim if is_hill {
    every i in level_end..=last {
      not is_less(before, item_at(at, i), item_at(at, level_end - 1))
    }
  }

  if not is_hill { return }
  prove every i in level_end..=last { not falls(at, before, level_end - 1, i) } by {
    rule_out_flaw(size, at, :peaked, before, level_end - 1, i, i, last)
  }

  prove every i in 0..level_end {
    every j in 0..level_end { not falls(at, before, i, j) }
  } by {
    rule_out_flaw(size, at, :peaked, before, i, j, j, last)
    rule_out_flaw(size, at, :peaked, before, i, first - 1, first - 1, last)
  }

  prove every i in last..size {
    every j in last..size { not rises(at, before, i, j) }
  } by {
    rule_out_flaw(size, at, :peaked, before, last, last + 1, max(i, last + 1), j)
  }
}
