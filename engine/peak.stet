// Finds the top of a list that rises and then falls.
//
// The search keeps the highest items that it has read. A lower item rules out everything beyond it,
// and a higher one rules out everything beyond those. An equal one rules out nothing, since the top
// could be on either side of it, so the flat that it makes is searched too.

import ./flat { Flat }
import ./gap { Position, Probe, clamp_hint, next_position, read_item }
import ./run { Turn, are_stacked }
import ./shapes { Contradiction, Count }

// The highest items so far equal `level`, and reach from `first` to `last`. `flats` covers the
// positions between those. The lower probes are on two stacks, whose tops are nearest the summit.
pub type Summit<T> {
  pub readonly size: Int,
  level: T,
  pub readonly first: Position,
  last: Position,
  flats: List<Flat> = [],
  rising: List<Probe<T>> = [],
  falling: List<Probe<T>> = [],
}
  claim 0 <= @first <= @last < @size
  claim are_stacked(@rising, [], 0, @first) and are_stacked([], @falling, @last + 1, @size)
  claim every flat in @flats { @first <= flat.start and flat.end <= @last }

// Returns none if there are no items.
pub fn find_summit<T: Copy, E>(
  size: Count,
  at: fn(Int) -> T fails E,
  before: pure fn(T, T) -> Bool,
  hint: Int?,
) -> Summit<T>? fails Contradiction | E {
  claim before read_item(_, position) { 0 <= position < size }
  claim if succeeds and result is some(summit) { summit.size == size }

  if size == 0 { return none }

  near = clamp_hint(hint, size)
  start = next_position(0, size, near)
  var summit = Summit { size, level: read_item(at, start), first: start, last: start }

  // The three take turns, so that a long flat can't hold up a top that's just beside it.
  while not summit.is_settled() {
    decreases (summit.width(), summit.unread_beside(), strides(summit.flats))

    summit.look_between(at, before)
    if summit.low() < summit.first { summit.look_left(at, before, near) }
    if summit.last + 1 < summit.high() { summit.look_right(at, before, near) }
  }

  summit
}

// The list first falls just after its summit.
pub fn Summit.into_turn<T: Copy>(take self) -> Turn<T> {
  claim result.is_valid(old @size)

  Summit { level, first, last, rising, falling, .. } = take self
  var behind = rising
  behind.push(Probe { position: first, item: level })
  if first < last { behind.push(Probe { position: last, item: level }) }
  Turn { position: last + 1, behind, ahead: falling, landmarks: [last] }
}

// The top is at a position from `low` up to `high`.
fn Summit.low(self) -> Int {
  if @rising.last() is some(probe) { probe.position + 1 } else { 0 }
}

fn Summit.high(self) -> Int { @falling.last()?.position else @size }

// A lower or a higher item narrows the search, and an equal one leaves less beside the summit.
spec fn Summit.width(self) -> Int { @high() - @low() }
spec fn Summit.unread_beside(self) -> Int { @width() - (@last - @first) }

spec fn strides(flats: [Flat]) -> Int { flats.sum(flat => flat.stride) }

spec fn Summit.has_edges_of(self, other: Summit<T>) -> Bool {
  @low() == other.low()
    and @first == other.first
    and @last == other.last
    and @high() == other.high()
}

spec fn Summit.is_ahead_of(self, earlier: Summit<T>) -> Bool {
  @width() < earlier.width()
    or (@width() == earlier.width() and @unread_beside() < earlier.unread_beside())
}

fn Summit.is_settled(self) -> Bool {
  @low() == @first and @last + 1 == @high() and @flats.all(flat => flat.is_read())
}

fn Summit.look_left<T: Copy, E>(
  edit self,
  at: fn(Int) -> T fails E,
  before: pure fn(T, T) -> Bool,
  hint: Count?,
) fails Contradiction | E {
  require @low() < @first
  claim before read_item(_, position) { 0 <= position < old @size }
  claim @size == old @size
  claim if succeeds { @is_ahead_of(old self) }

  position = next_position(@low(), @first, hint)
  probe = Probe { position, item: read_item(at, position) }
  if before(@level, probe.item) {
    @rise_to(probe, left: none, right: @first)
  } else if before(probe.item, @level) {
    if @rising.last() is some(outer) and before(probe.item, outer.item) {
      fail dip(outer.position, position, @first)
    }

    @rising.push(probe)
  } else {
    @flats.push(Flat(position, @first))
    @first = position
  }
}

fn Summit.look_right<T: Copy, E>(
  edit self,
  at: fn(Int) -> T fails E,
  before: pure fn(T, T) -> Bool,
  hint: Count?,
) fails Contradiction | E {
  require @last + 1 < @high()
  claim before read_item(_, position) { 0 <= position < old @size }
  claim @size == old @size
  claim if succeeds { @is_ahead_of(old self) }

  position = next_position(@last + 1, @high(), hint)
  probe = Probe { position, item: read_item(at, position) }
  if before(@level, probe.item) {
    @rise_to(probe, left: @last, right: none)
  } else if before(probe.item, @level) {
    if @falling.last() is some(outer) and before(probe.item, outer.item) {
      fail dip(@last, position, outer.position)
    }

    @falling.push(probe)
  } else {
    @flats.push(Flat(@last, position))
    @last = position
  }
}

// Gives each flat one more sweep.
fn Summit.look_between<T: Copy, E>(
  edit self,
  at: fn(Int) -> T fails E,
  before: pure fn(T, T) -> Bool,
) fails Contradiction | E {
  claim before read_item(_, position) { 0 <= position < old @size }
  claim @size == old @size
  claim if succeeds and not @is_ahead_of(old self) {
    @has_edges_of(old self)
      and strides(@flats) <= strides(old @flats)
      and (strides(@flats) < strides(old @flats) or (old @flats).all(flat => flat.is_read()))
  }

  for i in 0..@flats.size {
    bump = @flats[i].sweep(at, before, @level) else continue
    if before(bump.probe.item, @level) { fail dip(bump.left, bump.probe.position, bump.right) }
    @rise_to(bump.probe, bump.left, bump.right)
    return
  }
}

// Makes a higher item the summit. `left` and `right` are the old summit's nearest known positions
// on each side of it. The items at those and at the old summit's ends say all that its others
// would.
fn Summit.rise_to<T: Copy>(edit self, take probe: Probe<T>, left: Position?, right: Position?) {
  proved require @low() <= probe.position < @high()
  proved require if left is some(position) { @first <= position < probe.position }
  proved require if right is some(position) { probe.position < position <= @last }
  claim @size == old @size
  claim if left is not none or right is not none { @width() < (old self).width() }

  if left is some(position) {
    @rising.push(Probe { position: @first, item: @level })
    if @first < position { @rising.push(Probe { position, item: @level }) }
  }

  if right is some(position) {
    @falling.push(Probe { position: @last, item: @level })
    if position < @last { @falling.push(Probe { position, item: @level }) }
  }

  @first = probe.position
  @last = probe.position
  @level = probe.item
  @flats.clear()
}

// No hill has an item that's lower than one on each side of it.
fn dip(left: Int, bottom: Int, right: Int) -> Contradiction {
  Contradiction { positions: [left, bottom, right] }
}
