// A sorted stretch of a list, and everything that has been read of it.
//
// Each search starts from what the earlier ones read. So no item is read twice, and every new item
// is checked against its nearest known neighbors, whichever search found those.

part run_terms, proofs/run

import ./found { Stretch }
import ./gap { Gap, Probe, names, next_position, read_item }
import ./shapes { Contradiction, Count, Span }
import ./windows { End, is_too_high, is_too_low }
import ./answers {
  agrees_with_order, an_end_cuts, is_between, is_equal_range, is_first_equal, is_nearest,
  is_nearness, is_stretch_inside, lies_below, neighbors_split, rank, splits,
}
import ./probes { are_in_order, are_stacked, are_true, has_probe }
import ./terms {
  a_target_cuts, early_is_less, falls, is_at, is_cut, is_less, is_order, is_sorted, item_at, passes,
}

// The run covers the positions from `start` up to `end`. Its probes are in two stacks, whose tops
// meet at the latest answer: `behind` has those before it, and `ahead` has the rest. Items that
// were read far from there wait in `aside`, by position, until a search comes their way.
//
// Only in a sorted list are two items enough to contradict the shape. In others, `landmarks` has
// the positions whose items show that this stretch has to be in order, and a report includes them.
// `anchor` is the position of one probe, which proofs follow from search to search.
pub data Run<T> {
  start: Count,
  end: Count,
  hint: Count?,
  behind: List<Probe<T>> = [],
  ahead: List<Probe<T>> = [],
  aside: Map<Int, T> = Map(),
  landmarks: List<Int> = [],
  anchor: ProofOnly<Int?> = proof_only(none),
}

// Returns the first position whose item `is_early` refuses, or the run's end. The items on both
// sides of that position are then on top of the stacks, if they're in the run.
internal fn Run.seek<T: Copy, E>(
  edit self,
  at: fn(Int) -> T fails E,
  before: pure fn(T, T) -> Bool,
  is_early: pure fn(T) -> Bool,
) -> Count fails Contradiction | E {
  spec stays_sound = (old self).is_sound(at, before) and is_cut(before, is_early)

  proved require @is_valid()
  claim before read_item(_, position) { old @start <= position < old @end }
  claim @is_valid() and @is_like(old self)
  claim if succeeds {
    @meets_at(is_early) and @low() == result and @high() == result
  }

  claim if succeeds and (old self).meets_at(is_early) {
    (old self).low() <= result <= (old self).high()
  }

  claim if (old self).is_true(at) and succeeds { @is_true(at) }
  claim if (old self).is_true(at) and fails Contradiction(problem) {
    @has_one_sided_fall(problem, at, before, is_early)
  }

  claim if stays_sound and succeeds { @is_sound(at, before) }
  claim if stays_sound and fails Contradiction(problem) { @is_broken(problem, at, before) }
  claim if stays_sound and succeeds and is_sorted(at, before, @start, @end) {
    splits(result, @start, @end, at, is_early)
  }

  @walk_to(is_early)
  proof moved_probes_stay_sound(old self, self, at, before)
  position = @close_gap(at, before, is_early)

  // The stacks' tops are now the answer's neighbors.
  proof if stays_sound and is_sorted(at, before, @start, @end) {
    neighbors_split(position, @start, @end, at, before, is_early)
  }

  position
}

// Moves probes from one stack to the other, until the answer lies between their tops.
fn Run.walk_to(edit self, is_early: pure fn(T) -> Bool) {
  proved require @is_valid()
  claim @is_valid() and @is_like(old self) and @has_only_probes_of(old self)
  claim @meets_at(is_early)
  claim if (old self).meets_at(is_early) { identical(self, old self) }

  while @ahead.last() is some(probe) and is_early(probe.item) {
    decreases @ahead.size
    invariant @is_valid() and @has_only_probes_of(old self)
    invariant if (old self).meets_at(is_early) { identical(self, old self) }

    move_top(edit @ahead, edit @behind)
  }

  while @behind.last() is some(probe) and not is_early(probe.item) {
    decreases @behind.size
    invariant @is_valid() and @has_only_probes_of(old self)
    invariant if @ahead.last() is some(top) { not is_early(top.item) }
    invariant if (old self).meets_at(is_early) { identical(self, old self) }

    move_top(edit @behind, edit @ahead)
  }
}

// Reads between the stacks until no position is left there, and returns where they meet.
fn Run.close_gap<T: Copy, E>(
  edit self,
  at: fn(Int) -> T fails E,
  before: pure fn(T, T) -> Bool,
  is_early: pure fn(T) -> Bool,
) -> Count fails Contradiction | E {
  spec stays_sound = (old self).is_sound(at, before) and is_cut(before, is_early)

  proved require @is_valid() and @meets_at(is_early)
  claim before read_item(_, position) { old @start <= position < old @end }
  claim @is_valid() and @is_like(old self)
  claim if succeeds {
    @meets_at(is_early) and @low() == result and @high() == result
  }

  claim if succeeds { (old self).low() <= result <= (old self).high() }
  claim if (old self).is_true(at) and succeeds { @is_true(at) }
  claim if (old self).is_true(at) and fails Contradiction(problem) {
    @has_one_sided_fall(problem, at, before, is_early)
  }

  claim if stays_sound and succeeds { @is_sound(at, before) }
  claim if stays_sound and fails Contradiction(problem) { @is_broken(problem, at, before) }

  var gap = Gap<T> {
    low: if @behind.last() is some(probe) { probe.position + 1 } else { @start },
    high: @ahead.last()?.position else @end,
    below: @behind.last()?.item,
    above: @ahead.last()?.item,
  }

  while gap.low < gap.high {
    invariant @is_valid() and (old self).low() <= gap.low <= gap.high <= (old self).high()
    invariant @meets_at(is_early) and @low() == gap.low and @high() == gap.high
    invariant identical(gap.below, @behind.last()?.item)
    invariant identical(gap.above, @ahead.last()?.item)
    invariant if (old self).is_true(at) { @is_true(at) }
    invariant if stays_sound { @is_sound(at, before) }
    invariant if stays_sound { @frames(gap, at, before, is_early) }  // This speeds up the proof.

    position = next_position(gap.low, gap.high, @hint)
    proof a_probe_fits_or_clashes(self, gap, position, at, before, is_early)
    item = copy @aside.get(position) else read_item(at, position)
    gap.narrow(position, item, before, is_early, @landmarks)
    @add(Probe { position, item }, is_behind: position < gap.low)
  }

  gap.low
}

inline fn Run.add(edit self, take probe: Probe<T>, is_behind: Bool) {
  proved require @is_valid() and @low() <= probe.position < @high()
  claim @is_valid()

  if is_behind { @behind.push(probe) } else { @ahead.push(probe) }
}

inline fn move_top<T>(edit from: List<T>, edit to: List<T>) {
  if from.pop() is some(top) { to.push(top) }
}

// Returns the probes of both stacks, in order of position.
internal fn Run.probes<T: Copy>(self) -> List<Probe<T>> {
  claim if @is_valid() { are_in_order(result, @start, @end) }

  @behind + @ahead.reversed()
}

// Returns the first position in the run whose item equals the target.
internal fn Run.find<T: Copy, E>(
  edit self,
  at: fn(Int) -> T fails E,
  before: pure fn(T, T) -> Bool,
  target: T,
) -> Int? fails Contradiction | E {
  spec was_sound = (old self).is_sound(at, before)

  proved require @is_valid()
  claim before read_item(_, position) { old @start <= position < old @end }
  claim @is_valid() and @is_like(old self)
  claim if was_sound and succeeds { @is_sound(at, before) }
  claim if was_sound and fails Contradiction(problem) { @is_broken(problem, at, before) }
  claim if was_sound and succeeds and is_sorted(at, before, @start, @end) {
    is_first_equal(result, @start, @end, at, target)
  }

  proof a_target_cuts(before, target)
  position = @seek(at, before, item => before(item, target))
  prove if was_sound and is_sorted(at, before, @start, @end) {
    follows_the_less(position, @start, @end, at, before, target)
  }

  proof equal_items_come_next(position, @start, @end, at, before, target)
  prove if was_sound and @ahead.last() is some(next) {
    before(target, next.item) == is_less(before, some(target), item_at(at, position))
  }

  if before(target, (try @ahead.last()).item) { none } else { position }
}

// Returns the positions in the run whose items equal the target, if there are any.
internal fn Run.equal_range<T: Copy, E>(
  edit self,
  at: fn(Int) -> T fails E,
  before: pure fn(T, T) -> Bool,
  target: T,
) -> Span? fails Contradiction | E {
  spec was_sound = (old self).is_sound(at, before)

  proved require @is_valid()
  claim before read_item(_, position) { old @start <= position < old @end }
  claim @is_valid() and @is_like(old self)
  claim if was_sound and succeeds { @is_sound(at, before) }
  claim if was_sound and fails Contradiction(problem) { @is_broken(problem, at, before) }
  claim if was_sound and succeeds and is_sorted(at, before, @start, @end) {
    is_equal_range(result, @start, @end, at, target)
  }

  proof a_target_cuts(before, target)
  start = try @find(at, before, target)
  end = @seek(at, before, item => not before(target, item))
  proof if was_sound and is_sorted(at, before, @start, @end) {
    prove every i in @start..@end { is_less(before, some(target), item_at(at, i)) == (i >= end) }
    equal_items_are_together(start, end, @start, @end, at, before, target)
  }

  Span { start, end }
}

// Returns the positions in the run whose items lie between the two ends, if there are any. A
// missing end takes no reads.
internal fn Run.between<T: Copy, E>(
  edit self,
  at: fn(Int) -> T fails E,
  before: pure fn(T, T) -> Bool,
  low: End<T>,
  high: End<T>,
) -> Stretch? fails Contradiction | E {
  spec was_sound = (old self).is_sound(at, before)
  spec is_in_order = was_sound and is_sorted(at, before, old @start, old @end)

  proved require @is_valid()
  claim before read_item(_, position) { old @start <= position < old @end }
  claim @is_valid() and @is_like(old self)
  claim if was_sound and succeeds {
    @is_sound(at, before)
      and if result is some(found) { @start <= found.start and found.end <= @end }
  }

  claim if was_sound and fails Contradiction(problem) { @is_broken(problem, at, before) }
  claim if is_in_order and succeeds {
    is_stretch_inside(result, @start, @end, at, low, high, before)
  }

  proof an_end_cuts(before, low)
  proof an_end_cuts(before, high)
  var start = @start, end = @end
  if high is not :missing {
    end = @seek(at, before, item => not is_too_high(item, high, before))
    if is_too_low((try @behind.last()).item, low, before) {
      proof if is_in_order { the_first_lie_below(end, @start, end, at, before, low) }
      return none
    }

    // A seek would walk back over every probe inside the window, for each window of a batch.
    if low is not :missing {
      start = @look_back(at, before, item => is_too_low(item, low, before)).position
      proof if is_in_order { the_first_lie_below(start, @start, @end, at, before, low) }
    }
  } else if low is not :missing {
    start = @seek(at, before, item => is_too_low(item, low, before))
  }

  if start < end { Stretch { start, end } } else { none }
}

// Returns the first of the run's items that no other is nearer than, or none if the run is empty.
internal fn Run.nearest<T: Copy, E>(
  edit self,
  at: fn(Int) -> T fails E,
  before: pure fn(T, T) -> Bool,
  target: T,
  is_nearer: pure fn(T, T) -> Bool,
) -> Probe<T>? fails Contradiction | E {
  spec stays_sound = (old self).is_sound(at, before) and is_nearness(is_nearer, before, target)
  spec is_in_order = stays_sound and is_sorted(at, before, old @start, old @end)

  proved require @is_valid()
  claim before read_item(_, position) { old @start <= position < old @end }
  claim @is_valid() and @is_like(old self)
  claim if stays_sound and succeeds {
    @is_sound(at, before) and if result is some(probe) { is_at(at, probe.position, probe.item) }
  }

  claim if stays_sound and fails Contradiction(problem) { @is_broken(problem, at, before) }
  claim if is_in_order and succeeds { is_nearest(result?.position, @start, @end, at, is_nearer) }

  proof a_target_cuts(before, target)
  _ = @seek(at, before, item => before(item, target))
  proof if is_in_order {
    prove follows_the_less(@low(), @start, @end, at, before, target)
    the_nearest_is_beside_the_bound(@low(), @start, @end, at, before, target, is_nearer)
  }

  below = copy @behind.last() else return @ahead.last()
  if @ahead.last() is some(above) and is_nearer(above.item, below.item) { return above }

  // Earlier items may be just as near, even unequal ones, and a scan would meet those first.
  @first_as_near(at, before, target, is_nearer, below)
}

// Returns the first item that's as near as `below`, which is the last one less than the target.
fn Run.first_as_near<T: Copy, E>(
  edit self,
  at: fn(Int) -> T fails E,
  before: pure fn(T, T) -> Bool,
  target: T,
  is_nearer: pure fn(T, T) -> Bool,
  below: Probe<T>,
) -> Probe<T>? fails Contradiction | E {
  from self, at
  spec stays_sound = (old self).is_sound(at, before) and is_nearness(is_nearer, before, target)
  spec is_in_order = stays_sound
    and is_sorted(at, before, old @start, old @end)
    and follows_the_less(below.position + 1, old @start, old @end, at, before, target)

  require not @behind.is_empty()
  proved require @is_valid() and @behind.last() is some(top) and identical(top, below)
  claim before read_item(_, position) { old @start <= position < old @end }
  claim @is_valid() and @is_like(old self)
  claim if stays_sound and succeeds {
    @is_sound(at, before) and if result is some(probe) { is_at(at, probe.position, probe.item) }
  }

  claim if stays_sound and fails Contradiction(problem) { @is_broken(problem, at, before) }
  claim if is_in_order and succeeds {
    result is some(probe) and starts_a_tie(probe.position, below.position, @start, at, is_nearer)
  }

  proof if stays_sound {
    a_tie_cuts(before, target, is_nearer, below.item)
    rank(is_nearer, some(below.item), some(below.item), none)
    prove is_at(at, below.position, below.item)
  }

  @look_back(at, before, item => before(item, target) and is_nearer(below.item, item))
}

// Returns the first item that `is_early` refuses, given that it refuses the top of `behind`.
//
// That item may lie behind a whole batch's probes, so this leaves the stacks alone, and sets aside
// what it reads. A gap is always split at the same position, so any later search of it meets those
// items again before it reads between them.
fn Run.look_back<T: Copy, E>(
  edit self,
  at: fn(Int) -> T fails E,
  before: pure fn(T, T) -> Bool,
  is_early: pure fn(T) -> Bool,
) -> Probe<T> fails Contradiction | E {
  from self, at
  spec stays_sound = (old self).is_sound(at, before)
    and is_cut(before, is_early)
    and (old @behind).last() is some(top)
    and not is_early(top.item)

  require not @behind.is_empty()
  proved require @is_valid()
  claim before read_item(_, position) { old @start <= position < old @end }
  claim @is_valid() and @is_like(old self)
  claim if stays_sound and succeeds {
    @is_sound(at, before) and is_at(at, result.position, result.item)
  }

  claim if stays_sound and fails Contradiction(problem) { @is_broken(problem, at, before) }
  claim if stays_sound and succeeds {
    @start <= result.position < (old self).low()
      and not is_early(result.item)
      and (result.position == @start or passes(is_early, item_at(at, result.position - 1)))
  }

  early = @behind[..@behind.size - 1].partition_point(probe => is_early(probe.item))
  var first = copy @behind[early]
  var gap = Gap<T> { low: @start, high: first.position, above: copy first.item }
  if early > 0 {
    gap.low = @behind[early - 1].position + 1
    gap.below = @behind[early - 1].item
  }

  while gap.low < gap.high {
    invariant @start <= gap.low <= gap.high <= @behind[early].position
    invariant gap.high == first.position and identical(gap.above, some(first.item))
    invariant if stays_sound { @is_true(at) and @frames(gap, at, before, is_early) }

    position = next_position(gap.low, gap.high, @hint)
    proof a_probe_fits_or_clashes(self, gap, position, at, before, is_early)
    item = copy @aside.get(position) else read_item(at, position)
    gap.narrow(position, item, before, is_early, @landmarks)
    if position == gap.high { first = Probe { position, item } }
    @aside[position] = item
  }

  first
}
