// Splits a list of any shape into two runs, and puts their answers together.

part proofs/layout

import ./found { Found, Stretch, covers }
import ./gap { Probe, clamp_hint, names, read_item }
import ./peak { find_summit, is_summit, is_true_beacon, sides_of_summit_are_sorted }
import ./reach { Reach }
import ./run { Run, clashes }
import ./seam { find_seam, is_seam, sides_of_seam_are_sorted }
import ./shapes { Contradiction, Count, Shape, Span }
import ./turn { Turn }
import ./windows { End, Window }
import ./answers {
  are_equal_ranges, is_between, is_bound, is_first_equal, is_first_fall, is_inside, is_nearest,
  is_nearness, is_ranking, is_stretch_inside, is_window_found, lies_above, lies_below, rank, splits,
}
import ./probes { are_in_order, are_true }
import ./terms {
  falls, has_shape, is_at, is_cut, is_just, is_less, is_order, is_sorted, item_at, passes, rises,
  show_flaw,
}

// The front run ends where the list first falls, so the back one is empty if it never does. But a
// hill's runs may have a stretch between them that's too high to matter. See `survey`.
pub type Layout<T> { pub readonly shape: Shape, front: Run<T>, back: Run<T> }
  claim @front.is_valid() and @back.is_valid() and @front.start == 0 and @front.end <= @back.start

pub spec fn Layout.size(self) -> Int { @back.end }

// Whether the layouts differ only in their probes.
pub spec fn Layout.is_like(self, other: Layout<T>) -> Bool {
  @shape == other.shape and @front.is_like(other.front) and @back.is_like(other.back)
}

// On a hill, no item between the runs is lower than this. It's none if the runs meet.
pub spec fn Layout.ceiling<T, E>(self, at: fn(Int) -> T fails E) -> T? {
  if @front.end < @back.start { item_at(at, @front.end - 1) } else { none }
}

// Whether the runs have all that a search for the target has to see.
pub spec fn Layout.reaches<T, E>(
  self,
  target: T,
  reach: Reach,
  at: fn(Int) -> T fails E,
  before: pure fn(T, T) -> Bool,
) -> Bool {
  match reach {
    :up_to_target => not is_less(before, @ceiling(at), some(target))
    :past_target => is_less(before, some(target), @ceiling(at))
  }
}

// Whether what lies between the runs is all too high for the window, or else all inside it.
pub spec fn Layout.reaches_window<T, E>(
  self,
  window: Window<T>,
  at: fn(Int) -> T fails E,
  before: pure fn(T, T) -> Bool,
) -> Bool {
  if window.high is :missing {
    not lies_below(@ceiling(at), window.low, before)
  } else {
    lies_above(@ceiling(at), window.high, before)
  }
}

// Whether all that the layout records is true of the items, which needn't have its shape.
pub spec fn Layout.is_sound<T, E>(
  self,
  at: fn(Int) -> T fails E,
  before: pure fn(T, T) -> Bool,
) -> Bool {
  @front.is_sound(at, before)
    and @back.is_sound(at, (a, b) => in_back_order(@shape, before, a, b))
    and @shows_its_turn(at, before)
}

spec fn Layout.shows_its_turn<T, E>(
  self,
  at: fn(Int) -> T fails E,
  before: pure fn(T, T) -> Bool,
) -> Bool {
  turn = @back.start
  landmarks = @front.landmarks
  identical(landmarks, @back.landmarks) and match @shape {
    :sorted => @front.end == @size() and landmarks.is_empty()
    :rotated =>
      @front.end == turn and is_seam(turn, landmarks, @size(), at, before) and @back.anchor is none
    :peaked => @size() == 0
      or (is_summit((@front.anchor else -1) + 1, @front.end, turn - 1, @size(), at, before)
        and landmarks == [turn - 1]
        and (turn == @size() or @back.anchor == turn))
  }
}

// Finds the turn, and splits the list there. On a hill, it leaves the flats unread once it has read
// an item that `needs_higher` refuses. The layout then only suits a search whose answer wouldn't
// change if they held a higher item. See peak.stet for `beacon`.
pub fn survey<T: Copy, E>(
  size: Count,
  at: fn(Int) -> T fails E,
  shape: Shape,
  before: pure fn(T, T) -> Bool,
  needs_higher: pure fn(T) -> Bool,
  hint: Int?,
  beacon: Probe<T>? = none,
) -> Layout<T> fails Contradiction | E {
  from at
  spec is_fair = is_order(before) and is_true_beacon(beacon, size, at)

  claim before read_item(_, position) { 0 <= position < size }
  claim if succeeds { result.size() == size and result.shape == shape }
  claim if is_fair and succeeds { result.is_sound(at, before) }
  claim if is_fair and succeeds { not passes(needs_higher, result.ceiling(at)) }
  claim if is_fair and fails Contradiction(problem) { is_just(problem, size, at, shape, before) }

  // The hint is about the target, and says nothing about the turn.
  turn: Turn<T> = match shape {
    :sorted => Turn { position: size }
    :rotated => find_seam(size, at, before, none)
    :peaked => find_summit(size, at, before, needs_higher, none, beacon)?.into_turn()
      else Turn { position: size }
  }

  proof back_order_is_an_order(shape, before)
  Layout.split_at(turn, size, shape, hint)
}

// A sorted list has no turn to find and no hill to climb, so its layout takes no reads.
pub fn Layout.sorted<T: Copy>(size: Count, hint: Int?) -> Layout<T> {
  Layout.split_at(Turn<T> { position: size }, size, :sorted, hint)
}

inline fn Layout.split_at<T: Copy>(
  take turn: Turn<T>,
  size: Count,
  shape: Shape,
  hint: Int?,
) -> Layout<T> {
  proved require turn.is_valid(size)

  Turn { position, skips_from, behind, ahead, landmarks, anchor_behind, anchor_ahead } = take turn
  Layout {
    shape,
    front: Run {
      start: 0,
      end: skips_from else position,
      hint: clamp_hint(hint, size),
      behind,
      landmarks,
      anchor: anchor_behind,
    },
    back: Run {
      start: position,
      end: size,
      hint: clamp_hint(hint, size),
      ahead,
      landmarks,
      anchor: anchor_ahead,
    },
  }
}

// A hill's back run is sorted too, but in the opposite order.
pub fn in_back_order<T>(shape: Shape, before: pure fn(T, T) -> Bool, a: T, b: T) -> Bool {
  if shape is :peaked { before(b, a) } else { before(a, b) }
}

// Returns the probes that speak for all that `survey` and `find` have read, in order of position.
pub fn Layout.probes<T: Copy>(self) -> List<Probe<T>> {
  claim are_in_order(result, 0, @size())

  var probes = @front.probes()

  // A skipped summit has the same item at both edges, but only the first of those is in a run.
  if probes.last() is some(edge) and edge.position + 1 == @front.end < @back.start {
    probes.push(Probe { position: @back.start - 1, item: copy edge.item })
  }

  probes.append(@back.probes())
  probes
}

// Returns the insertion point that comes after the items that `is_early` accepts. On a hill, that's
// on the way up.
pub fn Layout.bound<T: Copy, E>(
  edit self,
  at: fn(Int) -> T fails E,
  before: pure fn(T, T) -> Bool,
  is_early: pure fn(T) -> Bool,
) -> Int fails Contradiction | E {
  spec stays_sound = (old self).is_sound(at, before) and is_cut(before, is_early)
  spec is_in_reach = not passes(is_early, (old self).ceiling(at))

  claim before read_item(_, position) { 0 <= position < (old self).size() }
  claim @is_like(old self)
  claim if stays_sound and succeeds { @is_sound(at, before) }
  claim if stays_sound and fails Contradiction(problem) {
    is_just(problem, @size(), at, @shape, before)
  }

  claim if stays_sound and is_in_reach and succeeds and has_shape(@size(), at, @shape, before) {
    is_bound(result, @size(), at, @shape, before, is_early)
  }

  proof runs_make_the_shape(self, at, before)

  // A rotated list's smallest items are at the back. Its last item has been read already, so it
  // takes no reads to pass over them.
  if @shape is :rotated {
    position = @back.seek(at, before, is_early)
    if position < @back.end { return position }
  }

  found = @front.seek(at, before, is_early)
  proof if stays_sound
      and is_in_reach
      and has_shape(@size(), at, @shape, before)
      and @front.end < @back.start {
    a_late_item_settles_a_bound(found, @front.end, @size(), at, before, is_early)
  }

  found
}

pub fn Layout.find<T: Copy, E>(
  edit self,
  at: fn(Int) -> T fails E,
  before: pure fn(T, T) -> Bool,
  target: T,
) -> Int? fails Contradiction | E {
  spec was_sound = (old self).is_sound(at, before)
  spec is_in_reach = (old self).reaches(target, :up_to_target, at, before)

  claim before read_item(_, position) { 0 <= position < (old self).size() }
  claim @is_like(old self)
  claim if was_sound and succeeds { @is_sound(at, before) }
  claim if was_sound and fails Contradiction(problem) {
    is_just(problem, @size(), at, @shape, before)
  }

  claim if was_sound and is_in_reach and succeeds and has_shape(@size(), at, @shape, before) {
    is_first_equal(result, 0, @size(), at, target)
  }

  proof runs_make_the_shape(self, at, before)
  @front.find(at, before, target)
    else @back.find(at, (a, b) => in_back_order(@shape, before, a, b), target)
}

// The items on the two sides of the turn differ, so the runs' ranges never touch.
pub fn Layout.equal_ranges<T: Copy, E>(
  edit self,
  at: fn(Int) -> T fails E,
  before: pure fn(T, T) -> Bool,
  target: T,
) -> List<Span> fails Contradiction | E {
  spec was_sound = (old self).is_sound(at, before)
  spec is_in_reach = (old self).reaches(target, :past_target, at, before)

  claim before read_item(_, position) { 0 <= position < (old self).size() }
  claim @is_like(old self)
  claim if was_sound and succeeds { @is_sound(at, before) }
  claim if was_sound and fails Contradiction(problem) {
    is_just(problem, @size(), at, @shape, before)
  }

  claim if was_sound and is_in_reach and succeeds and has_shape(@size(), at, @shape, before) {
    are_equal_ranges(result, @size(), at, target)
  }

  proof runs_make_the_shape(self, at, before)
  var spans = List<Span>()
  if @front.equal_range(at, before, target) is some(span) { spans.push(span) }
  if @back.equal_range(at, (a, b) => in_back_order(@shape, before, a, b), target) is some(span) {
    spans.push(span)
  }

  spans
}

pub fn Layout.find_window<T: Copy, E>(
  edit self,
  at: fn(Int) -> T fails E,
  before: pure fn(T, T) -> Bool,
  window: Window<T>,
) -> Found fails Contradiction | E {
  spec was_sound = (old self).is_sound(at, before)
  spec is_answerable = was_sound
    and (old self).reaches_window(window, at, before)
    and has_shape((old self).size(), at, old @shape, before)

  claim before read_item(_, position) { 0 <= position < (old self).size() }
  claim @is_like(old self)
  claim if was_sound and succeeds { @is_sound(at, before) and result.fits(@size()) }
  claim if was_sound and fails Contradiction(problem) {
    is_just(problem, @size(), at, @shape, before)
  }

  claim if is_answerable and succeeds {
    is_window_found(result, @size(), at, @shape, window, before)
  }

  proof runs_make_the_shape(self, at, before)
  var front = @front.between(at, before, window.low, window.high)
  proof if is_answerable {
    the_ceiling_speaks_for_the_skipped(self, front, window, at, before)
  }

  // If the item at a hill's ceiling is inside, so is all that lies between the runs.
  if front is some(stretch) and stretch.end == @front.end and stretch.end < @back.start {
    front = Stretch { ..stretch, end: @back.start }
  }

  prove if is_answerable {
    is_stretch_inside(front, 0, @back.start, at, window.low, window.high, before)
  }

  // The way down a hill meets the high end first.
  first = if @shape is :peaked { window.high } else { window.low }
  last = if @shape is :peaked { window.low } else { window.high }
  back = @back.between(at, (a, b) => in_back_order(@shape, before, a, b), first, last)
  proof if is_answerable {
    inside_in_back_order(back, @back.start, @size(), at, @shape, window, first, last, before)
    the_sides_make_the_window(
      Found { front, back },
      @back.start,
      @size(),
      at,
      @shape,
      window,
      before,
    )
  }

  Found { front, back }
}

pub fn Layout.nearest<T: Copy, E>(
  edit self,
  at: fn(Int) -> T fails E,
  before: pure fn(T, T) -> Bool,
  target: T,
  is_nearer: pure fn(T, T) -> Bool,
) -> Probe<T>? fails Contradiction | E {
  spec stays_sound = (old self).is_sound(at, before) and is_nearness(is_nearer, before, target)
  spec is_in_reach = (old self).reaches(target, :up_to_target, at, before)

  claim before read_item(_, position) { 0 <= position < (old self).size() }
  claim @is_like(old self)
  claim if stays_sound and succeeds {
    @is_sound(at, before) and if result is some(probe) { is_at(at, probe.position, probe.item) }
  }

  claim if stays_sound and fails Contradiction(problem) {
    is_just(problem, @size(), at, @shape, before)
  }

  claim if stays_sound and is_in_reach and succeeds and has_shape(@size(), at, @shape, before) {
    is_nearest(result?.position, 0, @size(), at, is_nearer)
  }

  proof runs_make_the_shape(self, at, before)
  proof if stays_sound { nearness_suits_back_order(@shape, before, target, is_nearer) }

  // The front run is only empty if the list is.
  front = try @front.nearest(at, before, target, is_nearer)
  proof if stays_sound and is_in_reach and has_shape(@size(), at, @shape, before) {
    higher_items_are_no_nearer(
      front.position, @front.end, @back.start, at, before, target, is_nearer,
    )
  }

  back = @back.nearest(at, (a, b) => in_back_order(@shape, before, a, b), target, is_nearer)
    else return front
  proof if stays_sound {
    the_nearer_side_wins(front.position, back.position, @back.start, @size(), at, is_nearer)
  }

  if is_nearer(back.item, front.item) { back } else { front }
}
