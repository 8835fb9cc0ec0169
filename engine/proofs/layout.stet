// Lemmas that tie what's true of a layout's two runs to the shape of the whole list.

part of layout

proof fn back_order_is_an_order<T>(shape: Shape, before: pure fn(T, T) -> Bool) {
  claim if is_order(before) { is_order<T>((a, b) => in_back_order(shape, before, a, b)) }

  if not is_order(before) { return }
  unfold is_order<T>((a, b) => in_back_order(shape, before, a, b))

  // Reversing an order leaves it total and transitive.
  prove every x: T? {
    every y: T? {
      (is_less((a, b) => in_back_order(shape, before, a, b), x, y)
        == not (is_less((a, b) => in_back_order(shape, before, a, b), y, x) or identical(x, y)))
    }
  } by {
    terms.order_is_total(before, x, y)
  }

  prove every x: T? {
    every y: T? {
      every z: T? {
        if is_less((a, b) => in_back_order(shape, before, a, b), x, y)
            and is_less((a, b) => in_back_order(shape, before, a, b), y, z) {
          is_less((a, b) => in_back_order(shape, before, a, b), x, z)
        }
      }
    }
  } by {
    if is_less(before, x, y) and is_less(before, y, z) {
      terms.order_is_transitive(before, x, y, z)
    }

    if is_less(before, z, y) and is_less(before, y, x) {
      terms.order_is_transitive(before, z, y, x)
    }
  }
}

// If the list has its shape then both runs are sorted, and a run's report contradicts that shape.
proof fn runs_make_the_shape<T, E>(
  layout: Layout<T>,
  at: fn(Int) -> T fails E,
  before: pure fn(T, T) -> Bool,
) {
  spec (shape, front, back) = (layout.shape, layout.front, layout.back)

  claim if layout.is_sound(at, before) and has_shape(back.end, at, shape, before) {
    (if front.end == back.start {
      is_first_fall(front.end, back.end, at, before)
    } else {
      shape is :peaked and front.end > 0
    })
      and is_sorted(at, before, 0, front.end)
      and is_sorted(at, (a, b) => in_back_order(shape, before, a, b), back.start, back.end)
      and (if shape is :rotated { is_sorted(at, before, back.start, back.end) })
      and (back.start == back.end
        or (front.end > 0 and falls(at, before, back.start - 1, back.start)))
      and every i in front.end..back.start {
        not is_less(before, item_at(at, i), item_at(at, front.end - 1))
      }
  }

  claim if layout.is_sound(at, before) {
    every problem: Contradiction {
      if layout.is_broken(problem, at, before) { is_just(problem, back.end, at, shape, before) }
    }
  }

  if not layout.is_sound(at, before) { return }
  if shape is :sorted and has_shape(back.end, at, shape, before) {
    terms.unflawed_is_sorted(back.end, at, before)
  }

  sides_of_seam_are_sorted(front.end, front.landmarks, back.end, at, before)
  sides_of_summit_are_sorted(
    (front.anchor else -1) + 1,
    front.end,
    back.start - 1,
    back.end,
    at,
    before,
  )

  // What falls in a hill's back order rises in the list's.
  prove every i in 0..back.end {
    every j in 0..back.end {
      falls(at, (a, b) => in_back_order(shape, before, a, b), i, j)
        == if shape is :peaked { rises(at, before, i, j) } else { falls(at, before, i, j) }
    }
  }

  prove every problem: Contradiction {
    if layout.is_broken(problem, at, before) { is_just(problem, back.end, at, shape, before) }
  } by {
    a_broken_run_is_a_flaw(layout, problem, at, before)
  }
}

inline spec fn Layout.is_broken<T, E>(
  self,
  problem: Contradiction,
  at: fn(Int) -> T fails E,
  before: pure fn(T, T) -> Bool,
) -> Bool {
  @front.is_broken(problem, at, before)
    or @back.is_broken(problem, at, (a, b) => in_back_order(@shape, before, a, b))
    or (@shape is :rotated and @back.is_broken(problem, at, before))
}

proof fn a_broken_run_is_a_flaw<T, E>(
  layout: Layout<T>,
  problem: Contradiction,
  at: fn(Int) -> T fails E,
  before: pure fn(T, T) -> Bool,
) {
  spec (shape, front, back) = (layout.shape, layout.front, layout.back)

  require is_order(before), layout.shows_its_turn(at, before), layout.is_broken(problem, at, before)

  claim is_just(problem, back.end, at, shape, before)

  if is_just(problem, back.end, at, shape, before) { return }
  prove every i in 0..front.end {
    every j in 0..front.end {
      not (names(problem, i, j, front.landmarks) and clashes(i, j, front.anchor, at, before))
    }
  } by {
    a_clash_is_a_flaw(layout, problem, i, j, at, before)
  }

  prove every i in back.start..back.end {
    every j in back.start..back.end {
      not (names(problem, i, j, back.landmarks)
        and clashes(i, j, back.anchor, at, (a, b) => in_back_order(shape, before, a, b)))
    }
  } by {
    a_clash_is_a_flaw(layout, problem, i, j, at, before)
  }
}

proof fn a_clash_is_a_flaw<T, E>(
  layout: Layout<T>,
  problem: Contradiction,
  i: Int,
  j: Int,
  at: fn(Int) -> T fails E,
  before: pure fn(T, T) -> Bool,
) {
  spec (shape, front, back) = (layout.shape, layout.front, layout.back)
  spec turn = back.start

  require is_order(before), layout.shows_its_turn(at, before)
  require 0 <= i < j < back.end, names(problem, i, j, front.landmarks)
  require if j < front.end {
    clashes(i, j, front.anchor, at, before)
  } else if shape is :peaked {
    turn <= i and rises(at, before, i, j) and not rises(at, before, turn, i)
  } else {
    turn <= i and falls(at, before, i, j)
  }

  claim is_just(problem, back.end, at, shape, before)

  unfold names(problem, i, j, front.landmarks)
  unfold is_just(problem, back.end, at, shape, before)
  if shape is :sorted { show_flaw(problem.positions, at, shape, before, i, j, i, j) }
  if shape is :rotated {
    show_flaw(problem.positions, at, shape, before, i, j, turn - 1, turn)
    show_flaw(problem.positions, at, shape, before, turn - 1, turn, i, j)
    show_flaw(problem.positions, at, shape, before, i, j, 0, turn - 1)
  }

  if shape is :peaked {
    show_flaw(problem.positions, at, shape, before, i, j, j, turn - 1)
    show_flaw(problem.positions, at, shape, before, turn - 1, i, i, j)
  }
}

// Wherever a hill first falls, the items up to there are no lower than the last one before `end`.
proof fn a_late_item_settles_a_bound<T, E>(
  position: Int,
  end: Int,
  size: Int,
  at: fn(Int) -> T fails E,
  before: pure fn(T, T) -> Bool,
  is_early: pure fn(T) -> Bool,
) {
  require is_order(before), is_cut(before, is_early), has_shape(size, at, :peaked, before)
  require position < end <= size,
    is_sorted(at, before, 0, end),
    splits(position, 0, end, at, is_early)

  claim is_bound(position, size, at, :peaked, before, is_early)

  decreases size - end

  if end == size or falls(at, before, end - 1, end) { return }
  a_late_item_settles_a_bound(position, end + 1, size, at, before, is_early)
}

// The items between the runs are no lower than the front's last one, which is at least the target.
proof fn higher_items_are_no_nearer<T, E>(
  found: Int,
  end: Int,
  turn: Int,
  at: fn(Int) -> T fails E,
  before: pure fn(T, T) -> Bool,
  target: T,
  is_nearer: pure fn(T, T) -> Bool,
) {
  spec ceiling = item_at(at, end - 1)

  require is_order(before), is_nearness(is_nearer, before, target)
  require is_nearest(found, 0, end, at, is_nearer)
  require end == turn or (end < turn and not is_less(before, ceiling, some(target)))
  require every i in end..turn { not is_less(before, item_at(at, i), ceiling) }

  claim is_nearest(found, 0, turn, at, is_nearer)
}

proof fn nearness_suits_back_order<T>(
  shape: Shape,
  before: pure fn(T, T) -> Bool,
  target: T,
  is_nearer: pure fn(T, T) -> Bool,
) {
  require is_nearness(is_nearer, before, target)
  claim is_nearness(is_nearer, (a, b) => in_back_order(shape, before, a, b), target)

  prove every outer: T? {
    every inner: T? {
      if outer is not none
          and is_between(inner, outer, some(target), (a, b) => in_back_order(shape, before, a, b)) {
        is_between(inner, outer, some(target), before)
      }
    }
  }
}

proof fn the_nearer_side_wins<T, E>(
  front: Int,
  back: Int,
  turn: Int,
  size: Int,
  at: fn(Int) -> T fails E,
  is_nearer: pure fn(T, T) -> Bool,
) {
  spec are_nearest =
    is_nearest(front, 0, turn, at, is_nearer) and is_nearest(back, turn, size, at, is_nearer)
  spec winner = if is_less(is_nearer, item_at(at, back), item_at(at, front)) { back } else { front }

  require is_ranking(is_nearer)

  claim if are_nearest { is_nearest(winner, 0, size, at, is_nearer) }

  if not are_nearest { return }
  (a, b) = (item_at(at, front), item_at(at, back))

  // Each item is compared with the winner by way of its own side's nearest.
  prove every i in 0..size {
    if i < winner {
      is_less(is_nearer, item_at(at, winner), item_at(at, i))
    } else {
      not is_less(is_nearer, item_at(at, i), item_at(at, winner))
    }
  } by {
    rank(is_nearer, a, item_at(at, i), b)
    rank(is_nearer, b, item_at(at, i), a)
    rank(is_nearer, b, a, item_at(at, i))
    rank(is_nearer, item_at(at, i), a, b)
  }
}

// The items between the runs are inside the window just if the front's last one is.
proof fn the_ceiling_speaks_for_the_skipped<T, E>(
  layout: Layout<T>,
  found: Stretch?,
  window: Window<T>,
  at: fn(Int) -> T fails E,
  before: pure fn(T, T) -> Bool,
) {
  spec (end, turn) = (layout.front.end, layout.back.start)

  require is_order(before), layout.reaches_window(window, at, before), end == turn or end > 0
  require is_stretch_inside(found, 0, end, at, window.low, window.high, before)
  require every i in end..turn { not is_less(before, item_at(at, i), item_at(at, end - 1)) }

  claim every i in end..turn {
    is_inside(item_at(at, i), window.low, window.high, before) == covers(found, end - 1)
  }
}

proof fn inside_in_back_order<T, E>(
  found: Stretch?,
  start: Int,
  end: Int,
  at: fn(Int) -> T fails E,
  shape: Shape,
  window: Window<T>,
  first: End<T>,
  last: End<T>,
  before: pure fn(T, T) -> Bool,
) {
  require every i in start..end { item_at(at, i) is not none }
  require identical(first, if shape is :peaked { window.high } else { window.low })
  require identical(last, if shape is :peaked { window.low } else { window.high })
  require is_stretch_inside(
    found,
    start,
    end,
    at,
    first,
    last,
    (a, b) => in_back_order(shape, before, a, b),
  )
  claim is_stretch_inside(found, start, end, at, window.low, window.high, before)
}

proof fn the_sides_make_the_window<T, E>(
  found: Found,
  turn: Int,
  size: Int,
  at: fn(Int) -> T fails E,
  shape: Shape,
  window: Window<T>,
  before: pure fn(T, T) -> Bool,
) {
  require 0 <= turn <= size, (found.front?.end else 0) <= turn
  require if found.back is some(back) { turn <= back.start and back.end <= size }
  require is_stretch_inside(found.front, 0, turn, at, window.low, window.high, before)
  require is_stretch_inside(found.back, turn, size, at, window.low, window.high, before)
  require if shape is not :peaked {
    is_sorted(at, before, 0, turn)
      and (turn == size
        or (shape is :rotated
          and is_sorted(at, before, turn, size)
          and falls(at, before, turn - 1, turn)))
  }

  claim is_window_found(found, size, at, shape, window, before)
}
