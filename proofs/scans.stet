// Lemmas that turn the engine's claims about an indexing function into ones about a list of Ints.

part of proved

// What terms.is_flaw says of a list of Ints.
spec fn is_flaw(items: [Int], shape: Shape, suspects: Suspects) -> Bool {
  Suspects { i, j, k, l } = suspects
  0 <= i < j < items.size
    and 0 <= k < items.size
    and 0 <= l < items.size
    and items[j] < items[i]
    and match shape {
      :sorted => true
      :rotated =>
        (j <= k < l and items[l] < items[k]) or (k <= i and j <= l and items[k] < items[l])
      :peaked => j <= k < l and items[k] < items[l]
    }
}

proof fn flaws_break_the_shape(items: [Int], shape: Shape) {
  claim every suspects: Suspects {
    if suspects.are_among(range_list(0, items.size)) and has_shape(items, shape) {
      not is_flaw(items, shape, suspects)
    }
  } by {
    a_flaw_contradicts(items, shape, suspects, range_list(0, items.size))
  }

  claim every problem: Contradiction {
    every suspects: Suspects {
      if suspects.are_among(problem.positions)
          and are_positions(problem.positions, items)
          and is_flaw(items, shape, suspects) {
        contradicts(problem.positions, items, shape) and not has_shape(items, shape)
      }
    }
  } by {
    a_flaw_contradicts(items, shape, suspects, problem.positions)
  }
}

proof fn a_flaw_contradicts(items: [Int], shape: Shape, suspects: Suspects, positions: [Int]) {
  require suspects.are_among(positions),
    are_positions(positions, items),
    is_flaw(items, shape, suspects)
  claim contradicts(positions, items, shape) and not has_shape(items, shape)

  Suspects { i, j, k, l } = suspects
  has_no_flaw(items, shape, i, j, k, l)

  // Picking out the named items keeps their order, and so keeps the flaw.
  picked = positions.map(position => items[position])
  has_no_flaw(
    picked,
    shape,
    positions.find(i) else never,
    positions.find(j) else never,
    positions.find(k) else never,
    positions.find(l) else never,
  )
}

proof fn has_no_flaw(items: [Int], shape: Shape, i: Int, j: Int, k: Int, l: Int) {
  require 0 <= i < items.size, 0 <= j < items.size, 0 <= k < items.size, 0 <= l < items.size
  claim if has_shape(items, shape) and i < j and items[j] < items[i] {
    match shape {
      :sorted => false
      :rotated =>
        not (j <= k < l and items[l] < items[k]) and not (k <= i and j <= l and items[k] < items[l])
      :peaked => not (j <= k < l and items[k] < items[l])
    }
  }

  if not (i < j and items[j] < items[i]) { return }
  if (j <= k < l and items[l] < items[k]) or (k <= i and j <= l and items[k] < items[l]) {
    // Wherever the list is turned, two of the four are left out of order.
    prove every turn in 0..=items.size { not is_in_order(items[turn..] + items[..turn]) } by {
      rotation_moves(items, turn, i)
      rotation_moves(items, turn, j)
      rotation_moves(items, turn, k)
      rotation_moves(items, turn, l)
    }
  }

  if j <= k < l and items[k] < items[l] {
    prove every turn in 0..=items.size {
      not (is_in_order(items[..turn]) and is_in_order(items[turn..].reversed()))
    } by {
      // Either the fall is on the way up, or the rise is on the way down.
      if j < turn {
        prove items[..turn][j] < items[..turn][i]
      } else {
        prove items[turn..].reversed()[items.size - 1 - k]
          < items[turn..].reversed()[items.size - 1 - l]
      }
    }
  }
}

proof fn rotation_moves(items: [Int], turn: Int, i: Int) {
  require 0 <= turn <= items.size, 0 <= i < items.size
  claim (items[turn..] + items[..turn])[if i < turn { i + items.size - turn } else { i - turn }]
    == items[i]
}

// What answers.is_bound says of a list of Ints.
spec fn is_bound(position: Int, items: [Int], shape: Shape, least: Int) -> Bool {
  turn = first_fall(items)
  (shape is :rotated and position < items.size and splits(position, turn, items.size, items, least))
    or (splits(position, 0, turn, items, least)
      and if shape is :rotated { splits(items.size, turn, items.size, items, least) })
}

spec fn splits(position: Int, start: Int, end: Int, items: [Int], least: Int) -> Bool {
  start <= position <= end and every i, item in items {
    if start <= i < end { (item < least) == (i < position) }
  }
}

proof fn a_bound_is_scanned(position: Int, items: [Int], shape: Shape, least: Int) {
  about is_bound(position, items, shape, least)

  require is_bound(position, items, shape, least)

  claim position == scanned_bound(items, shape, least)

  unfold scanned_bound(items, shape, least)
}

// A bisection in memory only says which items are beside its answer.
proof fn neighbors_make_a_bound(items: [Int], least: Int) {
  claim if has_shape(items, :sorted) {
    every position in 0..=items.size {
      if (position == 0 or items[position - 1] < least)
          and (position == items.size or items[position] >= least) {
        position == scanned_bound(items, :sorted, least)
      }
    }
  }

  unfold has_shape(items, :sorted)
  unfold scanned_bound(items, :sorted, least)
}

// And it only says that the two items which it reports are out of order.
proof fn a_fall_contradicts(items: [Int], positions: [Int]) {
  claim if positions is [i, j] and 0 <= i <= j < items.size and items[j] < items[i] {
    contradicts(positions, items, :sorted) and not has_shape(items, :sorted)
  }

  if positions is [i, j] and 0 <= i < j < items.size {
    has_no_flaw(items, :sorted, i, j, i, j)
    has_no_flaw(positions.map(position => items[position]), :sorted, 0, 1, 0, 1)
  }
}

spec fn finds_the_window(found: Found, items: [Int], window: Window<Int>) -> Bool {
  found.fits(items.size) and every i, item in items { is_inside(item, window) == found.has(i) }
}

proof fn a_length_is_a_count(items: [Int], window: Window<Int>) {
  claim every found: Found {
    if finds_the_window(found, items, window) {
      found.length() == items.count(item => is_inside(item, window))
    }
  } by {
    count_up_to(items.size, found, items, window)
  }
}

proof fn lengths_are_counts(items: [Int], windows: [Window<Int>]) {
  claim every window in windows {
    every found: Found {
      if finds_the_window(found, items, window) {
        found.length() == items.count(item => is_inside(item, window))
      }
    }
  } by {
    a_length_is_a_count(items, window)
  }
}

spec fn stretch_of(span: Span?) -> Stretch? {
  Span { start, end } = try span
  if 0 <= start < end { Stretch { start, end } } else { none }
}

// How much of the stretch lies before this position.
spec fn part_before(position: Int, found: Stretch?) -> Int {
  if found is some(stretch) { max(min(stretch.end, position) - stretch.start, 0) } else { 0 }
}

proof fn count_up_to(end: Int, found: Found, items: [Int], window: Window<Int>) {
  require 0 <= end <= items.size, finds_the_window(found, items, window)
  claim items[..end].count(item => is_inside(item, window))
    == part_before(end, found.front) + part_before(end, found.back)
  decreases end

  if end > 0 { count_up_to(end - 1, found, items, window) }
}
