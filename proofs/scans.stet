// Lemmas that turn the engine's claims about an indexing function into ones about a list of Ints.

part of proved

// A lemma's lists and numbers have no limits unless it says so.
spec fn fits_in_memory(items: [Int]) -> Bool {
  items.size <= 1 << 48 and every item in items { Int.min_value() <= item <= Int.max_value() }
}

proof fn translate_items(items: [Int]) {
  require fits_in_memory(items)
  claim terms.is_order<read Int>(ascending)
  claim every position, item in items { terms.is_at<read Int>(i => items[i], position, item) }

  unfold terms.is_order<read Int>(ascending)
  prove every position, item in items { terms.is_at<read Int>(i => items[i], position, item) } by {
    unfold terms.item_at<read Int>(i => items[i], position)
  }
}

proof fn translate(items: [Int], shape: Shape) {
  require fits_in_memory(items)
  claim terms.is_order<read Int>(ascending)
  claim every position, item in items { terms.is_at<read Int>(i => items[i], position, item) }
  claim if has_shape(items, shape) {
    terms.has_shape<read Int>(items.size, i => items[i], shape, ascending)
  }

  claim every problem: Contradiction {
    if terms.is_just<read Int>(problem, items.size, i => items[i], shape, ascending) {
      contradicts(problem.positions, items, shape) and not has_shape(items, shape)
    }
  }

  translate_items(items)
  translate_flaw(items, range_list(0, items.size), shape)
  prove every problem: Contradiction {
    if terms.is_just<read Int>(problem, items.size, i => items[i], shape, ascending) {
      contradicts(problem.positions, items, shape) and not has_shape(items, shape)
    }
  } by {
    translate_flaw(items, problem.positions, shape)
  }
}

proof fn translate_flaw(items: [Int], positions: [Int], shape: Shape) {
  require fits_in_memory(items)
  require terms.is_increasing(positions), every position in positions { 0 <= position < items.size }
  claim if terms.has_flaw<read Int>(positions, i => items[i], shape, ascending) {
    not has_shape(items, shape) and not has_shape(positions.map(position => items[position]), shape)
  }

  picked = positions.map(position => items[position])
  if not has_shape(items, shape) and not has_shape(picked, shape) { return }
  translate_items(items)
  unfold terms.has_flaw<read Int>(positions, i => items[i], shape, ascending)
  prove every a, i in positions {
    every b, j in positions {
      every c, k in positions {
        every d, l in positions {
          not terms.is_flaw<read Int>(n => items[n], shape, ascending, i, j, k, l)
        }
      }
    }
  } by {
    has_no_flaw(items, shape, i, j, k, l)
    has_no_flaw(picked, shape, a, b, c, d)
    prove (i < j) == (a < b),
      (k < l) == (c < d),
      (j <= k) == (b <= c),
      (k <= i) == (c <= a),
      (j <= l) == (b <= d)
  }
}

proof fn has_no_flaw(items: [Int], shape: Shape, i: Int, j: Int, k: Int, l: Int) {
  require 0 <= i < items.size, 0 <= j < items.size, 0 <= k < items.size, 0 <= l < items.size
  claim if has_shape(items, shape) and i < j and items[j] < items[i] {
    match shape {
      :sorted => false
      :rotated =>
        not (j <= k < l and items[l] < items[k]) and not (k <= i and j <= l and items[k] < items[l])
      :peaked => not (j <= k < l and items[k] < items[l])
    }
  }

  if not (i < j and items[j] < items[i]) { return }
  if (j <= k < l and items[l] < items[k]) or (k <= i and j <= l and items[k] < items[l]) {
    prove every turn in 0..=items.size { not is_in_order(items[turn..] + items[..turn]) } by {
      rotation_moves(items, turn, i)
      rotation_moves(items, turn, j)
      rotation_moves(items, turn, k)
      rotation_moves(items, turn, l)
    }
  }

  if j <= k < l and items[k] < items[l] {
    prove every turn in 0..=items.size {
      not (is_in_order(items[..turn]) and is_in_order(items[turn..].reversed()))
    } by {
      if j < turn {
        prove items[..turn][j] < items[..turn][i]
      } else {
        prove items[turn..].reversed()[items.size - 1 - k]
          < items[turn..].reversed()[items.size - 1 - l]
      }
    }
  }
}

proof fn rotation_moves(items: [Int], turn: Int, i: Int) {
  require 0 <= turn <= items.size, 0 <= i < items.size
  claim (items[turn..] + items[..turn])[if i < turn { i + items.size - turn } else { i - turn }]
    == items[i]
}
