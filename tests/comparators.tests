// The caller's comparator says which items are equal, and its distance says which is nearest. The
// proofs only cover Ints in ascending order, and distances that are integers.

import shapesearch { Contradiction, Shape, ascending }
import ../indexed
import ./helpers/lists { all_lists }
import ./helpers/reads { Reads }
import ./scan { apart }

// Of two items that are equally far from the target, this prefers the one above it.
fn apart_then_below(item: Int, target: Int) -> (Int, Bool) { (apart(item, target), item < target) }

test "a distance can be a pair, whose second part breaks a tie" {
  (items, shape, by_number, by_pair) = each(
    ([1, 3, 7, 9], Shape.sorted, 1, 2),
    ([3, 7, 9, 1], Shape.rotated, 0, 1),
    ([1, 3, 9, 7], Shape.peaked, 1, 3),
  )

  expect shapesearch.nearest(items, shape, 5, ascending, apart) == by_number
  expect shapesearch.nearest(items, shape, 5, ascending, apart_then_below) == by_pair
}

type BadOrder = less_or_equal | not_equal | always_true

fn BadOrder.before(self, a: Int, b: Int) -> Bool {
  match self {
    :less_or_equal => a <= b
    :not_equal => a != b
    :always_true => true
  }
}

// Any answer or contradiction will do. A find that hung would overrun the test's time limit.
test "a comparator that isn't a strict order can't make a find hang or read outside the list" {
  order = each(BadOrder.all)
  shape = each(Shape.all)
  size = each(0..=6)
  hints = [none] + List.filled_by(size, i => some(i))

  // These lists have 0, 2 and 4, so halving gives every list of 0, 1 and 2.
  for doubled in all_lists(size, levels: 3) {
    items = doubled.map(item => item / 2)
    for target in 0..=2 {
      for hint in hints {
        _ = shapesearch.find(
          items,
          shape,
          target,
          (a, b) => order.before(a, b),
          hint,
        ) catch Contradiction(_) {
          none
        }

        var reads = Reads { size: items.size }
        _ = indexed.find(
          size,
          i => reads.note(i, items[i]),
          shape,
          target,
          (a, b) => order.before(a, b),
          hint,
        ) catch Contradiction(_) {
          none
        }
      }
    }
  }
}
