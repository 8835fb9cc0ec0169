// Counts what the searches read. The items come from formulas, so the lists can be huge.

import shapesearch { ascending }
import ../indexed

type Size40 = Int where 1 <= it <= 1 << 40

// The number of bits in n, which is how many halvings bring it to nothing.
fn bits(n: Int) -> Int {
  if n == 0 { 0 } else { n.to_radix(2, 1).size }
}

fn counted(item: Int, edit reads: Int) -> Int {
  reads += 1
  item
}

test "bisection reads one item for each bit of the size" (size: Size40, pick: Size40) {
  var reads = 0
  target = pick % (size + 1)
  expect indexed.lower_bound(size, i => counted(i, edit reads), :sorted, target, ascending)
    == target
  expect reads <= bits(size)
}

test "galloping reads two items for each bit of the hint's error" (pick: Size40, error: i32) {
  var reads = 0
  target = pick + (1 << 32)
  hint = target + error
  found =
    indexed.lower_bound(1 << 50, i => counted(i, edit reads), :sorted, target, ascending, hint)
  expect found == target
  expect reads <= 2 * bits(Int(error).abs()) + 2
}
