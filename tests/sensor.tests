// A sensor's readings have long flats, where it's stuck, saturated or idle.

import shapesearch { Shape }
import ./cost { counted }
import ./searches { Batch, searched_each, with_target }

const size = 1_000_000

// The sensor saturates at 1,000.
fn mesa(position: Int) -> Int { min(min(position, 999_999 - position), 1000) }

test "a batch with no targets reads nothing" {
  shape = each(Shape.rotated, :peaked)
  batch = Batch { search: each(with_target), shape, targets: [], hint: each(none, some(5)) }
  var reads = 0
  found = searched_each(
    size,
    i => counted(if shape is :rotated { 7 } else { mesa(i) }, edit reads),
    batch,
  )
  expect found.is_empty()
  expect reads == 0
}
