import ./shapesearch { ascending }

const largest = Int.max_value()

test "the largest size and the wildest hints don't overflow" {
  target = each(0, 1, largest / 2, largest - 1)
  hint: Int? = each(none, Int.min_value(), -1, 0, largest / 2, largest - 1, largest)
  expect lower_bound(largest, i => i, :sorted, target, ascending, hint) == target
  expect upper_bound(largest, i => i, :sorted, target, ascending, hint) == target + 1
}

data Unreadable { position: Int }

fn unreadable(position: Int) -> Int { fail Unreadable { position } }

test "the indexing function's failure reaches the caller" {
  expect lower_bound(9, unreadable, :sorted, 1, ascending) fails Unreadable { position: 4 }
}
