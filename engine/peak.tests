import /tests/helpers/reads { Reads }
import ./order { sorts_before }

// Returns the positions that a climb to an item of at least 1 reads. Just one item is that high.
fn climb_to_spike(size: Int, spike: Position, beacon: Probe<Int>?) -> List<Int> {
  var reads = Reads { size }
  summit = find_summit(
    size,
    i => reads.note(i, Int(i == spike)),
    sorts_before,
    item => item < 1,
    none,
    beacon,
  )

  expect summit?.first == spike and summit?.last == spike
  reads.positions()
}

test "a beacon only leaves reads out of a climb" {
  size = each(1..=70)
  for spike in 0..size {
    usual = climb_to_spike(size, spike, none)
    probes = climb_to_spike(size, spike, Probe { position: spike, item: 1 })
    expect probes == usual.filter(i => probes.has(i))
  }
}

test "with a beacon, the largest flat takes two reads for each bit" (spike: Position) {
  expect climb_to_spike(Int.max_value(), spike, Probe { position: spike, item: 1 }).size <= 2 * 63
}

test "a beacon that lies beyond a lower item is reported" {
  items = [9, 0, 0, 1, 1, 1, 0, 0, 9]
  (position, positions) = each((0, [0, 2, 4]), (8, [4, 7, 8]))
  beacon = Probe { position, item: items[position] }
  expect find_summit(
    items.size,
    i => items[i],
    sorts_before,
    item => item < 5,
    none,
    beacon,
  ) fails Contradiction(problem) and problem.positions == positions
}
