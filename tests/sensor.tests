// A sensor's readings have long flats, where it's stuck, saturated or idle.

import shapesearch { ascending, descending }
import ../indexed
import ./helpers/reads { Reads, under_200 }
import ./helpers/searches { Batch, searched_each }
import ./scan { apart }

const size = 1_000_000

// The sensor saturates at 1,000.
fn mesa(position: Int) -> Int { min(min(position, 999_999 - position), 1000) }

fn spiked_mesa(position: Int) -> Int {
  if position == 700_001 { 1001 } else { mesa(position) }
}

fn nearest_in_few_reads(
  at: fn(Int) -> Int,
  target: Int,
  before: pure fn(Int, Int) -> Bool,
  distance: pure fn(Int, Int) -> Int,
  hint: Int?,
) -> Int? {
  var reads = Reads { size, limit: under_200 }
  indexed.nearest(size, i => reads.note(i, at(i)), :peaked, target, before, distance, hint)
}

test "the nearest item to a flat top's level takes few reads" {
  hint: Int? = each(none, 500_000)
  expect nearest_in_few_reads(mesa, 1000, ascending, apart, hint) == 1000
  expect nearest_in_few_reads(mesa, 1000, ascending, (a, b) => apart(a, b) / 10, hint) == 991
  expect nearest_in_few_reads(i => -mesa(i), -1000, descending, apart, hint) == 1000
}

test "so does a batch that ends at that level" {
  var reads = Reads { size, limit: under_200 }
  batch = Batch {
    search: :nearest,
    shape: :peaked,
    targets: [10, 500, 1000],
    hint: each(none, some(500_000)),
  }

  expect searched_each(size, i => reads.note(i, mesa(i)), batch).map(found => found[0])
    == [10, 500, 1000]
}

test "a spike in the flat top is only looked for if a target is above the flat" {
  expect nearest_in_few_reads(spiked_mesa, 1000, ascending, apart, none) == 1000
  expect indexed.nearest_each(size, spiked_mesa, :peaked, [1000, 1002], ascending, apart)
    == [some(1000), some(700_001)]
}

// The readings idle at zero for the first quarter of the list.
fn idler(length: Int, position: Int) -> Int {
  if position < length / 4 { 0 } else { min(position + 1 - length / 4, length - position) }
}

test "a hint in a flat foot doesn't make the top costly" {
  var reads = Reads { size, limit: under_200 }
  hint = each(0, 125_000, 249_999, 999_999)
  expect indexed.peak(size, i => reads.note(i, idler(size, i)), ascending, hint) == 624_999
}

test "nor does one in a foot that comes after the top" {
  var reads = Reads { size, limit: under_200 }
  expect indexed.peak(size, i => reads.note(i, idler(size, 999_999 - i)), ascending, 999_999)
    == 374_999
}

test "nor does one in the foot of a trillion items" {
  trillion = size * size
  var reads = Reads { size: trillion }
  hint = each(0, 125_000_000_000)
  expect indexed.peak(trillion, i => reads.note(i, idler(trillion, i)), ascending, hint)
    == 624_999_999_999
  expect reads.count() < 400
}

test "a narrow rise is still found from a hint in its foot" {
  items = List<Int>.filled(700_000, 0) + [5, 7, 6] + List<Int>.filled(299_997, 0)
  expect shapesearch.peak(items, ascending, hint: 0) == 700_001
}
