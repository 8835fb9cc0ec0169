// A search of a hill only reads its flat top if a higher item there could change the answer. These
// examples are small enough to check by eye, and flats.tests has generated ones.

import shapesearch { Span, Window, ascending, descending }
import ../indexed
import ./helpers/lists { mesa, million }
import ./helpers/reads { Reads, under_200 }
import ./helpers/searches { Batch, Question, Search, searched, searched_each }
import ./helpers/windows { at_least, closed, half_open, shown }
import ./scan { apart }

// The flat top's level, unless a test gives another.
const top = 100_000

// Only the flat top's own items can show that this one is there.
fn spiked_mesa(level: Int, position: Int) -> Int {
  if position == 700_001 { level + 1 } else { mesa(level, position) }
}

fn in_few_reads(search: Search, target: Int, hint: Int? = none) -> List<Int> {
  var reads = Reads { size: million, limit: under_200 }
  question = Question { search, shape: :peaked, target, hint }
  searched(million, i => reads.note(i, mesa(top, i)), question)
}

test "a target below the flat top takes few reads" {
  hint: Int? = each(none, 500, 999_999)
  expect in_few_reads(:lower_bound, 500, hint) == [500]
  expect in_few_reads(:find, 500, hint) == [500]
  expect in_few_reads(:nearest, 500, hint) == [500]
  expect in_few_reads(:upper_bound, 500, hint) == [501]
  expect in_few_reads(:equal_ranges, 500, hint) == [500, 501, 999_499, 999_500]
}

test "the start of the flat top takes few reads" {
  expect in_few_reads(each(:lower_bound, :find), 100_000) == [100_000]
}

test "a batch that doesn't need the flat top takes few reads" {
  targets = [10, 500, 100_000][..each(3, 0)].list()
  var reads = Reads { size: million, limit: under_200 }
  found =
    indexed.lower_bound_each(million, i => reads.note(i, mesa(top, i)), :peaked, targets, ascending)
  expect found == targets
}

test "a valley's flat bottom is passed over" {
  var reads = Reads { size: million, limit: under_200 }
  expect indexed.equal_ranges(million, i => reads.note(i, -mesa(top, i)), :peaked, -500, descending)
    == [Span { start: 500, end: 501 }, Span { start: 999_499, end: 999_500 }]
}

test "a spike in the flat top doesn't slow a search for a lower target" {
  var reads = Reads { size: million, limit: under_200 }
  expect indexed.find(million, i => reads.note(i, spiked_mesa(top, i)), :peaked, 500, ascending)
    == 500
}

test "a spike in the flat top is found by the searches that it matters to" {
  expect indexed.find_each(million, i => spiked_mesa(top, i), :peaked, [500, 100_001], ascending)
    == [some(500), some(700_001)]
  expect indexed.upper_bound(million, i => spiked_mesa(top, i), :peaked, 100_000, ascending)
    == 700_001
  expect indexed.equal_ranges(million, i => spiked_mesa(top, i), :peaked, 100_000, ascending)
    == [Span { start: 100_000, end: 700_001 }, Span { start: 700_002, end: 900_000 }]
}

fn nearest_in_few_reads(
  at: fn(Int) -> Int,
  target: Int,
  before: pure fn(Int, Int) -> Bool,
  distance: pure fn(Int, Int) -> Int,
  hint: Int?,
) -> Int? {
  var reads = Reads { size: million, limit: under_200 }
  indexed.nearest(million, i => reads.note(i, at(i)), :peaked, target, before, distance, hint)
}

test "the nearest item to a flat top's level takes few reads" {
  hint: Int? = each(none, 500_000)
  expect nearest_in_few_reads(i => mesa(1000, i), 1000, ascending, apart, hint) == 1000
  expect nearest_in_few_reads(i => mesa(1000, i), 1000, ascending, (a, b) => apart(a, b) / 10, hint)
    == 991
  expect nearest_in_few_reads(i => -mesa(1000, i), -1000, descending, apart, hint) == 1000
}

test "a batch of nearest items that ends at a flat top's level takes few reads" {
  var reads = Reads { size: million, limit: under_200 }
  batch = Batch {
    search: :nearest,
    shape: :peaked,
    targets: [10, 500, 1000],
    hint: each(none, some(500_000)),
  }

  expect searched_each(million, i => reads.note(i, mesa(1000, i)), batch).map(found => found[0])
    == [10, 500, 1000]
}

test "a spike is only looked for by nearest if a target is above the flat top" {
  expect nearest_in_few_reads(i => spiked_mesa(1000, i), 1000, ascending, apart, none) == 1000
  expect indexed.nearest_each(
    million,
    i => spiked_mesa(1000, i),
    :peaked,
    [1000, 1002],
    ascending,
    apart,
  ) == [some(1000), some(700_001)]
}

fn ranges_in_few_reads(at: fn(Int) -> Int, window: Window<Int>, hint: Int? = none) -> Text {
  var reads = Reads { size: million, limit: under_200 }
  shown(indexed.window_ranges(million, i => reads.note(i, at(i)), :peaked, window, ascending, hint))
}

test "a window that holds the whole flat top takes few reads" {
  expect ranges_in_few_reads(i => mesa(top, i), at_least(500)) == "500..999500"
  expect ranges_in_few_reads(i => spiked_mesa(top, i), at_least(500)) == "500..999500"

  var reads = Reads { size: million, limit: under_200 }
  expect indexed.window_count(
    million,
    i => reads.note(i, mesa(top, i)),
    :peaked,
    at_least(500),
    ascending,
  ) == 999_000
}

test "a window below the flat top takes few reads" {
  hint: Int? = each(none, 500, 999_999)
  expect ranges_in_few_reads(i => mesa(top, i), half_open(500, 600), hint)
    == "500..600, 999400..999500"
  expect ranges_in_few_reads(i => mesa(top, i), half_open(500, 100_000), hint)
    == "500..100000, 900000..999500"
}

test "a spike in the flat top is left out of a window that it's too high for" {
  expect shown(
    indexed.window_ranges(
      million,
      i => spiked_mesa(top, i),
      :peaked,
      closed(500, 100_000),
      ascending,
    )
  ) == "500..700001, 700002..999500"
}

test "a batch finds the spike for an earlier window, though its last doesn't need it" {
  expect indexed.window_count_each(
    million,
    i => spiked_mesa(top, i),
    :peaked,
    [closed(0, 100_000), at_least(500)],
    ascending,
  ) == [999_999, 999_000]
  expect indexed.window_count_each(
    million,
    i => spiked_mesa(top, i),
    :peaked,
    [closed(0, 100_000), half_open(0, 100_000)],
    ascending,
  ) == [999_999, 200_000]
}

test "a batch doesn't read the flat top for a window that leaves no room for an item" {
  var reads = Reads { size: million, limit: under_200 }
  windows = [half_open(500, 600), closed(300_000, 200_000)]
  expect indexed.window_count_each(
    million,
    i => reads.note(i, mesa(top, i)),
    :peaked,
    windows,
    ascending,
  ) == [200, 0]
}
