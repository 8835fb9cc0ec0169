// A kiln's log warms up, holds its heat and cools. Most searches of it needn't read the hold.

import shapesearch { Span, Window, ascending, descending }
import ../indexed
import ./helpers/reads { Reads, under_200 }
import ./helpers/searches { Question, Search, searched }
import ./helpers/windows { at_least, closed, half_open, shown }
import ./scan

const size = 1_000_000

fn heat(position: Int) -> Int { min(min(position, 100_000), 999_999 - position) }

// Only the hold's own items can show that this one is there.
fn spiked_heat(position: Int) -> Int {
  if position == 700_001 { 100_001 } else { heat(position) }
}

fn in_few_reads(search: Search, target: Int, hint: Int? = none) -> List<Int> {
  var reads = Reads { size, limit: under_200 }
  question = Question { search, shape: :peaked, target, hint }
  searched(size, i => reads.note(i, heat(i)), question)
}

test "a target below the hold takes few reads" {
  hint: Int? = each(none, 500, 999_999)
  expect in_few_reads(:lower_bound, 500, hint) == [500]
  expect in_few_reads(:find, 500, hint) == [500]
  expect in_few_reads(:nearest, 500, hint) == [500]
  expect in_few_reads(:upper_bound, 500, hint) == [501]
  expect in_few_reads(:equal_ranges, 500, hint) == [500, 501, 999_499, 999_500]
}

test "the start of the hold takes few reads" {
  expect in_few_reads(each(:lower_bound, :find), 100_000) == [100_000]
}

test "a batch that doesn't need the hold takes few reads" {
  targets = [10, 500, 100_000][..each(3, 0)].list()
  var reads = Reads { size, limit: under_200 }
  found = indexed.lower_bound_each(size, i => reads.note(i, heat(i)), :peaked, targets, ascending)
  expect found == targets
}

test "a valley's flat bottom is passed over too" {
  var reads = Reads { size, limit: under_200 }
  expect indexed.equal_ranges(size, i => reads.note(i, -heat(i)), :peaked, -500, descending)
    == [Span { start: 500, end: 501 }, Span { start: 999_499, end: 999_500 }]
}

test "a spike in the hold doesn't slow a search for a lower target" {
  var reads = Reads { size, limit: under_200 }
  expect indexed.find(size, i => reads.note(i, spiked_heat(i)), :peaked, 500, ascending) == 500
}

test "a spike in the hold is found by the searches that it matters to" {
  expect indexed.find_each(size, spiked_heat, :peaked, [500, 100_001], ascending)
    == [some(500), some(700_001)]
  expect indexed.upper_bound(size, spiked_heat, :peaked, 100_000, ascending) == 700_001
  expect indexed.equal_ranges(size, spiked_heat, :peaked, 100_000, ascending)
    == [Span { start: 100_000, end: 700_001 }, Span { start: 700_002, end: 900_000 }]
}

test "the nearest item may lie beyond a higher one" {
  expect shapesearch.nearest([0, 10, 90, 90, 90, 42, 0], :peaked, 40, ascending, scan.apart) == 5
  expect shapesearch.nearest([0, 100, 50, 0], :peaked, 40, ascending, scan.apart) == 2
}

fn ranges_in_few_reads(at: fn(Int) -> Int, window: Window<Int>, hint: Int? = none) -> Text {
  var reads = Reads { size, limit: under_200 }
  shown(indexed.window_ranges(size, i => reads.note(i, at(i)), :peaked, window, ascending, hint))
}

test "a window that holds the whole hold takes few reads" {
  expect ranges_in_few_reads(heat, at_least(500)) == "500..999500"
  expect ranges_in_few_reads(spiked_heat, at_least(500)) == "500..999500"

  var reads = Reads { size, limit: under_200 }
  expect indexed.window_count(size, i => reads.note(i, heat(i)), :peaked, at_least(500), ascending)
    == 999_000
}

test "a window below the hold takes few reads" {
  hint: Int? = each(none, 500, 999_999)
  expect ranges_in_few_reads(heat, half_open(500, 600), hint) == "500..600, 999400..999500"
  expect ranges_in_few_reads(heat, half_open(500, 100_000), hint) == "500..100000, 900000..999500"
}

test "a spike in the hold is left out of a window that it's too high for" {
  expect shown(indexed.window_ranges(size, spiked_heat, :peaked, closed(500, 100_000), ascending))
    == "500..700001, 700002..999500"
}

test "a batch finds the spike for an earlier window, though its last doesn't need it" {
  expect indexed.window_count_each(
    size,
    spiked_heat,
    :peaked,
    [closed(0, 100_000), at_least(500)],
    ascending,
  ) == [999_999, 999_000]
  expect indexed.window_count_each(
    size,
    spiked_heat,
    :peaked,
    [closed(0, 100_000), half_open(0, 100_000)],
    ascending,
  ) == [999_999, 200_000]
}

test "a batch doesn't read the hold for a window that leaves no room for an item" {
  var reads = Reads { size, limit: under_200 }
  windows = [half_open(500, 600), closed(300_000, 200_000)]
  expect indexed.window_count_each(size, i => reads.note(i, heat(i)), :peaked, windows, ascending)
    == [200, 0]
}
