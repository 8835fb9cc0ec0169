// A hill's only long flats are at its foot, and at least a quarter of its items rise above them.
// Wherever the hint is, the top then takes a logarithmic number of reads.

import shapesearch { ascending }
import ../indexed
import ./helpers/lists { million }
import ./helpers/reads { Reads, bits, under_200 }

// The first quarter of the list is a flat foot, and the rest is one even hill.
fn foot_then_hill(size: Int, position: Int) -> Int {
  if position < size / 4 { 0 } else { min(position + 1 - size / 4, size - position) }
}

test "a hint in a flat foot before the top doesn't make the top costly" {
  var reads = Reads { size: million, limit: under_200 }
  hint = each(0, 125_000, 249_999, 999_999)
  expect indexed.peak(million, i => reads.note(i, foot_then_hill(million, i)), ascending, hint)
    == 624_999
}

test "a hint in a flat foot after the top doesn't make the top costly" {
  var reads = Reads { size: million, limit: under_200 }
  expect indexed.peak(
    million,
    i => reads.note(i, foot_then_hill(million, 999_999 - i)),
    ascending,
    999_999,
  ) == 374_999
}

test "a hint in the flat foot of a trillion items doesn't make the top costly" {
  trillion = million * million
  var reads = Reads { size: trillion }
  hint = each(0, 125_000_000_000)
  expect indexed.peak(trillion, i => reads.note(i, foot_then_hill(trillion, i)), ascending, hint)
    == 624_999_999_999
  expect reads.count() < 400
}

test "a narrow rise is still found from a hint in its foot" {
  items = List<Int>.filled(700_000, 0) + [5, 7, 6] + List<Int>.filled(299_997, 0)
  expect shapesearch.peak(items, ascending, hint: 0) == 700_001
}

// A drawn Int tends to be small, so places and widths are drawn as shares of what they could be.
type Share = Int where 0 <= it <= 64
type SizeBits = Int where 2 <= it <= 50
type Step = Int where 1 <= it <= 3

fn share_of(whole: Int, share: Share) -> Int { whole * share / 64 }

// The rise lies from `start` up to `end`, and climbs to `top` in steps of that many equal items.
// Beyond it, each side slopes down by its depth, and the rest of that side is a flat foot.
data Hill { size: Int, start: Int, end: Int, top: Int, step: Int, depths: (Int, Int) }

fn Hill.at(self, position: Int) -> Int {
  if position < @start { return -min(@start - position, @depths.0) }
  if position >= @end { return -min(position + 1 - @end, @depths.1) }
  @size - (position - @top).abs() / @step
}

// README.md allows six reads for each bit. The steps are short flats, which may be read in full.
fn check(hill: Hill, hint: Int?) {
  var reads = Reads { size: hill.size, limit: 6 * bits(hill.size) + 4 * (hill.step - 1) }
  found = indexed.peak(hill.size, i => reads.note(i, hill.at(i)), ascending, hint)
  expect found == max(hill.start, hill.top + 1 - hill.step)
}

test "the top of a wide rise takes few reads from any hint" (
  size_bits: SizeBits,
  shares: [Share; 4],
  step: Step,
  depths: (Share, Share),
) {
  size = (1 << size_bits) + share_of(1 << size_bits, shares[0])
  width = size.ceil_div(4) + share_of(size / 2, shares[1])
  start = share_of(size - width, shares[2])
  hill = Hill {
    size,
    start,
    end: start + width,
    top: start + share_of(width - 1, shares[3]),
    step,
    depths: (share_of(size, depths.0), share_of(size, depths.1)),
  }

  check(hill, none)
  for share in 0..=64 { check(hill, share_of(size, share)) }
}

// A gallop can jump right over a rise this narrow, onto a foot that's as high, higher or lower.
test "the top of a rise of just a quarter takes few reads, wherever it is" {
  size = each(1000, 1_000_000, (1 << 20) + 1, 1_000_000_000_000)
  depths = each((0, 0), (0, 9), (9, 0))
  width = size.ceil_div(4)
  for place in 0..=64 {
    start = share_of(size - width, place)
    hill = Hill { size, start, end: start + width, top: start + width / 3, step: 1, depths }
    for share in 0..=64 { check(hill, share_of(size, share)) }
  }
}

test "a hint still leads to a narrow rise near it, in a flat of a trillion items" (error: i8) {
  size = 1_000_000_000_000
  top = size / 3
  var reads = Reads { size, limit: 4 * (Int(error).abs() + 1) * bits(size) }
  expect indexed.peak(size, i => reads.note(i, Int(i == top)), ascending, top + error) == top
}
