// Where a window's items were found, and the answers that follow from that.

import ./shapes { Count, Shape, Span }

// A Span that isn't empty.
pub data Stretch { start: Count, end: Count } where start < end

fn Stretch.span(self) -> Span { Span { start: @start, end: @end } }

fn Stretch.size(self) -> Int { @end - @start }

// The window's items before the list's turn, and those after it.
pub data Found { front: Stretch? = none, back: Stretch? = none }

pub spec fn covers(found: Stretch?, position: Int) -> Bool {
  found is some(stretch) and stretch.start <= position < stretch.end
}

pub spec fn Found.has(self, position: Int) -> Bool {
  covers(@front, position) or covers(@back, position)
}

pub spec fn Found.length(self) -> Int { (@front?.size() else 0) + (@back?.size() else 0) }

// Whether the stretches are in a list of this size, and the front one comes first.
pub spec fn Found.fits(self, size: Int) -> Bool {
  (@front?.end else 0) <= (@back?.start else size) and (@back?.end else 0) <= size
}

pub spec fn total_length(spans: [Span]) -> Int { spans.sum(span => span.end - span.start) }

pub fn Found.ranges(self, shape: Shape) -> List<Span> {
  claim if @fits(Int.max_value()) { total_length(result) == @length() }

  front = @front else return [(@back else return []).span()]
  back = @back else return [front.span()]
  if shape is :rotated {
    [back.span(), front.span()]
  } else if front.end < back.start {
    [front.span(), back.span()]
  } else {
    [Span { start: front.start, end: back.end }]
  }
}

// Returns the number of items, which is the total length of the ranges.
//
// If the two stretches meet, this measures from the start of one to the end of the other, instead
// of adding their sizes. The answer is the same, but the compiler can see from these lines alone
// that it doesn't overflow. A plain sum would rest on the engine's claim that the stretches never
// overlap, and every program that adds the package would have to prove that claim again.
pub fn Found.count(self) -> Int {
  claim if @fits(Int.max_value()) { result == @length() }

  front = @front else return @back?.size() else 0
  back = @back else return front.size()
  if front.end < back.start { front.size() + back.size() } else { back.end - front.start }
}
