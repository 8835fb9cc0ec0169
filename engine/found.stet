// Where a window's items were found, and the answers that follow from that.

import ./shapes { Count, Shape, Span }

// A Span that isn't empty.
pub data Stretch { start: Count, end: Count } where start < end

fn Stretch.span(self) -> Span { Span { start: @start, end: @end } }

fn Stretch.size(self) -> Int { @end - @start }

// The window's items before the list's turn, and those after it.
pub data Found { front: Stretch? = none, back: Stretch? = none }

pub fn Found.ranges(self, shape: Shape) -> List<Span> {
  front = @front else return [(@back else return []).span()]
  back = @back else return [front.span()]
  if shape is :rotated {
    [back.span(), front.span()]
  } else if front.end < back.start {
    [front.span(), back.span()]
  } else {
    [Span { start: front.start, end: back.end }]
  }
}

// The total length of the ranges. Taking stretches that meet as one shows that it can't overflow,
// with no need for the engine's claims, which every importer would then have to prove.
pub fn Found.count(self) -> Int {
  front = @front else return @back?.size() else 0
  back = @back else return front.size()
  if front.end < back.start { front.size() + back.size() } else { back.end - front.start }
}
