// Where a window's items were found, and the answers that follow from that.

import ./shapes { Count, Shape, Span }

// A Span that isn't empty.
pub data Stretch { start: Count, end: Count } where start < end

fn Stretch.span(self) -> Span { Span { start: @start, end: @end } }

// The window's items before the list's turn, and those after it.
pub data Found { front: Stretch? = none, back: Stretch? = none }

pub fn Found.ranges(self, shape: Shape) -> List<Span> {
  front = @front else return [(@back else return []).span()]
  back = @back else return [front.span()]
  if shape is :rotated {
    [back.span(), front.span()]
  } else if front.end < back.start {
    [front.span(), back.span()]
  } else {
    [Span { start: front.start, end: back.end }]
  }
}
