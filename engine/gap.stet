// Bisection, checked against the items on either side.

import ./shapes { Contradiction }

// The positions from `low` up to `high` haven't been read. `below` is the item just before them and
// `above` is the item at `high`, where those have been read.
pub data Gap<T> { low: Int, high: Int, below: T? = none, above: T? = none }

// Narrows the gap to nothing, at the first position whose item `is_early` refuses.
pub fn Gap.close<T: Copy, E>(
  edit self,
  at: fn(Int) -> T fails E,
  before: pure fn(T, T) -> Bool,
  is_early: pure fn(T) -> Bool,
) fails Contradiction | E {
  while @low < @high {
    position = @low + (@high - @low) / 2
    item = at(position)

    // Early items come before the others, so an item can only be out of order with its own side.
    if is_early(item) {
      if @below is some(below) and before(item, below) {
        fail Contradiction { positions: [@low - 1, position] }
      }

      @low = position + 1
      @below = item
    } else {
      if @above is some(above) and before(above, item) {
        fail Contradiction { positions: [position, @high] }
      }

      @high = position
      @above = item
    }
  }
}
