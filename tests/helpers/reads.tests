// Watches what a search reads. Every test that looks at reads does so through this.

// The reads of one search or batch. The test fails at once if a position is outside the list, is
// read a second time or is one more than the limit allows. For a list of unknown length, leave out
// the size.
pub data Reads { size: Int = Int.max_value(), limit: Int = Int.max_value(), seen: Set<Int> = Set() }

// Records a read, and passes its item on.
pub fn Reads.note<T>(edit self, position: Int, take item: T) -> T {
  expect 0 <= position < @size
  expect not @seen.has(position)
  expect @seen.size < @limit
  @seen.add(position)
  item
}

// The same for a list of unknown length, where nothing beyond a none may be read afterward.
pub fn Reads.note_open<T>(edit self, position: Int, take item: T?) -> T? {
  is_past_end = @note(position, item is none)
  if is_past_end { @size = position }
  item
}

pub fn Reads.count(self) -> Int { @seen.size }

// In the order that they were read.
pub fn Reads.positions(self) -> List<Int> { @seen.keys() }

// The limit for a search that needn't read a flat in a million items, which would take thousands.
pub const under_200 = 199

// The number of bits in n, which is how many halvings bring it to nothing.
pub fn bits(n: Int) -> Int {
  if n == 0 { 0 } else { n.to_radix(2, 1).size }
}
