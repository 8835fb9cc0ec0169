// The lists that the tests search.

import shapesearch { Shape, ascending, descending }
import ../scan

// Every list of this size whose items are among the first few even numbers. Odd targets then fall
// between them.
pub fn all_lists(size: Int, levels: Int = 4) -> List<List<Int>> {
  List.filled_by(
    levels.pow(size),
    code => List.filled_by(size, i => code / levels.pow(i) % levels * 2),
  )
}

// A list is drawn as stretches of equal items, since those are what make a search hard.
pub type Level = Int where 0 <= it <= 20
pub type Width = Int where 1 <= it <= 12
pub type Stretches = List<(Level, Width)> where it.size <= 24

pub fn shaped(stretches: Stretches, shape: Shape, turn: u8) -> List<Int> {
  scan.shaped(stretches.flat_map(((level, width)) => List<Int>.filled(width, level)), shape, turn)
}

pub const million = 1_000_000

// A hill of a million items, which rises by one at a time to a flat top at this level, and falls
// the same way.
pub fn mesa(level: Int, position: Int) -> Int { min(min(position, 999_999 - position), level) }

// A none comes after every item, so here the highest level stands for one.
pub const hole = 6

pub fn item_or_hole(items: [Int], position: Int) -> Int? {
  if items[position] == hole { none } else { items[position] }
}

// No two rows are identical, so only the comparator can say that they're equal. Each owns some
// memory.
pub data Row<K> { key: K, name: Text }

pub fn row_at<K>(position: Int, take key: K) -> Row<K> { Row { key, name: "row {position}" } }

pub fn target_row<K>(take key: K) -> Row<K> { Row { key, name: "target" } }

pub fn by_key<K: Ordered>(a: Row<K>, b: Row<K>) -> Bool { ascending(a.key, b.key) }

pub fn by_falling_key<K: Ordered>(a: Row<K>, b: Row<K>) -> Bool { descending(a.key, b.key) }
