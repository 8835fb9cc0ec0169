// The usual order, for items and for their distances.

// This is the order that `sort` gives: as by `<`, but with each value that is or holds a NaN last.
// By `<` alone, such a value would tie with every other. Only it isn't equal to itself.
pub fn sorts_before<T: Ordered>(a: T, b: T) -> Bool { (a < b or b != b) and a == a }

pub fn is_equal<T>(a: T, b: T, before: pure fn(T, T) -> Bool) -> Bool {
  not before(a, b) and not before(b, a)
}

// Whether a is strictly nearer to the target than b is. A NaN is the greatest distance, unless its
// item equals the target. Then it's the least, since that's what an infinity less itself gives.
pub fn is_nearer<T, D: Ordered>(
  a: T,
  b: T,
  target: T,
  before: pure fn(T, T) -> Bool,
  distance: pure fn(T, T) -> D,
) -> Bool {
  (to_a, to_b) = (distance(a, target), distance(b, target))
  if to_b != to_b and is_equal(b, target, before) { return false }
  if to_a != to_a and is_equal(a, target, before) { return true }
  sorts_before(to_a, to_b)
}
