// The usual order, for items and for their distances.

// This is the order that `sort` gives: as by `<`, but with each value that is or holds a NaN last.
// By `<` alone, such a value would tie with every other. Only it isn't equal to itself.
pub fn sorts_before<T: Ordered>(a: T, b: T) -> Bool { (a < b or b != b) and a == a }

// Whether a is strictly nearer to the target than b is.
pub fn is_nearer<T, D: Ordered>(a: T, b: T, target: T, distance: pure fn(T, T) -> D) -> Bool {
  sorts_before(distance(a, target), distance(b, target))
}
