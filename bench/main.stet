// Times the searches, beside the prelude's unchecked bisection.

import random
import shapesearch { Window, ascending }

const query_count = 1_000_000

// Prints the time for each query, and a sum of the answers, which keeps them from being dropped.
fn time<E>(name: Str, queries: Int, work: fn() -> Int fails E) fails E {
  start = Clock.monotonic()
  sum = work()
  nanoseconds = (Clock.monotonic() - start).micros() * 1000 / queries
  Console.print("  {name.pad_end(28)}{nanoseconds.with_commas().pad_start(14)} ns  (sum {sum})")
}

// An i128 holds the distance between any two Ints. The proofs need one that can't overflow.
fn apart(a: Int, b: Int) -> i128 { max(i128(a) - b, i128(b) - a) }

fn window_from(low: Int, width: Int) -> Window<Int> {
  Window { low: :included(low), high: :excluded(low + width) }
}

fn time_size(size: Size) {
  Console.print("{size.with_commas()} items")
  var rng = random.new(1)
  items = List.filled_by(size, i => 2 * i)
  targets = List.filled_by(query_count, _ => rng.below(2 * size))
  in_order = targets.sorted()

  time("partition_point", query_count, () => targets.sum(t => items.partition_point(x => x < t)))
  time("lower_bound", query_count, () => {
    targets.sum(t => shapesearch.lower_bound(items, :sorted, t, ascending))
  })

  time("lower_bound, hint 10 off", query_count, () => {
    targets.sum(t => shapesearch.lower_bound(items, :sorted, t, ascending, hint: t / 2 + 10))
  })

  time("find", query_count, () => {
    targets.sum(t => shapesearch.find(items, :sorted, t, ascending) else 0)
  })

  time("nearest", query_count, () => {
    targets.sum(t => shapesearch.nearest(items, :sorted, t, ascending, apart) else 0)
  })

  time("lower_bound, sorted targets", query_count, () => {
    in_order.sum(t => shapesearch.lower_bound(items, :sorted, t, ascending))
  })

  time("lower_bound_each", query_count, () => {
    shapesearch.lower_bound_each(items, :sorted, in_order, ascending).sum()
  })

  time("window_count", query_count, () => {
    targets.sum(t => shapesearch.window_count(items, :sorted, window_from(t, size), ascending))
  })

  rolling = in_order.map(t => window_from(t, size))
  time("window_count_each", query_count, () => {
    shapesearch.window_count_each(items, :sorted, rolling, ascending).sum()
  })

  ring = items[size / 3..] + items[..size / 3]
  time("find, rotated", query_count, () => {
    targets.sum(t => shapesearch.find(ring, :rotated, t, ascending) else 0)
  })

  // An odd target isn't in the ring, so its hint misses.
  for (name, odd) in [("find, rotated, hint hits", 0), ("find, rotated, hint misses", 1)] {
    time(name, query_count, () => {
      targets.sum(t => shapesearch.find(ring, :rotated, ring[t / 2] + odd, ascending, t / 2) else 0)
    })
  }

  hill = items.map(x => min(x, 3 * size - x))
  time("find, peaked", query_count, () => {
    targets.sum(t => shapesearch.find(hill, :peaked, t, ascending) else 0)
  })

  for (name, odd) in [("find, peaked, hint hits", 0), ("find, peaked, hint misses", 1)] {
    time(name, query_count, () => {
      targets.sum(t => shapesearch.find(hill, :peaked, hill[t / 2] + odd, ascending, t / 2) else 0)
    })
  }

  // This hill has a long flat top, which is above every target.
  mesa = hill.map(x => min(x, size / 2))
  time("find, below a flat top", query_count, () => {
    targets.sum(t => shapesearch.find(mesa, :peaked, t / 4, ascending) else 0)
  })

  // The worst case, in which every item has to be read.
  flat = List.filled(size, 1)
  time("seam, all equal", 1, () => shapesearch.seam(flat, ascending))
  time("peak, all equal", 1, () => shapesearch.peak(flat, ascending) else 0)
}

fn main() {
  for size in [1000, 1_000_000, 100_000_000] { time_size(size) }
}
