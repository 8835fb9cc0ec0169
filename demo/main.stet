// A weather station's data comes in each of the shapes that the package can search.

import shapesearch { Window, ascending }
import ../open_ended

// The minutes at which readings were taken, in a ring buffer that has wrapped around.
const minutes: List<Int> = [300, 360, 420, 60, 120, 180, 240]

// A day's temperatures, every three hours from midnight.
const temperatures: List<Int> = [9, 9, 12, 18, 21, 21, 15, 12]

// A log that can only be read an entry at a time, and doesn't say how long it is.
fn total_rainfall(day: Int) -> Int? {
  if day < 5000 { day * 3 } else { none }
}

// An i128 holds the distance between any two Ints. The proofs need one that can't overflow.
fn apart(a: Int, b: Int) -> i128 { max(i128(a) - b, i128(b) - a) }

fn main() {
  Console.print("The oldest reading is in slot {shapesearch.seam(minutes, ascending)}.")
  if shapesearch.nearest(minutes, :rotated, 130, ascending, apart) is some(slot) {
    Console.print("The nearest to minute 130 is in slot {slot}.")
  }

  if shapesearch.peak(temperatures, ascending) is some(top) {
    Console.print("It was warmest at {top * 3}:00.")
  }

  for span in shapesearch.equal_ranges(temperatures, :peaked, 12, ascending) {
    Console.print("It was 12 degrees from {span.start * 3}:00 to {span.end * 3}:00.")
  }

  warm = shapesearch.window_count(temperatures, :peaked, Window { low: :included(15) }, ascending)
  Console.print("It was at least 15 degrees for {warm} readings.")

  days = open_ended.lower_bound_each(total_rainfall, [100, 1000, 10_000], ascending)
  Console.print("Rainfall reached 100, 1,000 and 10,000 mm on days {days}.")

  _ = shapesearch.find(temperatures, :sorted, 30, ascending) catch problem {
    Console.print("The temperatures aren't sorted: {problem}.")
    none
  }
}
