// The model: what each shape and each answer means, by a scan from the front. It calls none of the
// package's code.

import shapesearch { End, Shape, Span, Window }

pub fn has_shape(items: [Int], shape: Shape) -> Bool {
  match shape {
    :sorted => items.is_sorted()
    :rotated => rotated(items, seam(items)).is_sorted()
    :peaked => items[rising_part(items).size..].reversed().is_sorted()
  }
}

pub fn rotated(items: [Int], start: Int) -> List<Int> { items[start..] + items[..start] }

// Puts the items in an order that has the shape. `turn` chooses among such orders.
pub fn shaped(items: [Int], shape: Shape, turn: u8) -> List<Int> {
  split = turn % (items.size + 1)
  match shape {
    :sorted => items.sorted()
    :rotated => rotated(items.sorted(), split)
    :peaked => items[..split].sorted() + items[split..].sorted().reversed()
  }
}

fn first_fall(items: [Int]) -> Int? {
  for i in 1..items.size {
    if items[i] < items[i - 1] { return i }
  }

  none
}

pub fn seam(items: [Int]) -> Int { first_fall(items) else 0 }

fn rising_part(items: [Int]) -> [Int] { items[..first_fall(items) else items.size] }

pub fn peak(items: [Int]) -> Int? { items.find(try items.max()) }

pub fn lower_bound(items: [Int], shape: Shape, target: Int) -> Int {
  bound(items, shape, item => item >= target)
}

pub fn upper_bound(items: [Int], shape: Shape, target: Int) -> Int {
  bound(items, shape, item => item > target)
}

fn bound(items: [Int], shape: Shape, is_late: fn(Int) -> Bool) -> Int {
  match shape {
    :sorted => items.find_where(is_late) else items.size
    :rotated => {
      start = seam(items)
      rank = rotated(items, start).find_where(is_late) else return first_fall(items) else items.size
      (start + rank) % items.size
    }
    :peaked => rising_part(items).find_where(is_late) else rising_part(items).size
  }
}

pub fn equal_ranges(items: [Int], target: Int) -> List<Span> {
  var spans = List<Span>()
  for i, item in items {
    if item != target { continue }
    if edit spans.last() is some(span) and span.end == i {
      span.end += 1
    } else {
      spans.push(Span { start: i, end: i + 1 })
    }
  }

  spans
}

pub fn is_inside(item: Int, window: Window<Int>) -> Bool {
  match window.low {
    :included(low) if item < low => return false
    :excluded(low) if item <= low => return false
    else => {}
  }

  match window.high {
    :included(high) => item <= high
    :excluded(high) => item < high
    :missing => true
  }
}

// A ring is scanned from its seam, and starts a new range where it wraps around.
pub fn window_ranges(items: [Int], shape: Shape, window: Window<Int>) -> List<Span> {
  first = if shape is :rotated { seam(items) } else { 0 }
  var spans = List<Span>()
  for step in 0..items.size {
    i = (first + step) % items.size
    if not is_inside(items[i], window) { continue }
    if edit spans.last() is some(span) and span.end == i {
      span.end += 1
    } else {
      spans.push(Span { start: i, end: i + 1 })
    }
  }

  spans
}

// The values of a window's ends. The tests' own values are never these extremes.
pub fn end_values(window: Window<Int>) -> (Int, Int) {
  (end_value(window.low) else Int.min_value(), end_value(window.high) else Int.max_value())
}

fn end_value(end: End<Int>) -> Int? {
  if end is :included(value) | :excluded(value) { value } else { none }
}

pub fn first_falling_window(windows: [Window<Int>]) -> Int? {
  values = windows.map(end_values)
  for i in 1..values.size {
    if values[i].0 < values[i - 1].0 or values[i].1 < values[i - 1].1 { return i }
  }

  none
}

pub fn nearest(items: [Int], target: Int, distance: fn(Int, Int) -> Int) -> Int? {
  least = try items.map(item => distance(item, target)).min()
  items.find_where(item => distance(item, target) == least)
}

pub fn apart(item: Int, target: Int) -> Int { (item - target).abs() }

// A lopsided distance, by which unequal items often tie.
pub fn roughly_apart(item: Int, target: Int) -> Int {
  if item < target { (target - item) / 4 } else { (item - target) / 3 }
}
