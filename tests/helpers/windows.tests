// Builds windows, and reads their ranges.

import shapesearch { End, Span, Window }
import ./lists { Level }
import ../scan

pub fn closed(low: Int, high: Int) -> Window<Int> {
  Window { low: :included(low), high: :included(high) }
}

pub fn half_open(low: Int, high: Int) -> Window<Int> {
  Window { low: :included(low), high: :excluded(high) }
}

pub fn at_least(low: Int) -> Window<Int> { Window { low: :included(low) } }

// Every window whose ends are missing or among these values.
pub fn all_windows(values: [Int]) -> List<Window<Int>> {
  var ends: List<End<Int>> = [:missing]
  for value in values { ends.extend([:included(value), :excluded(value)]) }
  ends.flat_map(low => ends.map(high => Window { low, high }))
}

pub fn pairs_of(windows: [Window<Int>]) -> List<List<Window<Int>>> {
  windows.flat_map(first => windows.map(second => [first, second].list()))
}

// Sorts the low ends and the high ends separately, so that neither falls.
pub fn in_batch_order(drawn: [Window<Level>]) -> List<Window<Int>> {
  windows = drawn.map(window => converted(window, level => Int(level)))
  by_low = windows.sorted_by(window => scan.end_values(window).0)
  by_high = windows.sorted_by(window => scan.end_values(window).1)
  List.filled_by(windows.size, i => Window { low: by_low[i].low, high: by_high[i].high })
}

pub fn converted<V, T>(window: Window<V>, convert: fn(V) -> T) -> Window<T> {
  Window { low: converted_end(window.low, convert), high: converted_end(window.high, convert) }
}

fn converted_end<V, T>(end: End<V>, convert: fn(V) -> T) -> End<T> {
  match end {
    :included(value) => :included(convert(value))
    :excluded(value) => :excluded(convert(value))
    :missing => :missing
  }
}

pub fn shown(spans: [Span]) -> Text { spans.map(span => "{span.start}..{span.end}").join(", ") }

pub fn total_length(spans: [Span]) -> Int { spans.sum(span => span.end - span.start) }
