// Does for a window, or a batch of them, what checks.tests does for targets.

import shapesearch { Contradiction, Shape, Span, Window, ascending }
import ../../indexed
import ../../open_ended
import ./checks { check_report, check_silence }
import ./reads { Reads }
import ./windows { total_length }
import ../scan

// Either way, the answers come as a list with one for each window.
pub type Asked = single(Window<Int>) | batch(List<Window<Int>>)

// A list's probes can't be watched, so its search has to end just as the indexed one does. A count
// has to read just what the ranges do.
pub fn check_windows(items: [Int], shape: Shape, asked: Asked, hint: Int?) {
  var reads = Reads { size: items.size }, count_reads = Reads { size: items.size }
  answers = asked.ranges(
    items.size,
    i => reads.note(i, items[i]),
    shape,
    hint,
  ) catch Contradiction(problem) {
    check_report(items, shape, reads, problem)
    expect asked.ranges_in_list(items, shape, hint) fails Contradiction(same) and same == problem
    expect asked.counts_in_list(items, shape, hint) fails Contradiction(same) and same == problem
    return
  }

  check_silence(items, shape, reads)
  check_answers(items, shape, asked, answers)
  counts = asked.counts(items.size, i => count_reads.note(i, items[i]), shape, hint)
  expect counts == answers.map(total_length) and count_reads.positions() == reads.positions()
  expect asked.ranges_in_list(items, shape, hint) == answers
  expect asked.counts_in_list(items, shape, hint) == counts
}

pub fn check_open_windows(items: [Int], asked: Asked, hint: Int) {
  var reads = Reads {}
  answers = asked.open_ranges(
    i => reads.note_open(i, items.get(i)),
    hint,
  ) catch Contradiction(problem) {
    check_report(items, :sorted, reads, problem)
    expect asked.open_counts(i => items.get(i), hint) fails Contradiction(same) and same == problem
    return
  }

  check_silence(items, :sorted, reads)
  check_answers(items, :sorted, asked, answers)
  expect asked.open_counts(i => items.get(i), hint) == answers.map(total_length)
}

fn check_answers(items: [Int], shape: Shape, asked: Asked, answers: [List<Span>]) {
  match asked {
    :single(window) => check_ranges(items, shape, window, answers[0])
    :batch(windows) => {
      expect answers.size == windows.size
      for i, window in windows { check_ranges(items, shape, window, answers[i]) }
    }
  }
}

fn check_ranges(items: [Int], shape: Shape, window: Window<Int>, spans: [Span]) {
  expect spans.size <= 2 and spans.all(span => 0 <= span.start < span.end <= items.size)
  if not scan.has_shape(items, shape) { return }
  expect spans == scan.window_ranges(items, shape, window)

  inside = items.filter(item => scan.is_inside(item, window))
  visited = spans.flat_map(span => copy items[span.start..span.end])
  expect visited == if shape is :peaked { inside } else { inside.sorted() }
}

fn Asked.ranges(self, size: Int, at: fn(Int) -> Int, shape: Shape, hint: Int?) -> List<List<Span>> {
  match self {
    :single(window) => [indexed.window_ranges(size, at, shape, window, ascending, hint)]
    :batch(windows) => indexed.window_ranges_each(size, at, shape, windows, ascending, hint)
  }
}

fn Asked.ranges_in_list(self, items: [Int], shape: Shape, hint: Int?) -> List<List<Span>> {
  match self {
    :single(window) => [shapesearch.window_ranges(items, shape, window, ascending, hint)]
    :batch(windows) => shapesearch.window_ranges_each(items, shape, windows, ascending, hint)
  }
}

fn Asked.open_ranges(self, at: fn(Int) -> Int?, hint: Int) -> List<List<Span>> {
  match self {
    :single(window) => [open_ended.window_ranges(at, window, ascending, hint)]
    :batch(windows) => open_ended.window_ranges_each(at, windows, ascending, hint)
  }
}

fn Asked.counts(self, size: Int, at: fn(Int) -> Int, shape: Shape, hint: Int?) -> List<Int> {
  match self {
    :single(window) => [indexed.window_count(size, at, shape, window, ascending, hint)]
    :batch(windows) => indexed.window_count_each(size, at, shape, windows, ascending, hint)
  }
}

fn Asked.counts_in_list(self, items: [Int], shape: Shape, hint: Int?) -> List<Int> {
  match self {
    :single(window) => [shapesearch.window_count(items, shape, window, ascending, hint)]
    :batch(windows) => shapesearch.window_count_each(items, shape, windows, ascending, hint)
  }
}

fn Asked.open_counts(self, at: fn(Int) -> Int?, hint: Int) -> List<Int> {
  match self {
    :single(window) => [open_ended.window_count(at, window, ascending, hint)]
    :batch(windows) => open_ended.window_count_each(at, windows, ascending, hint)
  }
}
