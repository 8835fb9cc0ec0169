// Runs a search, and holds it to rules 1 to 5 in NOTES.md. The items needn't have the shape.

import shapesearch { Contradiction, Shape }
import ./reads { Reads }
import ./searches {
  Batch, Question, Search, scanned, searched, searched_each, searched_each_in_list,
  searched_in_list, searched_open, searched_open_each,
}
import ../scan

// A list's probes can't be watched, so its search has to end just as the indexed one does.
pub fn check(items: [Int], question: Question) {
  var reads = Reads { size: items.size }
  answer = searched(items.size, i => reads.note(i, items[i]), question) catch problem {
    check_report(items, question.shape, reads, problem)
    expect searched_in_list(items, question) fails Contradiction(same) and same == problem
    return
  }

  check_silence(items, question.shape, reads)
  expect searched_in_list(items, question) == answer
  if scan.has_shape(items, question.shape) { expect answer == scanned(items, question) }
}

pub fn check_batch(items: [Int], batch: Batch) {
  Batch { search, shape, targets, hint } = batch
  var reads = Reads { size: items.size }
  answers = searched_each(
    items.size,
    i => reads.note(i, items[i]),
    batch,
  ) catch Contradiction(problem) {
    check_report(items, shape, reads, problem)
    expect searched_each_in_list(items, batch) fails Contradiction(same) and same == problem
    return
  }

  check_silence(items, shape, reads)
  expect searched_each_in_list(items, batch) == answers
  if scan.has_shape(items, shape) {
    expect answers
      == targets.map(target => scanned(items, Question { search, shape, target, hint }))
  }
}

// One target goes to the single search, and any other number of them to the batch.
pub fn check_open(items: [Int], search: Search, targets: [Int], hint: Int) {
  var reads = Reads {}
  answers = (if targets is [target] {
    [searched_open(i => reads.note_open(i, items.get(i)), search, target, hint)].list()
  } else {
    searched_open_each(i => reads.note_open(i, items.get(i)), search, targets, hint)
  }) catch Contradiction(problem) {
    check_report(items, :sorted, reads, problem)
    return
  }

  check_silence(items, :sorted, reads)
  if items.is_sorted() {
    expect answers
      == targets.map(target => scanned(items, Question { search, shape: :sorted, target, hint }))
  }
}

// A report names items that were read, and that contradict the shape with no help from others.
pub fn check_report(items: [Int], shape: Shape, reads: Reads, problem: Contradiction) {
  expect problem.positions.is_sorted() and problem.positions.all(i => reads.seen.has(i))
  expect not scan.has_shape(problem.positions.map(i => items[i]), shape)
}

// With no report, all that was read has to fit the shape. Past the end, there was nothing to read.
pub fn check_silence(items: [Int], shape: Shape, reads: Reads) {
  expect scan.has_shape(reads.positions().sorted().filter_map(i => items.get(i)), shape)
}
