// Calls any search of any module by its name, so that one test can cover them all.

import shapesearch { Contradiction, Shape, Span, UnsortedTargets, ascending }
import ../../indexed
import ../../open_ended
import ../scan

pub type Search = lower_bound | upper_bound | find | equal_ranges | nearest | roughly_nearest | turn
pub data Question { search: Search, shape: Shape, target: Int, hint: Int? }
pub data Batch { search: Search, shape: Shape, targets: List<Int>, hint: Int? }

pub const with_target = Search.all.filter(search => search != :turn)

// Every answer is given as a list of numbers, so that one check serves for all the searches.
pub fn searched<E>(size: Int, at: fn(Int) -> Int fails E, question: Question) -> List<Int>
    fails Contradiction | E {
  Question { search, shape, target, hint } = question
  match search {
    :lower_bound => [indexed.lower_bound(size, at, shape, target, ascending, hint)]
    :upper_bound => [indexed.upper_bound(size, at, shape, target, ascending, hint)]
    :find => listed(indexed.find(size, at, shape, target, ascending, hint))
    :equal_ranges => ends(indexed.equal_ranges(size, at, shape, target, ascending, hint))
    :nearest => listed(indexed.nearest(size, at, shape, target, ascending, scan.apart, hint))
    :roughly_nearest =>
      listed(indexed.nearest(size, at, shape, target, ascending, scan.roughly_apart, hint))
    :turn => match shape {
      :sorted => []
      :rotated => [indexed.seam(size, at, ascending, hint)]
      :peaked => listed(indexed.peak(size, at, ascending, hint))
    }
  }
}

pub fn searched_in_list(items: [Int], question: Question) -> List<Int> fails Contradiction {
  Question { search, shape, target, hint } = question
  match search {
    :lower_bound => [shapesearch.lower_bound(items, shape, target, ascending, hint)]
    :upper_bound => [shapesearch.upper_bound(items, shape, target, ascending, hint)]
    :find => listed(shapesearch.find(items, shape, target, ascending, hint))
    :equal_ranges => ends(shapesearch.equal_ranges(items, shape, target, ascending, hint))
    :nearest => listed(shapesearch.nearest(items, shape, target, ascending, scan.apart, hint))
    :roughly_nearest =>
      listed(shapesearch.nearest(items, shape, target, ascending, scan.roughly_apart, hint))
    :turn => match shape {
      :sorted => []
      :rotated => [shapesearch.seam(items, ascending, hint)]
      :peaked => listed(shapesearch.peak(items, ascending, hint))
    }
  }
}

pub fn scanned(items: [Int], question: Question) -> List<Int> {
  Question { search, shape, target, .. } = question
  match search {
    :lower_bound => [scan.lower_bound(items, shape, target)]
    :upper_bound => [scan.upper_bound(items, shape, target)]
    :find => listed(items.find(target))
    :equal_ranges => ends(scan.equal_ranges(items, target))
    :nearest => listed(scan.nearest(items, target, scan.apart))
    :roughly_nearest => listed(scan.nearest(items, target, scan.roughly_apart))
    :turn => match shape {
      :sorted => []
      :rotated => [scan.seam(items)]
      :peaked => listed(scan.peak(items))
    }
  }
}

fn listed(position: Int?) -> List<Int> { [position else return []] }

fn ends(spans: [Span]) -> List<Int> { spans.flat_map(span => [span.start, span.end].list()) }

pub fn searched_each<E>(size: Int, at: fn(Int) -> Int fails E, batch: Batch) -> List<List<Int>>
    fails Contradiction | UnsortedTargets | E {
  Batch { search, shape, targets, hint } = batch
  match search {
    :lower_bound =>
      indexed.lower_bound_each(size, at, shape, targets, ascending, hint).map(i => listed(i))
    :upper_bound =>
      indexed.upper_bound_each(size, at, shape, targets, ascending, hint).map(i => listed(i))
    :find => indexed.find_each(size, at, shape, targets, ascending, hint).map(listed)
    :equal_ranges => indexed.equal_ranges_each(size, at, shape, targets, ascending, hint).map(ends)
    :nearest =>
      indexed.nearest_each(size, at, shape, targets, ascending, scan.apart, hint).map(listed)
    :roughly_nearest => indexed.nearest_each(
      size, at, shape, targets, ascending, scan.roughly_apart, hint,
    ).map(listed)
    :turn => panic("a turn has no targets")
  }
}

pub fn searched_each_in_list(items: [Int], batch: Batch) -> List<List<Int>> {
  Batch { search, shape, targets, hint } = batch
  match search {
    :lower_bound =>
      shapesearch.lower_bound_each(items, shape, targets, ascending, hint).map(i => listed(i))
    :upper_bound =>
      shapesearch.upper_bound_each(items, shape, targets, ascending, hint).map(i => listed(i))
    :find => shapesearch.find_each(items, shape, targets, ascending, hint).map(listed)
    :equal_ranges => shapesearch.equal_ranges_each(items, shape, targets, ascending, hint).map(ends)
    :nearest =>
      shapesearch.nearest_each(items, shape, targets, ascending, scan.apart, hint).map(listed)
    :roughly_nearest => shapesearch.nearest_each(
      items, shape, targets, ascending, scan.roughly_apart, hint,
    ).map(listed)
    :turn => panic("a turn has no targets")
  }
}

pub fn searched_open<E>(
  at: fn(Int) -> Int? fails E,
  search: Search,
  target: Int,
  hint: Int,
) -> List<Int> fails Contradiction | E {
  match search {
    :lower_bound => [open_ended.lower_bound(at, target, ascending, hint)]
    :upper_bound => [open_ended.upper_bound(at, target, ascending, hint)]
    :find => listed(open_ended.find(at, target, ascending, hint))
    :equal_ranges => ends(open_ended.equal_ranges(at, target, ascending, hint))
    :nearest => listed(open_ended.nearest(at, target, ascending, scan.apart, hint))
    :roughly_nearest => listed(open_ended.nearest(at, target, ascending, scan.roughly_apart, hint))
    :turn => panic("a sorted list has no turn")
  }
}

pub fn searched_open_each<E>(
  at: fn(Int) -> Int? fails E,
  search: Search,
  targets: [Int],
  hint: Int,
) -> List<List<Int>> fails Contradiction | UnsortedTargets | E {
  match search {
    :lower_bound => open_ended.lower_bound_each(at, targets, ascending, hint).map(i => listed(i))
    :upper_bound => open_ended.upper_bound_each(at, targets, ascending, hint).map(i => listed(i))
    :find => open_ended.find_each(at, targets, ascending, hint).map(listed)
    :equal_ranges => open_ended.equal_ranges_each(at, targets, ascending, hint).map(ends)
    :nearest => open_ended.nearest_each(at, targets, ascending, scan.apart, hint).map(listed)
    :roughly_nearest =>
      open_ended.nearest_each(at, targets, ascending, scan.roughly_apart, hint).map(listed)
    :turn => panic("a sorted list has no turn")
  }
}
