// A search of a hill only pays for a flat until it has read an item that's high enough for its
// targets. These hills are nothing but flats, of any width up to a trillion items.

import shapesearch { Shape, Span, Window, ascending }
import ../indexed
import ./helpers/lists { Level, Stretches, by_falling_key, row_at, shaped, target_row }
import ./helpers/reads { Reads, bits }
import ./helpers/searches { Batch, Question, Search, scanned, searched, searched_each, with_target }
import ./helpers/windows { all_windows, in_batch_order }
import ./scan

type Height = Int where 0 <= it <= 12
type WidthBits = Int where 0 <= it <= 40
type Terraces = List<(Height, WidthBits)> where 1 <= it.size <= 12
type Targets = List<Height> where it.size <= 4

// Each terrace has a level and a start. One more start gives the hill's size.
data Hill { levels: List<Int>, starts: List<Int> }

fn Hill.new(terraces: Terraces, turn: u8) -> Hill {
  var starts: List<Int> = [0]
  for i, (_, width_bits) in terraces { starts.push(starts[i] + (1 << width_bits)) }
  Hill { levels: scan.shaped(terraces.map(terrace => Int(terrace.0)), :peaked, turn), starts }
}

fn Hill.size(self) -> Int { @starts[@levels.size] }

fn Hill.at(self, position: Int) -> Int {
  @levels[@starts.partition_point(start => start <= position) - 1]
}

// Every answer lies at the edge of a terrace, so it's enough to scan their levels.
fn Hill.scanned(self, search: Search, target: Int) -> List<Int> {
  scanned(@levels, Question { search, shape: :peaked, target, hint: none }).map(i => @starts[i])
}

// The lowest item that shows that no flat can matter to these targets. An equal one is enough,
// unless the answer says where the equal items end.
fn high_enough(search: Search, targets: [Int]) -> Int {
  highest = targets.max() else return Int.min_value()
  if search is :upper_bound | :equal_ranges { highest + 1 } else { highest }
}

// What README.md allows after such an item: two bisections for the hill, and up to four for each
// target. Galloping from a bad hint takes twice as long as bisection.
fn few_reads(size: Int, search: Search, target_count: Int, hint: Int?) -> Int {
  bisections = match search {
    :lower_bound | :upper_bound => 1
    :find => 2
    else => 4
  }

  bits(size) * (2 + target_count * bisections * if hint is none { 1 } else { 2 })
}

data Stopped {}

// Until it meets a high enough item, a search may read what `peak` does. This returns how many
// reads that is, or none if it's too many for a test.
fn reads_to_reach(hill: Hill, height: Int) -> Int? {
  var reads = Reads { size: hill.size() }
  _ = indexed.peak(hill.size(), i => {
    item = reads.note(i, hill.at(i))
    if item >= height or reads.count() == 1000 { fail Stopped {} }
    item
  }, ascending) catch Stopped(_) {}

  if reads.count() == 1000 { none } else { reads.count() }
}

// Once a search has read an item of this height, it may only make a few more reads.
data Budget { height: Int, few: Int, reads: Reads }

// Returns none if the search may read too much for a test before it meets such an item.
fn budget_up_to(hill: Hill, height: Int, few: Int) -> Budget? {
  limit = (try reads_to_reach(hill, height)) + few
  Budget { height, few, reads: Reads { size: hill.size(), limit } }
}

fn budget_for(hill: Hill, search: Search, targets: [Int], hint: Int?) -> Budget? {
  budget_up_to(
    hill,
    high_enough(search, targets),
    few_reads(hill.size(), search, targets.size, hint),
  )
}

fn Budget.spend(edit self, hill: Hill, position: Int) -> Int {
  item = @reads.note(position, hill.at(position))
  if item >= @height { @reads.limit = min(@reads.limit, @reads.count() + @few) }
  item
}

// A hint is at the edge of a terrace, as a good one would be, or a little way off.
fn hint_in(hill: Hill, near: (u8, i8)?) -> Int? {
  (pick, error) = try near
  hill.starts[pick % hill.starts.size] + error
}

test "once a search has read a high enough item, no flat costs it much" (
  terraces: Terraces,
  turn: u8,
  near: (u8, i8)?,
) {
  hill = Hill(terraces, turn)
  hint = hint_in(hill, near)
  for target in -1..=13 {
    for search in with_target {
      var budget = budget_for(hill, search, [target], hint) else continue
      question = Question { search, shape: :peaked, target, hint }
      expect searched(hill.size(), i => budget.spend(hill, i), question)
        == hill.scanned(search, target)
    }
  }
}

test "a batch only pays for a flat if its highest target would" (
  terraces: Terraces,
  turn: u8,
  near: (u8, i8)?,
  levels: Targets,
) {
  hill = Hill(terraces, turn)
  hint = hint_in(hill, near)
  targets = levels.map(Int).sorted()
  for search in with_target {
    var budget = budget_for(hill, search, targets, hint) else continue
    batch = Batch { search, shape: :peaked, targets, hint }
    expect searched_each(hill.size(), i => budget.spend(hill, i), batch)
      == targets.map(target => hill.scanned(search, target))
  }
}

// Its hint may be the only high item that a find would have come to in a trillion reads.
test "no flat costs a find much if its hint's item is high enough" (
  terraces: Terraces,
  turn: u8,
  near: (u8, i8),
) {
  hill = Hill(terraces, turn)
  hint = try hint_in(hill, near)
  for target in -1..=hill.at(hint.clamp(0, hill.size() - 1)) {
    few = few_reads(hill.size(), :find, 1, hint)
    var budget = Budget { height: target, few, reads: Reads { size: hill.size(), limit: 1 + few } }
    question = Question { search: :find, shape: :peaked, target, hint }
    expect searched(hill.size(), i => budget.spend(hill, i), question)
      == hill.scanned(:find, target)
  }
}

test "the comparator says which items are high enough, and which make a flat" (
  terraces: Terraces,
  turn: u8,
  level: Height,
) {
  hill = Hill(terraces, turn)
  var budget = budget_for(hill, :equal_ranges, [level], none) else return
  spans = indexed.equal_ranges(
    hill.size(),
    i => row_at(i, -budget.spend(hill, i)),
    :peaked,
    target_row(-Int(level)),
    by_falling_key,
  )
  expect spans.flat_map(span => [span.start, span.end].list()) == hill.scanned(:equal_ranges, level)
}

fn Hill.scanned_ranges(self, window: Window<Int>) -> List<Span> {
  scan.window_ranges(@levels, :peaked, window)
    .map(span => Span { start: @starts[span.start], end: @starts[span.end] })
}

// The lowest item that's too high for the window, or that's inside it if it has no high end. A
// window that leaves no room for an item needs none.
fn high_enough_for(window: Window<Int>) -> Int {
  (low, high) = scan.end_values(window)
  if low > high or (low == high and not scan.is_inside(low, window)) { return Int.min_value() }
  match (window.low, window.high) {
    (_, :included(_)) => high + 1
    (_, :excluded(_)) => high
    (:excluded(_), :missing) => low + 1
    else => low
  }
}

// A window may take as many bisections as a target's equal ranges do.
fn budget_for_windows(hill: Hill, windows: [Window<Int>], hint: Int?) -> Budget? {
  height = windows.map(high_enough_for).max() else Int.min_value()
  budget_up_to(hill, height, few_reads(hill.size(), :equal_ranges, windows.size, hint))
}

test "once a window's search has read a high enough item, no flat costs it much" (
  terraces: Terraces,
  turn: u8,
  near: (u8, i8)?,
) {
  hill = Hill(terraces, turn)
  hint = hint_in(hill, near)
  for window in all_windows(hill.levels) {
    var budget = budget_for_windows(hill, [window], hint) else continue
    expect indexed.window_ranges(
      hill.size(),
      i => budget.spend(hill, i),
      :peaked,
      window,
      ascending,
      hint,
    ) == hill.scanned_ranges(window)
  }
}

type Windows = List<Window<Level>> where it.size <= 4

test "a batch only pays for a flat if one of its windows would" (
  terraces: Terraces,
  turn: u8,
  near: (u8, i8)?,
  drawn: Windows,
) {
  hill = Hill(terraces, turn)
  hint = hint_in(hill, near)
  windows = in_batch_order(drawn)
  var budget = budget_for_windows(hill, windows, hint) else return
  expect indexed.window_ranges_each(
    hill.size(),
    i => budget.spend(hill, i),
    :peaked,
    windows,
    ascending,
    hint,
  ) == windows.map(window => hill.scanned_ranges(window))
}

// This holds in every shape, so its flats are only as wide as a test can afford to read.
test "a batch reads what its costliest target would with no hint, and a little for each target" (
  stretches: Stretches,
  shape: Shape,
  turn: u8,
  hint: u16?,
  levels: Targets,
) {
  items = shaped(stretches, shape, turn)
  size = 64 * items.size
  targets = levels.map(Int).sorted()
  for search in with_target {
    var costliest = 0
    for target in targets {
      var alone = Reads { size }
      question = Question { search, shape, target, hint: none }
      _ = searched(size, i => alone.note(i, items[i / 64]), question)
      costliest = max(costliest, alone.count())
    }

    // A target takes four bisections at most, and a bad hint doubles them.
    var reads = Reads { size }
    batch = Batch { search, shape, targets, hint }
    _ = searched_each(size, i => reads.note(i, items[i / 64]), batch)
    expect reads.count() <= costliest + targets.size * 8 * bits(size)
  }
}
