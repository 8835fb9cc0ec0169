# shapesearch

This Stet package does the binary searches that programmers keep writing by hand and getting wrong at
the ends. You give it a list and say what shape the list has, such as sorted. It reads only a few of
the items, and gives the answer that a scan from the front would give. If the items that it reads
can't belong to a list of that shape, it fails and names them.

## A first program
These commands make a program and add the package to it. Run them in the folder that holds this one,
which they take to be called shapesearch.

```sh
stet new prices tool empty
cd prices
stet add ../shapesearch scope/shapesearch
```

Put this in src/main.stet.

```stet
import scope/shapesearch { Window, ascending }

fn main() {
  prices = [5, 12, 12, 30, 45]
  if shapesearch.find(prices, :sorted, 12, ascending) is some(position) {
    Console.print("The first 12 is at position {position}.")
  }

  place = shapesearch.lower_bound(prices, :sorted, 20, ascending)
  Console.print("A 20 would go at position {place}.")

  window = Window { low: :included(10), high: :excluded(40) }
  count = shapesearch.window_count(prices, :sorted, window, ascending)
  Console.print("There are {count} prices from 10 up to 40.")
}
```

Then run it.

```sh
stet run src/main.stet
```

It prints these lines.

```text
The first 12 is at position 1.
A 20 would go at position 3.
There are 3 prices from 10 up to 40.
```

## Shapes, and the words for them
A list can have one of three shapes, and each allows equal neighbors.
- A `:sorted` list never falls, as in `[1, 3, 3, 8]`.
- A `:rotated` list is a sorted one whose first items have been moved to its end, as in `[7, 9, 1, 3]`.
  This page calls it a **ring**. Its **seam** is where its smallest items start, which is position 2 here.
- A `:peaked` list rises to a top and then falls, as in `[1, 4, 9, 6, 2]`. This page calls it a **hill**.

A **flat** is a stretch of equal items. A flat can hide a seam or a top, since nothing short of reading
every item shows that `[1, 1, 1, 1]` has no 2 in it.

A **hint** is your guess at the position of the answer. The search **gallops** out from there, which
means that it doubles its step until it passes the answer. A good hint saves reads. On a list of
the right shape, a bad one still gives the same answer.

The value that you look for is the **target**. A **window** is all the values between a low end and a
high end. A **batch** looks for many targets, or many windows, in one call.

## The searches
There are three modules, which differ in how you give them the items.

| Module | First arguments | When to use it |
|-|-|-|
| `shapesearch` | `items, shape` | The items are in a List. |
| `indexed` | `size, at, shape` | The function `at` returns the item at a position. It may fail or use ports, and a search calls it at most once for each position. |
| `open_ended` | `at` | The items are sorted, and you don't know how many there are, so `at` returns none past the end. For another shape, measure the list with `open_ended.size`, and then use `indexed`. |

After those arguments come the target or window, the comparator and an optional hint.

| Search | What it returns |
|-|-|
| `lower_bound`, `upper_bound` | These say where to insert the target, before or after any equal items, so that the list keeps its shape. In a ring, order counts from the seam. On a hill, the position is on the way up. |
| `find` | This returns the first position whose item equals the target, or none. |
| `equal_ranges` | This returns each unbroken range of items that equal the target. There are at most two. A range is a `Span`, which leaves out its end. |
| `nearest` | This returns the first position with the least `distance(item, target)`. You pass that function after the comparator, and it mustn't shrink as an item gets further from the target. |
| `window_ranges` | This returns the ranges of the items inside a window. There are at most two, and none is empty. |
| `window_count` | This returns the number of items inside a window, which is the total length of its ranges. |
| Any of those with `_each` | This is the batch, which returns an answer for each target or window. They have to be in order, or it fails with `UnsortedTargets`. |
| `seam` | This returns a ring's seam, or 0 if the ring is sorted. It takes no shape or target. |
| `peak` | This returns the first position of a hill's largest item. It takes no shape or target. |

If the items that a search reads don't fit the shape, it fails with a `Contradiction`. That holds a few
positions whose items, taken alone, don't have the shape. A search only sees the items that it reads, so
an answer doesn't show that the whole list has its shape.

This test shows more of the searches, and demo/main.stet is a longer program.

```stet
import scope/shapesearch { Contradiction, Span, Window, ascending }
import scope/shapesearch/indexed
import scope/shapesearch/open_ended

test "a tour" {
  sorted = [1, 3, 3, 8]
  expect shapesearch.lower_bound(sorted, :sorted, 3, ascending) == 1
  expect shapesearch.equal_ranges(sorted, :sorted, 3, ascending) == [Span { start: 1, end: 3 }]
  expect shapesearch.nearest(sorted, :sorted, 7, ascending, (a, b) => (a - b).abs()) == 3

  // Other shapes.
  expect shapesearch.seam([7, 9, 1, 3], ascending) == 2
  expect shapesearch.find([7, 9, 1, 3], :rotated, 3, ascending) == 3
  expect shapesearch.peak([1, 1, 5, 1, 1, 1], ascending) == 2

  // A hint, and a batch.
  expect shapesearch.upper_bound(sorted, :sorted, 3, ascending, hint: 2) == 3
  expect shapesearch.lower_bound_each(sorted, :sorted, [0, 4, 9], ascending) == [0, 3, 4]

  // A window. This ring's entries from time 20 on come oldest first.
  ring = [40, 50, 10, 20, 30]
  expect shapesearch.window_ranges(ring, :rotated, Window { low: :included(20) }, ascending)
    == [Span { start: 3, end: 5 }, Span { start: 0, end: 2 }]

  twenties = Window { low: :included(20), high: :excluded(30) }
  expect shapesearch.window_count(ring, :rotated, twenties, ascending) == 1

  // An indexing function, which is also how to search records by a key.
  rows = [(4, "four"), (9, "nine")]
  expect indexed.find(rows.size, i => rows[i].0, :sorted, 9, ascending) == 1

  // A list of unknown length returns none past its end, if it has one.
  expect open_ended.lower_bound(i => some(i * i), 1_000_000, ascending) == 1000

  expect shapesearch.find([1, 9, 5, 7], :sorted, 1, ascending) fails Contradiction { positions: [1, 2] }
}
```

### Comparators and NaNs
The comparator `before(a, b)` says whether a is *strictly* less than b, as it does for `sort_with`. Two
items are equal if neither is before the other. Pass `ascending` for the usual order, or `descending`
for a reversed list or a valley.

As `sort` does, `ascending` puts NaNs last, where they equal each other. A plain `<` won't do for floats
that may be NaNs. For `nearest`, a distance that's a NaN counts as the least if its item equals the
target, and otherwise as the greatest.

**With `ascending`, every record that holds a NaN comes last, and equals every other such record,**
whatever its other fields are. So in `[(1, 1.0), (3, 1.0), (2, NaN)]`, finding `(99, NaN)` gives
position 2. The way round this is to compare by the key, as in `(a, b) => a.0 < b.0`. By that
comparator `[(1, 1.0), (2, NaN), (3, 1.0)]` is sorted, finding `(3, 1.0)` gives 2, and finding
`(99, NaN)` gives none.

### Windows
A `Window` has a `low` and a `high` end. Each is `:included(value)`, `:excluded(value)` or `:missing`,
which is the default and sets no limit. Low and high go by the comparator, so with `descending` the low
end is the larger number. A window whose low end is above its high end holds nothing.

In a ring the ranges count from the seam, and none crosses it, so reading them in turn gives the items
in order. Otherwise they come in order of position and never touch, so a window that holds a hill's top
is one range. In a list of unknown length, a window with no high end runs to the list's end. A window's
hint is a guess at where its first range starts.

A batch's windows may overlap or repeat. But from one to the next, neither end's value may fall,
whether or not it's included. A missing low end counts as lowest, and a missing high end as highest.
`UnsortedTargets` names the first window that falls.

## What a search usually costs
A search usually reads a logarithmic number of items. In this table, the list has n items, and a hint
is d positions from the answer.

| Search | About how many items it reads |
|-|-|
| A bound in a sorted list, or a seam | It reads log2(n), or 2 log2(d) from a hint. |
| A peak | It reads 2 log2(n), or 4 log2(d) from a hint. |
| A bound in a ring or on a hill | It finds the seam or climbs the hill, and then reads as in a sorted list. |
| A `find` in a ring or on a hill, if the item at its hint equals the target | It reads 4 at most, and never looks for the seam or the top. This is called a hit. |
| The same, if the hint misses | It reads the hint, finds the seam or climbs the hill, and gallops from the hint on each side that it searches. That's at most one more read than a batch with just that target and hint. |
| A bound in a list of unknown length | It reads 2 log2(d), where the hint is 0 unless you give one. |
| A window in a sorted list | It reads log2(n) for each end that it has, however many items are inside. |
| A window in a ring or on a hill | It finds the seam or climbs the hill, and then reads as in a sorted list. On a hill, it does that on each side. |
| A window in a list of unknown length | It reads up to 2 log2(d) for each end. If it has no high end, the list's end counts as one. |
| A batch of m targets | It reads m log2(n / m), and keeps them all in memory until it ends. |
| A batch of m windows | It reads as many as 2m targets do, however much the windows overlap. |

A batch only finds the seam or climbs the hill once, so use one if you have many targets. A batch with
no targets or no windows reads nothing, and nor does a window whose ends leave no room for an item.

On a million Ints, a `lower_bound` takes about 250 ns, which is three times the prelude's unchecked
`partition_point`, and a million targets in a batch take about 40 ns each. A window over half of the
items takes about 1.5 µs, and a million such windows in a batch take about 450 ns each.
bench/main.stet measures these.

## When a search costs more
### A flat hides the seam or the top
A ring whose two ends are equal may cost a read for each of the equal items, whatever the target. So
may `peak`, on a hill with a flat. A flat is read coarsely first, so a wide bump in it is found early.

If a hill's only long flats are at its foot, and a quarter or more of its items are higher, `peak` reads
up to 6 log2(n), with any hint. From a hint in a flat, it gallops to that flat's ends before it reads
the flat finely, so a narrow bump that's d from the hint may take some d log2(n) reads.

A search for a target on a hill pays for flats as `peak` does, but only until it has read an item above
that target. For `lower_bound`, `find` and `nearest`, an equal item is enough. From then on, wherever
the flats are, it reads at most 2 log2(n) items to end its climb. The target then takes one bisection
for a bound, up to two for `find` and up to four for the others, each twice as long from a bad hint. A
flat that isn't read may hide items that contradict the shape, which then go unreported.

A window pays for a hill's flats until it has read an item that's too high for it. If it has no high
end, an item inside it is enough.

In any shape, a batch pays for a flat only if one of its targets or windows would alone with no hint. It
may still pay for one that a single `find` is spared by its hint.

### A hit may not be the first equal item
After a hit, `find` still returns the *first* equal item, so it also looks at the list's first item and
the one before the hint. In two cases, four reads can't show which is first.
- If the d items just before the hint are equal to it too, and d is 2 or more, it gallops back over
  them, for about 2 log2(d) reads.
- If the hint is on a hill's way down, and the hill starts below the target, the way up may hold an
  equal item. Looking for that takes log2(n) more reads, whether or not it's there.

### A hint misses on a damaged hill
If the item at its hint is above the target, a `find` passes over a hill's flats. On a list that isn't
really a hill, a batch might meet the damage in such a flat and fail early, while the `find` goes on.
Only then can a miss take more than one read beyond what the batch does.

### A distance ties many items
`nearest` then takes another bisection to find the first of them, and so may each target of its batch.

## What's proved, and what's only tested
The proofs are about Ints in `ascending` order, with any hint or none. They cover the comparators and
indexing functions that this project passes. Yours run through the same code, but that isn't proved.

### Proved
These hold for every search and batch of a List, as proved.stet states.
- If the list has the declared shape, you get a scan's answer and no contradiction, however many items
  are equal. That includes `seam` and `peak`.
- If the list has the declared shape, a window's ranges hold each item inside it once, and no other,
  and are split and ordered as described above. Reading them in turn gives the items of a sorted list
  or a ring in order. The window's count is the number of those items, and the ranges' total length.
- On any data, a `Contradiction` names positions that are in the list and in increasing order, and
  whose items, taken alone, don't have the shape.
- A batch fails with `UnsortedTargets` exactly when its targets are out of order, or an end falls from
  one of its windows to the next.

These hold for `open_ended`, when it reads a List.
- `size` gives the list's size.
- If the list is sorted, each search for one target or window gives a scan's answer. So do `find_each`,
  `window_ranges_each` and `window_count_each`.
- Every batch follows the rule above about `UnsortedTargets`.

These hold in all three modules, even for data of the wrong shape.
- No search asks for a position outside the list. For a list of unknown length, that only rules out a
  negative position. The proof covers the engine's one function for reading an item, and a sorted
  List's plain bisection. It's only tested that nothing else calls an indexing function.
- Every search ends.

The proofs of `nearest`'s answers and contradictions hold for any integer distance that can't panic,
and never shrinks further from the target. Its other proofs cover the distances that this project passes.

### Only tested
The tests check the rest, and compare answers with plain scans.
- For `open_ended`, they check the answers of the other four batches, the answers for a list that never
  ends, which contradictions are reported, and that no search asks beyond a none.
- They check that a search always fails if the items that it read contradict the shape, and that it did
  read the ones that it names.
- They check that a window's count equals the total length of its ranges even on data of the wrong shape.
- They check that no position is read twice, that each search gallops from its hint, and how many items
  a search reads.
- They check that a long batch is quick, that a failed read reaches you, and which unsorted target or
  window is named, in what words.
- They try other types and comparators, including floats, NaN distances, and comparators by which
  different items are equal. On short lists, they check that a comparator which isn't a strict order
  can't make a `find` hang or read outside the list.

The tests try every list of up to five items with four values, and for seams, peaks and their ranges,
every list of up to nine with three. A `find` gets every hint in every list of up to eight with three.
They also try longer generated lists, with and without wrong items, hills with flats of up to a
trillion items, and sizes up to the largest Int. Nothing checks that your comparator is a strict
order, or that your distance agrees with it.

### What `stet add` warns of
`stet add` tells you of 16 unproved guards and a loop that may not terminate, since it doesn't try
claims. The guards are the `items[i]` in each of the 16 searches of a List, which stay as checks at run
time, and the loop is the search for a peak. Each search's own claims rule those out. Your own
comparator, distance or indexing function can still panic, as `(a - b).abs()` does if it overflows.

Those guards stop the release of a program that says `must not panic`. Such a program can use
`open_ended`, or `indexed` with a function like `i => items.get(i) else fail Missing {}`.

## Working on the package
NOTES.md lists the rules that must always hold. The three modules are at the top of this folder, and
the searching is done in engine/. Each file in tests/ covers one rule or subject, which its first lines
give. What they share is in tests/helpers/, and tests/scan.tests has the scans, which must never call
the package's code.

A change has to pass `stet prove --thorough`, and then `stet test --thorough --scripts`. Of the scripts,
test/import.sh runs this page's program and test as they're shown, and test/rolling.sh times 200,000
windows. slow/importer_proofs.sh proves claims in a program that has added the package. It takes
minutes, so run it by hand after changing a claim or a lemma.
