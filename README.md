# shapesearch

A Stet package that searches a list by the shape that it's known to have: sorted, rotated, peaked,
or sorted and of unknown length. On data of that shape, every answer is the one that a scan from the
front would give. If the items that a search reads contradict the shape, it fails and names them.

Add it to a program with `stet add DIR scope/shapesearch`, where DIR is this folder.

```stet
import scope/shapesearch { Contradiction, Span, Window, ascending }
import scope/shapesearch/indexed
import scope/shapesearch/open_ended

test "a tour" {
  sorted = [1, 3, 3, 8]
  expect shapesearch.lower_bound(sorted, :sorted, 3, ascending) == 1
  expect shapesearch.equal_ranges(sorted, :sorted, 3, ascending) == [Span { start: 1, end: 3 }]
  expect shapesearch.nearest(sorted, :sorted, 7, ascending, (a, b) => (a - b).abs()) == 3

  // Other shapes.
  expect shapesearch.seam([7, 9, 1, 3], ascending) == 2
  expect shapesearch.find([7, 9, 1, 3], :rotated, 3, ascending) == 3
  expect shapesearch.peak([1, 1, 5, 1, 1, 1], ascending) == 2

  // A hint, and a batch.
  expect shapesearch.upper_bound(sorted, :sorted, 3, ascending, hint: 2) == 3
  expect shapesearch.lower_bound_each(sorted, :sorted, [0, 4, 9], ascending) == [0, 3, 4]

  // A window. This ring's entries from time 20 on come oldest first.
  ring = [40, 50, 10, 20, 30]
  expect shapesearch.window_ranges(ring, :rotated, Window { low: :included(20) }, ascending)
    == [Span { start: 3, end: 5 }, Span { start: 0, end: 2 }]

  twenties = Window { low: :included(20), high: :excluded(30) }
  expect shapesearch.window_count(ring, :rotated, twenties, ascending) == 1

  // An indexing function, which is also how to search records by a key.
  rows = [(4, "four"), (9, "nine")]
  expect indexed.find(rows.size, i => rows[i].0, :sorted, 9, ascending) == 1

  // A list of unknown length returns none past its end, if it has one.
  expect open_ended.lower_bound(i => some(i * i), 1_000_000, ascending) == 1000

  expect shapesearch.find([1, 9, 5, 7], :sorted, 1, ascending) fails Contradiction { positions: [1, 2] }
}
```

demo/main.stet is a whole program.

## The searches
| Module | Its searches begin with | For |
|-|-|-|
| `shapesearch` | `items, shape` | A list |
| `indexed` | `size, at, shape` | A function from a position to an item. It may fail or use ports, and a search calls it at most once for each position |
| `open_ended` | `at` | The same for sorted items, with none past the end. `open_ended.size` measures a list of any shape |

Next come the target or window, the comparator and an optional hint. The comparator `before(a, b)` says
whether a is *strictly* less than b, as for `sort_with`. Pass `ascending` for the usual order, or
`descending` for a reversed list or a valley. As `sort` does, `ascending` puts NaNs last, where they
tie with each other. A plain `<` won't do for floats that may be NaNs.

| Search | Returns |
|-|-|
| `lower_bound`, `upper_bound` | Where to insert the target, before or after any equal items, so that the list keeps its shape. In a rotated list, order counts from the seam. On a hill, it's on the way up |
| `find` | The first position whose item equals the target |
| `equal_ranges` | Each unbroken range of equal items. There are at most two |
| `nearest` | The first position with the least `distance(item, target)`. That function comes after the comparator, and mustn't shrink as an item gets further from the target. A NaN distance counts as the least if its item equals the target, and otherwise as the greatest |
| `window_ranges` | The ranges of the items inside a window. There are at most two, and none is empty |
| `window_count` | The number of items inside a window, which is the total length of its ranges |
| Any of those with `_each` | The answers for a sorted list of targets or windows. Unsorted ones fail with `UnsortedTargets` |
| `seam` | Where a rotated list's smallest items start, or 0 if it's sorted. It takes no shape or target |
| `peak` | The first position of a hill's largest item. It takes no shape or target |

Every shape allows equal neighbors. A `Contradiction` holds a few positions whose items, taken alone,
don't have the shape. A search only sees the items that it reads, so an answer doesn't show that the
whole list has its shape.

## Windows
A `Window` has a `low` and a `high` end. Each is `:included(value)`, `:excluded(value)` or `:missing`,
which is the default and sets no limit. Low and high go by the comparator, so with `descending` the low
end is the larger number. A window whose low end is above its high end holds nothing.

In a rotated list the ranges count from the seam, and none crosses it, so reading them in turn gives
the items in order. Otherwise they come in order of position and never touch, so a window that holds a
hill's top is one range. In a list of unknown length, a window with no high end runs to the list's end.
A hint is a guess at where the first range starts.

A batch's windows may overlap or repeat. But from one to the next, neither end's value may fall,
whether or not it's included. A missing low end counts as lowest, and a missing high end as highest.
`UnsortedTargets` names the first window that falls.

## What a search costs
| For n items | Reads, about |
|-|-|
| A bound in a sorted list, or a seam | log2(n), or 2 log2(d) from a hint that's off by d |
| A peak | 2 log2(n), or 4 log2(d) from a hint |
| A peak, if the only long flats are at the hill's foot, and a quarter or more of the items are higher | Up to 6 log2(n), with any hint |
| A bound on a hill | 2 log2(n), and then as in a sorted list |
| A `find` in a rotated or peaked list, whose hint hits | 4 at most, with the two exceptions below |
| The same, if its hint misses | 1, and then a seam or a climb, and a gallop from the hint on each side that it searches |
| A bound in a list of unknown length | 2 log2(d), where the hint is 0 unless you give one |
| m targets in a batch | m log2(n / m), which are all kept in memory until it ends |
| A window in a sorted list | log2(n) for each end that it has, however many items are inside |
| A window in a rotated list | A seam, and then as in a sorted list |
| A window on a hill | 2 log2(n), and then as in a sorted list on each side |
| A window in a list of unknown length | Up to 2 log2(d) for each end that's d from the hint. With no high end, the list's end counts as one |
| m windows in a batch | As for 2m targets, however much they overlap |

A single `find` in a rotated or peaked list reads its hint first. If that item equals the target, it's
a hit, and the search never looks for the seam or the top. The answer is still the *first* equal item,
so it also looks at the list's first item and the one before the hint. That's usually three reads, and
at most four, except where those can't show which is first:
- If the d items just before the hint are equal to it too, and d is 2 or more, it gallops back over
  them, for about 2 log2(d) reads.
- If the hint is on a hill's way down, and the hill starts below the target, the way up may hold an
  equal item. Looking for that takes log2(n) more reads, whether or not it's there.

A miss costs at most one more read than a batch with just that target and hint, which doesn't look
first. The one exception is a damaged hill, where passing over flats outranks that limit. If the hint's
item is above the target, the miss passes over the flats, and so may go on where the batch would have
met damage in one and failed.

Any other search in a rotated or peaked list first finds the seam or climbs the hill, so use a batch
for many targets. Equal items can hide the seam or the top: nothing short of reading them all shows
that `[1, 1, 1, 1]` has no 2 in it. So a rotated list with equal ends may cost a read for each of the
equal items, whatever the target, and so may `peak` on a hill with a flat stretch. They're read
coarsely first, so a wide bump is found early. From a hint in a flat, `peak` gallops to that flat's ends
before it reads it finely, so a narrow bump that's d from the hint may take some d log2(n) reads. If a
distance ties many items, `nearest` takes another bisection to find the first of them, as may each
target of its batch.

A search for a target on a hill only pays for flats, as `peak` does, until it has read an item above
that target. For `lower_bound`, `find` and `nearest`, an equal item is enough. From then on, wherever
the flats are, it reads at most 2 log2(n) items to end its climb. The target then takes one bisection
for a bound, up to two for `find` and up to four for the others, each twice as long from a bad hint. A
batch climbs once, as its last target would alone with no hint. A flat that isn't read may hide damage,
which then goes unreported.

A window pays for a hill's flats until it has read an item that's too high for it. If it has no high
end, an item inside it is enough. A batch of windows climbs once, as far as any of them would alone. A
window whose ends leave no room for an item reads nothing, in any shape.

So in any shape, a batch pays for a flat only if one of its targets or windows would alone with no
hint. It may still pay for one that a single `find` is spared by its hint. A batch with no targets or
no windows reads nothing.

On a million Ints, a `lower_bound` takes about 250 ns, which is three times the prelude's unchecked
`partition_point`, and a million targets in a batch take about 40 ns each. A window over half of the
items takes about 1.5 µs, and a million such windows in a batch take about 450 ns each.
bench/main.stet measures these.

## What's proved, and what's tested
The proofs are about Ints in `ascending` order, with any hint or none. They cover the comparators and
indexing functions that this project passes. Yours run through the same code, but that isn't proved.

Proved for every search and batch of a List (proved.stet):
- If the list has the declared shape, you get a scan's answer and no contradiction, however many items
  are equal. That includes `seam` and `peak`.
- If the list has the declared shape, a window's ranges hold each item inside it once, and no other,
  and are split and ordered as described above. Reading them in turn gives a sorted or rotated list's
  items in order. The window's count is the number of those items, and the ranges' total length.
- On any data, a `Contradiction` names positions that are in the list and in increasing order, and
  whose items, taken alone, don't have the shape.
- A batch fails with `UnsortedTargets` exactly when its targets are out of order, or an end falls from
  one of its windows to the next.

Proved for `open_ended`, when it reads a List:
- `size` gives the list's size.
- If the list is sorted, each search for one target or window gives a scan's answer. So do `find_each`,
  `window_ranges_each` and `window_count_each`.
- Every batch follows the rule above about `UnsortedTargets`.

Proved in all three modules, even for data of the wrong shape:
- No search asks for a position outside the list. For a list of unknown length, that only rules out a
  negative position. The proof covers the engine's one function for reading an item, and a sorted
  List's plain bisection. It's only tested that nothing else calls an indexing function.
- Every search ends.

The proofs of `nearest`'s answers and contradictions hold for any integer distance that can't panic,
and never shrinks further from the target. Its other proofs cover the distances that this project passes.

`stet add` still tells you of 16 unproved guards and a loop that may not terminate, since it doesn't
try claims. The guards are the `items[i]` in each of the 16 searches of a List, which stay as checks at
run time, and the loop is the search for a peak. Each search's own claims rule those out. Your own
comparator, distance or indexing function can still panic, as `(a - b).abs()` does if it overflows.

Those guards stop the release of a program that says `must not panic`. Such a program can use
`open_ended`, or `indexed` with a function like `i => items.get(i) else fail Missing {}`.

The rest is only tested, against plain scans:
- In `open_ended`, the answers of the other four batches, the answers for a list that never ends, which
  contradictions are reported, and that no search asks beyond a none.
- That a search always fails if the items that it read contradict the shape, and that it did read the
  ones that it names.
- That a window's count equals the total length of its ranges even on data of the wrong shape.
- That no position is read twice, that each search gallops from its hint, and how many items a search
  reads.
- That a long batch is quick, that a failed read reaches you, and which unsorted target or window is
  named, in what words.
- Other types and comparators, including floats and those by which different items are equal. That
  includes how a NaN distance ranks.

The tests try every list of up to five items with four values, and for seams, peaks and their ranges,
every list of up to nine with three. A `find` gets every hint in every list of up to eight with three.
They also try longer generated lists, with and without wrong items, hills with flats of up to a
trillion items, and sizes up to the largest Int. Nothing checks that your comparator is a strict
order, or that your distance agrees with it.

test/import.sh runs the example above in a program that has added the package, and test/rolling.sh
times 200,000 windows in one. slow/importer_proofs.sh proves claims in such a program. It takes
minutes, so run it by hand after changing a claim or a lemma.
