# Reviews

Each review describes the package as it was then. NOTES.md and README.md say what holds today. The
owner has since settled these as built, so they're no longer open:
- A hint that hits gives the first equal item, even where that takes more than four reads.
- On a damaged hill, passing over flats outranks the limit on a miss's extra reads.
- A batch pays for a flat only if one of its targets or windows would alone with no hint.

## 2027-01-08, at 4b12168

One bug, of cost. No wrong answer on data of the declared shape.

### What I tried
All of it ran in a program that had added the package.
- A million random lists of up to 511 items, in all three shapes, with many ties, with and without
  wrong items, and with no hint, a near one or the extreme Ints. Each got the searches for a target, a
  seam or a peak, and a batch of each kind, through `indexed`. Sorted ones got the batches of
  `open_ended` too, apart from its counts. Answers matched a scan, no position was read twice or beyond
  a none, and a contradiction was reported just when the items read had one.
- On the same lists, a `find`'s hits and misses cost what README.md says. Records with tied keys in
  descending order got a scan's answers, and comparators that aren't orders caused no panic or hang.
- Batches of up to 100,000 targets or windows, in lists of up to the largest Int. Each took under 2 s.
- Empty batches, infinities, signed zeros, non-ASCII text, a list with a hole, and a caller that says
  `must not panic`.

### Bugs
1. **A batch with no targets reads all of a rotated list's flat.**
   - Input: `indexed.find_each(1_000_000, _ => 7, :rotated, [], ascending)`. It's the same for
     `lower_bound_each`, `upper_bound_each`, `equal_ranges_each` and `nearest_each`. A caller gets
     there whenever it has nothing to look up, in a ring whose ends are equal.
   - Right answer: `[]`, without reading the flat. Rule 8 in NOTES.md says that a batch pays for a flat
     only if one of its targets would alone, and this one has none. Rule 6 only excuses a ring's equal
     ends for a target or a window. `window_count_each` with no windows reads nothing there.
   - What it did: returned `[]` after 1,000,000 reads. With ten billion equal items it took 107 s in a
     development build, though those reads cost next to nothing. At 0.1 ms for a trip to disk, the
     million would take 100 s.

### For the owner to decide
These are known or look deliberate, but could hurt a user. Each list of a million is read through
`indexed`, in ascending order.
1. **Some hits take more than the ticket's four reads** (question 1 in NOTES.md). On the ticket's hill,
   target 1,001 with hint 999,499 takes 23, and target 999,997 with hint 500,001 takes 22. That's the
   whole way down, so half of that hill. In a ring with runs of 1,000 equal items, a hint at the end
   of a run takes 22. Is the first equal item worth that?
2. **A hint that's off by one can cost a whole flat, though its item shows where to look.** Take a
   million zeros, with 1, 2, 3 at position 700,000, as a ring. Finding 2 takes 3 reads with hint
   700,001, and 26,570 with hint 700,000. `seam` takes 26,566 with exactly the right hint. With 5, 7, 6
   there, as a hill, finding 7 takes 3 reads or 11,352. Rules 6 and 7 allow it.
3. **Rule 8 is no longer true of a hint that hits.** In that ring, `find_each` of just 2 with hint
   700,001 takes 26,570 reads, where the `find` alone takes 3. The ticket says that batches keep their
   costs, so either the rule or the batch has to give.
4. **Some windows pay for a ring's flat that can't change their answer.** In a million sevens,
   `window_count` reads every item for a window with no ends, whose count is the size. It does so too
   for the Ints strictly between 3 and 4, since a comparator can't show that there are none.
5. **`nearest` can pass over an infinite target that's in the list.** With the distance
   `(a - b).abs()`, the nearest to infinity in `[1.0, 2.0, infinity]` is position 0, since the equal
   item's distance is a NaN. For minus infinity in `[-infinity, 1.0, 2.0]` it does choose the equal
   item, though NOTES.md says that a NaN distance is only chosen if all are. That distance breaks
   `nearest`'s condition, but it's the obvious one to write, and nothing warns of it.
6. **`<=` as the comparator blames good data.** Finding 3 in the sorted List `[1, 3, 5]` fails with
   "the items at positions [1, 1] contradict the declared shape". README.md does ask for a strict order.
7. **`open_ended.size` can count a hole as an item.** With items at 0 to 9 but none at 4, it returns 10.

## 2027-01-08, second review, at 915d74d

No new bug. The one above is still there: that batch with no targets still takes 1,000,000 reads.

### What I tried
All of it ran in programs that had added the package. I looked where the first review hadn't.
- Half a million sound lists of up to about 2^60 items, built from slopes, steps and flats, with no
  hint, a near one or a far one. `find`, `equal_ranges`, single windows, and `open_ended`'s `size`,
  single searches apart from its bounds, and batches of counts. Answers were right, and no position was
  read twice. I cut off any search that passed 3,000 reads, which happened in 4% of the lists.
- The ticket's "as today", on those lists, against the package at 8ad2415. A miss took at most one read
  more. A `find` with no hint or in a sorted list, `equal_ranges`, `window_ranges` and `find_each` read
  the same positions in the same order.
- Two million such lists with stretches of wrong items, or holes, of which 1% were cut off. A
  contradiction was reported just when the items read had one, and named items that were read and
  showed it. No search asked beyond a none.
- Hills of 1,024 items, changed step by step to make a climb as long as possible. The worst took 19
  reads, or 35 from a hint, which is within README.md's costs.
- Items that are Texts, optionals, Bools, bytes and `()`, and sizes up to the largest Int, in a native
  build, as JavaScript and as Wasm. Batches of 100,000 Texts of 4 KB, and of a million windows.
- bench/main.stet, whose times are about what README.md says.

### For the owner to decide
README.md, NOTES.md or a comment allows each of these, but they could hurt a user.
1. **With `ascending`, a NaN in any field makes a record equal to every other that holds one.** In the
   sorted `[(1, 1.0), (3, 1.0), (2, NaN)]`, finding `(99, NaN)` gives position 2, which is another
   record. And `[(1, 1.0), (2, NaN), (3, 1.0)]`, a log in time order with one bad reading, doesn't
   count as sorted: finding `(3, 1.0)` gives none, with no contradiction. That's `sort`'s order, but
   README.md only speaks of NaNs, and not of items that hold one.
2. **`nearest` reads all of a flat top that equals its target, though the flat can't change the
   answer.** Take a hill of a million, where item i is the least of i, 999,999 - i and 1,000. The nearest
   to 1,000 takes 998,009 reads, and `find` gives the same position in 39. No item is nearer than an
   equal one, so the flat hides nothing in rule 6's sense. But rule 7 and README.md only let an equal
   item end the climb for `lower_bound` and `find`.
3. **A hint inside a low flat makes `peak` read about the square root of the size, however wide the
   rise is.** Take a list whose first quarter is zeros, and whose rest is one even hill. With a million
   items, `peak` takes 39 reads with no hint, and 1,055 with hint 0. With a trillion, it's 79 against
   1,048,631. README.md allows a read for each equal item, but also says that a wide bump is found early.
4. **On a damaged hill, a miss can take more than the ticket's four extra reads, and lose a report**
   (question 2 in NOTES.md). Take a million zeros, with -1 at 381,072 and 9 at the end. Finding 5 with
   hint 999,999 used to report the dip after 4 reads, and now returns none after 38. Finding -1 with
   that hint returns none too.
5. **A long batch in a huge list takes a lot of memory,** since it keeps all that it reads. Counting a
   million wide windows in 2^40 items took 1 GB and 6 s in a sorted list, and 2 GB and 11 s on a hill.
