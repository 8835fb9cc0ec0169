# Notes

## Open questions about the spec
None.

## Rules that must always hold
1. If my data has the shape that I declared, I get the answer that a scan from the front would give,
   however many items are equal.
2. A search never reads outside my list, and always ends, even if my data has some other shape. Only
   a list of unknown length may be asked past its end, and never beyond a none that it has returned.
3. If the items that a search read can't belong to a list of my shape, I'm told, and shown which.
4. Data that has the shape is never reported.
5. A hint or a batch changes how much is read, and never the answer.
6. A search reads only a logarithmic number of items, unless equal items hide where to look. A
   rotated list's equal ends count as hiding that for every target, and for every window that could
   hold an item. How many items a window holds doesn't matter.
7. Once a search of a hill has read an item above its target, no flat makes it read more than a
   logarithmic number more. For `lower_bound`, `find` and `nearest`, an item equal to the target is
   enough. For a window, it takes an item that's too high, or one that's inside if there's no high end.
8. A batch pays for a flat only if one of its targets or windows would alone with no hint, and reads
   no position twice. It needn't match a `find` that its hint spares a flat.
9. If my data has the shape, reading a window's ranges in turn visits every item inside it once, and
   no other. In a sorted or rotated list, the items come in order.
10. A window's count always equals the total length of its ranges.
11. A `find` whose hint misses reads at most four more items than a batch with just that target and
    hint does. The one exception is a damaged hill, where rule 7 outranks this. If the hint's item is
    above the target, the miss passes over flats, in which the batch may meet damage and fail sooner.
12. A `find` reads no position twice, whether its hint hits or misses.
13. If a hill's only long flats are at its foot, on one side or both, and at least a quarter of its
    items are higher than those, `peak` reads a logarithmic number, with any hint. A narrower rise is
    still found, however many reads it takes.

## Other rules
- A contradiction fails the search, which doesn't go on to guess an answer.
- `open_ended.size` doesn't look for holes. If there are items past a none, it returns the start of any
  one hole, or the end, and a hint can change which. Its signature allows a contradiction, which it
  never reports.
- A hint outside the list stands for the nearer end.
- In a rotated or peaked list, a single `find` reads its hint first. An item that equals the target
  is a hit, and the search then never looks for the seam or the top. It takes four reads at most,
  except as the next line says.
- A hit still gives the first equal item, even where that takes more than four reads. It takes a
  logarithmic number if the two items before the hint are equal to it too and the list's first item
  isn't, or if the hint is on the way down a hill that starts below the target.
- The item at a hint that misses counts as read, for rules 3 and 7.
- In a rotated or peaked list, a hint beside a target is about that target, and isn't used to find
  the seam or the top, except that a `find` passes over the flats that its hint's item rules out.
- A batch's hint serves for all of its targets, and one contradiction fails the whole batch.
- A batch with no targets or no windows reads nothing, in any shape, so it never meets a contradiction.
- A batch's targets rise in the comparator's order, whatever the shape, and may repeat.
- In a batch of windows, neither end's value may fall, whether or not it's included. A missing low end
  is lowest, and a missing high end highest. That goes for windows that hold nothing, too.
- Either kind of batch, if it's out of order, fails with "the target or window at position N is out of
  order". N counts from 0.
- A window's low and high ends go by the comparator, and a missing end sets no limit.
- A window whose ends leave no room for an item is answered without a read, so it never meets a
  contradiction or a flat. A batch with no other windows reads nothing either.
- A window has at most two ranges, and none is empty. In a rotated list they count from the seam, and
  none crosses it. Otherwise they're in order of position, and never touch.
- A window's hint is a guess at where its first range starts.
- In a list of unknown length, a window with no high end runs to the list's end.
- A target that's above everything in a rotated list goes just after the largest item. On a hill, it
  goes just after the top.
- A sorted list is also rotated and peaked, and has the same answers under all three shapes.
- `nearest` and `peak` return none only for an empty list, whose `seam` is 0.
- For `nearest` and its batch, a NaN distance counts as the least if its item equals the target by the
  comparator, even a NaN target. For any other item it counts as the greatest. Ties go to the first.
- A list that never ends counts as having as many items as the largest Int.
- A failure of the indexing function ends the search, and reaches the caller unchanged.
