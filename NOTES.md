# Notes

## Open questions about the spec
None.

## Rules that must always hold
README.md says what a ring, a hill, a seam, a flat, a hint and a window are.

1. **Answers.** If my data has the shape that I declared, I get the answer that a scan from the front
   would give, however many items are equal. A hint or a batch changes how much is read, and never
   the answer.
2. **Staying inside.** A search never reads outside my list, and always ends, even if my data has
   some other shape. Only a list of unknown length may be asked past its end, and never beyond a none
   that it has returned.
3. **Contradictions.** If the items that a search read can't belong to a list of my shape, I'm told,
   and shown which. Data that has the shape is never reported.
4. **Windows.** If my data has the shape, reading a window's ranges in turn visits every item inside
   it once, and no other. In a sorted list or a ring, the items come in order. On any data, a
   window's count equals the total length of its ranges.
5. **No second read.** No search or batch reads a position twice, whether its hint hits or misses.
6. **Few reads.** A search reads only a logarithmic number of items, however many a window holds,
   unless a flat hides where to look. This is when a flat may be read:
   - A ring's equal ends may be read for any target, and for any window that could hold an item.
   - A hill's flats may be read until the search has read an item that's high enough. After that, it
     reads only a logarithmic number more. An item above the target is high enough, and so is an
     equal one for `lower_bound`, `find` and `nearest`. For a window, it takes an item that's too
     high, or one that's inside if there's no high end.
   - `peak` may read any flat. But if a hill's only long flats are at its foot, on one side or both,
     and at least a quarter of its items are higher, it reads a logarithmic number, with any hint.
   - A batch pays for a flat only if one of its targets or windows would alone with no hint. It
     needn't match a `find` that its hint spares a flat.
7. **A hint that misses.** A `find` whose hint misses reads at most one more item than a batch with
   just that target and hint does. The one exception is a damaged hill, where rule 6 outranks this.
   If the hint's item is above the target, the miss passes over flats, in which the batch may meet
   damage and fail sooner.

## Other rules
- A sorted list is also rotated and peaked, and has the same answers under all three shapes.
- A target that's above everything in a ring goes just after the largest item. On a hill, it goes
  just after the top.
- `nearest` and `peak` return none only for an empty list, whose `seam` is 0.
- A hint outside the list stands for the nearer end.
- In a ring or on a hill, a hint beside a target is about that target, and isn't used to find the
  seam or the top, except that a `find` passes over the flats that its hint's item rules out.
- The item at a hint that misses counts as read, for rules 3 and 6.
- A batch's hint serves for all of its targets, and one contradiction fails the whole batch.
- A batch's targets rise in the comparator's order, whatever the shape, and may repeat.
- A window that leaves no room for an item has to keep its batch's order too. A batch with no other
  windows reads nothing.
- Either kind of batch, if it's out of order, fails with "the target or window at position N is out of
  order". N counts from 0.
- A failure of the indexing function ends the search, and reaches the caller unchanged.
- A list that never ends counts as having as many items as the largest Int.
- `open_ended.size` doesn't look for holes. If there are items past a none, it returns the start of any
  one hole, or the end, and a hint can change which. Its signature allows a contradiction, which it
  never reports.
