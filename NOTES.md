# Notes

## Open questions about the spec
- **Can a search of unknown length stay inside the list?** Not wholly, since the only way to learn
  where such a list ends is to ask for an item that isn't there. So its indexing function returns
  none past the end, and may be asked there. It's never asked for a negative position, nor for one
  beyond a position where it has returned none.
- **What does "reports" mean for a contradiction?** Here the search fails and names the positions.
  It doesn't go on to an answer, since that would be a guess.
- **Where is the insertion point in a rotated or peaked list?** There can be several. Here it's the
  place in sorted order, counted from the seam, and on a hill it's on the way up.
- **May a search for a target pay for a flat that can't affect its answer?** Here it may, since it
  always finds the seam or the top first. So a bound near the foot of a hill with a flat top reads that
  whole top. The other way is to look for the turn only as far as each target needs.
- **Should `open_ended.size` look for holes?** Here it doesn't, since it never asks beyond a none. If
  there are items past a none, it returns the start of any one hole, or the end, and a hint can change
  which. So it never reports a contradiction, though its signature allows one.

## Rules that must always hold
1. If my data has the shape that I declared, I get the answer that a scan from the front would give,
   however many items are equal.
2. A search never reads outside my list, and always ends, even if my data has some other shape.
3. If the items that a search read can't belong to a list of my shape, I'm told, and shown which.
4. Data that has the shape is never reported.
5. A hint or a batch changes how much is read, and never the answer.
6. A search reads only a logarithmic number of items, unless equal items hide the seam or the top.

## Other rules
- A hint outside the list stands for the nearer end.
- In a rotated or peaked list, a hint beside a target is about that target, and isn't used to find
  the seam or the top.
- A batch's hint serves for all of its targets, and one contradiction fails the whole batch.
- A batch's targets rise in the comparator's order, whatever the shape, and may repeat.
- A target that's above everything in a rotated list goes just after the largest item. On a hill, it
  goes just after the top.
- A sorted list is also rotated and peaked, and has the same answers under all three shapes.
- `nearest` and `peak` return none only for an empty list, whose `seam` is 0.
- `nearest` only chooses an item whose distance is a NaN if every item's is.
- A list that never ends counts as having as many items as the largest Int.
- A failure of the indexing function ends the search, and reaches the caller unchanged.
