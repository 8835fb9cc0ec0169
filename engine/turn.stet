// What the search for a seam or a top hands on, so that a layout needn't read those items again.

import ./gap { Probe }
import ./shapes { Count }
import ./probes { are_stacked, has_probe }

// Where a list first falls, or its size if it never does, and the probes on each side of that, in
// the order of a Run's stacks. On a hill, the items from `skips_from` up to that position belong to
// neither side. They may be unread, and could hide an earlier fall.
pub data Turn<T> {
  position: Count,
  skips_from: Count? = none,
  behind: List<Probe<T>> = [],
  ahead: List<Probe<T>> = [],
  landmarks: List<Int> = [],
  anchor_behind: ProofOnly<Int?> = proof_only(none),
  anchor_ahead: ProofOnly<Int?> = proof_only(none),
}

// Whether the turn is in a list of this size, and each stack is on its own side of it.
pub spec fn Turn.is_valid(self, size: Int) -> Bool {
  (@skips_from else @position) <= @position <= size
    and are_stacked(@behind, [], 0, @skips_from else @position)
    and are_stacked([], @ahead, @position, size)
    and (if @anchor_behind is some(anchor) { has_probe(@behind, anchor) })
    and if @anchor_ahead is some(anchor) { has_probe(@ahead, anchor) }
}
