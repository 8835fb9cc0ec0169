// How far up a hill each search for a target has to climb. For a window, see windows.stet.

// A search has to see an item that's at least its target, or else a higher one.
pub type Reach = up_to_target | past_target

// An equal item is enough, unless the answer says where the equal items end. A batch goes by the
// same row as its single search.
pub table Search | reach: Reach {
  lower_bound    | :up_to_target
  upper_bound    | :past_target
  find           | :up_to_target
  equal_ranges   | :past_target
  nearest        | :up_to_target
}

// Whether a hill's flats still matter to the search, if this is the highest item so far.
pub fn Search.needs_higher<T>(self, target: T, item: T, before: pure fn(T, T) -> Bool) -> Bool {
  match @reach {
    :up_to_target => before(item, target)
    :past_target => not before(target, item)
  }
}
