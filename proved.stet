// Laws that tie the searches of a list of Ints to a scan from the front. Users can't import this.

import ./shapesearch { ascending }

spec fn is_in_order(items: [Int]) -> Bool {
  every j in 0..items.size {
    every i in 0..j { items[i] <= items[j] }
  }
}

pub fn sorted_lower_bound(items: [Int], target: Int, hint: Int?) -> Int {
  claim if is_in_order(items) {
    succeeds and result == (items.find_where(item => item >= target) else items.size)
  }

  shapesearch.lower_bound(items, :sorted, target, ascending, hint)
}

pub fn sorted_upper_bound(items: [Int], target: Int, hint: Int?) -> Int {
  claim if is_in_order(items) {
    succeeds and result == (items.find_where(item => item > target) else items.size)
  }

  shapesearch.upper_bound(items, :sorted, target, ascending, hint)
}

pub fn sorted_find(items: [Int], target: Int, hint: Int?) -> Int? {
  claim if is_in_order(items) { succeeds and result == items.find(target) }

  shapesearch.find(items, :sorted, target, ascending, hint)
}
