test "bounds lie on either side of the equal items" {
  expect lower_bound([1, 3, 3, 8], :sorted, 3, ascending) == 1
  expect upper_bound([1, 3, 3, 8], :sorted, 3, ascending) == 3
  expect lower_bound([8, 3, 3, 1], :sorted, 2, descending) == 3
  expect lower_bound(List<Int>(), :sorted, 3, ascending) == 0
}

test "equal items are found from the first to the last" {
  expect find([1, 3, 3, 8], :sorted, 3, ascending) == 1
  expect find([1, 3, 3, 8], :sorted, 4, ascending) is none
  expect equal_ranges([1, 3, 3, 8], :sorted, 3, ascending) == [Span { start: 1, end: 3 }]
  expect equal_ranges([1, 3, 3, 8], :sorted, 4, ascending).is_empty()
}

test "the nearest item is the first of those that tie" {
  expect nearest([1, 3, 3, 7], :sorted, 5, ascending, (a, b) => (a - b).abs()) == 1
  expect nearest([1, 3, 3, 7], :sorted, 6, ascending, (a, b) => (a - b).abs()) == 3
  expect nearest(List<Int>(), :sorted, 6, ascending, (a, b) => (a - b).abs()) is none
}

test "a rotated list is searched on both sides of its seam" {
  ring = [5, 7, 9, 1, 3, 5]
  expect seam(ring, ascending) == 3
  expect lower_bound(ring, :rotated, 2, ascending) == 4
  expect lower_bound(ring, :rotated, 10, ascending) == 3
  expect find(ring, :rotated, 5, ascending) == 0
  expect equal_ranges(ring, :rotated, 5, ascending)
    == [Span { start: 0, end: 1 }, Span { start: 5, end: 6 }]
}

test "the seam is found wherever one odd item hides among equal ones" {
  var items = List.filled(100, 1)
  odd = each(1..99)
  items[odd] = 0
  expect seam(items, ascending) == odd
  items[odd] = 2
  expect seam(items, ascending) == odd + 1
}

test "a peaked list is searched on both sides of its top" {
  hill = [1, 4, 9, 9, 6, 4, 4, 0]
  expect peak(hill, ascending) == 2
  expect upper_bound(hill, :peaked, 9, ascending) == 4
  expect find(hill, :peaked, 6, ascending) == 4
  expect equal_ranges(hill, :peaked, 4, ascending)
    == [Span { start: 1, end: 2 }, Span { start: 5, end: 7 }]

  expect peak([5, 2, 2, 8], descending) == 1
}

test "the top is found wherever it hides among equal items" {
  var items = List.filled(100, 1)
  top = each(0..100)
  items[top] = 2
  expect peak(items, ascending) == top
  for hint in 0..100 { expect peak(items, ascending, hint) == top }
}

test "a dip contradicts a hill" {
  expect peak([0, 2, 3, 1, 5, 4, 3, 2], ascending) fails Contradiction { positions: [2, 3, 4] }
}

test "a batch answers each of its targets" {
  items = [1, 3, 3, 8]
  expect lower_bound_each(items, :sorted, [0, 3, 3, 9], ascending) == [0, 1, 1, 4]
  expect upper_bound_each(items, :sorted, [0, 3, 3, 9], ascending) == [0, 3, 3, 4]
  expect find_each(items, :sorted, [2, 8], ascending) == [none, some(3)]
  expect equal_ranges_each(items, :sorted, [3], ascending)[0] == [Span { start: 1, end: 3 }]
  expect nearest_each(items, :sorted, [4, 7], ascending, (a, b) => (a - b).abs())
    == [some(1), some(3)]
  expect find_each(items, :sorted, [], ascending).is_empty()
}

unique type Ticket { holder: Text }

test "items needn't be copyable, and the comparator says which are equal" {
  tickets = ["ann", "Bo", "bo", "cy"].map(holder => Ticket { holder })
  target = Ticket { holder: "BO" }
  expect lower_bound(tickets, :sorted, target, by_holder) == 1
  expect upper_bound(tickets, :sorted, target, by_holder) == 3
}

test "a window's ends needn't be copyable either" {
  tickets = ["ann", "Bo", "bo", "cy"].map(holder => Ticket { holder })
  window = Window {
    low: :included(Ticket { holder: "BO" }),
    high: :excluded(Ticket { holder: "CY" }),
  }

  expect window_ranges(tickets, :sorted, window, by_holder) == [Span { start: 1, end: 3 }]
}

fn by_holder(a: Ticket, b: Ticket) -> Bool { a.holder.lower_ascii() < b.holder.lower_ascii() }

test "a contradiction names the items that are out of order" {
  expect lower_bound([1, 9, 5, 7], :sorted, 0, ascending) fails Contradiction { positions: [1, 2] }
  expect "{Contradiction { positions: [1, 2] }}"
    == "the items at positions [1, 2] contradict the declared shape"
}
