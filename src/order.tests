fn order(places: [Size]) -> Order { Order.of(places) else panic("that isn't an order") }

test "an order has each line once" {
  expect Order.of([0, 0, 1]) is none and Order.of([0, 3, 1]) is none
  expect order([2, 0, 1]).index_of(1) == 2
}

test "lines are renumbered, and stay in their order along the cord" {
  start = order([2, 0, 3, 1])
  expect start.swapped(1) == order([1, 0, 3, 2])
  expect start.rolled_back() == order([1, 3, 2, 0])
  expect start.rolled_on() == order([3, 1, 0, 2])
  expect start.without(0) == order([0, 2, 1])
  expect start.with_line(1, 1) == order([3, 1, 0, 4, 2])
}
