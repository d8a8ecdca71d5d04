// Guest 0's pages 0 to 5 cost 1, 1, 3, 1, 2 and 1.
fn two_slow_pages() -> Costs {
  Costs.new([SlowPage { page: 2, cost: 3 }, SlowPage { page: 4, cost: 2 }])
}

fn sizes_by_budget(costs: Costs, guest: GuestId, direction: Direction) -> List<Size> {
  List.filled_by(11, budget => costs.slice_size(guest, from: 0, to: 6, direction, budget))
}

test "a slice stops before the first page that it can't pay for, from either end" {
  expect sizes_by_budget(two_slow_pages(), 0, :up) == [1, 1, 2, 2, 2, 3, 4, 4, 5, 6, 6]
  expect sizes_by_budget(two_slow_pages(), 0, :down) == [1, 1, 1, 2, 3, 3, 3, 4, 5, 6, 6]
}

test "a page that isn't listed for its guest costs 1" {
  costs = Costs.new(each([], [SlowPage { guest: 0, page: 2, cost: 3 }]))
  expect sizes_by_budget(costs, 1, each(Direction.all)) == [1, 1, 2, 3, 4, 5, 6, 6, 6, 6, 6]
}

test "a first page that costs more than the whole budget is done, and nothing else is" {
  budget = each(0, 1, 2)
  expect two_slow_pages().slice_size(0, from: 2, to: 6, :up, budget) == 1
  expect two_slow_pages().slice_size(0, from: 0, to: 3, :down, budget) == 1
}

test "a page's later entry wins, and a cost of 0 counts as 1" {
  (earlier, later, size) = each((3, 2, 3), (2, 3, 2), (3, 1, 4), (3, 0, 4))
  costs = Costs.new([SlowPage { page: 1, cost: earlier }, SlowPage { page: 1, cost: later }])
  expect costs.slice_size(0, from: 0, to: 6, :up, budget: 4) == size
}

test "only the largest budget pays for any costs, even those that add up to more than an Int" {
  costs = Costs.new(List.filled_by(200, page => SlowPage { page, cost: Size.largest() }))
  direction = each(Direction.all)
  expect costs.slice_size(0, from: 0, to: 200, direction, Size.largest()) == 200
  expect costs.slice_size(0, from: 0, to: 200, direction, Size.largest() - 1) == 1
}
