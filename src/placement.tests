fn offer(group_count: Size, path_cost: Size = 0, room: Size = 100) -> Offer {
  Offer { is_open: true, room, path_cost, group_count }
}

test "a group joins its neighbors while their drive isn't much busier" {
  expect choose([offer(8, path_cost: 11), offer(10)], 1, 1) == [1]
  expect choose([offer(8, path_cost: 11), offer(11)], 1, 1) == [0]
  expect choose([offer(1), offer(0, path_cost: 11)], 1, 1) == [1]
}

test "a tie goes to the fewest groups, then the most room, then the lowest number" {
  expect choose([offer(9, room: 200), offer(8)], 1, 1) == [1]
  expect choose([offer(8), offer(8, room: 200), offer(8)], 1, 3) == [1, 0, 2]
}

test "a drive needs room for the path as well as the group" {
  expect choose([offer(0, path_cost: 11), offer(50)], 89, 1) == [0]
  expect choose([offer(0, path_cost: 11), offer(50)], 90, 1) == [1]
  expect choose([offer(0, path_cost: 11), offer(50)], 90, 2) is none
}

expect choose([Offer { ..offer(0), is_open: false }, offer(3)], 1, 1) == [1]
expect choose([offer(0)], 1, 2) is none and choose([], 1, 1) is none
expect choose([], 1, 0) == []
