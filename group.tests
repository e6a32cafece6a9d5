test "a group needs more than three members for each fault" {
  (size, faults) = each((1, 0), (4, 1), (7, 2), (100, 33))
  expect Group.new(Size(size), Size(faults)) succeeds
  expect Group.new(Size(size - 1), Size(faults)) fails :too_small
}

expect Group.new(4, 1 << 56) fails :too_small
expect Group.new(4, 1, window: 0) fails :empty_window

fn quorums(size: Size, faults: Size) -> (Int, Int, Int) {
  group = Group.new(size, faults)
  (group.echo_quorum(), group.join_quorum(), group.delivery_quorum())
}

test quorums {
  1, 0  => (1, 1, 1)
  2, 0  => (2, 1, 1)
  4, 1  => (3, 2, 3)
  5, 1  => (4, 2, 3)
  7, 2  => (5, 3, 5)
  10, 1 => (6, 2, 3)
}

test "the window is 64 unless it's given" {
  expect Group.new(4, 1).window == 64
  expect Group.new(4, 1, window: 5).window == 5
}
