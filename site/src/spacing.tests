test "the first birds are spread over the whole lap" {
  expect openings([], 8.0, 4) == [0.0, 2.0, 4.0, 6.0]
}

test "newcomers share the widest gap, even if it spans the start" {
  expect openings([5.0, 3.0], 8.0, 2) == [7.0, 1.0]
  expect openings([0.0, 6.0], 8.0, 1) == [3.0]
}

test "birds that are evenly spread keep their pace" {
  expect paces([1.0, 3.0, 5.0, 7.0], 8.0) == [1.0, 1.0, 1.0, 1.0]
}

test "in a bunch, the leader hurries and the last bird hangs back" {
  [last, middle, leader] = paces([1.0, 1.1, 1.2], 9.0) else panic("there are three birds")
  expect last < 0.5 and middle.is_near(1.0, 1e-9) and leader > 1.5
}
