expect share_out([]) == []

test "a small drawing takes only the birds that it needs" {
  expect share_out([1, 180, 181, 1800]) == [1, 1, 2, 10]
}

test "a large drawing shares the whole flock in proportion" {
  expect share_out([100_000, 200_000, 300_000]) == [100, 200, 300]
}

test "a speck beside an enormous stroke still gets its bird" {
  expect share_out([1_000_000_000, 1]) == [599, 1]
}

test "the fullest sky of equal strokes is shared equally" {
  expect share_out(List.filled(max_strokes, 50_000)) == List.filled(max_strokes, 4)
}

test "a stroke that grows never gives birds to another" (a: u16, b: u16, c: u16, more: u16) {
  before = share_out([Int(a) + 1, Int(b) + 1, Int(c) + 60_000])
  after = share_out([Int(a) + 1, Int(b) + 1, Int(c) + 60_000 + more])
  expect after[0] <= before[0] and after[1] <= before[1] and after[2] >= before[2]
}
