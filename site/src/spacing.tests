test "the first birds are spread over the whole lap" {
  expect openings([], 8.0, 4) == [0.0, 2.0, 4.0, 6.0]
}

test "newcomers share the widest gap, even if it spans the start" {
  expect openings([5.0, 3.0], 8.0, 2) == [7.0, 1.0]
  expect openings([0.0, 6.0], 8.0, 1) == [3.0]
}

test "birds that are evenly spread keep their pace" {
  expect paces([1.0, 3.0, 5.0, 7.0], 8.0) == [1.0, 1.0, 1.0, 1.0]
}

test "in a bunch, the leader hurries and the last bird hangs back" {
  [last, middle, leader] = paces([1.0, 1.1, 1.2], 9.0) else panic("there are three birds")
  expect last < 0.5 and middle.is_near(1.0, 1e-9) and leader > 1.5
}

test "birds that can soon catch up keep their phases" {
  expect evened([6.5, 0.0, 2.5, 3.0], 8.0) == [6.5, 0.0, 2.5, 3.0]
}

test "when a lap has doubled, half of the birds cut across to the new part, and the rest stay" {
  expect evened([0.0, 1.0, 2.0, 3.0, 4.0, 5.0, 6.0, 7.0], 16.0)
    == [0.0, 12.5, 2.0, 14.5, 4.0, 8.5, 6.0, 10.5]
}

type Tenths = Int where 0 <= it < 1000

test "any birds are left with no gap that's two seconds wider than an even one" (
  first: Tenths,
  rest: List<Tenths>,
) {
  spread = evened(([first] + rest).map(tenths => F64(tenths) / 10.0), 100.0).sorted()
  for i, phase in spread {
    next = spread.get(i + 1) else spread[0] + 100.0
    expect next - phase <= 100.0 / F64(spread.size) + 2.001
  }
}
