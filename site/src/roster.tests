// Bird n is n units to the right of the middle.
const in_a_row: List<Vector> = List.filled_by(flock_size, n => Vector { x: F64(n) })

test "the nearest free bird is recruited, and never one that a stroke needs" {
  var roster = Roster(strokes: 2)
  (opening, shares) = (Vector { x: 40.2, y: 5.0 }, [1, 2])
  expect roster.recruit(0, opening, in_a_row, shares) == 40
  expect roster.recruit(1, opening, in_a_row, shares) == 41
  expect roster.recruit(1, opening, in_a_row, shares) == 39
  expect roster.crews == [1, 2] and roster.free_birds() == 597
}

test "a stroke's extra bird is recruited if it's nearer than a free one, but no more than that" {
  var roster = Roster(strokes: 2)
  for _ in 0..3 { _ = roster.recruit(0, Vector {}, in_a_row, [3, 0]) }
  expect roster.recruit(1, Vector { x: 0.8 }, in_a_row, [2, 2]) == 1
  expect roster.recruit(1, Vector { x: 0.8 }, in_a_row, [2, 2]) == 3
  expect roster.crews == [2, 2]
}

test "birds stay with a stroke that's renumbered, and leave one that has gone" {
  var roster = Roster(strokes: 2)
  _ = roster.recruit(0, Vector { x: 10.0 }, in_a_row, [1, 1])
  _ = roster.recruit(1, Vector { x: 20.0 }, in_a_row, [1, 1])
  next = roster.carried_over([none, 0], 1)
  expect next.duties[10] == :free and next.duties[20] == :follows(0)
  expect next.crews == [1]
}

test "a stroke whose share shrinks lets just the extra birds go" {
  var roster = Roster(strokes: 1)
  for _ in 0..5 { _ = roster.recruit(0, Vector {}, in_a_row, [5]) }
  roster.release_extras([3])
  expect roster.crews == [3]
}
