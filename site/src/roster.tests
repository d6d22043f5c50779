// Bird n is n units to the right of the middle.
const in_a_row: List<Vector> = List.filled_by(flock_size, n => Vector { x: F64(n) })

test "the nearest free bird is recruited, and never one that has a stroke" {
  var roster = Roster(strokes: 2)
  opening = Vector { x: 40.2, y: 5.0 }
  expect roster.recruit(0, opening, in_a_row) == 40
  expect roster.recruit(1, opening, in_a_row) == 41
  expect roster.recruit(1, opening, in_a_row) == 39
  expect roster.crews == [1, 2] and roster.free_birds() == 597
}

test "birds stay with a stroke that's renumbered, and leave one that has gone" {
  var roster = Roster(strokes: 2)
  _ = roster.recruit(0, Vector { x: 10.0 }, in_a_row)
  _ = roster.recruit(1, Vector { x: 20.0 }, in_a_row)
  next = roster.carried_over([none, 0], [5])
  expect next.duties[10] == :free and next.duties[20] == :follows(0)
  expect next.crews == [1]
}

test "a stroke whose share shrinks lets just the extra birds go" {
  var roster = Roster(strokes: 1)
  for _ in 0..5 { _ = roster.recruit(0, Vector {}, in_a_row) }
  expect roster.carried_over([0], [3]).crews == [3]
}
