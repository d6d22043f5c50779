import ./shapes { line }

test "strokes are kept in the order that they're drawn, until they're rubbed out" {
  var migration = Migration()
  expect migration.is_blank()
  migration.draw([line(0, 0, 9, 9), line(1, 1, 9, 9)])
  migration.draw([line(2, 2, 9, 9)])
  migration.rub_out(stroke => stroke.points[0].x == 1)
  expect migration.stop().strokes == [line(0, 0, 9, 9), line(2, 2, 9, 9)]
}

test "a stop takes strokes up to its limit" {
  var migration = Migration()
  expect migration.draw(List.filled(149, line(0, 0, 9, 9)))
  expect not migration.draw(List.filled(2, line(0, 0, 9, 9)))
  expect migration.draw([line(0, 0, 9, 9)]) and migration.room() == 0
}

test "a migration needs a stop, and visits no place twice" {
  expect Migration.of([]) is none
  expect Migration.of([Stop { place: :azores }, Stop { place: :azores }]) is none
}
