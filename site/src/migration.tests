import ./shapes { line }

test "strokes are kept in the order that they're drawn, until they're rubbed out" {
  var migration = Migration()
  expect migration.is_blank()
  migration.draw([line(0, 0, 9, 9), line(1, 1, 9, 9)])
  migration.draw([line(2, 2, 9, 9)])
  migration.rub_out(stroke => stroke.points[0].x == 1)
  expect migration.stop().strokes == [line(0, 0, 9, 9), line(2, 2, 9, 9)]
}

test "a stop takes strokes up to its limit" {
  var migration = Migration()
  expect migration.draw(List.filled(149, line(0, 0, 9, 9)))
  expect not migration.draw(List.filled(2, line(0, 0, 9, 9)))
  expect migration.draw([line(0, 0, 9, 9)]) and migration.room() == 0
}

test "a migration needs a stop, and visits no place twice" {
  expect Migration.of([]) is none
  expect Migration.of([Stop { place: :azores }, Stop { place: :azores }]) is none
}

fn route(migration: Migration) -> List<Place> { migration.stops.map(stop => stop.place) }

test "new stops lead south, then fill in what was skipped, until every place is visited" {
  var migration = Migration()
  migration.relocate(:good_hope)
  for _ in 0..2 { migration.add_stop() }
  expect route(migration) == [:good_hope, :weddell, :greenland] and migration.at == 2
  for _ in 0..9 { migration.add_stop() }
  expect migration.stops.size == 8 and migration.next_place() is none
}

test "removing a stop goes to its neighbor, and the only stop stays" {
  var migration = Migration()
  for _ in 0..2 { migration.add_stop() }
  migration.go_to(:iceland)
  migration.remove_stop()
  expect migration.stop().place == :farne
  for _ in 0..2 { migration.remove_stop() }
  expect route(migration) == [:greenland]
}

test "a stop can't move to a place that's taken" {
  var migration = Migration()
  migration.add_stop()
  migration.relocate(:greenland)
  expect route(migration) == [:greenland, :iceland]
}

test "a stop is the same one when its place changes, but not when it's removed or left" {
  var first = Migration()
  first.add_stop()
  first.go_to(:greenland)
  var relocated = copy first, removed = copy first, left = copy first
  relocated.relocate(:azores)
  removed.remove_stop()
  left.go_on()
  expect first.is_at_same_stop(first) and relocated.is_at_same_stop(first)
  expect not removed.is_at_same_stop(first) and not left.is_at_same_stop(first)
}
