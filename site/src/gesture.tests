import ./shapes { line }

fn scribble_on(migration: Migration) -> Gesture {
  var gesture = Gesture(1, :pen, Vector {}, migration)
  for i in 1..1010 { gesture.move_to(Vector { x: F64(i), y: F64(i % 2 * 100) }) }
  gesture
}

test "a scribble that's too long for one stroke goes on as a second, from the same point" {
  gesture = scribble_on(Migration())
  [first, second] = gesture.strokes() else panic("there should be two strokes")
  expect first.points.size == 1000 and second.points.size == 11
  expect first.points.last() == second.points.first()
  expect gesture.outcome().stop().strokes == [first, second]
}

test "a long scribble stops when it has filled the sky" {
  var crowded = Migration()
  crowded.draw(List.filled(149, line(0, 0, 9, 9)))
  gesture = scribble_on(crowded)
  expect gesture.strokes().size == 150 and gesture.outcome().stop().strokes == gesture.strokes()
}

test "a tap of the eraser takes a stroke" {
  var migration = Migration()
  migration.draw([line(-50, 0, 50, 0), line(-50, 40, 50, 40)])
  expect Gesture(1, :eraser, Vector { y: 10.0 }, migration).strokes() == [line(-50, 40, 50, 40)]
}
