import ./shapes { line, migration_with }
import ./stroke { Point }

const in_view = Bounds {
  low: Vector { x: -1200.0, y: -300.0 },
  high: Vector { x: 1200.0, y: 300.0 },
}

fn long_scribble() -> Gesture {
  var gesture = Gesture.of_pen(Vector {})
  for i in 1..1010 {
    gesture.move_to(Vector { x: F64(i), y: F64(i % 2 * 100) }, in_view, [])
  }

  gesture
}

test "a scribble that's too long for one stroke goes on as a second, from the same point" {
  gesture = long_scribble()
  [first, second] = gesture.strokes([]) else panic("there should be two strokes")
  expect first.points.size == 1000 and second.points.size == 11
  expect first.points.last() == second.points.first()
  expect gesture.outcome(Migration()).stop().strokes == [first, second]
}

test "all of a long scribble is kept, on a drawing that has changed under it" {
  changed = migration_with([line(0, 0, 9, 9)])
  expect long_scribble().outcome(changed).stop().strokes
    == [line(0, 0, 9, 9)] + long_scribble().strokes([])
}

test "a long scribble stops when it has filled the sky" {
  crowded = migration_with(List.filled(149, line(0, 0, 9, 9)))
  shown = long_scribble().strokes(crowded.stop().strokes)
  expect shown.size == 150 and long_scribble().outcome(crowded).stop().strokes == shown
}

test "a tap of the eraser takes a stroke" {
  drawing: Drawing = [line(-50, 0, 50, 0), line(-50, 40, 50, 40)]
  var gesture = Gesture.of_eraser(Vector { y: 10.0 })
  gesture.move_to(Vector { y: 10.0 }, in_view, drawing)
  expect gesture.strokes(drawing) == [line(-50, 40, 50, 40)]
}

test "an eraser takes what's under the pointer, on the paper or off it" (x: i16, y: i16) {
  place = Vector { x: F64(x), y: F64(y) }
  drawing: Drawing = [Stroke { points: [Point.nearest(in_view.nearest(place))] }]
  var gesture = Gesture.of_eraser(place)
  gesture.move_to(place, in_view, drawing)
  expect gesture.strokes(drawing).is_empty() == (place.distance_to(in_view.nearest(place)) <= 16.0)
}

test "a pen that's off the paper is taken to be at its edge" {
  var gesture = Gesture.of_pen(Vector {})
  gesture.move_to(Vector { x: -1250.0, y: 9000.0 }, in_view, [])
  expect gesture.strokes([]) == [line(0, 0, -1200, 300)]
}
