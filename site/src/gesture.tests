import ./shapes { line }

fn long_scribble() -> Gesture {
  var gesture = Gesture(1, :pen, Vector {}, [])
  for i in 1..1010 {
    gesture.move_to(Vector { x: F64(i), y: F64(i % 2 * 100) }, [])
  }

  gesture
}

test "a scribble that's too long for one stroke goes on as a second, from the same point" {
  gesture = long_scribble()
  [first, second] = gesture.strokes([]) else panic("there should be two strokes")
  expect first.points.size == 1000 and second.points.size == 11
  expect first.points.last() == second.points.first()
  expect gesture.outcome(Migration()).stop().strokes == [first, second]
}

test "all of a long scribble is kept, on a drawing that has changed under it" {
  var changed = Migration()
  changed.draw([line(0, 0, 9, 9)])
  expect long_scribble().outcome(changed).stop().strokes
    == [line(0, 0, 9, 9)] + long_scribble().strokes([])
}

test "a long scribble stops when it has filled the sky" {
  var crowded = Migration()
  crowded.draw(List.filled(149, line(0, 0, 9, 9)))
  shown = long_scribble().strokes(crowded.stop().strokes)
  expect shown.size == 150 and long_scribble().outcome(crowded).stop().strokes == shown
}

test "a tap of the eraser takes a stroke" {
  drawing: Drawing = [line(-50, 0, 50, 0), line(-50, 40, 50, 40)]
  expect Gesture(1, :eraser, Vector { y: 10.0 }, drawing).strokes(drawing)
    == [line(-50, 40, 50, 40)]
}
