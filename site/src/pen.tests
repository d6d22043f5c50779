import ./shapes { through }

fn drawn(moves: [(Int, Int)]) -> Stroke {
  var pen = Pen(Vector {})
  for (x, y) in moves { pen.move_to(Vector { x: F64(x), y: F64(y) }) }
  pen.stroke()
}

test "a tap is a dot, even from a shaky hand" {
  expect drawn([(1, 0), (0, 2)]) == through([(0, 0)])
}

test "a stroke keeps its corners, and drops the points between" {
  expect drawn([(10, 0), (20, 0), (30, 0), (30, 10), (30, 20)])
    == through([(0, 0), (30, 0), (30, 20)])
}

test "a stroke that doubles back keeps its far end" {
  expect drawn([(50, 0), (100, 0), (50, 0), (0, 0)]) == through([(0, 0), (100, 0), (0, 0)])
}

test "a pen fills up at the most points that a stroke can have" {
  zigzag = List.filled_by(1200, i => (i + 1, (i + 1) % 2 * 300))
  expect drawn(zigzag).points.size == max_points
}
