import ./shapes { line }

fn frame_of(left: Int, top: Int, right: Int, bottom: Int) -> Frame {
  Frame(Area.of(line(left, top, right, bottom)), Lens(Vector { x: 1280.0, y: 600.0 }))
}

fn pixel(x: Int, y: Int) -> Vector { Vector { x: F64(x), y: F64(y) } }

test "a frame stands a little off its strokes, with a handle at each corner" {
  frame = frame_of(-160, -120, 160, 120)
  expect Corner.all.map(corner => frame.handle(corner))
    == [pixel(472, 172), pixel(808, 172), pixel(472, 428), pixel(808, 428)]
}

test "a frame and its handles stay on the paper, with room for a finger" {
  expect frame_of(-640, -300, 640, 300).handle(:top_left) == pixel(6, 6)
  expect frame_of(640, 300, 640, 300).box
    == Bounds { low: pixel(1236, 556), high: pixel(1280, 600) }
}
