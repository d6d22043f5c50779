import ./shapes { line }
import ./windows { laptop }

fn frame_of(left: Int, top: Int, right: Int, bottom: Int) -> Frame {
  Frame(Area.of(line(left, top, right, bottom)), Lens(laptop))
}

fn pixel(x: Int, y: Int) -> Vector { Vector { x: F64(x), y: F64(y) } }

test "a frame stands a little off its strokes, with a handle at each corner" {
  frame = frame_of(-160, -120, 160, 120)
  expect Corner.all.map(corner => frame.handle(corner))
    == [pixel(472, 172), pixel(808, 172), pixel(472, 428), pixel(808, 428)]
}

test "a frame and its handles stay on the paper, with room for a finger" {
  expect frame_of(-640, -300, 640, 300).handle(:top_left) == pixel(6, 6)
  expect frame_of(640, 300, 640, 300).box
    == Bounds { low: pixel(1236, 556), high: pixel(1280, 600) }
}

test "however small a selection is, and wherever, its middle moves it and each handle resizes it" {
  (x, y) = (each(-640, 0, 640), each(-300, 0, 300))
  (frame, is_finger) = (frame_of(x, y, x, y), each(true, false))
  for aside in [pixel(0, 0), pixel(7, 7), pixel(-7, -7)] {
    expect frame.grip_at(frame.box.middle() + aside, is_finger) == :body
  }

  for corner in Corner.all {
    expect frame.grip_at(frame.handle(corner), is_finger) == :handle(corner)
  }
}

test "a finger can take a handle from further off than a mouse can" {
  frame = frame_of(-160, -120, 160, 120)
  expect frame.grip_at(pixel(822, 442), true) == :handle(:bottom_right)
  expect frame.grip_at(pixel(822, 442), false) is none
}
