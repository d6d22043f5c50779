import ./camera { Camera }
import ./shapes { line }
import ./windows { Height, Width, laptop, phone, size_of }

test "a laptop's drawing on a phone, or a phone's on a laptop, is flown just where it is" {
  expect Camera(phone, [line(-640, -300, 640, 300)]).placement == Placement {}
  expect Camera(phone, [line(600, 280, 640, 300)]).placement == Placement {}
  expect Camera(laptop, [line(-360, -535, 360, 535)]).placement == Placement {}
}

test "a far drawing is flown in the middle, at its own size" {
  far = [line(24_100, 24_000, 24_300, 24_000)]
  expect Camera(laptop, far).placement.flown(far) == [line(-100, 0, 100, 0)]
}

test "a vast drawing is flown smaller" {
  // With its margins it's 44,800 wide, and the flock's view can be 4,480.
  vast = [line(-22_355, 500, 22_355, 500)]
  [flown] = Camera(laptop, vast).placement.flown(vast) else panic("there's one stroke")
  expect flown.places()[1].distance_to(Vector { x: 2235.5 }) < 0.6
}

test "any drawing is flown near at hand, and shows just where the pen would find it" (
  drawing: Drawing,
  width: Width,
  height: Height,
) {
  paper_size = size_of(width, height)
  camera = Camera(paper_size, drawing)
  expect Lens(paper_size).in_view().grown(1602.0).holds(camera.flock_lens.in_view())
  for i, stroke in camera.placement.flown(drawing) {
    expect stroke.points.size == drawing[i].points.size
    for n, place in stroke.places() {
      drawn = camera.lens().to_pixel(drawing[i].points[n].place())
      expect camera.flock_lens.to_pixel(place).distance_to(drawn) <= camera.flock_lens.scale
    }
  }
}
