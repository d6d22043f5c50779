import ./shapes { line }
import ./windows { laptop }

// This is about a phone's, but gives round numbers.
const narrow = Vector { x: 400.0, y: 600.0 }

test "a drawing that reaches the edges doesn't move the camera" {
  expect Camera(laptop, [line(-640, -300, 640, 300)]).lens() == Lens(laptop)
}

test "a wide drawing is fitted to a phone" {
  lens = Camera(narrow, [line(-310, 10, 600, 30)]).lens()
  expect lens == Lens { paper_size: narrow, middle: Vector { x: 145.0, y: 20.0 }, scale: 0.4 }
}

test "drawing near the edge of a fitted view doesn't move it" {
  var camera = Camera(narrow, [line(-310, 10, 600, 30)])
  before = camera.lens()
  camera.follow(narrow, [line(-310, 10, 600, 30), line(640, 0, 640, 700)], 10.0)
  expect camera.lens() == before
}

test "a phone's drawing fills a laptop's paper, even after a stop that was much taller" {
  // The first is what a phone shows once it has drawn back for a long word.
  var camera = Camera(laptop, [line(0, -955, 0, 955)])
  camera.follow(laptop, [line(0, -455, 0, 455)], 10.0)
  expect camera.lens().scale.is_near(0.6, 1e-6)
}

test "the camera glides back when the sky is cleared" {
  var camera = Camera(narrow, [line(-310, 10, 600, 30)])
  camera.follow(narrow, [], 0.016)
  expect 135.0 < camera.lens().middle.x < 145.0
  camera.follow(narrow, [], 10.0)
  expect camera.lens().middle.length() < 0.01
}

test "any drawing is shown whole" (stroke: Stroke, is_narrow: Bool) {
  lens = Camera(if is_narrow { narrow } else { laptop }, [stroke]).lens()
  for place in stroke.places() {
    pixel = lens.to_pixel(place)
    expect -1.0 <= pixel.x <= lens.paper_size.x + 1.0 and -1.0 <= pixel.y <= lens.paper_size.y + 1.0
  }
}

test "any drawing is shown at nearly its own size, whatever was shown before" (
  earlier: Stroke,
  stroke: Stroke,
  is_narrow: Bool,
) {
  paper_size = if is_narrow { narrow } else { laptop }
  var camera = Camera(paper_size, [earlier])
  for _ in 0..100 { camera.follow(paper_size, [stroke], 0.1) }
  expect camera.lens().scale >= 0.79 * Camera(paper_size, [stroke]).lens().scale
  expect camera.lens()
    .in_view()
    .grown(2.0)
    .holds(Bounds.of([stroke]) else panic("there's a stroke"))
}

test "the camera goes no faster to a drawing that's far off" {
  var camera = Camera(laptop, [])
  camera.follow(laptop, [line(700, 0, 800, 0)], 0.02)
  expect camera.lens().to_pixel(Vector {}).distance_to(Vector { x: 640.0 - 19.2, y: 300.0 }) < 0.01
}

test "a camera that stays never shows a drawing larger, and comes to show all of it" (
  earlier: Stroke,
  arranged: Stroke,
  later: Stroke,
  frames: u8,
  is_narrow: Bool,
) {
  paper_size = if is_narrow { narrow } else { laptop }
  var camera = Camera(paper_size, [earlier])
  for _ in 0..frames % 20 { camera.follow(paper_size, [arranged], 0.1) }
  for stroke in [arranged, later] {
    bounds = Bounds.of([stroke]) else panic("there's a stroke")
    start = camera.lens()
    for _ in 0..120 {
      scale = camera.lens().scale
      camera.stay(paper_size, [stroke], 0.1)
      expect camera.lens().scale <= scale
    }

    expect camera.lens().in_view().grown(2.0).holds(bounds)
    if start.in_view().holds(bounds) {
      expect camera.lens().middle.distance_to(start.middle) < 0.01
      expect camera.lens().scale.is_near(start.scale, 1e-6)
    }
  }
}
