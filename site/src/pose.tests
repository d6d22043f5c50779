fn area(left: Int, top: Int, right: Int, bottom: Int) -> Area {
  Area.between(Point { x: left, y: top }, Point { x: right, y: bottom })
}

fn limits() -> Area { area(-640, -300, 640, 300) }

fn after(source: Area, adjustments: [Adjustment]) -> Area {
  var pose = Pose(source)
  for adjustment in adjustments { pose = pose.adjusted(adjustment, limits()) }
  pose.area()
}

test "a move slides along the paper's edge" {
  expect after(area(-200, 0, 200, 0), [:shift(600, -50)]) == area(240, -50, 640, -50)
  expect after(area(-200, 0, 200, 20), [:shift(-30, 900)]) == area(-230, 280, 170, 300)
}

test "what's over the edge can come in, but goes no further out" {
  expect after(area(600, 0, 700, 0), [:shift(10, 10)]) == area(600, 10, 700, 10)
  expect after(area(600, 0, 700, 0), [:shift(-10, 0)]) == area(590, 0, 690, 0)
}

test "Smaller and Larger go by a fifth and a quarter, about the middle" {
  expect after(area(0, 0, 400, 200), [:smaller]) == area(40, 20, 360, 180)
  expect after(area(0, 0, 400, 200), [:larger]) == area(-50, -25, 450, 225)
}

test "Larger shifts inward, and stops at the paper's width or height" {
  expect after(area(240, -50, 640, -50), [:larger]) == area(140, -50, 640, -50)
  expect after(area(-600, 0, 600, 150), [:larger, :larger]) == area(-640, -5, 640, 155)
  expect after(area(0, -300, 100, 200), [:larger, :larger]) == area(-10, -300, 110, 300)
}

test "shrinking stops at 24 units, and anything smaller only grows" {
  expect after(area(0, 0, 14, 28), [:smaller, :smaller]) == area(1, 2, 13, 26)
  expect after(area(0, 0, 27, 0), [:smaller]) == area(2, 0, 26, 0)
  expect after(area(0, 0, 16, 8), [:smaller, :pull(:top_left, 9, 9)]) == area(0, 0, 16, 8)
  expect after(area(0, 0, 16, 8), [:larger]) == area(-2, -1, 18, 9)
}

test "a dot has no size to change" {
  expect after(area(7, 9, 7, 9), List.filled(200, Adjustment.larger)) == area(7, 9, 7, 9)
  expect after(area(7, 9, 7, 9), [:smaller, :pull(:top_left, -50, -50)]) == area(7, 9, 7, 9)
}

test "each handle leaves the opposite corner in place" {
  source = area(-160, -120, 160, 120)
  expect after(source, [:pull(:bottom_right, -160, -120)]) == area(-160, -120, 0, 0)
  expect after(source, [:pull(:bottom_left, 160, -120)]) == area(0, -120, 160, 0)
  expect after(source, [:pull(:top_right, 40, -30)]) == area(-160, -150, 200, 120)
  expect after(source, [:pull(:top_left, -40, -30)]) == area(-200, -150, 160, 120)
}

test "a handle stops at the paper's edge, and never flips" {
  source = area(-160, -120, 160, 120)
  expect after(source, [:pull(:bottom_right, 900, 900)]) == area(-160, -120, 400, 300)
  expect after(source, [:pull(:bottom_right, -900, -900)]) == area(-160, -120, -136, -102)
}

test "a line that lies along the paper's edge can still be lengthened" {
  expect after(area(0, 300, 100, 300), [:pull(:bottom_right, 50, 40)]) == area(0, 300, 150, 300)
}

test "however often it's shrunk and enlarged again, every point comes back" (
  one: Point,
  other: Point,
  inner: Point,
) {
  sky = area(-reach, -reach, reach, reach)
  var pose = Pose(Area.between(one, other).joined(Area.between(inner, inner)))
  for _ in 0..20 {
    var presses = 0
    while pose.area().longer_side() > 31 {
      pose = pose.adjusted(:smaller, sky)
      presses += 1
    }

    for _ in 0..presses { pose = pose.adjusted(:larger, sky) }
    for point in [one, other, inner] { expect pose.placed(point) == point }
  }
}
