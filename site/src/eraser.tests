import ./shapes { circle, line, through }

fn sweep(x1: F64, y1: F64, x2: F64, y2: F64) -> Sweep {
  Sweep { from: Vector { x: x1, y: y1 }, to: Vector { x: x2, y: y2 }, radius: 10.0 }
}

test "a tap catches a stroke within its radius" {
  expect sweep(50.0, 9.0, 50.0, 9.0).touches(line(0, 0, 100, 0))
  expect not sweep(50.0, 11.0, 50.0, 11.0).touches(line(0, 0, 100, 0))
  expect not sweep(0.0, 0.0, 0.0, 0.0).touches(circle(50.0))
}

test "a quick sweep catches what it passes over" {
  expect sweep(50.0, -200.0, 50.0, 200.0).touches(line(0, 0, 100, 0))
  expect sweep(50.0, -200.0, 50.0, 200.0).touches(through([(55, 0)]))
  expect not sweep(150.0, -200.0, 150.0, 200.0).touches(line(0, 0, 100, 0))
}
