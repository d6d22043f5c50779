test "a paper of twice the size shows the same sky, twice as large" {
  lens = Lens(Vector { x: 2560.0, y: 1200.0 })
  expect lens.extent() == Vector { x: 640.0, y: 300.0 }
  expect lens.to_pixel(Vector { x: 10.0, y: -20.0 }) == Vector { x: 1300.0, y: 560.0 }
  expect lens.to_sky(Vector { x: 1300.0, y: 560.0 }) == Vector { x: 10.0, y: -20.0 }
}
