fn after(take bird: Bird, wish: Vector, ticks: Int) -> Bird {
  var flying = bird
  for _ in 0..ticks { flying = flying.flown(wish, 0.02) }
  flying
}

test "a new bird has the velocity that it's given, as far as a bird can" {
  (given, flown) = each(
    (Vector { x: -60.0, y: 80.0 }, Vector { x: -60.0, y: 80.0 }),
    (Vector { y: -1.0 }, Vector { y: -18.0 }),
    (Vector { x: 3000.0, y: 4000.0 }, Vector { x: 288.0, y: 384.0 }),
    (Vector {}, Vector { x: 18.0 }),
    (Vector { x: F64.nan() }, Vector { x: 18.0 }),
  )
  expect Bird(Vector {}, velocity: given).velocity().distance_to(flown) < 0.01
}

test "a bird soon has the velocity that it wishes for" {
  wish = Vector { x: -60.0, y: 80.0 }
  expect after(Bird(Vector {}), wish, 25).velocity().distance_to(wish) < 0.01
}

test "a bird that wishes to go back has to wheel round" {
  bird = after(Bird(Vector {}), Vector { x: -100.0 }, 1)
  expect bird.heading.x > 0.9 and bird.heading.y.abs() > 0.2
}

test "a bird that wishes to stop flies on slowly" {
  expect after(Bird(Vector {}), Vector {}, 50).speed == min_speed
}

test "a bird turns back at the edge, and doesn't slow down" {
  bird = after(Bird(Vector { x: edge }), Vector { x: 1e9 }, 100)
  expect bird.position.x < edge and bird.speed == max_speed
}

test "no wish makes a bird jump or stop" (wishes: List<Vector>) {
  var bird = Bird(Vector {})
  for wish in wishes + [Vector { x: F64.nan() }, Vector { y: F64.infinity() }] {
    next = bird.flown(wish, 0.02)
    expect 0.35 < bird.position.distance_to(next.position) < 9.7
    bird = next
  }
}
