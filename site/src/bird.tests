fn after(take bird: Bird, wish: Vector, ticks: Int) -> Bird {
  var flying = bird
  for _ in 0..ticks { flying = flying.flown(wish, 0.02) }
  flying
}

test "a bird soon has the velocity that it wishes for" {
  wish = Vector { x: -60.0, y: 80.0 }
  expect after(Bird(Vector {}), wish, 25).velocity().distance_to(wish) < 0.01
}

test "a bird that wishes to go back has to wheel round" {
  bird = after(Bird(Vector {}), Vector { x: -100.0 }, 1)
  expect bird.heading.x > 0.9 and bird.heading.y.abs() > 0.2
}

test "a bird that wishes to stop flies on slowly" {
  expect after(Bird(Vector {}), Vector {}, 50).speed == min_speed
}

test "a bird turns back at the edge, and doesn't slow down" {
  bird = after(Bird(Vector { x: edge }), Vector { x: 1e9 }, 100)
  expect bird.position.x < edge and bird.speed == max_speed
}

test "no wish makes a bird jump or stop" (wishes: List<Vector>) {
  var bird = Bird(Vector {})
  for wish in wishes + [Vector { x: F64.nan() }, Vector { y: F64.infinity() }] {
    next = bird.flown(wish, 0.02)
    expect 0.35 < bird.position.distance_to(next.position) < 9.7
    bird = next
  }
}
