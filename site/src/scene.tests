import ./shapes { circle }

const laptop = Vector { x: 1280.0, y: 600.0 }

test "every bird moves on every frame, and never far, whatever the frame rate" {
  seconds = each(0.0012, 0.007, 0.0167, 0.021, 0.1)
  var scene = Scene(laptop)
  for frame in 0..30 {
    before = copy scene.flock.birds
    scene.advance(seconds, if frame < 15 { [circle(200.0)] } else { [] }, laptop)
    for i, bird in scene.flock.birds {
      expect 14.0 * seconds < bird.position.distance_to(before[i].position) <= 485.0 * seconds
    }
  }
}

test "birds on a stroke stand out from those that are passing" {
  var scene = Scene(laptop)
  for _ in 0..50 { scene.advance(0.1, [circle(200.0)], laptop) }
  for i, duty in scene.flock.roster.duties {
    opacity = scene.plumage.looks[i].opacity
    expect if duty is :free { opacity < 0.5 } else { opacity > 0.95 }
  }
}

test "the guide fades once the pen has lifted" {
  var scene = Scene(laptop)
  scene.advance(0.1, [], laptop, shows_guide: true)
  expect scene.guide == 1.0
  for _ in 0..26 { scene.advance(0.1, [], laptop) }
  expect scene.guide == 0.0
}
