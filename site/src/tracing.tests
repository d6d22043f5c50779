import ./shapes { circle, line, through }
import ./vector { distance_to_segment }

fn effort(stroke: Stroke) -> Int { effort_of(trace_stroke(stroke)) }

test "a straight stroke's effort is its flying time, and 400 ms for being a stroke" {
  expect effort(line(0, 0, 90, 0)) == 1400
  expect effort(line(0, 0, -540, 720)) == 10_400
}

test "a corner adds to the effort, whichever way it turns" {
  // A right angle is worth 16 units of line, or 175 ms, less the little that's cut off its corner.
  right = effort(through([(0, 0), (90, 0), (90, 90)]))
  expect 2530 < right < 2575
  expect effort(through([(0, 0), (90, 0), (90, -90)])) == right
}

test "a small circle earns more for its length than a large one" {
  // These are 628 and 126 units long, and each turn adds 63.
  expect (effort(circle(100.0)) - 8080).abs() < 200
  expect (effort(circle(20.0)) - 2490).abs() < 200
}

test "a bird is slower in a bend than on the straight" {
  way = trace_stroke(through([(0, 0), (90, 0), (90, 90)]))
  expect way[10].time - way[9].time < 0.034
  expect way[30].time - way[29].time > 0.06
}

test "the way runs in the direction that was drawn" {
  way = trace_stroke(line(50, 10, -50, 10))
  expect way[0].place == Vector { x: 50.0, y: 10.0 }
  expect way[way.size - 1].place == Vector { x: -50.0, y: 10.0 }
}

test "a dot is circled" {
  middle = Vector { x: 7.0, y: 9.0 }
  way = trace_stroke(through([(7, 9), (7, 9)]))
  expect way.all(waypoint => waypoint.place.distance_to(middle).is_near(4.0, 1e-9))
}

test "a wide patch of shading is flown to its edges" {
  // A hundred passes of 300 units, which take some ten seconds to draw.
  shading = through(List.filled_by(101, i => (i % 2 * 300, i * 4)))
  way = trace_stroke(shading)
  expect way.any(waypoint => waypoint.place.x > 295.0)
}

test "the longest possible stroke has a bounded number of waypoints" {
  corners =
    List.filled_by(1000, i => if i % 2 == 0 { (-25_000, -25_000) } else { (25_000, 25_000) })
  expect trace_stroke(through(corners)).size == 1501
}

test "time never runs backward along a stroke" (stroke: Stroke) {
  way = trace_stroke(stroke)
  expect way.size >= 2 and way[way.size - 1].time > 0.0
  for i in 1..way.size { expect way[i].time >= way[i - 1].time }
}

test "the way keeps to the stroke, and goes to every part of it" (stroke: Stroke) {
  (drawn, way) = (stroke.places(), trace_stroke(stroke))
  for waypoint in way {
    expect any i in 0..drawn.size {
      distance_to_segment(waypoint.place, drawn[max(i - 1, 0)], drawn[i]) <= 5.0
    }
  }

  // A very long stroke has 1500 steps, and a corner can fall halfway between two waypoints.
  for corner in drawn {
    expect way.any(
      waypoint => waypoint.place.distance_to(corner) <= 7.0 + length_of(drawn) / 3000.0
    )
  }
}

test "a stroke's effort is the same wherever it is, even if it turns straight back" {
  (x, y) = each((10, 0), (-613, 287), (24_000, -24_000))
  for width in 1..60 {
    for height in [0, 7, 40] {
      expect effort(through([(x, y), (x + width, y + height), (x, y)]))
        == effort(through([(0, 0), (width, height), (0, 0)]))
    }
  }
}
