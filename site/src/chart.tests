import ./shapes { circle, line, through }

fn planned(strokes: [Stroke]) -> Chart {
  var chart = Chart()
  chart.plan(strokes)
  chart
}

// With so few, one drawing often has a stroke of another, or the same stroke twice.
type Shape = level | longer | above | ring | dot

fn Shape.stroke(self) -> Stroke {
  match self {
    :level => line(-150, 0, 150, 0)
    :longer => through([(-150, 0), (150, 0), (200, 60)])
    :above => line(-200, -50, 200, -50)
    :ring => circle(55.0)
    :dot => through([(0, 52)])
  }
}

type Shapes = List<Shape> where it.size <= 5
data Change { shapes: Shapes, is_draft: Bool }
type Changes = List<Change> where it.size <= 8

test "a draft has a fresh chart's efforts, and a plan has nothing left of what came before" (
  changes: Changes,
) {
  var chart = Chart()
  for change in changes {
    strokes = change.shapes.map(shape => shape.stroke())
    fresh = planned(strokes)
    if change.is_draft {
      chart.draft(strokes)
      expect chart.courses.map(course => course.effort)
        == fresh.courses.map(course => course.effort)
    } else {
      chart.plan(strokes)
      expect chart == fresh
    }
  }
}

test "in a draft, the old strokes keep their ways back and the new one's keeps clear of them" (
  is_above: Bool,
) {
  side = if is_above { -1 } else { 1 }
  hatching = List.filled_by(12, i => line(-200, side * (i + 1) * 14, 200, side * (i + 1) * 14))
  var chart = planned(hatching)
  for x in -150..=150 by 30 { chart.draft(hatching + [line(-150, 0, x, 0)]) }
  expect chart.courses[..12] == planned(hatching).courses
  course = chart.courses[12]
  expect course.place_at((course.stroke_time + course.lap_time) / 2.0).y * F64(side) < -30.0
}
