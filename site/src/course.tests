import ./chart { Chart }
import ./shapes { circle, line, through }

fn plan_courses(strokes: [Stroke]) -> List<Course> {
  var chart = Chart()
  chart.plan(strokes)
  chart.courses
}

fn way_back(course: Course) -> List<Vector> {
  length = course.lap_time - course.stroke_time
  List.filled_by(20, i => course.place_at(course.stroke_time + length * F64(i) / 20.0))
}

test "a lap runs along the stroke as it was drawn, and comes round to its start" {
  course = plan_courses([line(180, 0, -180, 0)])[0]
  expect course.place_at(0.0).distance_to(Vector { x: 180.0 }) < 0.01
  expect course.place_at(1.0).distance_to(Vector { x: 90.0 }) < 0.01
  expect course.place_at(4.0).distance_to(Vector { x: -180.0 }) < 0.01
  expect course.place_at(course.lap_time + 1.0).distance_to(Vector { x: 90.0 }) < 0.01
  expect course.is_on_stroke(3.9) and not course.is_on_stroke(4.1)
}

test "the way back takes under half as long as the stroke" {
  course = plan_courses([line(180, 0, -180, 0)])[0]
  expect course.lap_time < 6.0
}

test "the way back keeps to the side that's clear" (is_above: Bool) {
  side = if is_above { -1 } else { 1 }
  hatching = List.filled_by(12, i => line(-200, side * (i + 1) * 14, 200, side * (i + 1) * 14))
  courses = plan_courses([line(-150, 0, 150, 0)] + hatching)
  expect way_back(courses[0])[10].y * F64(side) < -30.0
}

test "a closed stroke needs no way back" {
  course = plan_courses([circle(80.0)])[0]
  expect course.lap_time - course.stroke_time < 0.01
}

test "every course can be flown" (stroke: Stroke, tenths: u16) {
  course = plan_courses([stroke])[0]
  phase = F64(tenths) / 10.0
  expect course.place_at(phase).distance_to(course.place_at(phase + 0.01)) <= 3.31
}

// Generated strokes are too far-flung to retrace themselves, so this tries the small ones in turn.
test "a stroke that goes over and over the same few points still has a lap to fly round" {
  near = List.filled_by(9, i => (i % 3, i / 3))
  for second in near {
    for third in near {
      for size in 2..40 {
        for round in [[(0, 0), second].list(), [(0, 0), second, third].list()] {
          course = plan_courses([through(List.filled_by(size, i => round[i % round.size]))])[0]
          lap = List.filled_by(13, i => course.place_at(course.lap_time * F64(i) / 12.0))
          expect course.lap_time > 0.04 and length_of(lap) > 1.0
        }
      }
    }
  }
}

test "a long stroke is bold, and a small one isn't" {
  courses = plan_courses([line(0, 0, 400, 0), line(0, 0, 120, 0), circle(15.0)])
  expect courses.map(course => course.boldness) == [1.0, 0.75, 0.55]
}
