// Which strokes an eraser catches as it sweeps from one place to another.
import ./stroke { Stroke }
import ./vector { Vector, distance_to_segment }

pub data Sweep { from: Vector, to: Vector, radius: F64 }

pub fn Sweep.touches(self, stroke: Stroke) -> Bool {
  places = stroke.places()
  for i, place in places {
    if @touches_segment(places[max(i - 1, 0)], place) { return true }
  }

  false
}

// Two segments that don't cross are closest at an end of one of them.
fn Sweep.touches_segment(self, start: Vector, end: Vector) -> Bool {
  (straddles(start, end, @from, @to) and straddles(@from, @to, start, end))
    or min(distance_to_segment(@from, start, end), distance_to_segment(@to, start, end)) <= @radius
    or min(distance_to_segment(start, @from, @to), distance_to_segment(end, @from, @to)) <= @radius
}

// Whether two places are on opposite sides of the line through `from` and `to`.
fn straddles(one: Vector, other: Vector, from: Vector, to: Vector) -> Bool {
  (to - from).cross(one - from) * (to - from).cross(other - from) < 0.0
}
