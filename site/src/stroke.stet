// What a pen leaves between touching the sky and lifting off.
import json { Json }
import ./vector { Vector, distance_to_segment }

// How far a point can be, on any side of the middle. That's more than a window shows on any screen,
// even a tall and narrow one whose view has drawn back to fit a long word.
pub const reach = 25_000
pub const max_points = 1000

pub type Coordinate = Int where -reach <= it <= reach
pub data Point { x: Coordinate, y: Coordinate }
Point is Json

// The points are in the order that they were drawn. A stroke of one point is a dot.
pub data Stroke { points: List<Point> } where 1 <= points.size <= max_points
Stroke is Json

pub fn Point.nearest(place: Vector) -> Point {
  Point {
    x: place.x.round().to_int_clamped(-reach, reach),
    y: place.y.round().to_int_clamped(-reach, reach),
  }
}

pub fn Point.place(self) -> Vector { Vector { x: F64(@x), y: F64(@y) } }

pub fn Stroke.places(self) -> List<Vector> { @points.map(point => point.place()) }

pub fn Stroke.distance_to(self, place: Vector) -> F64 {
  var least = F64.infinity()
  for i, point in @points {
    least = min(least, distance_to_segment(place, @points[max(i - 1, 0)].place(), point.place()))
  }

  least
}

// The way from its first point to each of them, which is the same wherever the stroke is.
pub fn Stroke.shape(self) -> List<Vector> {
  first = @points[0]
  @points.map(point => Vector { x: F64(point.x - first.x), y: F64(point.y - first.y) })
}

// Whether every point has gone just this far, and that's the only change.
pub spec fn is_shifted(before: Stroke, after: Stroke, right: Int, down: Int) -> Bool {
  after.points.size == before.points.size and every i in 0..before.points.size {
    after.points[i].x == before.points[i].x + right
      and after.points[i].y == before.points[i].y + down
  }
}
