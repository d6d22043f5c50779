// Turns the moves of a pointer into a stroke.
import ./stroke { Point, Stroke, max_points }
import ./vector { Vector, distance_to_segment }

// Moves shorter than this are the tremor of a hand.
const least_move = 2.5

// A stroke leaves out the points that it would pass this close to anyway, which keeps links short.
const tolerance = 0.9

pub type Pen { points: List<Point> }
  claim 1 <= @points.size <= max_points

pub fn Pen.new(place: Vector) -> Pen { Pen { points: [Point.nearest(place)] } }

pub fn Pen.is_full(self) -> Bool { @points.size == max_points }

pub fn Pen.tip(self) -> Vector { @points[@points.size - 1].place() }

pub fn Pen.move_to(edit self, place: Vector) {
  if @is_full() or @tip().distance_to(place) < least_move { return }
  @points.push(Point.nearest(place))
}

pub fn Pen.stroke(self) -> Stroke { Stroke { points: [@points[0]] + corners(@points) } }

// The points after the first that give a line its shape, by Ramer, Douglas and Peucker's method.
fn corners(points: [Point]) -> List<Point> {
  last = points.size - 1
  if last == 0 { return [] }
  var furthest = 0, distance = tolerance
  for i in 1..last {
    off_line = distance_to_segment(points[i].place(), points[0].place(), points[last].place())
    if off_line > distance { (furthest, distance) = (i, off_line) }
  }

  if furthest == 0 { return [points[last]] }
  corners(points[..=furthest]) + corners(points[furthest..])
}
