// Finds a way from the end of a stroke back to its start, through the gaps in the drawing.
import ./tracing { Waypoint, bend_at, length_of }
import ./vector { Vector }

const cell_size = 14.0

// Flying over ink counts as flying this many times as far.
const crossing_cost = 7.0

// A way that bends more tightly than this radius doubles back on itself, which no bird can do. It
// counts as this much further, so that it's only taken if they all do.
const least_radius = 1.5
const doubling_cost = 1e6

// How far a way back may swing out to each side, as a part of the stroke's span.
const swings = [0.2, -0.2, 0.45, -0.45, 0.8, -0.8]

const steps_in_curve = 16

// The cells of the sky that strokes pass through.
pub type Ink { cells: Set<Int> }

pub fn Ink.of(traces: [List<Waypoint>]) -> Ink {
  var ink = Ink { cells: Set() }
  for waypoints in traces { ink.add(waypoints) }
  ink
}

pub fn Ink.add(edit self, waypoints: [Waypoint]) {
  for waypoint in waypoints { @cells.add(cell_of(waypoint.place)) }
}

fn cell_of(place: Vector) -> Int {
  column = (place.x / cell_size).floor().to_int_clamped(-4999, 4999)
  row = (place.y / cell_size).floor().to_int_clamped(-4999, 4999)
  row * 10_000 + column
}

// A place to pass through, and the direction to be going in there.
data Gate { place: Vector, heading: Vector }

// Of a few smooth loops from the last waypoint to the first, the one that's shortest and clearest.
pub fn Ink.way_back(self, waypoints: [Waypoint]) -> List<Vector> {
  claim result.size >= 2

  (first, last) = (waypoints[0].place, waypoints[waypoints.size - 1].place)
  from = Gate { place: last, heading: (last - waypoints[waypoints.size - 2].place).direction() }
  to = Gate { place: first, heading: (waypoints[1].place - first).direction() }

  var best = curve(from, to), best_cost = @cost_of(best)

  // A closed stroke needs no way back, unless its birds would have to turn round on the spot.
  if first.distance_to(last) < 0.5 {
    if from.heading.dot(to.heading) > -0.7 { return best }
    best_cost = doubling_cost
  }

  for swing in swings {
    way = loop_between(from, to, swing)
    cost = @cost_of(way)
    if cost < best_cost { (best, best_cost) = (way, cost) }
  }

  best
}

fn Ink.cost_of(self, way: [Vector]) -> F64 {
  crossings = way.count(place => @cells.has(cell_of(place)))
  cost = length_of(way) * (1.0 + (crossing_cost - 1.0) * F64(crossings) / F64(way.size))
  doubles_back = any at in 1..way.size - 1 { radius_at(way, at) < least_radius }
  if doubles_back { cost + doubling_cost } else { cost }
}

// The radius of a way's bend at one of its points, which is infinite where it's straight.
pub fn radius_at(way: [Vector], at: Int) -> F64 {
  bend = bend_at(way, at)
  if bend > 0.0 { length_of(way[at - 1..=at + 1]) / 2.0 / bend } else { F64.infinity() }
}

fn loop_between(from: Gate, to: Gate, swing: F64) -> List<Vector> {
  heading = (to.place - from.place).direction()
  offset = heading.turned_right() * (swing * (from.place.distance_to(to.place) * 0.7 + 50.0))
  side = Gate { place: from.place.toward(to.place, 0.5) + offset, heading }
  curve(from, side) + curve(side, to)[1..]
}

// A cubic Bézier curve, which includes both of its ends.
fn curve(from: Gate, to: Gate) -> List<Vector> {
  pull = min(from.place.distance_to(to.place) * 0.5, 70.0)
  (a, b) = (from.place + from.heading * pull, to.place - to.heading * pull)
  List.filled_by(steps_in_curve + 1, i => {
    part = F64(i) / F64(steps_in_curve)
    middle = a.toward(b, part)
    early = from.place.toward(a, part).toward(middle, part)
    late = middle.toward(b.toward(to.place, part), part)
    early.toward(late, part)
  })
}
