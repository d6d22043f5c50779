// How a bird flies along a stroke, slowing for the bends. The time that this takes is the stroke's
// effort, so it earns birds for both its length and its curvature, and they gather where it bends.
import math { tau }
import ./sharing { Effort }
import ./stroke { Stroke, is_shifted }
import ./vector { Vector }

// The speed along a straight line, in sky units a second.
pub const cruising_speed = 90.0

// Turning by one radian takes as long as flying this far.
const bend_cost = 10.0

// Every stroke earns this many seconds besides, which favors small details.
pub const detail_bonus = 0.4

const sample_gap = 3.0
const max_samples = 1500
const dot_radius = 4.0

// A place on a bird's way, and the seconds that it takes to get there from the start.
pub data Waypoint { place: Vector, time: F64 }

// A stroke is traced from its own first point, and then put in place. Otherwise the rounding of
// floats would give it another effort when it's moved.
pub fn trace_stroke(stroke: Stroke) -> List<Waypoint> {
  claim result.size >= 2

  start = stroke.points[0].place()
  trace_shape(stroke.shape())
    .map(waypoint => Waypoint { ..waypoint, place: start + waypoint.place })
}

fn trace_shape(drawn: [Vector]) -> List<Waypoint> {
  proved require drawn.size >= 1
  claim result.size >= 2

  length = length_of(drawn)
  if length < 2.0 * dot_radius { return timed(ring_around(drawn[0])) }
  steps = (length / sample_gap).ceil().to_int_clamped(2, max_samples)

  // A very long stroke's samples are further apart, so they're pulled less, or it would shrink.
  pull = 0.5 * min(sample_gap * F64(steps) / length, 1.0).powi(2)
  line = smoothed(resampled(drawn, steps), pull, passes: 3)

  // A scribble on one spot is smoothed to nothing, so it's a dot too.
  timed(if length_of(line) < dot_radius { ring_around(drawn[0]) } else { line })
}

pub fn effort_of(waypoints: [Waypoint]) -> Effort {
  seconds = waypoints[waypoints.size - 1].time + detail_bonus
  (seconds * 1000.0).round().to_int_clamped(1, 1_000_000_000)
}

// Shares go by efforts alone, so a move changes none.
pub proof fn a_move_keeps_the_effort(stroke: Stroke, moved: Stroke, right: Int, down: Int) {
  require is_shifted(stroke, moved, right, down)
  claim effort_of(trace_stroke(moved)) == effort_of(trace_stroke(stroke))
}

pub fn length_of(places: [Vector]) -> F64 {
  claim places.size >= 2 or result == 0.0

  var length = 0.0
  for i in 1..places.size { length += places[i - 1].distance_to(places[i]) }
  length
}

// A bird can't hover over a dot, so it circles it.
fn ring_around(middle: Vector) -> List<Vector> {
  List.filled_by(13, i => middle + Vector.at_angle(tau * F64(i) / 12.0) * dot_radius)
}

// The same line, cut into steps of equal length.
fn resampled(places: [Vector], steps: Int) -> List<Vector> {
  gap = length_of(places) / F64(steps)
  var samples = List<Vector>(), covered = 0.0
  for i in 1..places.size {
    length = places[i - 1].distance_to(places[i])
    while samples.size < steps and F64(samples.size) * gap < covered + length {
      samples.push(places[i - 1].toward(places[i], (F64(samples.size) * gap - covered) / length))
    }

    covered += length
  }

  samples.push(places[places.size - 1])
  samples
}

// Takes the tremor out of a line, and rounds its corners enough to be flown. The ends stay put.
// Each pass moves the other places by `pull` of the way to the middle of their neighbors.
fn smoothed(take places: List<Vector>, pull: F64, passes: Int = 1) -> List<Vector> {
  var line = places
  for _ in 0..passes {
    var before = line[0]
    for i in 1..line.size - 1 {
      here = copy line[i]
      line[i] = here.toward(before.toward(line[i + 1], 0.5), pull)
      before = here
    }
  }

  line
}

fn timed(places: [Vector]) -> List<Waypoint> {
  claim result.size == places.size

  var waypoints: List<Waypoint> = [Waypoint { place: places[0], time: 0.0 }], time = 0.0
  for i in 1..places.size {
    bend = (bend_at(places, i - 1) + bend_at(places, i)) / 2.0
    time += (places[i - 1].distance_to(places[i]) + bend * bend_cost) / cruising_speed
    waypoints.push(Waypoint { place: places[i], time })
  }

  waypoints
}

// The radians by which a line turns at one of its points, to either side.
pub fn bend_at(places: [Vector], at: Int) -> F64 {
  here = places[at]
  if at == 0 or places[at - 1] == here { return 0.0 }

  // Where a line turns straight back, two of its points can coincide.
  next = places[at + 1..].first_where(place => place != here) else return 0.0
  (here - places[at - 1]).angle_to(next - here).abs()
}
