// The circuit that a stroke's birds fly, along the stroke and back through the gaps. A bird's place
// on it is a *phase*, which is the seconds since it passed the start of the stroke.
import ./bird { min_speed }
import ./bounds { Bounds }
import ./gaps { Ink, radius_at }
import ./sharing { Effort }
import ./stroke { Stroke }
import ./tracing { Waypoint, cruising_speed, effort_of, length_of, trace_stroke }
import ./vector { Vector }

// Birds hurry back, so that most of them are on the stroke at any time.
const return_speed = 330.0
const return_acceleration = 950.0

// The radians a second that a way back asks a bird to turn by, which leaves it some to spare.
const return_turn = 12.0

pub type Course {
  pub readonly stroke: Stroke,
  pub readonly effort: Effort,
  // The phases at which the stroke ends, and at which the lap does.
  pub readonly stroke_time: F64,
  pub readonly lap_time: F64,
  // How much room its birds have, from 0.55 on a small or fiddly stroke to 1 on a bold one.
  pub readonly boldness: F64,
  // The way along the stroke, and the whole lap.
  pub readonly along: List<Waypoint>,
  waypoints: List<Waypoint>,
}
  claim @waypoints.size >= 2
  // Courses are kept from one drawing to the next, but only a stroke itself decides its effort.
  claim identical(@along, trace_stroke(@stroke)) and @effort == effort_of(@along)

pub fn Course.new(stroke: Stroke, along: [Waypoint], ink: Ink) -> Course {
  proved require identical(along, trace_stroke(stroke))
  claim result.stroke == stroke

  stroke_time = along[along.size - 1].time
  back = hurried(ink.way_back(along), stroke_time)
  prove back.size >= 1
  Course {
    stroke,
    effort: effort_of(along),
    stroke_time,
    lap_time: back[back.size - 1].time,
    boldness: boldness_of(stroke, stroke_time),
    along,
    waypoints: along + back,
  }
}

fn boldness_of(stroke: Stroke, stroke_time: F64) -> F64 {
  size = Bounds.of([stroke])?.size() else panic("a stroke has a point")
  straightness = length_of(stroke.places()) / (stroke_time * cruising_speed)
  min(max(size.x, size.y) / 160.0, straightness * 1.2).clamp(0.55, 1.0)
}

// Times a way back, on which a bird speeds up as it leaves the stroke, and slows for each tight
// bend and to rejoin the stroke.
fn hurried(way: [Vector], start_time: F64) -> List<Waypoint> {
  proved require way.size >= 2
  claim result.size >= 1

  bottlenecks = bottlenecks_of(way)
  var waypoints = List<Waypoint>(), time = start_time, covered = 0.0
  for i in 1..way.size {
    step = way[i - 1].distance_to(way[i])
    var speed = return_speed
    for slow in bottlenecks {
      run_up = (covered + step / 2.0 - slow.distance).abs()
      speed = min(speed, (slow.speed * slow.speed + 2.0 * return_acceleration * run_up).sqrt())
    }

    time += step / speed
    covered += step
    waypoints.push(Waypoint { place: way[i], time })
  }

  waypoints
}

// How far along a way back a bird has to go slowly, and its speed there.
data Bottleneck { distance: F64, speed: F64 }

fn bottlenecks_of(way: [Vector]) -> List<Bottleneck> {
  var found: List<Bottleneck> = [
    Bottleneck { distance: 0.0, speed: cruising_speed },
    Bottleneck { distance: length_of(way), speed: cruising_speed },
  ]
  var distance = 0.0
  for i in 1..way.size - 1 {
    distance += way[i - 1].distance_to(way[i])
    speed = max(radius_at(way, i) * return_turn, min_speed)
    if speed < return_speed { found.push(Bottleneck { distance, speed }) }
  }

  found
}

pub fn Course.wrapped(self, phase: F64) -> F64 { phase.floor_mod(@lap_time) }

pub fn Course.is_on_stroke(self, phase: F64) -> Bool { @wrapped(phase) <= @stroke_time }

pub fn Course.place_at(self, phase: F64) -> Vector {
  time = @wrapped(phase)
  reached = @waypoints[1..].partition_point(waypoint => waypoint.time <= time)
  before = @waypoints[reached]
  after = @waypoints.get(reached + 1) else return before.place
  before.place.toward(after.place, (time - before.time) / (after.time - before.time))
}
