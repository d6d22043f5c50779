// How one bird moves. Other files can only ask it to steer, so they can't make it jump or stop.
import ./vector { Vector, limited }

// Speeds are in sky units a second. On a laptop, a sky unit is about a pixel.
pub const min_speed = 18.0
pub const max_speed = 480.0

// In a second, a bird can change its speed by this much, and turn by about this many radians.
const max_acceleration = 1400.0
const max_turn = 16.0

// No bird goes further than this from the middle, which is far outside any window.
const edge = 50_000.0

// The seconds that one step of flight takes.
pub type Tick = F64 where 0.001 <= it <= 0.025

pub type Bird {
  pub readonly position: Vector,
  pub readonly heading: Vector,
  pub readonly speed: F64,
}
  claim @position.x.abs() <= edge and @position.y.abs() <= edge
  claim is_unit(@heading)
  claim min_speed <= @speed <= max_speed

spec fn is_unit(v: Vector) -> Bool {
  v.x.abs() <= 1.001 and v.y.abs() <= 1.001 and (v.x * v.x + v.y * v.y - 1.0).abs() <= 1e-9
}

// Whether a bird could go from one place to the other in a tick, without jumping or stopping. The
// hundredth on either side leaves room for rounding.
pub spec fn is_flown(from: Vector, to: Vector, seconds: Tick) -> Bool {
  (across, down) = (to.x - from.x, to.y - from.y)
  (least, most) = (0.99 * min_speed * seconds, 1.01 * max_speed * seconds)
  least * least <= across * across + down * down <= most * most
}

// Whether a bird could go from one place to the other in this many ticks, flying in each of them.
pub spec fn is_flown_in(from: Vector, to: Vector, ticks: Int, tick: Tick) -> Bool {
  if ticks <= 0 { return identical(from, to) }
  any via: Vector {
    is_flown_in(from, via, ticks - 1, tick) and is_flown(via, to, tick)
  }
}

// A new bird comes as near to this velocity as a bird can.
pub fn Bird.new(position: Vector, velocity: Vector = Vector { x: 100.0 }) -> Bird {
  Bird {
    position: Vector { x: limited(position.x, edge), y: limited(position.y, edge) },
    heading: heading_of(velocity),
    speed: max(limited(velocity.length(), max_speed), min_speed),
  }
}

// Unlike a vector's direction, this has a length of one whatever it's given.
fn heading_of(velocity: Vector) -> Vector {
  claim is_unit(result)

  (x, y) = (limited(velocity.x, 1e6), limited(velocity.y, 1e6))
  length = (x * x + y * y).sqrt()
  if length < 0.001 { Vector { x: 1.0 } } else { Vector { x: x / length, y: y / length } }
}

pub fn Bird.velocity(self) -> Vector { @heading * @speed }

// The bird a tick later, having come as near as it can to the velocity that it wishes for.
pub fn Bird.flown(self, wish: Vector, seconds: Tick) -> Bird {
  claim is_flown(@position, result.position, seconds)

  turn = limited(@heading.angle_to(wish), max_turn * seconds)
  heading = turn_from_edge(@position) else turned(@heading, turn)
  push = limited(wish.length() - @speed, max_acceleration * seconds)
  speed = (@speed + push).clamp(min_speed, max_speed)
  Bird { position: advanced(@position, heading, speed, seconds), heading, speed }
}

fn advanced(from: Vector, heading: Vector, speed: F64, seconds: Tick) -> Vector {
  proved require from.x.abs() <= edge and from.y.abs() <= edge
  proved require is_unit(heading) and min_speed <= speed <= max_speed
  proved require if turn_from_edge(from) is some(inward) { heading == inward }
  claim is_flown(from, result, seconds)
  claim result.x.abs() <= edge and result.y.abs() <= edge

  stride = speed * seconds
  Vector { x: from.x + heading.x * stride, y: from.y + heading.y * stride }
}

// Turns a heading to the right, by about this many radians.
fn turned(heading: Vector, turn: F64) -> Vector {
  proved require is_unit(heading) and turn.abs() <= 1.0
  claim is_unit(result)

  (x, y) = (heading.x - heading.y * turn, heading.y + heading.x * turn)
  length = (x * x + y * y).sqrt()
  Vector { x: x / length, y: y / length }
}

// A bird that gets near the edge heads straight back, whatever it wishes.
fn turn_from_edge(position: Vector) -> Vector? {
  if position.x.abs() > edge - 100.0 {
    return Vector { x: if position.x > 0.0 { -1.0 } else { 1.0 } }
  }

  if position.y.abs() > edge - 100.0 {
    return Vector { y: if position.y > 0.0 { -1.0 } else { 1.0 } }
  }

  none
}
