// A place or a velocity in the sky. The middle of the sky is at zero, and y points down.
pub data Vector { x: F64 = 0.0, y: F64 = 0.0 }
pub Vector is vector

pub fn Vector.at_angle(radians: F64) -> Vector { Vector { x: radians.cos(), y: radians.sin() } }

pub fn Vector.dot(self, other: Vector) -> F64 { @x * other.x + @y * other.y }

// This is positive if `other` points to the right of this one.
pub fn Vector.cross(self, other: Vector) -> F64 { @x * other.y - @y * other.x }

pub fn Vector.length(self) -> F64 { (@x * @x + @y * @y).sqrt() }
pub fn Vector.distance_to(self, other: Vector) -> F64 { (other - self).length() }
pub fn Vector.angle_to(self, other: Vector) -> F64 { @cross(other).atan2(@dot(other)) }
pub fn Vector.turned_right(self) -> Vector { Vector { x: -@y, y: @x } }
pub fn Vector.toward(self, other: Vector, part: F64) -> Vector { self + (other - self) * part }

// The same direction, with a length of one. Zero has no direction, so it's taken to point right.
pub fn Vector.direction(self) -> Vector {
  length = @length()
  if length < 1e-9 { Vector { x: 1.0 } } else { self * (1.0 / length) }
}

pub fn distance_to_segment(place: Vector, from: Vector, to: Vector) -> F64 {
  along = to - from
  part = (place - from).dot(along) / max(along.dot(along), 1e-9)
  place.distance_to(from.toward(to, part.clamp(0.0, 1.0)))
}

// Keeps a number within the limit on either side of zero. What isn't a number counts as zero.
pub fn limited(number: F64, limit: F64) -> F64 {
  if number.is_nan() { 0.0 } else { number.clamp(-limit, limit) }
}
