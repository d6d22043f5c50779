// The velocity that a bird wishes for, given where it belongs now and where it will belong soon.
import ./vector { Vector }

// "Soon" is this many seconds from now.
pub const foresight = 0.04

// A bird that's further than this from its place is still on its way there.
pub const arrival_distance = 22.0

// How far a bird may weave to either side of its stroke.
const max_weave = 3.5

const top_speed_when_free = 260.0

// Birds weave a little, or they'd look like links in a chain. `weave` is from -1 to 1, and it's
// scaled by the bird's stride, so that a file of birds draws in where it slows for a bend.
pub fn wish_on_duty(position: Vector, now: Vector, soon: Vector, weave: F64) -> Vector {
  stride = soon - now
  aside = stride.direction().turned_right() * (min(stride.length(), max_weave) * weave)
  stride * (1.0 / foresight) + closing_velocity(now + aside - position)
}

// A bird that's facing the wrong way slows to turn, or it would swing wide of its stroke.
pub fn slowed_to_turn(wish: Vector, heading: Vector) -> Vector {
  wish * max(wish.direction().dot(heading), 0.1)
}

// Up close, a bird corrects itself briskly. From afar it takes its time and comes round in an arc,
// so that the flock is seen to swirl from one picture into the next. One that has the whole sky to
// cross has no time for that.
fn closing_velocity(gap: Vector) -> Vector {
  distance = gap.length()
  swirl = (min(distance - arrival_distance, 800.0 - distance) / 120.0).clamp(0.0, 0.6)
  (gap + gap.turned_right() * swirl).direction() * min(4.5 * distance, 19.0 * distance.sqrt())
}

pub fn wish_when_free(position: Vector, now: Vector, soon: Vector) -> Vector {
  wish = (soon - now) * (1.0 / foresight) + (now - position) * 0.8
  wish.direction() * min(wish.length(), top_speed_when_free)
}
