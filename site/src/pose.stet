// Where some strokes have been moved to, and at what size. That's kept far more finely than their
// points are, which are always worked out from the originals, so rounding never builds up.
import ./area { Area, Span }
import ./stroke { Coordinate, Point, reach }

// The fine units in a sky unit.
const fine = 1_000_000

// Shrinking stops when the longer side is this many sky units.
const least_side = 24

const max_size = 2 * reach * fine
const whole_sky = Span { low: -reach, high: reach }

pub table Corner | is_left: Bool | is_top: Bool {
  top_left       | true          | true
  top_right      | false         | true
  bottom_left    | true          | false
  bottom_right   | false         | false
}

// The distances are in sky units.
pub type Adjustment =
  | shift(right: Int, down: Int)
  | smaller
  | larger
  | pull(corner: Corner, right: Int, down: Int)

// A side of this many sky units has become `size` fine ones.
data Scale { side: Int, size: Int } where 1 <= side <= 2 * reach and 1 <= size <= max_size

fn Scale.applied(self, length: Int) -> Int { length * @size / @side }

// One direction of a pose. The strokes covered `source`, and now begin at `start`, in fine units.
data Axis { source: Span, start: Int }

// Both directions have the same scale, which is never negative, so nothing is squashed or flipped.
pub type Pose { x: Axis, y: Axis, scale: Scale }
  claim @x.keeps_to(@scale, whole_sky) and @y.keeps_to(@scale, whole_sky)

// Whether an original point is among those that the pose was made for.
pub spec fn Pose.covers(self, point: Point) -> Bool {
  @x.source.low <= point.x <= @x.source.high and @y.source.low <= point.y <= @y.source.high
}

// Whether a point is within half a unit, each way, of just where the scale puts its original.
pub spec fn Pose.is_true_to(self, original: Point, point: Point) -> Bool {
  @x.is_true_to(original.x, point.x, @scale) and @y.is_true_to(original.y, point.y, @scale)
}

spec fn Axis.is_true_to(self, original: Int, placed: Int, scale: Scale) -> Bool {
  error = (placed * fine - @start) * scale.side - (original - @source.low) * scale.size
  -(fine / 2 + 1) * scale.side <= error <= (fine / 2 + 1) * scale.side
}

// Strokes that cover this area, just as they are.
pub fn Pose.new(source: Area) -> Pose {
  claim every point: Point { result.covers(point) == source.has(point) }
  claim every point: Point {
    if result.covers(point) { result.placed(point) == point }
  }

  claim result.area() == source

  side = max(source.longer_side(), 1)
  Pose {
    x: Axis { source: source.x, start: source.x.low * fine },
    y: Axis { source: source.y, start: source.y.low * fine },
    scale: Scale { side, size: side * fine },
  }
}

// Where an original point is now.
pub fn Pose.placed(self, point: Point) -> Point {
  proved require @covers(point)
  claim @is_true_to(point, result) and @area().has(result)

  Point { x: @x.placed(point.x, @scale), y: @y.placed(point.y, @scale) }
}

// What the strokes cover now.
pub fn Pose.area(self) -> Area { Area { x: @x.span(@scale), y: @y.span(@scale) } }

pub fn Pose.adjusted(self, adjustment: Adjustment, limits: Area) -> Pose {
  claim every point: Point { result.covers(point) == @covers(point) }

  // Nothing is pushed off the paper, or further off than it was.
  claim limits.joined(@area()).encloses(result.area())

  // A move takes every point equally far, which is as far as was asked unless an edge stops it.
  claim if adjustment is :shift(right, down) {
    every point: Point {
      if @covers(point) and result.covers(point) {
        result.placed(point).x == @placed(point).x + slide(right, @area().x, limits.x)
          and result.placed(point).y == @placed(point).y + slide(down, @area().y, limits.y)
      }
    }
  }

  // A handle leaves the opposite corner in place.
  claim if adjustment is :pull(corner, _, _) {
    other_end(result.area().x, corner.is_left) == other_end(@area().x, corner.is_left)
      and other_end(result.area().y, corner.is_top) == other_end(@area().y, corner.is_top)
  }

  // Shrinking stops at 24 units, and anything smaller doesn't shrink.
  claim result.scale.size >= min(@scale.size, 24 * fine)

  // What's over the edge already, as the view glides, isn't jerked in.
  room = limits.joined(@area())
  match adjustment {
    :shift(right, down) => Pose {
      ..self,
      x: @x.shifted(right, @scale, room.x),
      y: @y.shifted(down, @scale, room.y),
    }
    :smaller => @about_middle((@scale.size * 4 + 2) / 5, room)
    :larger => @about_middle((@scale.size * 5 + 2) / 4, room)
    :pull(corner, right, down) => @by_corner(corner, @size_when_pulled(corner, right, down), room)
  }
}

spec fn slide(distance: Int, span: Span, limits: Span) -> Int {
  if distance < 0 {
    max(distance, min(limits.low - span.low, 0))
  } else {
    min(distance, max(limits.high - span.high, 0))
  }
}

spec fn other_end(span: Span, is_low_end: Bool) -> Int {
  if is_low_end { span.high } else { span.low }
}

spec fn Pose.keeps_to(self, room: Area) -> Bool {
  @x.keeps_to(@scale, room.x) and @y.keeps_to(@scale, room.y)
}

// Whether both of its ends round to places in a span.
spec fn Axis.keeps_to(self, scale: Scale, room: Span) -> Bool {
  room.low * fine <= @start + fine / 2 and @start + @length(scale) < room.high * fine + fine / 2
}

fn Pose.about_middle(self, wanted: Int, room: Area) -> Pose {
  proved require @keeps_to(room)
  claim result.keeps_to(room)

  scale = @allowed(wanted, room.x.length() * fine, room.y.length() * fine)
  if scale == @scale { return self }
  Pose {
    x: @x.about_middle(@scale, scale, room.x),
    y: @y.about_middle(@scale, scale, room.y),
    scale,
  }
}

fn Pose.by_corner(self, corner: Corner, wanted: Int, room: Area) -> Pose {
  proved require @keeps_to(room)
  claim result.keeps_to(room)

  width = @x.room_to_grow(corner.is_left, @scale, room.x)
  height = @y.room_to_grow(corner.is_top, @scale, room.y)
  scale = @allowed(wanted, width, height)
  Pose {
    x: @x.by_end(corner.is_left, @scale, scale),
    y: @y.by_end(corner.is_top, @scale, scale),
    scale,
  }
}

// A corner keeps to its diagonal, at the place that's nearest to where it's pulled.
fn Pose.size_when_pulled(self, corner: Corner, right: Int, down: Int) -> Int {
  (width, height) = (F64(@x.source.length()), F64(@y.source.length()))
  wider = F64(if corner.is_left { -right } else { right })
  taller = F64(if corner.is_top { -down } else { down })
  growth = (wider * width + taller * height) / max(width * width + height * height, 1.0)
  @scale.size + (growth * F64(@scale.side * fine)).round().to_int_clamped(-max_size, max_size)
}

// The scale that's nearest to a wanted size, of those that neither shrink the strokes too far nor
// grow them past this width or height. All three are in fine units.
fn Pose.allowed(self, wanted: Int, width: Int, height: Int) -> Scale {
  claim result.side == @scale.side and result.size >= min(@scale.size, 24 * fine)
  claim if result.size <= @scale.size {
    @x.length(result) <= @x.length(@scale) and @y.length(result) <= @y.length(@scale)
  } else {
    @x.length(result) <= max(width, 0) and @y.length(result) <= max(height, 0)
  }

  Scale { side, size } = @scale
  least = if @area().longer_side() <= least_side { size } else { min(size, least_side * fine) }
  most = max(size, min(@x.size_to_fill(width, side), @y.size_to_fill(height, side)))
  Scale { side, size: wanted.clamp(least, most) }
}

fn Axis.length(self, scale: Scale) -> Int { scale.applied(@source.length()) }

fn Axis.placed(self, original: Coordinate, scale: Scale) -> Coordinate {
  (@start + scale.applied(original - @source.low) + fine / 2).floor_div(fine)
}

fn Axis.span(self, scale: Scale) -> Span {
  Span { low: @placed(@source.low, scale), high: @placed(@source.high, scale) }
}

fn Axis.shifted(self, distance: Int, scale: Scale, room: Span) -> Axis {
  span = @span(scale)
  Axis { ..self, start: @start + distance.clamp(room.low - span.low, room.high - span.high) * fine }
}

// The largest size at which this is no longer than `length`.
fn Axis.size_to_fill(self, length: Int, side: Int) -> Int {
  if @source.length() == 0 { max_size } else { min(length * side / @source.length(), max_size) }
}

fn Axis.about_middle(self, from: Scale, to: Scale, room: Span) -> Axis {
  centered = @start + @length(from) / 2 - @length(to) / 2
  if to.size <= from.size { return Axis { ..self, start: centered } }
  Axis { ..self, start: centered.clamp(room.low * fine, room.high * fine - @length(to)) }
}

// How long this can get by moving just one of its ends.
fn Axis.room_to_grow(self, is_low_end: Bool, scale: Scale, room: Span) -> Int {
  if is_low_end { @start + @length(scale) - room.low * fine } else { room.high * fine - @start }
}

fn Axis.by_end(self, is_low_end: Bool, from: Scale, to: Scale) -> Axis {
  if is_low_end { Axis { ..self, start: @start + @length(from) - @length(to) } } else { self }
}
