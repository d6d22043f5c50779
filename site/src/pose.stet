// Where some strokes have been moved to, and at what size. That's kept far more finely than their
// points are, which are always worked out from the originals, so rounding never builds up.
import ./area { Area, Span }
import ./stroke { Coordinate, Point, reach }

// The fine units in a sky unit.
const fine = 1_000_000

// Shrinking stops when the longer side is this many sky units.
const least_side = 24

const max_size = 2 * reach * fine

pub table Corner | is_left: Bool | is_top: Bool {
  top_left       | true          | true
  top_right      | false         | true
  bottom_left    | true          | false
  bottom_right   | false         | false
}

// The distances are in sky units.
pub type Adjustment =
  | shift(right: Int, down: Int)
  | smaller
  | larger
  | pull(corner: Corner, right: Int, down: Int)

// A side of this many sky units has become `size` fine ones.
data Scale { side: Int, size: Int } where 1 <= side <= 2 * reach and 1 <= size <= max_size

fn Scale.applied(self, length: Int) -> Int { length * @size / @side }

// One direction of a pose. The strokes covered `source`, and now begin at `start`, in fine units.
data Axis { source: Span, start: Int }

// Both directions have the same scale, which is never negative, so nothing is squashed or flipped.
pub type Pose { x: Axis, y: Axis, scale: Scale }

// Strokes that cover this area, just as they are.
pub fn Pose.new(source: Area) -> Pose {
  side = max(source.longer_side(), 1)
  Pose {
    x: Axis { source: source.x, start: source.x.low * fine },
    y: Axis { source: source.y, start: source.y.low * fine },
    scale: Scale { side, size: side * fine },
  }
}

// Where an original point is now.
pub fn Pose.placed(self, point: Point) -> Point {
  Point { x: @x.placed(point.x, @scale), y: @y.placed(point.y, @scale) }
}

// What the strokes cover now.
pub fn Pose.area(self) -> Area { Area { x: @x.span(@scale), y: @y.span(@scale) } }

pub fn Pose.adjusted(self, adjustment: Adjustment, paper: Area) -> Pose {
  // What's over the edge already, as the view glides, isn't jerked in.
  room = paper.joined(@area())
  match adjustment {
    :shift(right, down) => Pose {
      ..self,
      x: @x.shifted(right, @scale, room.x),
      y: @y.shifted(down, @scale, room.y),
    }
    :smaller => @about_middle((@scale.size * 4 + 2) / 5, room)
    :larger => @about_middle((@scale.size * 5 + 2) / 4, room)
    :pull(corner, right, down) => @by_corner(corner, @size_when_pulled(corner, right, down), room)
  }
}

fn Pose.about_middle(self, wanted: Int, room: Area) -> Pose {
  scale = @allowed(wanted, room.x.length() * fine, room.y.length() * fine)
  if scale == @scale { return self }
  Pose {
    x: @x.about_middle(@scale, scale, room.x),
    y: @y.about_middle(@scale, scale, room.y),
    scale,
  }
}

fn Pose.by_corner(self, corner: Corner, wanted: Int, room: Area) -> Pose {
  width = @x.room_to_grow(corner.is_left, @scale, room.x)
  height = @y.room_to_grow(corner.is_top, @scale, room.y)
  scale = @allowed(wanted, width, height)
  Pose {
    x: @x.by_end(corner.is_left, @scale, scale),
    y: @y.by_end(corner.is_top, @scale, scale),
    scale,
  }
}

// A corner keeps to its diagonal, at the place that's nearest to where it's pulled.
fn Pose.size_when_pulled(self, corner: Corner, right: Int, down: Int) -> Int {
  (width, height) = (F64(@x.source.length()), F64(@y.source.length()))
  wider = F64(if corner.is_left { -right } else { right })
  taller = F64(if corner.is_top { -down } else { down })
  growth = (wider * width + taller * height) / max(width * width + height * height, 1.0)
  @scale.size + (growth * F64(@scale.side * fine)).round().to_int_clamped(-max_size, max_size)
}

// The scale that's nearest to a wanted size, of those that neither shrink the strokes too far nor
// grow them past this width or height. All three are in fine units.
fn Pose.allowed(self, wanted: Int, width: Int, height: Int) -> Scale {
  Scale { side, size } = @scale
  least = if @area().longer_side() <= least_side { size } else { min(size, least_side * fine) }
  most = max(size, min(@x.size_to_fill(width, side), @y.size_to_fill(height, side)))
  Scale { side, size: wanted.clamp(least, most) }
}

fn Axis.length(self, scale: Scale) -> Int { scale.applied(@source.length()) }

fn Axis.placed(self, original: Coordinate, scale: Scale) -> Coordinate {
  (@start + scale.applied(original - @source.low) + fine / 2).floor_div(fine)
}

fn Axis.span(self, scale: Scale) -> Span {
  Span { low: @placed(@source.low, scale), high: @placed(@source.high, scale) }
}

fn Axis.shifted(self, distance: Int, scale: Scale, room: Span) -> Axis {
  span = @span(scale)
  Axis { ..self, start: @start + distance.clamp(room.low - span.low, room.high - span.high) * fine }
}

// The largest size at which this is no longer than `length`.
fn Axis.size_to_fill(self, length: Int, side: Int) -> Int {
  if @source.length() == 0 { max_size } else { min(length * side / @source.length(), max_size) }
}

fn Axis.about_middle(self, from: Scale, to: Scale, room: Span) -> Axis {
  centered = @start + @length(from) / 2 - @length(to) / 2
  if to.size <= from.size { return Axis { ..self, start: centered } }
  Axis { ..self, start: centered.clamp(room.low * fine, room.high * fine - @length(to)) }
}

// How long this can get by moving just one of its ends.
fn Axis.room_to_grow(self, is_low_end: Bool, scale: Scale, room: Span) -> Int {
  if is_low_end { @start + @length(scale) - room.low * fine } else { room.high * fine - @start }
}

fn Axis.by_end(self, is_low_end: Bool, from: Scale, to: Scale) -> Axis {
  if is_low_end { Axis { ..self, start: @start + @length(from) - @length(to) } } else { self }
}
