// Upright rectangles in whole units, so that what's inside one is never a matter of rounding.
import ./bounds { Bounds }
import ./stroke { Coordinate, Point, Stroke }

pub data Span { low: Coordinate, high: Coordinate } where low <= high

fn Span.between(one: Coordinate, other: Coordinate) -> Span {
  Span { low: min(one, other), high: max(one, other) }
}

pub fn Span.length(self) -> Int { @high - @low }

fn Span.joined(self, other: Span) -> Span {
  Span { low: min(@low, other.low), high: max(@high, other.high) }
}

pub data Area { x: Span, y: Span }

pub fn Area.between(one: Point, other: Point) -> Area {
  Area { x: Span.between(one.x, other.x), y: Span.between(one.y, other.y) }
}

pub fn Area.nearest(bounds: Bounds) -> Area {
  Area.between(Point.nearest(bounds.low), Point.nearest(bounds.high))
}

// The smallest that holds a stroke.
pub fn Area.of(stroke: Stroke) -> Area {
  claim result.holds(stroke)
  claim every other: Area {
    if other.holds(stroke) { other.encloses(result) }
  }

  var area = Area.between(stroke.points[0], stroke.points[0])
  for point in stroke.points { area = area.joined(Area.between(point, point)) }
  area
}

pub fn Area.joined(self, other: Area) -> Area {
  Area { x: @x.joined(other.x), y: @y.joined(other.y) }
}

pub fn Area.has(self, point: Point) -> Bool {
  @x.low <= point.x <= @x.high and @y.low <= point.y <= @y.high
}

pub fn Area.holds(self, stroke: Stroke) -> Bool { stroke.points.all(point => @has(point)) }

pub spec fn Area.encloses(self, other: Area) -> Bool {
  @x.low <= other.x.low
    and other.x.high <= @x.high
    and @y.low <= other.y.low
    and other.y.high <= @y.high
}

pub fn Area.longer_side(self) -> Int { max(@x.length(), @y.length()) }

// How many times as large this is as an area of the same shape.
pub fn Area.growth_from(self, earlier: Area) -> F64 {
  F64(max(@longer_side(), 1)) / F64(max(earlier.longer_side(), 1))
}

pub fn Area.bounds(self) -> Bounds {
  Bounds {
    low: Point { x: @x.low, y: @y.low }.place(),
    high: Point { x: @x.high, y: @y.high }.place(),
  }
}
