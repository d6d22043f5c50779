import ./stroke { Stroke, reach }
import ./vector { Vector }

// An upright rectangle of the sky, from its top left corner to its bottom right.
pub data Bounds { low: Vector, high: Vector }

// The smallest that holds the strokes, or none if there aren't any.
pub fn Bounds.of(strokes: [Stroke]) -> Bounds? {
  var low = (try strokes.first()).points[0].place()
  var high = low
  for stroke in strokes {
    for place in stroke.places() {
      low = Vector { x: min(low.x, place.x), y: min(low.y, place.y) }
      high = Vector { x: max(high.x, place.x), y: max(high.y, place.y) }
    }
  }

  Bounds { low, high }
}

pub fn Bounds.middle(self) -> Vector { @low.toward(@high, 0.5) }
pub fn Bounds.size(self) -> Vector { @high - @low }

pub fn Bounds.holds(self, other: Bounds) -> Bool {
  @low.x <= other.low.x
    and @low.y <= other.low.y
    and other.high.x <= @high.x
    and other.high.y <= @high.y
}

// The place in this that's nearest to another, which may be outside it.
pub fn Bounds.nearest(self, place: Vector) -> Vector {
  Vector { x: place.x.clamp(@low.x, @high.x), y: place.y.clamp(@low.y, @high.y) }
}

pub fn Bounds.grown(self, margin: F64) -> Bounds {
  Bounds {
    low: @low - Vector { x: margin, y: margin },
    high: @high + Vector { x: margin, y: margin },
  }
}

// The part of this that a stroke can be drawn on.
pub fn Bounds.within_reach(self) -> Bounds {
  edge = F64(reach)
  Bounds {
    low: Vector { x: max(@low.x, -edge), y: max(@low.y, -edge) },
    high: Vector { x: min(@high.x, edge), y: min(@high.y, edge) },
  }
}

expect Bounds.of([]) is none
