// Strokes for the other tests to draw.
import math { tau }
import ./lens { Lens }
import ./lettering { lettering }
import ./migration { Drawing, Migration }
import ./stroke { Point, Stroke }
import ./vector { Vector }
import ./windows { laptop }

pub fn through(corners: [(Int, Int)]) -> Stroke {
  Stroke { points: corners.map(((x, y)) => Point { x, y }) }
}

pub fn line(x1: Int, y1: Int, x2: Int, y2: Int) -> Stroke { through([(x1, y1), (x2, y2)]) }

// It starts on the right, and goes clockwise.
pub fn circle(radius: F64) -> Stroke {
  Stroke {
    points: List.filled_by(33, i => Point.nearest(Vector.at_angle(tau * F64(i) / 32.0) * radius)),
  }
}

// Level rows that are drawn to and fro as one stroke, starting at the top left.
pub fn rows(count: Size, left: Int, top: Int, width: Int, apart: Int) -> Stroke {
  through(List.filled_by(2 * count, i => (left + (i + 1) / 2 % 2 * width, top + i / 2 * apart)))
}

pub fn two_lines() -> Drawing { [line(-200, 0, 200, 0), line(-100, 100, 100, 100)] }

// Words as they're typed on a laptop's empty sky.
pub fn as_on_a_laptop(text: Str) -> Drawing {
  lettering(text, Lens(laptop).in_view(), []) catch _ { panic("they should fit a laptop's sky") }
}

pub fn happy_birthday() -> Drawing { as_on_a_laptop("Happy birthday") }

// A migration that has this drawing at its only stop.
pub fn migration_with(drawing: [Stroke]) -> Migration {
  var migration = Migration()
  migration.draw(drawing)
  migration
}
