// Strokes for the other tests to draw.
import math { tau }
import ./lens { Lens }
import ./lettering { lettering }
import ./migration { Drawing }
import ./stroke { Point, Stroke }
import ./vector { Vector }

pub fn through(corners: [(Int, Int)]) -> Stroke {
  Stroke { points: corners.map(((x, y)) => Point { x, y }) }
}

pub fn line(x1: Int, y1: Int, x2: Int, y2: Int) -> Stroke { through([(x1, y1), (x2, y2)]) }

// It starts on the right, and goes clockwise.
pub fn circle(radius: F64) -> Stroke {
  Stroke {
    points: List.filled_by(33, i => Point.nearest(Vector.at_angle(tau * F64(i) / 32.0) * radius)),
  }
}

// Level rows that are drawn to and fro as one stroke, starting at the top left.
pub fn rows(count: Size, left: Int, top: Int, width: Int, apart: Int) -> Stroke {
  through(List.filled_by(2 * count, i => (left + (i + 1) / 2 % 2 * width, top + i / 2 * apart)))
}

// As it's typed on a laptop.
pub fn happy_birthday() -> Drawing {
  lettering("Happy birthday", Lens(Vector { x: 1280.0, y: 600.0 }).sheet(), []) catch _ {
    panic("it fits a laptop's sky")
  }
}
