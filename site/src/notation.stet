// Line drawings that are written as text, such as "0,10 ~0,0 5,0 / 2,5". Strokes are parted by
// slashes. A point that's marked with ~ isn't on the line, and pulls it that way in a curve.
import ./vector { Vector }

data Knot { place: Vector, is_pull: Bool }

pub fn parse(drawing: Str) -> List<List<Vector>> {
  drawing.split('/')
    .list()
    .map(stroke => line_through(stroke.words().list().map(word => knot(word))))
}

fn knot(word: Str) -> Knot {
  (x, y) = (word.strip_prefix("~") else word).cut(',')
  Knot { place: Vector { x: number(x), y: number(y else "") }, is_pull: word.starts_with("~") }
}

fn number(digits: Str) -> F64 { digits.to_float() else panic("a drawing is mistyped") }

// As in TrueType, the line passes halfway between two pulls in a row.
fn line_through(knots: [Knot]) -> List<Vector> {
  var line = List<Vector>()
  for i, knot in knots {
    if not knot.is_pull {
      line.push(knot.place)
      continue
    }

    (from, next) = (copy line[line.size - 1], knots[i + 1])
    to = if next.is_pull { knot.place.toward(next.place, 0.5) } else { next.place }
    for step in 1..=8 {
      part = F64(step) / 8.0
      line.push(from.toward(knot.place, part).toward(knot.place.toward(to, part), part))
    }
  }

  line
}
