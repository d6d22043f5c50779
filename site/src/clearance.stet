// Whether words keep off a drawing. The layout is worked out in floats, so it only proposes where
// they go, and this has the last word.
import ./stroke { Point, Stroke }

// The clear sky that has to lie between them, in sky units.
const least_gap = 10

type Side = above | below | left | right

// How far a point is toward one side of the sky.
fn Side.depth(self, point: Point) -> Int {
  match self {
    :above => -point.y
    :below => point.y
    :left => -point.x
    :right => point.x
  }
}

// Whether a level or upright band of clear sky has all of the words on one side of it, and all of
// the drawing on the other. Then no lines of theirs can touch, either.
pub spec fn are_apart(words: [Stroke], drawing: [Stroke]) -> Bool {
  all_pairs(words, drawing, (word, drawn) => word.y <= drawn.y - 10)
    or all_pairs(words, drawing, (word, drawn) => word.y >= drawn.y + 10)
    or all_pairs(words, drawing, (word, drawn) => word.x <= drawn.x - 10)
    or all_pairs(words, drawing, (word, drawn) => word.x >= drawn.x + 10)
}

spec fn all_pairs(words: [Stroke], drawing: [Stroke], holds: fn(Point, Point) -> Bool) -> Bool {
  every letter in words {
    every stroke in drawing {
      every word in letter.points {
        every drawn in stroke.points { holds(word, drawn) }
      }
    }
  }
}

pub fn keeps_off(words: [Stroke], drawing: [Stroke]) -> Bool {
  claim if result { are_apart(words, drawing) }

  is_beyond(words, drawing, :above)
    or is_beyond(words, drawing, :below)
    or is_beyond(words, drawing, :left)
    or is_beyond(words, drawing, :right)
}

fn is_beyond(words: [Stroke], drawing: [Stroke], side: Side) -> Bool {
  claim if result {
    all_pairs(words, drawing, (word, drawn) => side.depth(word) >= side.depth(drawn) + least_gap)
  }

  edge = drawing.map(stroke => depth_of(stroke, side)).max() else return true
  words.all(letter => letter.points.all(point => side.depth(point) >= edge + least_gap))
}

fn depth_of(stroke: Stroke, side: Side) -> Int {
  claim every point in stroke.points { side.depth(point) <= result }

  stroke.points.map(point => side.depth(point)).max() else panic("a stroke has a point")
}
