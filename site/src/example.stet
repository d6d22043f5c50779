// A greeting to watch before making one's own.
import ./bounds { Bounds }
import ./lettering { lettering }
import ./migration { Migration }
import ./notation { parse }
import ./places { Place }
import ./stroke { Point, Stroke }
import ./vector { Vector }

// Its body, mouth, eye and fin, and the two halves of its spout.
const whale = """
  4,28 ~3,12 24,12 ~40,12 ~54,27 ~68,27 70,15 ~62,13 61,5 ~70,5 73,11 ~77,5 85,6 ~84,14 76,16
  ~76,42 36,42 ~6,42 4,28 / 5,30 ~14,35 23,31 / 22,23 / 33,30 ~35,38 43,37 ~44,33 41,30 /
  22,9 ~22,-1 ~14,-2 13,3 / 25,9 ~25,-1 ~33,-2 34,3
  """

// Its hull, its two sails, and a wave on each side.
const boat = """
  18,32 68,32 ~64,41 56,41 28,41 ~21,39 18,32 / 44,28 44,-3 ~60,8 64,28 44,28 /
  40,28 40,2 ~32,19 22,28 40,28 / -4,39 ~1,42 6,37 ~11,42 16,39 / 70,39 ~75,42 80,37 ~85,42 90,39
  """

// The words are set to suit what's in view, whether that's wide or tall.
pub fn example(in_view: Bounds) -> Migration {
  var migration = Migration()
  migration.draw(words("Hello!", in_view))
  visit(edit migration, :azores, sketch(whale))
  visit(edit migration, :cape_verde, sketch(boat))
  visit(edit migration, :weddell, words("Wish you were here", in_view))
  migration
}

fn visit(edit migration: Migration, place: Place, strokes: [Stroke]) {
  migration.add_stop()
  migration.relocate(place)
  migration.draw(strokes)
}

// In a sliver of a window the words are left out, and playing passes over their stops.
fn words(text: Str, in_view: Bounds) -> List<Stroke> {
  lettering(text, in_view, []) catch _ { [] }
}

fn sketch(drawing: Str) -> List<Stroke> {
  middle = Vector { x: 44.0, y: 23.0 }
  parse(drawing)
    .map(line => Stroke { points: line.map(place => Point.nearest((place - middle) * 10.0)) })
}
