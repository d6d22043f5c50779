// A migration as the text after the # in a link, so that sending one needs no server.
//
// That's base64 of a row of varints: the version, and then the stops. Each list starts with its
// size, so a link that was cut short is noticed, and each point is a step from the one before.
import codec
import leb128
import ./migration { Migration, Stop }
import ./places { Place }
import ./sharing { max_strokes }
import ./stroke { Coordinate, Point, Stroke, max_points, reach }

const version = 1

pub fn encode(migration: Migration) -> Text {
  var numbers: List<Int> = [version, migration.stops.size]
  for stop in migration.stops {
    numbers += [Int(stop.place), stop.strokes.size]
    for stroke in stop.strokes { numbers += steps_of(stroke) }
  }

  var bytes = List<u8>()
  for number in numbers { leb128.put_signed(edit bytes, number) }
  codec.base64_url(bytes)
}

fn steps_of(stroke: Stroke) -> List<Int> {
  var steps: List<Int> = [stroke.points.size], last = Point { x: 0, y: 0 }
  for point in stroke.points {
    steps += [point.x - last.x, point.y - last.y]
    last = point
  }

  steps
}

// Returns none for anything but a whole migration, since anyone can make up a link.
pub fn decode(text: Str) -> Migration? {
  var reader = Reader { bytes: try codec.from_base64(text) }
  _ = try reader.number(version, version)
  var stops = List<Stop>()
  count = try reader.number(1, Place.all.size)
  for _ in 0..count { stops.push(try reader.stop()) }
  if reader.at < reader.bytes.size { return none }
  Migration.of(stops)
}

type Reader { bytes: List<u8>, at: Int = 0 }

fn Reader.number(edit self, least: Int, most: Int) -> Int? {
  claim if result is some(number) { least <= number <= most }

  number = try leb128.read_signed(@bytes, edit @at)
  if least <= number <= most { number } else { none }
}

fn Reader.stop(edit self) -> Stop? {
  place = Place.all[try @number(0, Place.all.size - 1)]
  var strokes = List<Stroke>()
  count = try @number(0, max_strokes)
  for _ in 0..count { strokes.push(try @stroke()) }
  Stop { place, strokes }
}

fn Reader.stroke(edit self) -> Stroke? {
  var points = List<Point>(), last = Point { x: 0, y: 0 }
  count = try @number(1, max_points)
  for _ in 0..count {
    last = Point { x: try @step_from(last.x), y: try @step_from(last.y) }
    points.push(last)
  }

  Stroke { points }
}

fn Reader.step_from(edit self, last: Coordinate) -> Coordinate? {
  Coordinate.of(last + try @number(-2 * reach, 2 * reach))
}
