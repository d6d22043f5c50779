// A migration as the text after the # in a link, so that sending one needs no server.
//
// That's a seal, and then the payload. The payload is base64 of a row of varints: its version, and
// then the stops. Each list starts with its size, so a link that was cut short is noticed, even an
// old one that has no seal. Each point is a step from the one before.
import codec
import leb128
import ./link_format {
  first_reads_back, link_numbers, starts_with_first, stop_numbers, stroke_numbers, varints,
}
import ./migration { Migration, Stop, fits_the_places }
import ./places { Place }
import ./seal { sealed, shows_any_change, unsealed }
import ./sharing { max_strokes }
import ./stroke { Coordinate, Point, Stroke, max_points, reach }

// A link's "v2" only says that it has a seal. Seals didn't change the payload, so that's still at
// version 1, and old links and new ones share a reader.
const payload_version = 1

// Whoever opens a link gets just the stops that were sent, and starts at the first.
pub proof fn reads_back(sent: Migration) {
  claim decode(encode(sent)) is some(opened) and opened.stops == sent.stops and opened.at == 0
}

// With any one character wrong, a link never opens as another greeting.
pub proof fn is_never_mistaken(sent: Migration, received: Str, at: Int, wrong: u8) {
  require 0 <= at < encode(sent).size
    and received.bytes == encode(sent).bytes.with_item_at(at, wrong)
  claim if decode(received) is some(opened) { opened.stops == sent.stops }

  shows_any_change(payload_of(sent), received.bytes, at, wrong)
}

pub fn encode(migration: Migration) -> Text { sealed(payload_of(migration)) }

fn payload_of(migration: Migration) -> Text {
  claim any written: List<Int> {
    written == link_numbers(migration.stops)
      and codec.from_base64(result) is some(bytes)
      and bytes == varints(written)
  }

  var numbers: List<Int> = [payload_version, migration.stops.size]
  for done, stop in migration.stops {
    invariant numbers == [1, migration.stops.size] + migration.stops[..done].flat_map(stop_numbers)

    numbers += numbers_of(stop)
  }

  var bytes = List<u8>()
  for done, number in numbers {
    invariant bytes == varints(numbers[..done])

    leb128.put_signed(edit bytes, number)
  }

  codec.base64_url(bytes)
}

fn numbers_of(stop: Stop) -> List<Int> {
  claim result == stop_numbers(stop)

  var numbers: List<Int> = [Int(stop.place), stop.strokes.size]
  for done, stroke in stop.strokes {
    invariant numbers
      == [Int(stop.place), stop.strokes.size] + stop.strokes[..done].flat_map(stroke_numbers)

    numbers += steps_of(stroke)
  }

  numbers
}

fn steps_of(stroke: Stroke) -> List<Int> {
  claim result == stroke_numbers(stroke)

  var steps: List<Int> = [stroke.points.size], last = Point { x: 0, y: 0 }
  for done, point in stroke.points {
    invariant steps == stroke_numbers(stroke)[..1 + 2 * done]
    invariant last == (stroke.points.get(done - 1) else Point { x: 0, y: 0 })

    steps += [point.x - last.x, point.y - last.y]
    last = point
  }

  steps
}

// Returns none for anything but a whole migration, since anyone can make up a link.
pub fn decode(text: Str) -> Migration? {
  claim never panics

  var reader = Reader { numbers: try read_varints(try codec.from_base64(try unsealed(text))) }
  reader.migration()
}

fn read_varints(bytes: [u8]) -> List<Int>? {
  claim every written: List<Int> {
    if bytes == varints(written) { result == written }
  }

  var numbers = List<Int>(), at = 0
  while at < bytes.size {
    invariant every written: List<Int> {
      if bytes == varints(written) {
        numbers.is_prefix_of(written) and bytes[at..] == varints(written[numbers.size..])
      }
    }

    // What's left starts with the next number's varint, which reads back by itself.
    prove every written: List<Int> {
      if bytes == varints(written) { starts_with_first(bytes[at..], written[numbers.size..]) }
    } by {
      // This is where the library's lemma about one varint comes in.
      first_reads_back(written[numbers.size..])
    }

    numbers.push(try leb128.read_signed(bytes, edit at))
  }

  numbers
}

type Reader { numbers: List<Int>, at: Size = 0 }
  claim @at <= @numbers.size

// Whether these are the next numbers to be read.
spec fn Reader.is_at(self, next: [Int]) -> Bool { next.is_prefix_of(@numbers[@at..]) }

fn Reader.number(edit self, least: Int, most: Int) -> Int? {
  claim if result is some(number) { least <= number <= most }

  number = try @numbers.get(@at)
  @at += 1
  if least <= number <= most { number } else { none }
}

// This and the two readers below claim to undo `payload_of`, `numbers_of` and `steps_of` in turn.
fn Reader.migration(edit self) -> Migration? {
  proved require @at == 0
  claim every sent: Migration {
    if old @numbers == link_numbers(sent.stops) {
      result is some(opened) and opened.stops == sent.stops and opened.at == 0
    }
  } by {
    fits_the_places(sent)
  }

  _ = try @number(payload_version, payload_version)
  var stops = List<Stop>()
  count = try @number(1, Place.all.size)
  for done in 0..count {
    invariant @numbers == old @numbers and stops.size == done
    invariant every sent: Migration {
      if @numbers == link_numbers(sent.stops) {
        stops.is_prefix_of(sent.stops)
          and @numbers[@at..] == sent.stops[done..].flat_map(stop_numbers)
      }
    }

    stops.push(try @stop())
  }

  if @at < @numbers.size { return none }
  Migration.of(stops)
}

fn Reader.stop(edit self) -> Stop? {
  claim @numbers == old @numbers
  claim every stop: Stop {
    if (old self).is_at(stop_numbers(stop)) {
      result == stop and @at == old @at + stop_numbers(stop).size
    }
  }

  place = Place.all[try @number(0, Place.all.size - 1)]
  var strokes = List<Stroke>()
  count = try @number(0, max_strokes)
  for done in 0..count {
    invariant @numbers == old @numbers and strokes.size == done
    invariant every stop: Stop {
      if (old self).is_at(stop_numbers(stop)) {
        strokes.is_prefix_of(stop.strokes)
          and @is_at(stop.strokes[done..].flat_map(stroke_numbers))
          and @at + stop.strokes[done..].flat_map(stroke_numbers).size
            == old @at + stop_numbers(stop).size
      }
    }

    strokes.push(try @stroke())
  }

  Stop { place, strokes }
}

fn Reader.stroke(edit self) -> Stroke? {
  claim @numbers == old @numbers
  claim every stroke: Stroke {
    if (old self).is_at(stroke_numbers(stroke)) {
      result == stroke and @at == old @at + stroke_numbers(stroke).size
    }
  }

  var points = List<Point>(), last = Point { x: 0, y: 0 }
  count = try @number(1, max_points)
  for done in 0..count {
    invariant @numbers == old @numbers and points.size == done and @at == old @at + 1 + 2 * done
    invariant last == (points.last() else Point { x: 0, y: 0 })
    invariant every stroke: Stroke {
      if (old self).is_at(stroke_numbers(stroke)) { points.is_prefix_of(stroke.points) }
    }

    last = Point { x: try @step_from(last.x), y: try @step_from(last.y) }
    points.push(last)
  }

  Stroke { points }
}

fn Reader.step_from(edit self, last: Coordinate) -> Coordinate? {
  Coordinate.of(last + try @number(-2 * reach, 2 * reach))
}
