// What a link holds, for the proof that it reads back. None of this is ever run.
import leb128
import ./migration { Stop }
import ./stroke { Point, Stroke }

pub spec fn link_numbers(stops: [Stop]) -> [Int] { [1, stops.size] + stops.flat_map(stop_numbers) }

pub spec fn stop_numbers(stop: Stop) -> [Int] {
  [Int(stop.place), stop.strokes.size] + stop.strokes.flat_map(stroke_numbers)
}

pub spec fn stroke_numbers(stroke: Stroke) -> [Int] {
  [stroke.points.size] + range_list(0, 2 * stroke.points.size).map(n => step(stroke, n))
}

// Steps go across and down by turns, starting from the middle of the sky.
spec fn step(stroke: Stroke, n: Int) -> Int {
  from = stroke.points.get(n / 2 - 1) else Point { x: 0, y: 0 }
  to = stroke.points.get(n / 2) else return 0
  if n % 2 == 0 { to.x - from.x } else { to.y - from.y }
}

pub spec fn varints(numbers: [Int]) -> [u8] { numbers.flat_map(n => leb128.signed_encoding(n)) }

// Whether reading a varint from the bytes gives the first number, and leaves the rest to be read.
pub spec fn starts_with_first(bytes: [u8], numbers: [Int]) -> Bool {
  size = leb128.signed_end(bytes, 0)
  numbers.size > 0
    and size > 0
    and leb128.first_signed(bytes) == numbers[0]
    and bytes[size..] == varints(numbers[1..])
}

pub proof fn first_reads_back(numbers: [Int]) {
  require every n in numbers { Int.min_value() <= n <= Int.max_value() }
  claim if numbers.size > 0 { starts_with_first(varints(numbers), numbers) }

  // The library's lemma does the work, once the first varint is split off.
  if numbers.size > 0 {
    prove varints(numbers) == leb128.signed_encoding(numbers[0]) + varints(numbers[1..])
    leb128.signed_reads_back(varints(numbers), numbers[0])
  }
}
