// Reads the PNG that a browser saves, so that tests can look at it. This copy of Stet has no
// library for that. It only knows 8-bit color with alpha, and doesn't verify checksums.
import test_tabs { TestColor }

pub type Bitmap { pub readonly width: Int, pub readonly height: Int, bytes: List<u8> }

pub fn Bitmap.new(png: [u8]) -> Bitmap {
  require png[1..].starts_with("PNG") and png[24] == 8 and png[25] == 6 and png[28] == 0

  var packed = List<u8>(), at = 8
  while at < png.size {
    size = number_at(png, at)
    if png[at + 4..].starts_with("IDAT") { packed.extend(png[at + 8..at + 8 + size]) }
    at += size + 12
  }

  (width, height) = (number_at(png, 16), number_at(png, 20))
  Bitmap { width, height, bytes: unfiltered(inflated(packed[2..]), width * 4) }
}

pub fn Bitmap.color_at(self, x: Int, y: Int) -> TestColor {
  at = (y * @width + x) * 4
  TestColor { r: @bytes[at], g: @bytes[at + 1], b: @bytes[at + 2], a: @bytes[at + 3] }
}

fn number_at(png: [u8], at: Int) -> Int { png.be32(at) else panic("the file is cut short") }

// Each row starts with a byte that says how its others differ from their neighbors.
fn unfiltered(rows: [u8], stride: Int) -> List<u8> {
  var bytes = List<u8>()
  for y, row in rows.chunks(stride + 1) {
    for x in 0..stride {
      left = if x < 4 { 0 } else { Int(bytes[bytes.size - 4]) }
      up = if y == 0 { 0 } else { Int(bytes[bytes.size - stride]) }
      guess = match row[0] {
        0 => 0
        1 => left
        2 => up
        3 => (left + up) / 2
        else => paeth(left, up, if x < 4 or y == 0 { 0 } else { bytes[bytes.size - stride - 4] })
      }

      bytes.push(u8.wrap(guess + row[x + 1]))
    }
  }

  bytes
}

fn paeth(left: Int, up: Int, corner: Int) -> Int {
  (to_left, to_up) = ((up - corner).abs(), (left - corner).abs())
  to_corner = (left + up - 2 * corner).abs()
  if to_left <= min(to_up, to_corner) { left } else if to_up <= to_corner { up } else { corner }
}

// The rest is DEFLATE, from RFC 1951.
type Bits { bytes: [u8], at: Int = 0 }

fn Bits.number(edit self, count: Int) -> Int {
  var number = 0
  for place in 0..count {
    number += ((Int(@bytes[@at / 8]) >> (@at % 8)) & 1) << place
    @at += 1
  }

  number
}

// A Huffman code, as how many symbols have each length, and the symbols from shortest to longest.
data Code { counts: List<Int>, symbols: List<Int> }

fn Code.new(lengths: [Int]) -> Code {
  used = List.filled_by(lengths.size, symbol => symbol).filter(symbol => lengths[symbol] > 0)
  Code {
    counts: List.filled_by(16, length => lengths.count(other => other == length)),
    symbols: used.sorted_by(symbol => lengths[symbol]),
  }
}

fn Bits.symbol(edit self, code: Code) -> Int {
  var rank = 0, shorter = 0
  for length in 1..16 {
    rank = rank * 2 + @number(1)
    if rank < code.counts[length] { return code.symbols[shorter + rank] }
    rank -= code.counts[length]
    shorter += code.counts[length]
  }

  panic("no symbol has that code")
}

// A block's codes for bytes and lengths, and for distances.
fn Bits.codes(edit self, is_fixed: Bool) -> (Code, Code) {
  if is_fixed {
    fixed = List.filled(144, 8) + List.filled(112, 9) + List.filled(24, 7) + List.filled(8, 8)
    return (Code(fixed), Code(List.filled(30, 5)))
  }

  literals = @number(5) + 257
  distances = @number(5) + 1
  order = [16, 17, 18, 0, 8, 7, 9, 6, 10, 5, 11, 4, 12, 3, 13, 2, 14, 1, 15]
  var header = List.filled(19, 0), lengths = List<Int>()
  listed = @number(4) + 4
  for symbol in order[..listed] { header[symbol] = @number(3) }
  code = Code(header)
  while lengths.size < literals + distances {
    more = match @symbol(code) {
      16 => List.filled(3 + @number(2), lengths[lengths.size - 1])
      17 => List.filled(3 + @number(3), 0)
      18 => List.filled(11 + @number(7), 0)
      length => List.filled(1, length)
    }

    lengths += more
  }

  (Code(lengths[..literals]), Code(lengths[literals..]))
}

// Lengths and distances both come in groups of symbols, each of which covers twice the last's span.
fn Bits.amount(edit self, symbol: Int, group: Int) -> Int {
  if symbol < 2 * group { return symbol }
  extra = symbol / group - 1
  ((group + symbol % group) << extra) + @number(extra)
}

fn inflated(packed: [u8]) -> List<u8> {
  var bits = Bits { bytes: packed }, bytes = List<u8>()
  loop {
    is_last = bits.number(1) == 1
    kind = bits.number(2)
    if kind == 0 { copy_block(edit bits, edit bytes) } else { unpack(edit bits, edit bytes, kind) }
    if is_last { return bytes }
  }
}

fn copy_block(edit bits: Bits, edit bytes: List<u8>) {
  bits.at = bits.at.ceil_div(8) * 8
  size = bits.number(32) & 0xffff
  for _ in 0..size { bytes.push(u8(bits.number(8))) }
}

fn unpack(edit bits: Bits, edit bytes: List<u8>, kind: Int) {
  (literals, distances) = bits.codes(kind == 1)
  loop {
    symbol = bits.symbol(literals)
    if symbol == 256 { return }
    if symbol < 256 {
      bytes.push(u8(symbol))
      continue
    }

    length = if symbol == 285 { 258 } else { 3 + bits.amount(symbol - 257, 4) }
    distance_symbol = bits.symbol(distances)
    distance = 1 + bits.amount(distance_symbol, 2)
    for _ in 0..length { bytes.push(bytes[bytes.size - distance]) }
  }
}
