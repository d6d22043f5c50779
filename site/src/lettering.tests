import ./shapes { circle, line }

fn sky_of(width: F64, height: F64) -> Bounds {
  corner = Vector { x: width, y: height } * 0.5
  Bounds { low: corner * -1.0, high: corner }
}

fn written(text: Str) -> List<Stroke> { lettering(text, sky_of(1280.0, 600.0), []) }

fn bounds(strokes: [Stroke]) -> Bounds { Bounds.of(strokes) else panic("something was written") }

test "a short word is set at the largest size, in the middle, leaning right" {
  expect written("i") == [line(14, -115, -14, 115)]
}

test "words go on one line in a wide sky, and on several in a tall one" {
  expect bounds(written("see you soon")).size().x > 800.0
  tall = bounds(lettering("see you soon", sky_of(600.0, 1200.0), []))
  expect tall.size().y > 500.0 and tall.size().x < 528.0
}

test "words keep clear of what's drawn" {
  words = bounds(lettering("hello", sky_of(1280.0, 600.0), [line(-600, -280, 600, 0)]))
  expect words.low.y > 36.0 and words.high.y < 264.0
}

test "an accent is one more stroke, above its letter" {
  accented = written("é")
  expect accented[..2] == written("E") and bounds(accented[2..]).high.y < -115.0
}

test "pasted words are set as they look, however they're encoded" {
  expect written("Cafe\u{301}") == written("Café")
  expect written("Salut\u{A0}!") == written("Salut !")
  expect written("Salut\u{202F}!") == written("Salut !")
  expect written("\u{200E}Glück\u{AD}wunsch ♥\u{FE0E}") == written("Glückwunsch ♥")
}

test "a heart can be typed in three ways" {
  expect written("<3") == written("♥") and written("❤\u{FE0F}") == written("♥")
}

test "what can't be written is refused" {
  expect written("  ") fails Unspellable.no_words
  expect written("hi 鳥") fails Unspellable.unknown('鳥')
  expect lettering("hello", sky_of(640.0, 600.0), [circle(280.0)]) fails DoesNotFit {}
}

// These are two kinds of space, and the soft hyphen.
const blanks = [133, 160, 173]

test "every character of the alphabet stays in view" {
  code = each(33..256)
  if blanks.has(code) {
    expect written("{Char(u8(code))}") fails Unspellable.no_words
    return
  }

  strokes = written("{Char(u8(code))}") catch :unknown(_) { return }
  expect bounds(strokes).low.y > -300.0 and bounds(strokes).high.y < 300.0
}

// The last check refuses a letter that comes too near, which could hide a fault in the layout. Each
// of these drawings leaves a clearing on just one side, which a letter fills to its margin.
test "every character is taken on any side of a drawing" {
  drawing = each(
    line(-700, -700, 700, 283),
    line(-700, -283, 700, 700),
    line(-700, -700, 540, 700),
    line(-540, -700, 700, 700),
  )
  for code in 33..256 {
    if blanks.has(code) { continue }
    alone = written("{Char(u8(code))}") catch :unknown(_) { continue }
    expect lettering("{Char(u8(code))}", sky_of(1400.0, 1400.0), [drawing]).size == alone.size
  }
}
