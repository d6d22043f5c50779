// Sets typed words as strokes, as large as they'll go in a part of the sky that's clear.
import unicode
import ./alphabet { glyph, letter_height, width_of }
import ./bounds { Bounds }
import ./clearance { are_apart, keeps_off }
import ./sharing { max_strokes }
import ./stroke { Point, Stroke }
import ./vector { Vector }

// These are in the alphabet's units.
const letter_gap = 3.0
const space_width = 2.5
const line_pitch = 15.0
const slant = 0.12

// These are in sky units. Birds can't fly a letter that's any smaller and leave it readable.
const smallest_letter = 48.0
const largest_letter = 230.0
const margin = 36.0

pub type Unspellable = no_words | unknown(Char)

// Words would be too small or too near the drawing, or have too many strokes to join it.
pub data DoesNotFit {}

// The strokes for some words, in a part of the sky that may have a drawing already.
pub fn lettering(text: Str, in_view: Bounds, drawing: [Stroke]) -> List<Stroke>
    fails Unspellable | DoesNotFit {
  claim if succeeds { drawing.size + result.size <= max_strokes }
  claim if succeeds { are_apart(result, drawing) }

  capitals = unicode.upper(unicode.nfc(visible(text))).replace("<3", "♥")
  words = unicode.words(capitals).map(word => set_word(word))
  if words.is_empty() { fail Unspellable.no_words }

  strokes = laid_out(words, in_view, drawing) else fail DoesNotFit {}
  if drawing.size + strokes.size > max_strokes { fail DoesNotFit {} }
  if not keeps_off(strokes, drawing) { fail DoesNotFit {} }
  strokes
}

// Pasted text can have invisible marks in it, and an emoji keyboard puts one after a heart.
fn visible(text: Str) -> Text {
  var kept = ""
  for character in text.chars {
    if not unicode.is_default_ignorable(character) { kept.push_char(character) }
  }

  kept
}

// The words at the largest size that any clearing allows, or none if that's too small to read.
fn laid_out(words: [Run], in_view: Bounds, drawing: [Stroke]) -> List<Stroke>? {
  var best: Layout? = none
  for clearing in clearings(in_view, drawing) {
    for lines in wrappings(words) {
      layout = Layout(lines, clearing.within_reach().grown(-margin))
      if layout.scale > (best?.scale else 0.0) { best = layout }
    }
  }

  chosen = try best
  if chosen.scale * letter_height < smallest_letter { none } else { chosen.strokes() }
}

// A letter, a word or a line of words, in the alphabet's units.
data Run { lines: List<List<Vector>> = [], width: F64 = 0.0 }

fn Run.joined(self, next: Run, gap: F64) -> Run {
  start = Vector { x: if @lines.is_empty() { 0.0 } else { @width + gap } }
  moved = next.lines.map(line => line.map(place => place + start))
  Run { lines: @lines + moved, width: start.x + next.width }
}

fn set_word(word: Str) -> Run fails Unspellable {
  var run = Run {}
  for character in word.chars {
    lines = glyph(character) else fail Unspellable.unknown(character)
    run = run.joined(Run { lines, width: width_of(lines) }, letter_gap)
  }

  run
}

// Ways to break words into lines, from one long line to a word on each.
fn wrappings(words: [Run]) -> List<List<Run>> {
  whole = wrapped(words, F64.infinity())[0].width
  [1.0, 0.7, 0.58, 0.45, 0.36, 0.28, 0.2, 0.0].map(part => wrapped(words, whole * part)).list()
}

fn wrapped(words: [Run], max_width: F64) -> List<Run> {
  var lines = List<Run>(), line = Run {}
  for word in words {
    longer = line.joined(word, space_width + 2.0 * letter_gap)
    if longer.width > max_width and not line.lines.is_empty() {
      lines.push(replace(edit line, word))
    } else {
      line = longer
    }
  }

  lines + [line]
}

// The parts of what's in view that are above, below and to each side of a drawing.
fn clearings(in_view: Bounds, drawing: [Stroke]) -> List<Bounds> {
  taken = Bounds.of(drawing) else return [in_view]
  [
    Bounds { ..in_view, low: Vector { ..in_view.low, y: taken.high.y } },
    Bounds { ..in_view, high: Vector { ..in_view.high, y: taken.low.y } },
    Bounds { ..in_view, low: Vector { ..in_view.low, x: taken.high.x } },
    Bounds { ..in_view, high: Vector { ..in_view.high, x: taken.low.x } },
  ]
}

// Lines that are centered on a place, with `scale` sky units to one of the alphabet's.
data Layout { lines: List<Run>, middle: Vector, scale: F64 }

fn Layout.new(lines: [Run], space: Bounds) -> Layout {
  var scale = min(largest_letter / letter_height, space.size().y / (F64(lines.size) * line_pitch))
  for line in lines {
    scale = min(scale, space.size().x / (line.width + slant * line_pitch))
  }

  Layout { lines, middle: space.middle(), scale }
}

fn Layout.strokes(self) -> List<Stroke> {
  var strokes = List<Stroke>()
  for row, run in @lines {
    drop = (F64(row) - F64(@lines.size - 1) / 2.0) * line_pitch
    for line in run.lines {
      points = line.map(place => {
        y = place.y - letter_height / 2.0
        leaning = Vector { x: place.x - run.width / 2.0 - y * slant, y: y + drop }
        Point.nearest(@middle + leaning * @scale)
      })

      strokes.push(Stroke { points })
    }
  }

  strokes
}
