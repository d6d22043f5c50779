// Capitals, digits and marks, each drawn in single strokes as a hand would.
import ./notation { parse }
import ./vector { Vector }

// A letter runs from 0 at its top down to this, and from 0 on its left.
pub const letter_height = 10.0

// Accents are drawn around this x, and then moved over the middle of their letter.
const accent_middle = 3.3

// A character's strokes, or none if the alphabet hasn't got it. It has to be in upper case.
pub fn glyph(character: Char) -> List<List<Vector>>? {
  (letter, accent) = accented(character) else return parse(try drawing_of(character))
  strokes = parse(try drawing_of(letter))
  shift = Vector { x: width_of(strokes) / 2.0 - accent_middle }
  strokes + parse(accent.drawing).map(line => line.map(place => place + shift))
}

// How far to the right a glyph reaches.
pub fn width_of(strokes: [List<Vector>]) -> F64 {
  var width = 0.0
  for line in strokes {
    for place in line { width = max(width, place.x) }
  }

  width
}

table drawing_of(character: Char) -> Str? {
  'A'         => "0,10 3.5,0 7,10 / 1.2,6.8 5.8,6.8"
  'B'         => "0,10 0,0 2,0 ~5.2,0 ~5.2,4.7 1.5,4.7 ~6,4.7 ~6,10 2.5,10 0,10"
  'C'         => "6.8,1.5 ~5.8,0 4,0 ~0,0 ~0,10 4,10 ~5.8,10 6.8,8.5"
  'D'         => "0,10 0,0 2,0 ~6.8,0 ~6.8,10 2,10 0,10"
  'E'         => "5.5,0 0,0 0,10 5.5,10 / 0,4.9 4.5,4.9"
  'F'         => "0,10 0,0 5.5,0 / 0,4.9 4.5,4.9"
  'G'         => "6.8,1.5 ~5.8,0 4,0 ~0,0 ~0,10 4,10 ~7.2,10 7.2,5.6 4,5.6"
  'H'         => "0,0 0,10 / 6.2,0 6.2,10 / 0,5 6.2,5"
  'I'         => "0,0 0,10"
  'J'         => "4.6,0 4.6,7 ~4.6,10 ~0,10 0,7.4"
  'K'         => "0,0 0,10 / 5.6,0 0.3,5.3 6,10"
  'L'         => "0,0 0,10 5.2,10"
  'M'         => "0,10 0.6,0 4.3,7.5 8,0 8.6,10"
  'N'         => "0,10 0,0 6.5,10 6.5,0"
  'O'         => "3.9,0 ~0,0 ~0,10 ~7.8,10 ~7.8,0 3.9,0"
  'P'         => "0,10 0,0 2.4,0 ~5.8,0 ~5.8,5.6 2.4,5.6 0,5.6"
  'Q'         => "3.9,0 ~0,0 ~0,10 ~7.8,10 ~7.8,0 3.9,0 / 4.6,7 8,11"
  'R'         => "0,10 0,0 2.4,0 ~5.8,0 ~5.8,5.4 2.4,5.4 0,5.4 / 2.4,5.4 6,10"
  'S'         => "5.7,1.3 ~4.8,0 3,0 ~0.3,0 ~0.3,4.1 ~6,5.6 ~6,10 3,10 ~1,10 0,8.5"
  'T'         => "0,0 7,0 / 3.5,0 3.5,10"
  'U'         => "0,0 0,6.4 ~0,10 ~6.4,10 6.4,6.4 6.4,0"
  'V'         => "0,0 3.5,10 7,0"
  'W'         => "0,0 2.4,10 5,2 7.6,10 10,0"
  'X'         => "0,0 6.5,10 / 6.5,0 0,10"
  'Y'         => "0,0 3.4,5.3 6.8,0 / 3.4,5.3 3.4,10"
  'Z'         => "0,0 6.2,0 0,10 6.2,10"
  'Æ'         => "0,10 4.5,0 9.5,0 / 5,0 5,10 9.5,10 / 2,5.6 8.8,5.6"
  'Ø'         => "3.9,0 ~0,0 ~0,10 ~7.8,10 ~7.8,0 3.9,0 / 7.6,-0.4 0.2,10.4"
  '0'         => "2.9,0 ~0,0 ~0,10 ~5.8,10 ~5.8,0 2.9,0"
  '1'         => "0,2.3 2.6,0 2.6,10"
  '2'         => "0.2,2.2 ~0.6,0 ~5.6,0 ~5.6,4.6 0,10 6,10"
  '3'         => "0.3,1.3 ~1.2,0 ~5.4,0 ~5.4,4.7 2,4.7 ~5.8,4.7 ~5.8,10 ~1,10 0,8.6"
  '4'         => "4.8,10 4.8,0 0,7 6.6,7"
  '5'         => "5.4,0 0.9,0 0.4,4.4 ~2,3.6 ~5.8,3.8 ~5.8,10 ~1,10 0,8.6"
  '6'         => "4.8,0 ~0,0.4 ~0,10 ~5.8,10 ~5.8,4 ~1,4 0.1,6.4"
  '7'         => "0,0 6,0 2,10"
  '8'         => "3,4.7 ~0.5,3.8 ~0.5,0 ~5.5,0 ~5.5,3.8 3,4.7 ~0,5.7 ~0,10 ~6,10 ~6,5.7 3,4.7"
  '9'         => "5.7,3.6 ~4.8,6 ~0,6 ~0,0 ~5.8,0 ~5.8,9.6 1,10"
  '!'         => "0,0 0,6.8 / 0,9.7"
  '?'         => "0,2 ~0.4,0 ~5,0 ~5,3.6 ~2.4,4.8 2.4,7 / 2.4,9.7"
  '.'         => "0,9.7"
  ','         => "0.8,9.2 0,11.6"
  ':'         => "0,3.6 / 0,9.7"
  '\'' or '’' => "0.6,0 0,2.8"
  '-' or '–'  => "0,5.6 3.8,5.6"
  '+'         => "0,5.4 5,5.4 / 2.5,2.9 2.5,7.9"
  '('         => "2.2,-0.5 ~-2,5 2.2,10.5"
  ')'         => "0,-0.5 ~4.2,5 0,10.5"
  '&'         => "7,10 ~1,4 ~1,0 ~4.8,0 ~4.8,3.4 ~0,6 ~0,10 ~5.2,10 6.8,5.6"
  '♥' or '❤'  => "5,2.8 ~4.2,0 ~0,0 ~0,5.4 5,10 ~10,5.4 ~10,0 ~5.8,0 5,2.8"
  else        => none
}

table Accent | drawing: Str                      | letters: Str                  | bare: Str {
  acute      | "2.4,-1.6 4.4,-3.2"               | "ÁÉÍÓÚÝ"                      | "AEIOUY"
  grave      | "2,-3.2 4,-1.6"                   | "ÀÈÌÒÙ"                       | "AEIOU"
  circumflex | "1.4,-1.6 3.2,-3.2 5,-1.6"        | "ÂÊÎÔÛ"                       | "AEIOU"
  diaeresis  | "1.8,-2 / 4.8,-2"                 | "ÄËÏÖÜ"                       | "AEIOU"
  tilde      | "1,-1.8 ~2.2,-3.8 ~4.4,-1 5.6,-3" | "ÃÑÕ"                         | "ANO"
  ring       | "3.5,-1.2 ~2.4,-1.2 ~2.4,-3.4 ~4.6,-3.4 ~4.6,-1.2 3.5,-1.2" | "Å" | "A"
  cedilla    | "4,10 ~5.4,12.4 2.8,12.4"         | "Ç"                           | "C"
}

fn accented(character: Char) -> (Char, Accent)? {
  for accent in Accent.all {
    var at = 0
    for letter in accent.letters.chars {
      if letter == character { return (Char(accent.bare[at]), accent) }
      at += 1
    }
  }

  none
}
