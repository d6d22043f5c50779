import random
import ./bird { min_speed }
import ./bounds { Bounds }
import ./camera { Camera }
import ./migration { Drawing, Migration }
import ./pen { Pen }
import ./scene { Scene }
import ./shapes { line }
import ./windows { Height, Width, phone, size_of }

type WordSize = Int where 1 <= it <= 28

data Greeting { first: WordSize, rest: List<WordSize>, seed: u32 }

// Words of random letters, up to the 40 characters that the dialog takes.
fn Greeting.text(self) -> Text {
  letters = "A B E G H I J M O Q S T W Å Ë Ç ß 1 ! , ♥".words().list()
  var rng = random.new(@seed), characters = List<Text>()
  for size in [@first] + @rest {
    for _ in 0..size { characters.push(letters[rng.below(letters.size)]) }
    characters.push(" ")
  }

  characters.truncate(40)
  characters.join("")
}

fn paper_sizes(width: Width, height: Height) -> List<Vector> {
  [(width, height), (320, 120), (320, 380), (390, 580), (430, 712), (740, 220), (768, 824)]
    .map(((x, y)) => size_of(x, y))
    .list()
}

// The drawing is at the last of the stops.
fn drawn_with(drawing: [Stroke], stops: Int = 1) -> Migration {
  var migration = Migration()
  for _ in 1..stops { migration.add_stop() }
  migration.draw(drawing)
  migration
}

// The camera lets a point be one sky unit over the edge, for rounding.
fn is_in_view(strokes: [Stroke], lens: Lens) -> Bool {
  strokes.flat_map(stroke => stroke.places()).map(place => lens.to_pixel(place)).all(pixel => {
    -lens.scale <= pixel.x <= lens.paper_size.x + lens.scale
      and -lens.scale <= pixel.y <= lens.paper_size.y + lens.scale
  })
}

test "what a laptop takes, any window takes whole and in view" (
  greeting: Greeting,
  width: Width,
  height: Height,
) {
  text = greeting.text()
  on_laptop = typed(text, laptop_lens, Migration()) catch _ { return }
  for paper_size in paper_sizes(width, height) {
    strokes = typed(text, Lens(paper_size), Migration())
    expect strokes.size == on_laptop.size
      and is_in_view(strokes, Camera(paper_size, strokes).lens())

    // Words that suit this window are set for it, and the rest look just as they would in a link.
    expect strokes == (lettering(text, Lens(paper_size).in_view(), []) catch _ { on_laptop })
  }
}

test "a new stop is suggested just when it would take the words" (
  greeting: Greeting,
  drawing: Drawing,
  width: Width,
  height: Height,
) {
  text = greeting.text()
  for paper_size in paper_sizes(width, height) {
    lens = Camera(paper_size, drawing).lens()
    if typed(text, lens, drawn_with(drawing)) succeeds { continue }
    var new_stop = Migration()
    would_help = new_stop.draw(typed(text, Lens(paper_size), Migration())) catch _ { false }
    expect (typed(text, lens, drawn_with(drawing)) fails :needs_own_sky(:add_a_stop)) == would_help
  }
}

test "a stop that's nearly full takes words up to its last stroke, and then suggests another" {
  crowded = List.filled(148, line(-600, -280, -590, -280))
  expect typed("ii", laptop_lens, drawn_with(crowded)).size == 2
  expect typed("iii", laptop_lens, drawn_with(crowded)) fails :needs_own_sky(:add_a_stop)
}

test "a new stop is suggested until the eighth is in use" {
  scrawl = [line(-620, -280, 620, 280)]
  expect typed("Hi", laptop_lens, drawn_with(scrawl, stops: 7)) fails :needs_own_sky(:add_a_stop)
  expect typed("Hi", laptop_lens, drawn_with(scrawl, stops: 8)) fails :needs_own_sky(
    :use_an_empty_stop
  )
  expect typed("W".repeat(40), laptop_lens, drawn_with(scrawl, stops: 8)) fails :too_long
}

test "clearing is only suggested if none of the eight stops is empty, wherever that one is" {
  (here, empty) = (each(Place.all), each(Place.all))
  var migration = drawn_with([], stops: 8)
  for place in Place.all {
    migration.go_to(place)
    if place == here or place != empty { migration.draw([line(-620, -280, 620, 280)]) }
  }

  migration.go_to(here)
  expect typed("W".repeat(40), laptop_lens, migration) fails :too_long
  if here == empty {
    expect typed("Hi", laptop_lens, migration) fails :needs_own_sky(:give_up_strokes)
  } else {
    expect typed("Hi", laptop_lens, migration) fails :needs_own_sky(:use_an_empty_stop)
    migration.go_to(empty)
    expect typed("Hi", laptop_lens, migration) succeeds
  }
}

test "the advice goes by this window's empty sky, and not by how far its camera has drawn back" {
  drawn_back = Lens { paper_size: phone, scale: 0.2 }
  wide = Lens { paper_size: Vector { x: 2560.0, y: 300.0 }, scale: 0.8 }
  scrawl = [line(-2000, -2000, 2000, 2000)]
  expect typed("Congratulations", drawn_back, drawn_with(scrawl)) fails :needs_own_sky(:add_a_stop)
  expect typed("W".repeat(25), drawn_back, drawn_with(scrawl)) fails :too_long
  expect typed("W".repeat(25), wide, drawn_with(scrawl)) fails :needs_own_sky(:add_a_stop)
}

test "words beside a very large drawing keep their shape, and keep off it" {
  scrawl = [line(-2000, -2000, 2000, 2000)]
  strokes = typed("Congratulations", Camera(phone, scrawl).lens(), drawn_with(scrawl))
  words = Bounds.of(strokes) else panic("something was written")
  expect words.low.y > 2036.0 and words.size().y >= 48.0

  // The view has room around this one too, but that's all beyond the edge of the sky.
  endless = [line(-25_000, -25_000, 25_000, 25_000)]
  expect typed("Hi", Camera(phone, endless).lens(), drawn_with(endless)) fails :needs_own_sky(
    :add_a_stop
  )
}

test "after any words, the pen reaches every corner of the paper" (
  greeting: Greeting,
  width: Width,
  height: Height,
) {
  for paper_size in paper_sizes(width, height) {
    strokes = typed(greeting.text(), Lens(paper_size), Migration()) catch :too_long { continue }
    lens = Camera(paper_size, strokes).lens()
    for corner in [Vector {}, paper_size] {
      landed = lens.to_pixel(Pen(lens.to_sky(corner)).tip())
      expect landed.distance_to(corner) <= lens.scale
    }
  }
}

test "words never land on a drawing, and are never squashed" (
  greeting: Greeting,
  drawing: Drawing,
  width: Width,
  height: Height,
) {
  drawn = Bounds.of(drawing) else return
  for paper_size in paper_sizes(width, height) {
    strokes = typed(
      "I " + greeting.text(),
      Camera(paper_size, drawing).lens(),
      drawn_with(drawing),
    ) catch _ {
      continue
    }

    words = Bounds.of(strokes) else panic("something was written")
    expect words.high.x < drawn.low.x
      or drawn.high.x < words.low.x
      or words.high.y < drawn.low.y
      or drawn.high.y < words.low.y

    // The first stroke is the I, and rounding its ends can take a unit off it.
    expect strokes[0].points[1].y - strokes[0].points[0].y >= 47
  }
}

// A cut to the new view would move the outer birds by over a hundred pixels in a frame.
test "no bird jumps or stops on a phone's screen when a long word is written and undone" {
  set_time_limit(120s)
  frame = 1.0 / 60.0
  word = typed("Congratulations", Lens(phone), Migration())
  var scene = Scene(phone)
  var slow_frames = List.filled(scene.flock.birds.size, 0)
  for drawing in [word, []] {
    for _ in 0..180 {
      before = scene.flock.birds.map(bird => scene.camera.flock_lens.to_pixel(bird.position))
      scene.advance(frame, drawing, phone)
      for i, bird in scene.flock.birds {
        step = scene.camera.flock_lens.to_pixel(bird.position).distance_to(before[i])
        expect 0.0 < step < 15.0

        // The view's glide can offset much of a bird's own speed, but not for half a second.
        is_slow = step < 0.5 * min_speed * frame * scene.camera.flock_lens.scale
        slow_frames[i] = if is_slow { slow_frames[i] + 1 } else { 0 }
        expect slow_frames[i] < 30
      }
    }
  }
}
