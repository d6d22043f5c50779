import test_tabs { BrowserTab, role, wait }
import ./camera { Camera }
import ./pixels { is_painted, painted_along }
import ./shapes { as_on_a_laptop, line }
import ./stroke { Stroke }
import ./vector { Vector }
import ./visitor {
  drag_through, draw, open_page, open_window, paper, saved_strokes, saved_text, tally, write,
}

with test_tabs

test "words can be written with the keys alone, and are undone in one step" {
  tab = open_page()
  tab.press("t")
  tab.type("Your words", "ii")
  tab.press("enter")

  // Each I is a line of 232 units.
  expect tally(tab) == "34 terns on 2 strokes, 566 flying free"
  expect not tab.is_visible(role(:dialog))
  tab.press("ctrl+z")
  expect tally(tab) == "600 terns flying free"
}

test "words that can't be written are explained, and stay to be put right" {
  tab = open_page()
  write(tab, " ")
  expect tab.texts(role(:alert)) == ["Type a word or two first."]
  tab.type("Your words", "hi 鳥")
  expect tab.count(role(:alert)) == 0
  tab.click("Write it")
  expect tab.texts(role(:alert)) == ["The terns can't spell “鳥”, but you can draw it for them."]
  expect tab.value("Your words") == "hi 鳥" and tally(tab) == "600 terns flying free"
}

test "words never go over a drawing" {
  tab = open_page()
  draw(tab, [(20, 20), (1260, 580)])
  write(tab, "hello")
  expect tab.texts(role(:alert)) == ["That won't fit in this sky. Try fewer words, or add a stop."]
}

const too_long = "That's too long for the sky. Try fewer or shorter words."

// The first is too wide. The second would fit, but has more strokes than a stop can hold.
test "words that no sky would take are too long, with a drawing or without" {
  set_time_limit(120s)
  text = each("W".repeat(40), "Ë".repeat(19) + " " + "Ë".repeat(19))
  tab = open_page()
  write(tab, text)
  expect tab.texts(role(:alert)) == [too_long]
  expect tally(tab) == "600 terns flying free" and saved_text(tab) is none
  tab.click("Cancel")

  write(tab, "Happy birthday")
  write(tab, text)
  expect tab.texts(role(:alert)) == [too_long]
  expect tally(tab) == "422 terns on 23 strokes, 178 flying free"
}

test "words that only need a sky of their own are sent to a new stop" {
  tab = open_page()
  write(tab, "Happy birthday")
  write(tab, "Love from Sam")
  expect tab.texts(role(:alert)) == ["That won't fit in this sky. Try fewer words, or add a stop."]
  expect tally(tab) == "422 terns on 23 strokes, 178 flying free"

  // The refusal left no step to undo.
  tab.click("Cancel")
  tab.click("Undo")
  expect tally(tab) == "600 terns flying free"
}

// Has a second greeting refused at Greenland, after adding some stops, with or without a dot on
// each.
fn refused_with_more_stops(count: Int, are_dotted: Bool = false) -> BrowserTab {
  tab = open_page()
  write(tab, "Happy birthday")
  for _ in 0..count {
    tab.click("Add a stop")
    if are_dotted { draw(tab, [(200, 500)]) }
  }

  tab.click("Greenland")
  write(tab, "Love from Sam")
  tab
}

test "while a stop can be added, a refusal suggests that, even if one is empty" {
  tab = refused_with_more_stops(1)
  expect tab.texts(role(:alert)) == ["That won't fit in this sky. Try fewer words, or add a stop."]
}

test "with all eight stops in use, a refusal suggests an empty one, and that works" {
  set_time_limit(120s)
  tab = refused_with_more_stops(7)
  expect tab.texts(role(:alert))
    == ["That won't fit in this sky. Try fewer words, or use an empty stop."]
  expect tally(tab) == "422 terns on 23 strokes, 178 flying free"
  tab.click("Cancel")
  tab.click("Iceland")
  wait(2s)
  write(tab, "Love from Sam")
  expect tally(tab) == "337 terns on 15 strokes, 263 flying free"
}

test "with a drawing at all eight stops, a refusal suggests clearing the sky, and that works" {
  set_time_limit(120s)
  tab = refused_with_more_stops(7, are_dotted: true)
  expect tab.texts(role(:alert))
    == ["That won't fit in this sky. Try fewer words, or clear it first."]
  tab.click("Cancel")
  tab.click("Clear this sky")
  write(tab, "Love from Sam")
  expect saved_strokes(tab) == as_on_a_laptop("Love from Sam")
}

test "a canceled dialog writes nothing, and starts empty next time" {
  tab = open_page()
  tab.click("Type words")
  tab.type("Your words", "pet")
  tab.press("escape")
  tab.click("Type words")
  expect tab.value("Your words") == "" and tab.is_disabled("Undo")
}

test "opening the dialog in the middle of a stroke ends the stroke" {
  tab = open_page()
  drag_through(tab, [(200, 200), (300, 200)])
  tab.press("t")
  tab.press("escape")
  tab.point_at(paper(), 900.0, 500.0)
  tab.pointer_up()
  expect tally(tab) == "9 terns on 1 stroke, 591 flying free" and tab.is_enabled("Undo")
}

// Whether birds are on every one of the strokes, where a link to them would show them.
fn shows(tab: BrowserTab, strokes: [Stroke]) -> Bool {
  box = tab.bounding_box(paper())
  lens = Camera(Vector { x: box.width, y: box.height }, strokes).lens()
  for stroke in strokes {
    if not is_flown(tab, stroke.places().map(place => lens.to_pixel(place))) { return false }
  }

  true
}

// A short stroke has gaps between its few birds, so this looks at several points around its middle.
fn is_flown(tab: BrowserTab, pixels: [Vector]) -> Bool {
  for part in [0.5, 0.3, 0.7] {
    along = F64(pixels.size - 1) * part
    (before, after) = (along.floor().to_int_clamped(), along.ceil().to_int_clamped())
    pixel = pixels[before].toward(pixels[after], along - along.floor())
    if is_painted(tab, pixel) { return true }
  }

  false
}

test "a phone writes one long word, on one line" {
  set_time_limit(120s)
  (width, height) = each((390, 800), (360, 740), (430, 932))
  tab = open_window(width, height)
  write(tab, "Congratulations")
  expect not tab.is_visible(role(:dialog)) and tally(tab).contains(" on 20 strokes")
  expect saved_strokes(tab) == as_on_a_laptop("Congratulations")
  wait(6s)
  expect shows(tab, saved_strokes(tab))
}

test "the narrowest phone writes a long greeting whole" {
  set_time_limit(120s)
  tab = open_window(320, 600, is_gliding: each(false, true))
  write(tab, "Congratulations Sam and Priya!")
  expect tally(tab).contains(" on 38 strokes")
  wait(6s)
  expect shows(tab, saved_strokes(tab))
}

test "long words on a phone are undone in one step, and redone" {
  set_time_limit(120s)
  tab = open_window(390, 800, is_gliding: each(false, true))
  write(tab, "Herzlichen Glückwunsch")
  written = tally(tab)
  expect written.contains(" on 33 strokes")
  tab.click("Undo")
  expect tally(tab) == "600 terns flying free" and tab.is_disabled("Undo")
  tab.click("Redo")
  expect tally(tab) == written
}

test "after a long word on a phone, the pen works where it touches, and a reload shows both" {
  set_time_limit(120s)
  tab = open_window(390, 800)
  write(tab, "Congratulations")
  wait(6s)
  draw(tab, [(45, 110), (345, 110)])
  expect tally(tab).contains(" on 21 strokes")
  wait(5s)
  expect painted_along(tab, (60, 110), (345, 110)) == 10

  // A pixel is 3.3 sky units by now, and the word is in the middle of the paper, at (195, 290).
  tab.reload()
  wait(6s)
  expect shows(tab, as_on_a_laptop("Congratulations") + [line(-499, -594, 499, -594)])
}

test "the sky holds still under the pen, even while the view is drawing back" {
  set_time_limit(120s)
  tab = open_window(390, 800)
  write(tab, "Congratulations")
  wait(200ms)
  drag_through(tab, [(45, 110)])
  wait(1s)
  tab.point_at(paper(), 345.0, 110.0)
  tab.pointer_up()
  [start, end] = saved_strokes(tab)[20].points else panic("a line has two ends")
  expect start.y == end.y and start.x == -end.x
}

test "after a long word on a phone, the eraser takes just the letter that it touches" {
  set_time_limit(120s)
  tab = open_window(390, 800)
  write(tab, "Congratulations")
  wait(3s)
  tab.click("Eraser")
  draw(tab, [(15, 290)])
  expect tally(tab).contains(" on 19 strokes")
  expect saved_strokes(tab) == as_on_a_laptop("Congratulations")[1..]
}

test "a long word that's sent from a phone shows whole on a laptop" {
  set_time_limit(120s)
  sender = open_window(390, 800)
  write(sender, "Congratulations")
  sender.click("Send")
  address = sender.value("Link")
  sender.close()

  friend = open_page(address: "/#{address.cut('#').1 else ""}", browser: "friend")
  expect tally(friend).contains(" on 20 strokes")
  wait(6s)
  expect shows(friend, as_on_a_laptop("Congratulations"))
}

test "words that fit a phone's own sky are set to suit it" {
  set_time_limit(120s)
  (is_gliding, expected) = each(
    (true, "222 terns on 26 strokes, 378 flying free"),
    (false, "266 terns on 26 strokes, 334 flying free"),
  )
  tab = open_window(390, 800, is_gliding: is_gliding)
  write(tab, "Happy anniversary")
  expect tally(tab) == expected
}

test "after a long word in a tall, narrow window, the pen still reaches the top of the sky" {
  set_time_limit(120s)
  tab = open_window(320, 1400)
  write(tab, "Congratulations")
  wait(3s)
  draw(tab, [(40, 20), (280, 20)])

  // The free birds have a long way to come.
  wait(12s)
  expect painted_along(tab, (50, 20), (280, 20)) == 10
}

test "the smallest window writes a long greeting" {
  set_time_limit(120s)
  tab = open_window(320, 340)
  write(tab, "Happy birthday to my dear granddaughter")
  wait(6s)
  expect saved_strokes(tab).size == 57 and shows(tab, saved_strokes(tab))
}

test "words are cut at 40 characters" {
  tab = open_page()
  tab.click("Type words")
  tab.type("Your words", "Happy birthday to the best grandma in the world")
  expect tab.value("Your words") == "Happy birthday to the best grandma in th"
  tab.click("Write it")
  expect tally(tab) == "600 terns on 56 strokes, 0 flying free"
}
