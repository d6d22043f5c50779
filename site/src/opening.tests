// What the page shows as it opens, with reduced motion and without.
import json
import test_tabs { BrowserTab, css, open_blank_tab, wait }
import ./camera { Camera }
import ./lens { Lens }
import ./migration { Drawing, Stop }
import ./pixels { painted_on }
import ./shapes { happy_birthday, line, migration_with }
import ./vector { Vector }
import ./visitor { address_of, header_height, save, saved_text, tally }
import ./windows { laptop, phone }

with test_tabs

const birthday_tally = "422 terns on 23 strokes, 178 flying free"
const line_tally = "27 terns on 1 stroke, 573 flying free"

fn long_line() -> Drawing { [line(-200, 0, 200, 0)] }

fn link_to(strokes: Drawing) -> Text { address_of([Stop { place: :greenland, strokes }]) }

// A tab that has no page yet, in a browser that has this drawing saved, if it has any strokes.
fn new_tab(is_reduced: Bool = true, saved: Drawing = []) -> BrowserTab {
  tab = open_blank_tab()
  tab.set_frame_rate(10)
  tab.set_reduced_motion(is_reduced)
  if not saved.is_empty() { save(tab, migration_with(saved)) }
  tab
}

fn painted_on_long_line(tab: BrowserTab) -> Int {
  painted_on(tab, long_line()[0], Lens(laptop), 20)
}

// How many of a drawing's strokes are painted at each of three places along them.
fn strokes_written(tab: BrowserTab, drawing: Drawing, paper_size: Vector = laptop) -> Int {
  lens = Camera(paper_size, drawing).lens()
  var written = 0
  for stroke in drawing {
    if painted_on(tab, stroke, lens, 3) == 3 { written += 1 }
  }

  written
}

test "with reduced motion, a greeting can be read a second after it's opened" {
  set_time_limit(120s)
  (width, paper_size) = each((1280, laptop), (390, phone))
  tab = new_tab()
  tab.resize(width, 800)
  tab.visit(link_to(happy_birthday()))
  wait(1s)
  expect strokes_written(tab, happy_birthday(), paper_size: paper_size) == 23
  expect tally(tab) == birthday_tally
}

// The left edge of the first red bill that's level with the paper's middle, to the right of `from`.
fn next_bill(tab: BrowserTab, from: F64) -> F64 {
  for across in 0..50 {
    for down in -8..=8 {
      x = from + F64(across) / 2.0
      color = tab.color_at(css("#birds"), x, header_height + 300.0 + F64(down) / 2.0)
      if color.a > 150 and color.r - color.g > 70 { return x }
    }
  }

  panic("birds on a line are about 20 pixels apart")
}

test "a line that opens written is flown the way that it was drawn, at the slower pace" {
  set_time_limit(120s)
  tab = new_tab()

  // A bill is too small to fill a pixel of an ordinary screen.
  tab.resize(1280, 800, pixel_ratio: 2.0)
  tab.visit(link_to(long_line()))
  wait(1s)
  bill = next_bill(tab, 600.0)

  // That's 7 units at 40% of the usual 90 a second.
  wait(200ms)
  expect 6.0 <= next_bill(tab, bill) - bill <= 9.0
}

test "a first stop that opens written still lasts fifteen seconds" {
  set_time_limit(120s)
  tab = new_tab()
  tab.visit(address_of([
    Stop { place: :greenland, strokes: long_line() },
    Stop { place: :iceland, strokes: [line(-100, 100, 100, 100)] },
  ]))
  wait(1s)
  expect painted_on_long_line(tab) == 20
  expect tally(tab) == line_tally
  wait(12.7s)
  expect tab.attribute(css(".stop[aria-current]"), "aria-label") == "Greenland"
  wait(3s)
  expect tab.attribute(css(".stop[aria-current]"), "aria-label") == "Iceland"
  expect tally(tab) == "15 terns on 1 stroke, 585 flying free"
}

test "a far drawing opens written, and in view" {
  set_time_limit(120s)
  tab = new_tab(saved: each([], long_line()))
  tab.visit(link_to([line(24_000, 24_000, 24_400, 24_000), line(24_200, 23_800, 24_200, 24_200)]))
  wait(1s)
  expect strokes_written(tab, [line(-200, 0, 200, 0), line(0, -200, 0, 200)]) == 2
  expect tally(tab) == "54 terns on 2 strokes, 546 flying free"
}

test "one's own drawing opens written too, with nothing to undo" {
  tab = new_tab(saved: long_line())
  tab.visit(each("/", "/#damaged"))
  wait(1s)
  expect painted_on_long_line(tab) == 20
  expect tally(tab) == line_tally and tab.is_disabled("Undo")
  expect saved_text(tab) == json.encode(migration_with(long_line()))
}

test "a greeting opens written in place of one's own drawing, which is never seen and stays saved" {
  set_time_limit(120s)
  tab = new_tab(saved: long_line())
  tab.visit(link_to(happy_birthday()))
  for _ in 0..10 {
    expect tab.texts(css(".tally")) != [line_tally] and not tab.is_visible("Undo")
    wait(100ms)
    expect painted_on_long_line(tab) < 5
  }

  expect strokes_written(tab, happy_birthday()) == 23
  expect tally(tab) == birthday_tally
  expect saved_text(tab) == json.encode(migration_with(long_line()))
  tab.click("Write one back")
  expect tally(tab) == line_tally and tab.is_disabled("Undo")
}

test "with reduced motion off, a greeting's terns still peel off from the passing flock" {
  set_time_limit(120s)
  tab = new_tab(is_reduced: false)
  tab.visit(link_to(happy_birthday()))
  wait(500ms)
  expect strokes_written(tab, happy_birthday()) < 8
  wait(2.5s)
  expect strokes_written(tab, happy_birthday()) == 23
  expect tally(tab) == birthday_tally
}

test "a damaged link is explained over an empty sky, and nothing is saved" {
  tab = new_tab()
  tab.visit(link_to(long_line()).first_bytes(10))
  expect tally(tab) == "600 terns flying free" and saved_text(tab) is none
  expect tab.is_visible("This greeting's link is damaged. Ask for it to be sent again, in full.")
}

test "a tab that's opened in the background is written for the window that it's first seen in" {
  set_time_limit(120s)
  tab = new_tab()
  tab.visit(link_to(each(happy_birthday(), long_line())))
  tab.hide()
  wait(20s)
  tab.resize(390, 800)
  tab.visit(link_to(happy_birthday()))
  tab.show()
  wait(1s)
  expect strokes_written(tab, happy_birthday(), paper_size: phone) == 23
}

// They'd have to jump to be there at once.
test "birds that have been seen fly to a link's drawing, even with reduced motion" {
  set_time_limit(120s)
  tab = new_tab(saved: each([], long_line()))
  tab.visit("/")
  wait(1s)
  tab.visit(link_to(happy_birthday()))
  wait(1s)
  expect strokes_written(tab, happy_birthday()) < 8
  wait(7s)
  expect strokes_written(tab, happy_birthday()) == 23
}
