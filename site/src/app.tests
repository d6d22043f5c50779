import test_tabs { BoundingBox, BrowserTab, css, open_blank_tab, role, wait }
import ./bounds { Bounds }
import ./pixels { painted_along }
import ./visitor {
  drag_through, draw, open_page, paper, reload_with, saved_strokes, saved_text, tally, write,
}

with test_tabs

test "the page opens on a passing flock" {
  tab = open_page()
  expect tab.is_visible(role(:img, "600 terns flying free"))
}

fn fits(tab: BrowserTab, target: Str, width: Int, height: Int) -> Bool {
  box = tab.bounding_box(target)
  box.x >= 0.0 and box.x + box.width <= F64(width) and box.y + box.height <= F64(height)
}

fn open_touch_screen(width: Int, height: Int) -> BrowserTab {
  tab = open_blank_tab()
  tab.add_touch_screen()
  tab.set_frame_rate(10)
  tab.resize(width, height)
  tab.visit("/")
  tab
}

test "the controls and the current stop fit a phone, upright or on its side" {
  set_time_limit(120s)
  (width, height) = each((320, 600), (390, 800), (740, 340))
  tab = open_touch_screen(width, height)
  for _ in 0..5 { tab.click("Add a stop") }
  write(tab, "hi")
  for label in ["Pen", "Change this stop", "Send", "Namibia", "Add a stop"] {
    expect fits(tab, label, width, height)
  }

  expect not tab.overflows_horizontally(css("main > header"))
}

test "Arrange's buttons fit on the sea, and leave the paper as it was" {
  set_time_limit(120s)
  (width, height) = each((320, 568), (568, 320), (740, 700), (1120, 600))
  tab = open_touch_screen(width, height)
  write(tab, "Hi")
  var taken = [tab.bounding_box(paper())].list()
  tab.click("Arrange")
  tab.click("Select all")
  expect tab.bounding_box(paper()) == taken[0]
  added = ["Select all", "Smaller", "Larger", "Duplicate", "Copy to a new stop", "Delete"]
  for label in added[..]
      + [css(".selection-tools p"), css(".tools"), css(".route ul"), "Add a stop"] {
    box = tab.bounding_box(label)
    expect fits(tab, label, width, height) and min(box.width, box.height) >= 24.0
    expect not taken.any(other => other.overlaps(box))
    taken.push(box)
  }
}

fn saved_bounds(tab: BrowserTab) -> Bounds {
  Bounds.of(saved_strokes(tab)) else panic("there should be a drawing")
}

// Puts a finger on the middle of something, and drags it 30 pixels right and 30 down.
fn push(tab: BrowserTab, box: BoundingBox) {
  (x, y) = (box.x + box.width / 2.0, box.y + box.height / 2.0)
  tab.finger_down(css("main"), x, y)
  tab.finger_move(css("main"), x + 30.0, y + 30.0)
  tab.finger_up()
}

test "on a phone, a finger can both move and resize the smallest selection" {
  set_time_limit(120s)
  tab = open_touch_screen(320, 568)
  wait(200ms)
  write(tab, "Hi")
  for label in ["Arrange", "Select all"] + List.filled(14, "Smaller") { tab.tap(label) }
  small = saved_bounds(tab)
  expect max(small.size().x, small.size().y) == 24.0

  // The paper is 320 by 348, so 30 pixels are 79 units.
  push(tab, tab.bounding_box(css(".frame")))
  moved = saved_bounds(tab)
  expect moved.size() == small.size() and moved.low == small.grown(-79.0).low
  push(tab, tab.bounding_boxes(css(".handle"))[3])
  expect saved_bounds(tab).low == moved.low and saved_bounds(tab).size().x > 90.0
}

test "for someone who wants less motion, the sky changes more slowly" {
  tab = open_page()
  tab.set_reduced_motion(true)
  draw(tab, [(500, 20), (900, 20)])
  expect tally(tab) == "27 terns on 1 stroke, 573 flying free"

  // At the usual pace, birds would have lined the stroke by now.
  wait(2s)
  expect painted_along(tab, (520, 20), (880, 20)) < 5
}

// All that shows and is saved, once a button has been pressed during a stroke or just after it.
fn after_pressing(tab: BrowserTab, button: Str, is_midway: Bool) -> (Text, Text?) {
  reload_with(tab, none)
  wait(200ms)
  draw(tab, [(200, 100), (600, 100)])
  drag_through(tab, [(200, 200), (300, 200)])
  if not is_midway { tab.pointer_up() }
  tab.press_in(button, "enter")
  if is_midway { tab.pointer_up() }
  wait(300ms)
  (tab.screen(), saved_text(tab))
}

test "every button does the same in the middle of a stroke as just after it" {
  set_time_limit(300s)
  tab = open_page()
  draw(tab, [(200, 100), (600, 100)])
  var buttons = List<Text>()
  for row in ["main > header", ".route", ".tools"] {
    for i in 1..=tab.count(css("{row} > button")) {
      button = css("{row} > button:nth-of-type({i})")
      if tab.is_enabled(button) { buttons.push(button) }
    }
  }

  expect buttons.size >= 10
  for button in buttons {
    expect after_pressing(tab, button, true) == after_pressing(tab, button, false)
  }
}

test "random use never breaks the page" {
  set_time_limit(240s)
  tab = open_page()
  tab.set_frame_rate(2)
  write(tab, "hi")
  tab.run_random_steps(40)
}
