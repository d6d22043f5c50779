import test_tabs { BrowserTab, css, wait }
import ./pixels { painted_along }
import ./shapes { line, two_lines }
import ./visitor {
  drag_through, open_arranging, open_page, paper, save, saved_migration, saved_strokes,
  selection_status, tally,
}

with test_tabs

// These points are in sky units, from the middle of the sky.
fn hold(tab: BrowserTab, points: [(Int, Int)]) {
  drag_through(tab, points.map(((x, y)) => (x + 640, y + 300)))
}

fn drag(tab: BrowserTab, points: [(Int, Int)]) {
  hold(tab, points)
  tab.pointer_up()
}

fn selected_strokes(tab: BrowserTab) -> Drawing {
  before = saved_strokes(tab)
  tab.press("delete")
  left = saved_strokes(tab)
  tab.press("ctrl+z")
  before.filter(stroke => not left.has(stroke))
}

test "a box and a tap select, and neither is a step to undo" {
  set_time_limit(120s)
  tab = open_page()
  drag(tab, [(-200, 0), (200, 0)])
  drag(tab, [(-100, 100), (100, 100)])
  tab.press("a")
  hold(tab, [(-150, -50), (150, 150)])
  expect tab.bounding_box(css(".box")).width == 300.0
  tab.pointer_up()
  expect selection_status(tab) == "1 stroke selected" and not tab.is_visible(css(".box"))
  expect selected_strokes(tab) == [two_lines()[1]]

  // This tap is inside the frame.
  tab.press("ctrl+a")
  expect selection_status(tab) == "2 strokes selected"
  drag(tab, [(0, 10), (1, 11)])
  expect selected_strokes(tab) == [two_lines()[0]]
  drag(tab, [(0, 10)])
  expect selection_status(tab) == "1 stroke selected"
  drag(tab, [(0, -100)])
  expect selection_status(tab) == "Nothing selected"
  tab.click("Undo")
  expect saved_strokes(tab) == [two_lines()[0]]
}

test "a drag from a stroke moves it as far as the edge, in one step" {
  set_time_limit(120s)
  tab = open_arranging(two_lines())
  drag(tab, [(0, 0), (300, 80), (600, -50)])
  expect saved_strokes(tab) == [line(240, -50, 640, -50), two_lines()[1]]
  expect tally(tab) == "42 terns on 2 strokes, 558 flying free"
  tab.click("Larger")
  expect saved_strokes(tab) == [line(140, -50, 640, -50), two_lines()[1]]
  expect tally(tab) == "49 terns on 2 strokes, 551 flying free"
  for _ in 0..2 { tab.click("Undo") }
  expect saved_strokes(tab) == two_lines() and tab.is_disabled("Undo")
}

test "a stroke that's moved among the free birds waits for its own, as it does after a redo" {
  set_time_limit(120s)
  tab = open_arranging([line(-600, -280, -400, -280)])
  wait(5s)
  drag(tab, [(-500, -280), (400, 240)])
  if each(false, true) {
    tab.press("ctrl+z")
    wait(200ms)
    tab.press("ctrl+y")
  }

  wait(1500ms)
  expect painted_along(tab, (990, 540), (1080, 540), mark: :bird, places: 30) == 0
  wait(6s)
  expect painted_along(tab, (990, 540), (1080, 540), mark: :bird, places: 30) >= 3
}

test "choosing Arrange in the middle of a stroke ends the stroke" {
  tab = open_page()
  hold(tab, [(-200, 0), (200, 0)])
  tab.press("a")
  tab.point_at(paper(), 1000.0, 500.0)
  tab.pointer_up()
  expect saved_strokes(tab) == [two_lines()[0]] and selection_status(tab) == "Nothing selected"
}

test "a drag from clear sky inside the frame moves the whole selection" {
  tab = open_arranging(two_lines())
  tab.press("ctrl+a")
  drag(tab, [(0, 50), (630, 50), (0, 50)])
  expect tab.is_disabled("Undo") and selection_status(tab) == "2 strokes selected"
  drag(tab, [(0, 50), (5, 20)])
  expect saved_strokes(tab) == [line(-195, -30, 205, -30), line(-95, 70, 105, 70)]
}

test "a handle shrinks a line toward its opposite corner, and no further than 24 units" {
  set_time_limit(120s)
  tab = open_arranging([line(-160, -120, 160, 120)])
  drag(tab, [(0, 0)])
  drag(tab, [(168, 128), (8, 8)])
  expect saved_strokes(tab) == [line(-160, -120, 0, 0)]
  expect tally(tab) == "15 terns on 1 stroke, 585 flying free"
  hold(tab, [(8, 8), (-500, -280)])
  expect tally(tab) == "5 terns on 1 stroke, 595 flying free"
  tab.pointer_up()
  tab.click("Smaller")
  expect saved_strokes(tab) == [line(-160, -120, -136, -102)]
  tab.click("Undo")
  expect saved_strokes(tab) == [line(-160, -120, 0, 0)]
}

test "a stroke that's copied to a new stop is moved there alone" {
  set_time_limit(120s)
  tab = open_arranging(two_lines())
  drag(tab, [(0, 100)])
  tab.click("Copy to a new stop")
  expect tab.attribute("Iceland", "aria-current") == "step"
  expect selection_status(tab) == "1 stroke selected"
  expect tally(tab) == "15 terns on 1 stroke, 585 flying free"
  tab.press("left")
  expect saved_strokes(tab) == [line(-110, 100, 90, 100)]
  expect saved_migration(tab).stops[0].strokes == two_lines()
  for _ in 0..2 { tab.click("Undo") }
  expect tab.texts(css(".stop")) == ["Greenland 74°N"] and saved_strokes(tab) == two_lines()
}

test "Escape or a change from another tab abandons a drag" {
  set_time_limit(120s)
  tab = open_arranging(two_lines())
  hold(tab, each([(0, 0), (600, -50)], [(-300, -50), (300, 150)]))
  var expected = saved_migration(tab)
  if each(true, false) {
    tab.press("escape")
  } else {
    expected.redraw([two_lines()[1]])
    save(tab, expected)
  }

  tab.point_at(paper(), 1000.0, 500.0)
  tab.pointer_up()
  expect saved_migration(tab) == expected and tab.is_disabled("Undo")
  expect selection_status(tab) == "Nothing selected"
  wait(100ms)
  expect tab.color_at(css("#birds"), 640.0, 460.0).a >= 140
}

test "any other interruption keeps what a drag has done, and a second finger is ignored" {
  set_time_limit(120s)
  tab = open_arranging(two_lines())
  for i, way in ["cancel", "contextmenu", "Pen", "Select all", "Play", "Add a stop"] {
    tab.finger_down(paper(), 640.0, 300.0 - 20.0 * F64(i))
    tab.finger_down(paper(), 640.0, 400.0, finger: 2)
    tab.finger_move(paper(), 900.0, 400.0, finger: 2)
    tab.finger_up(finger: 2)
    tab.finger_move(paper(), 640.0, 280.0 - 20.0 * F64(i))
    if way == "cancel" {
      tab.cancel_touch()
    } else {
      if way == "contextmenu" { tab.fire_event(paper(), way) } else { tab.press_in(way, "enter") }
      tab.finger_move(paper(), 100.0, 100.0)
      tab.finger_up()
    }

    y = -20 * (i + 1)
    expect saved_migration(tab).stops[0].strokes == [line(-200, y, 200, y), two_lines()[1]]
    if way == "Play" { tab.click("Back to drawing") }
    tab.press("a")
    tab.press("escape")
  }
}

test "undo in the middle of a drag takes back just that drag" {
  tab = open_arranging(two_lines())
  drag(tab, [(0, 0), (0, -50)])
  hold(tab, [(0, -50), (0, -200)])
  tab.press("ctrl+z")
  tab.pointer_up()
  expect saved_strokes(tab)[0] == line(-200, -50, 200, -50)
  tab.click("Redo")
  expect saved_strokes(tab)[0] == line(-200, -200, 200, -200)
}

test "the view holds still while a drawing that it was fitted to is shrunk, and afterward" {
  set_time_limit(120s)
  tab = open_arranging([line(-1000, -400, 1000, 400)])
  wait(4s)
  tab.press("ctrl+a")
  handle = tab.bounding_boxes(css(".handle"))[3]
  drag_through(tab, [(handle.x.to_int_clamped() + 6, handle.y.to_int_clamped() - 54), (400, 200)])
  held = tab.bounding_box(css(".frame"))
  wait(1s)
  expect held.width < 500.0 and tab.bounding_box(css(".frame")) == held
  tab.pointer_up()
  wait(1s)
  expect tab.bounding_box(css(".frame")) == held
}
