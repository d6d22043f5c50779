// Where the drawing is on the screen, once some of it has been moved or resized.
import test_tabs { BoundingBox, BrowserTab, css, wait }
import ./shapes { line }
import ./visitor { draw, header_height, open_arranging, open_window, write }

with test_tabs

// A phone whose view has drawn back for a long word, which is selected.
fn congratulations() -> BrowserTab {
  tab = open_window(390, 800)
  write(tab, "Congratulations")
  for label in ["Arrange", "Select all"] { tab.click(label) }
  wait(4s)
  tab
}

fn frame(tab: BrowserTab) -> BoundingBox { tab.bounding_box(css(".frame")) }

// The frame of whatever is in the middle half of the paper, from top to bottom.
fn frame_of_word(tab: BrowserTab) -> BoundingBox {
  tab.press("a")
  tab.press("escape")
  draw(tab, [(1, 145), (389, 435)])
  frame(tab)
}

test "on a phone, each Smaller makes a word smaller, and leaves room to draw" {
  set_time_limit(120s)
  tab = congratulations()
  expect frame(tab).width.is_near(379.0, 2.0)
  for width in [306.0, 248.0, 202.0, 165.0, 135.0] {
    tab.click("Smaller")
    wait(4s)
    expect frame(tab).width.is_near(width, 2.0)
  }

  word = frame(tab)
  tab.click("Pen")
  draw(tab, [(45, 480), (345, 480)])
  wait(4s)
  expect frame_of_word(tab) == word
}

// Each of these leaves the view at rest, or sets it gliding in or out.
fn stir_the_view(tab: BrowserTab, way: Str) {
  match way {
    "rest" => {}
    "out" => tab.resize(320, 800)
    "in" => tab.resize(900, 800)
    else => {
      tab.click("Add a stop")
      write(tab, "Hi")
      for label in ["Arrange", "Select all"] { tab.click(label) }
    }
  }
}

test "whatever the view was doing, nothing grows on the screen in any frame after Smaller" {
  set_time_limit(120s)
  tab = congratulations()
  stir_the_view(tab, each("rest", "out", "in", "another stop"))
  wait(200ms)
  for _ in 0..3 {
    var width = frame(tab).width
    tab.click("Smaller")
    expect frame(tab).width < width
    for _ in 0..6 {
      width = frame(tab).width
      wait(100ms)
      expect frame(tab).width <= width
    }
  }
}

// Shrinks the word to about half. The view would zoom in on that, if it were free to.
fn halve(tab: BrowserTab, by_handle: Bool = false) {
  if by_handle {
    handle = tab.bounding_boxes(css(".handle"))[3]
    y = (handle.y - header_height).to_int_clamped() + 6
    draw(tab, [(handle.x.to_int_clamped() + 6, y), (200, y)])
  } else {
    for _ in 0..3 { tab.click("Smaller") }
  }

  wait(100ms)
}

test "the view stays through all else that's done at that stop" {
  set_time_limit(120s)
  tab = congratulations()
  halve(tab, by_handle: each(false, true))
  word = frame(tab)
  for step in ["escape", "draw", "erase", "Undo", "Undo", "Redo", "Undo", "place", "Undo", "Send"] {
    match step {
      "escape" => tab.press(step)
      "draw" | "erase" => {
        tab.click(if step == "draw" { "Pen" } else { "Eraser" })
        draw(tab, [(100, 480), (200, 480)])
      }
      "place" => for label in ["Change this stop", "Namibia"] { tab.click(label) }
      "Send" => for label in ["Send", "Close"] { tab.click(label) }
      else => tab.click(step)
    }

    wait(500ms)
    expect frame_of_word(tab) == word
  }
}

test "a move keeps the view too" {
  set_time_limit(120s)
  tab = congratulations()
  tab.click("Pen")
  draw(tab, [(195, 480)])
  tab.press("a")
  draw(tab, [(195, 480), (195, 500)])

  // Without the word, the dot would be shown in an empty sky's view.
  _ = frame_of_word(tab)
  tab.click("Delete")
  wait(2s)
  tab.click("Select all")
  dot = frame(tab)
  expect (dot.x + dot.width / 2.0).is_near(195.0, 1.0)
  expect (dot.y + dot.height / 2.0).is_near(header_height + 500.0, 1.0)
}

test "the view is free again after a reload, another stop, playing, a resize or an empty sky" {
  set_time_limit(120s)
  tab = congratulations()
  halve(tab)
  small = frame(tab).width
  match each("reload", "stop", "play", "resize", "clear") {
    "reload" => tab.reload()
    "stop" => for label in ["Add a stop", "Greenland"] { tab.click(label) }
    "play" => for label in ["Play", "Back to drawing"] { tab.click(label) }
    "resize" => tab.resize(390, 790)
    else => for label in ["Clear this sky", "Undo"] { tab.click(label) }
  }

  wait(2s)
  expect frame_of_word(tab).width > 1.5 * small
}

test "a view that's kept still draws back for what Undo brings back" {
  set_time_limit(120s)
  tab = congratulations()
  halve(tab)
  tab.resize(390, 790)
  wait(3s)
  tab.press("up")
  for _ in 0..4 { tab.click("Undo") }
  wait(4s)
  expect frame_of_word(tab).width.is_near(379.0, 2.0)
}

test "an arrow key keeps the view, but duplicating and deleting leave it free to come in" {
  set_time_limit(120s)
  (is_moved, width) = each((false, 216.0), (true, 138.0))
  tab = open_arranging([line(-1000, 0, 1000, 0), line(-100, 200, 100, 200)])
  wait(5s)
  draw(tab, [(640, 239)])
  if is_moved {
    tab.press("up")
  } else {
    for label in ["Duplicate", "Delete"] { tab.click(label) }
    draw(tab, [(640, 239)])
  }

  tab.click("Delete")
  wait(5s)
  tab.click("Select all")
  expect frame(tab).width.round() == width
}
