import random
import test_tabs { BrowserTab }
import ./shapes { line }
import ./visitor {
  drag_through, draw, open_arranging, open_page, paper, saved_strokes, tally, wander, write,
}

with test_tabs

// These earn 27, 9 and 15 birds.
fn with_three_strokes() -> BrowserTab {
  tab = open_page()
  draw(tab, [(200, 100), (600, 100)])
  draw(tab, [(200, 200), (300, 200)])
  draw(tab, [(200, 300), (400, 300)])
  tab
}

test "an empty sky has nothing to erase, undo or clear" {
  tab = open_page()
  for label in ["Eraser", "Undo", "Redo", "Clear this sky"] { expect tab.is_disabled(label) }
}

test "one sweep of the eraser takes what it crosses, and is undone in one step" {
  tab = with_three_strokes()
  tab.click("Eraser")
  draw(tab, [(250, 50), (250, 250)])
  expect tally(tab) == "15 terns on 1 stroke, 585 flying free"
  tab.click("Undo")
  expect tally(tab) == "51 terns on 3 strokes, 549 flying free"
}

test "an eraser that misses leaves no step to undo" {
  tab = with_three_strokes()
  tab.press("e")
  draw(tab, [(900, 50), (900, 250)])
  tab.press("ctrl+z")
  expect tally(tab) == "36 terns on 2 strokes, 564 flying free"
  tab.press("ctrl+shift+z")
  expect tally(tab) == "51 terns on 3 strokes, 549 flying free"
}

test "an eraser that's dragged over the sea leaves the strokes above it alone" {
  tab = open_page()
  draw(tab, [(600, 390), (600, 590)])
  tab.click("Eraser")
  draw(tab, [(200, 500), (200, 700), (900, 700)])
  expect tally(tab) == "15 terns on 1 stroke, 585 flying free"
}

test "above or below the paper, the eraser takes a stroke just if it passes within 16 units" {
  set_time_limit(120s)

  // The dot is 5 units inside the edge.
  (dot, outward) = each((5, -1), (595, 1))
  tab = open_page()
  draw(tab, [(640, dot)])
  tab.click("Eraser")
  for distance in [50, 18, -18, 14] {
    y = dot + outward * distance
    draw(tab, [(540, 300), (540, y), (740, y)])
    expect (tally(tab) == "600 terns flying free") == (distance.abs() <= 16)
  }
}

test "clearing frees the flock, and hands back the pen" {
  tab = with_three_strokes()
  tab.click("Eraser")
  tab.click("Clear this sky")
  expect tally(tab) == "600 terns flying free"
  draw(tab, [(200, 200), (300, 200)])
  draw(tab, [(200, 200), (300, 200)])
  expect tally(tab) == "18 terns on 2 strokes, 582 flying free"
}

test "the pen that's handed back at a new stop is still in hand once words are typed" {
  tab = with_three_strokes()
  tab.click("Eraser")
  tab.click("Add a stop")
  expect tab.attribute("Pen", "aria-pressed") == "true"
  write(tab, "i")
  draw(tab, [(590, 300), (690, 300)])
  expect tally(tab) == "26 terns on 2 strokes, 574 flying free"
}

test "the tool only changes when one is chosen, or to the pen on an empty sky" {
  set_time_limit(180s)
  var dice = random.new(each(1, 2)), is_erasing = false, handed_back = 0
  tab = with_three_strokes()
  tab.click("Add a stop")
  for _ in 0..50 {
    pressed = wander(tab, ["Eraser", "Eraser", "Undo", "Redo", "Clear this sky"], edit dice)
    if pressed == "Eraser" { is_erasing = true }
    if is_erasing and tab.is_disabled("Clear this sky") {
      is_erasing = false
      handed_back += 1
    }

    expect tab.attribute("Eraser", "aria-pressed") == "{is_erasing}"
  }

  expect handed_back > 0
}

test "undo in the middle of a stroke takes back just that stroke" {
  tab = with_three_strokes()
  drag_through(tab, [(700, 400), (900, 400)])
  tab.press("ctrl+z")
  tab.point_at(paper(), 1000.0, 500.0)
  tab.pointer_up()
  expect tally(tab) == "51 terns on 3 strokes, 549 flying free"
}

test "a new stroke ends what could be redone" {
  tab = with_three_strokes()
  tab.click("Undo")
  expect tab.is_enabled("Redo")
  draw(tab, [(700, 400)])
  expect tab.is_disabled("Redo")
}

test "neither the eraser's key nor Escape ends a stroke that's under the pen" {
  tab = open_page()
  drag_through(tab, [(200, 200), (300, 200)])
  for key in ["e", "escape"] { tab.press(key) }
  tab.point_at(paper(), 600.0, 200.0)
  tab.pointer_up()
  expect saved_strokes(tab) == [line(-440, -100, -40, -100)]
  expect tally(tab) == "27 terns on 1 stroke, 573 flying free"
  expect tab.attribute("Eraser", "aria-pressed") == "true"
}

test "one tap of the eraser takes two identical strokes, and one Undo brings both back" {
  twins = List.filled(2, line(-100, 0, 100, 0))
  tab = open_arranging(twins)
  expect tally(tab) == "30 terns on 2 strokes, 570 flying free"
  tab.click("Eraser")
  draw(tab, [(640, 300)])
  expect saved_strokes(tab) == [] and tab.attribute("Pen", "aria-pressed") == "true"
  tab.click("Undo")
  expect saved_strokes(tab) == twins
}
