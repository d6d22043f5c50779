// Where the drawing is on the screen, once some of it has been moved or resized.
import test_tabs { BoundingBox, BrowserTab, css, wait }
import ./visitor { draw, open_window, write }

with test_tabs

// A phone whose view has drawn back for a long word, which is selected.
fn congratulations() -> BrowserTab {
  tab = open_window(390, 800)
  write(tab, "Congratulations")
  for label in ["Arrange", "Select all"] { tab.click(label) }
  wait(4s)
  tab
}

fn frame(tab: BrowserTab) -> BoundingBox { tab.bounding_box(css(".frame")) }

// The frame of whatever is in the middle half of the paper, from top to bottom.
fn frame_of_word(tab: BrowserTab) -> BoundingBox {
  tab.press("a")
  tab.press("escape")
  draw(tab, [(1, 145), (389, 435)])
  frame(tab)
}

test "on a phone, each Smaller makes a word smaller, and leaves room to draw" {
  set_time_limit(120s)
  tab = congratulations()
  expect frame(tab).width.is_near(379.0, 2.0)
  for width in [306.0, 248.0, 202.0, 165.0, 135.0] {
    tab.click("Smaller")
    wait(4s)
    expect frame(tab).width.is_near(width, 2.0)
  }

  word = frame(tab)
  tab.click("Pen")
  draw(tab, [(45, 480), (345, 480)])
  wait(4s)
  expect frame_of_word(tab) == word
}
