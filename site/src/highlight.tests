import test_tabs { BoundingBox, TestColor, css, wait }
import ./shapes { line }
import ./visitor { open_arranging }

with test_tabs

const bright = TestColor { r: 90, g: 240, b: 255, a: 255 }

test "Arrange shows the guide, and selected strokes stand out from it, in a frame" {
  tab = open_arranging([line(-440, -280, -40, -280), line(-440, -200, -40, -200)])
  tab.set_reduced_motion(true)
  expect tab.color_at(css("#birds"), 400.0, 80.0).a == 140
  tab.press("ctrl+a")
  wait(100ms)
  expect tab.color_at(css("#selected"), 400.0, 80.0) == bright
  expect tab.bounding_box(css(".frame"))
    == BoundingBox { x: 192.0, y: 72.0, width: 416.0, height: 96.0 }
  expect tab.count(css(".handle")) == 4 and tab.is_visible(css("#selected"))

  tab.press("escape")
  wait(100ms)
  expect tab.color_at(css("#birds"), 400.0, 80.0).a == 140
  for part in ["#selected", ".frame", ".handle"] { expect not tab.is_visible(css(part)) }
}
