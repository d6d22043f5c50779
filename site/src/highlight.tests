import test_tabs { BoundingBox, TestColor, css, wait }
import ./shapes { line }
import ./visitor { drag_through, open_arranging }

with test_tabs

const bright = TestColor { r: 90, g: 240, b: 255, a: 255 }

test "Arrange shows the guide, and selected strokes stand out from it, in a frame" {
  tab = open_arranging([line(-440, -280, -40, -280), line(-440, -200, -40, -200)])
  tab.set_reduced_motion(true)
  expect tab.color_at(css("#birds"), 400.0, 80.0).a == 140
  tab.press("ctrl+a")
  wait(100ms)
  expect tab.color_at(css("#selected"), 400.0, 80.0) == bright
  expect tab.bounding_box(css(".frame"))
    == BoundingBox { x: 192.0, y: 72.0, width: 416.0, height: 96.0 }
  expect tab.count(css(".handle")) == 4 and tab.is_visible(css("#selected"))

  tab.press("escape")
  wait(100ms)
  expect tab.color_at(css("#birds"), 400.0, 80.0).a == 140
  for part in ["#selected", ".frame", ".handle"] { expect not tab.is_visible(css(part)) }
}

test "selected strokes follow the pointer, even on a sky so busy that their birds wait" {
  set_time_limit(120s)
  is_busy = each(false, true)
  others = List.filled(if is_busy { 10 } else { 1 }, line(-500, 200, 500, 200))
  tab = open_arranging(others + [line(-440, -200, -40, -200)])
  drag_through(tab, [(400, 100), (450, 130)])
  wait(100ms)
  canvas = tab.bounding_box(css("#selected"))
  expect (canvas.x, canvas.y) == if is_busy { (50.0, 30.0) } else { (0.0, 0.0) }
  expect tab.color_at(css("#selected"), 640.0 - canvas.x, 190.0 - canvas.y) == bright
  tab.pointer_up()

  // Halving it about its left end, which is at (250, 190) in the window, halves the canvas too.
  drag_through(tab, [(658, 152), (458, 152)])
  wait(100ms)
  if is_busy {
    expect tab.bounding_box(css("#selected"))
      == BoundingBox { x: 125.0, y: 95.0, width: 640.0, height: 400.0 }
  }

  tab.pointer_up()
  wait(100ms)
  expect tab.bounding_box(css("#selected")) == tab.bounding_box(css("#birds"))
  expect tab.color_at(css("#selected"), 440.0, 190.0) == bright
  expect tab.color_at(css("#selected"), 460.0, 190.0).a == 0
}
