import test_tabs { BrowserTab, css, wait }
import ./visitor { drag_through, draw, open_page, paper }

with test_tabs

// The birds are slowed, so that none gets to the top of the sky in time to cover the guide.
fn open_slowly() -> BrowserTab {
  tab = open_page()
  tab.set_reduced_motion(true)
  tab
}

// How opaque the sky is at these points, 20 pixels below the top of the paper. A guide is 140.
fn opacities(tab: BrowserTab, across: [Int]) -> List<Int> {
  wait(100ms)
  var found = List<Int>()
  for x in across { found.push(tab.color_at(css("#birds"), F64(x), 80.0).a) }
  found
}

test "the guide shows just the strokes that are there, as they're drawn, erased and brought back" {
  set_time_limit(120s)
  (tab, middles) = (open_slowly(), [250, 450, 650])
  draw(tab, [(200, 20), (300, 20)])
  drag_through(tab, [(450, 20)])
  expect opacities(tab, middles) == [140, 140, 0]
  tab.pointer_up()
  drag_through(tab, [(600, 20), (620, 20)])
  expect opacities(tab, middles) == [140, 140, 0]
  tab.point_at(paper(), 700.0, 20.0)
  expect opacities(tab, middles) == [140, 140, 140]
  tab.pointer_up()

  tab.click("Eraser")
  draw(tab, [(250, 20)])
  expect opacities(tab, middles) == [0, 140, 140]
  tab.click("Undo")
  expect opacities(tab, middles) == [140, 140, 140]
}

test "the guide is no brighter where strokes cross" {
  tab = open_slowly()
  draw(tab, [(200, 20), (400, 20)])
  draw(tab, [(250, 5), (250, 40)])
  drag_through(tab, [(350, 5), (350, 40)])
  expect opacities(tab, [250, 300, 350]) == [140, 140, 140]
}

test "the guide moves with the sky when the window is resized" {
  tab = open_slowly()
  for x in [400, 800] { draw(tab, [(x, 5), (x, 60)]) }
  tab.click("Eraser")
  expect opacities(tab, [300, 400, 700, 800]) == [0, 140, 0, 140]

  // A gesture holds the camera, so the sky only shifts by half of what the window loses.
  drag_through(tab, [(600, 300)])
  tab.resize(1080, 800)
  expect opacities(tab, [300, 400, 700, 800]) == [140, 0, 140, 0]
}
