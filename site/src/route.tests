import random
import test_tabs { BrowserTab, css, role, wait }
import ./visitor { drag_through, draw, open_page, saved_migration, tally, wander }

with test_tabs

// Greenland's stroke earns 27 birds, and Iceland's 9.
fn with_two_stops() -> BrowserTab {
  tab = open_page()
  draw(tab, [(200, 100), (600, 100)])
  tab.click("Add a stop")
  draw(tab, [(200, 200), (300, 200)])
  tab
}

fn stops(tab: BrowserTab) -> List<Text> { tab.texts(css(".stop")) }
fn current(tab: BrowserTab) -> Text { tab.name_of(css(".stop[aria-current]")) }

test "each stop keeps its own drawing, and the flock reshapes between them" {
  tab = with_two_stops()
  expect stops(tab) == ["Greenland 74°N", "Iceland 65°N"] and current(tab) == "Iceland"
  expect tally(tab) == "9 terns on 1 stroke, 591 flying free"
  expect tab.attribute(css("[aria-current] path"), "d") == "M-440 -100L-440 -100L-340 -100"
  tab.click("Greenland")
  expect tally(tab) == "27 terns on 1 stroke, 573 flying free"
}

test "the scenery fades to the new stop's" {
  tab = open_page()
  tab.click("Add a stop")
  wait(2s)
  horizon = tab.color_at(css("#scenery"), 640.0, 656.0)
  expect horizon.r < 70 and horizon.g > 125
}

test "a stop moves with its drawing, but not to a place that's taken" {
  tab = with_two_stops()
  tab.click("Change this stop")
  expect tab.is_disabled(role(:menuitemradio, "Greenland"))
  tab.click(role(:menuitemradio, "Namibia"))
  expect stops(tab) == ["Greenland 74°N", "Namibia 23°S"]
  expect tally(tab) == "9 terns on 1 stroke, 591 flying free"
}

test "a removed stop comes back with Undo" {
  tab = with_two_stops()
  tab.click("Change this stop")
  tab.click("Remove this stop")
  expect stops(tab) == ["Greenland 74°N"]
  tab.click("Undo")
  expect current(tab) == "Iceland" and tally(tab) == "9 terns on 1 stroke, 591 flying free"
}

test "Undo goes to the stop that it changes" {
  tab = with_two_stops()
  tab.click("Greenland")
  tab.click("Undo")
  expect current(tab) == "Iceland" and tally(tab) == "600 terns flying free"
}

test "Redo goes to the stop that it changes" {
  tab = with_two_stops()
  tab.click("Greenland")
  tab.click("Undo")
  tab.click("Redo")
  expect current(tab) == "Iceland" and tally(tab) == "9 terns on 1 stroke, 591 flying free"
}

test "no button changes a stop that's out of sight" {
  set_time_limit(180s)
  var dice = random.new(each(1, 2)), changes = 0
  tab = with_two_stops()
  for _ in 0..50 {
    before = saved_migration(tab).stops
    _ = wander(tab, ["Undo", "Undo", "Redo", "Redo", "Clear this sky", "Add a stop"], edit dice)
    for stop in saved_migration(tab).stops.filter(stop => not before.has(stop)) {
      expect current(tab) == stop.place.title
      changes += 1
    }
  }

  expect changes >= 10
}

test "stops can be dragged into another order" {
  tab = with_two_stops()
  tab.drag("Iceland", "Greenland")
  expect stops(tab) == ["Iceland 65°N", "Greenland 74°N"] and current(tab) == "Iceland"
}

test "a stroke that's under way stays at the stop where it began" {
  tab = with_two_stops()
  drag_through(tab, [(200, 300), (400, 300)])
  tab.press_in("Greenland", "enter")
  tab.pointer_up()
  expect tally(tab) == "27 terns on 1 stroke, 573 flying free"
  tab.click("Iceland")
  expect tally(tab) == "24 terns on 2 strokes, 576 flying free"
}

test "a migration can visit all eight places, and no more" {
  tab = open_page()
  for _ in 0..7 { tab.click("Add a stop") }
  expect current(tab) == "Weddell Sea" and not tab.is_visible("Add a stop")
}

test "the flock stays at its stop when another is dragged ahead of it" {
  tab = with_two_stops()
  tab.click("Greenland")
  tab.drag("Iceland", "Greenland")
  expect stops(tab) == ["Iceland 65°N", "Greenland 74°N"] and current(tab) == "Greenland"
}
