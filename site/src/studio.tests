import json
import test_tabs { BrowserTab, css, wait }
import ./pixels { painted_along }
import ./shapes { line, migration_with, through }
import ./visitor { drag_through, draw, open_page, paper, reload_with, save, saved_text, tally }

with test_tabs

test "every stop is still there after a reload, and what was undone isn't" {
  tab = open_page()
  draw(tab, [(200, 100), (600, 100)])
  tab.click("Add a stop")
  draw(tab, [(200, 200), (300, 200)])
  draw(tab, [(200, 300), (400, 300)])
  tab.click("Undo")
  tab.reload()
  expect tally(tab) == "9 terns on 1 stroke, 591 flying free"
  tab.click("Greenland")
  expect tally(tab) == "27 terns on 1 stroke, 573 flying free"
}

test "two tabs that draw at once keep both strokes" {
  first = open_page()
  second = open_page()
  draw(first, [(200, 100), (600, 100)])
  drag_through(first, [(200, 200), (300, 200)])
  draw(second, [(200, 300), (400, 300)])
  wait(100ms)
  expect first.is_disabled("Undo")
  first.pointer_up()
  expect tally(second) == "51 terns on 3 strokes, 549 flying free"
}

test "a stroke that's been erased stays erased if another tab saves before the eraser lifts" {
  first = open_page()
  second = open_page()
  draw(first, [(200, 100), (600, 100)])
  draw(first, [(200, 200), (300, 200)])
  first.click("Eraser")
  drag_through(first, [(250, 50), (250, 120)])
  draw(second, [(200, 300), (400, 300)])
  wait(100ms)
  first.pointer_up()
  expect tally(second) == "24 terns on 2 strokes, 576 flying free"
}

// What's saved after a gesture, if another tab saves just before it or in the middle of it.
fn saved_after(tool_name: Str, theirs: Migration, is_midway: Bool) -> Text? {
  tab = open_page(browser: "{is_midway}")
  draw(tab, [(200, 100), (600, 100)])
  tab.click(tool_name)
  if not is_midway { save(tab, theirs) }
  drag_through(tab, [(250, 50), (250, 120)])
  if is_midway { save(tab, theirs) }
  tab.point_at(paper(), 100.0, 120.0)
  tab.pointer_up()
  stored = saved_text(tab)
  tab.close()
  stored
}

test "a gesture does the same, whether another tab saves before it or in the middle of it" {
  set_time_limit(120s)
  tool_name = each("Pen", "Eraser")

  // They keep the stroke that's there, but not in the same place in the list.
  var theirs = migration_with([line(0, 200, 100, 200), line(-440, -200, -40, -200)])
  if each(true, false) { theirs.add_stop() } else { theirs.relocate(:azores) }
  expected = saved_after(tool_name, theirs, false)
  expect expected != json.encode(theirs) and saved_after(tool_name, theirs, true) == expected
}

test "saved text that breaks the rules gives an empty sky" {
  tab = open_page()
  reload_with(tab, `{"stops":[{"place":"azores","strokes":[]}],"at":3}`)
  expect tab.texts(css(".stop")) == ["Greenland 74°N"]
}

// What people have saved has to go on opening, so this text isn't made by today's code.
test "the saved format is as it was" {
  tab = open_page()
  reload_with(tab, `{"stops":[{"place":"azores","strokes":[{"points":[{"y":0,"x":8}]}]}],"at":0}`)
  expect tab.texts(css(".stop")) == ["Azores 38°N"]
  expect tab.attribute(css(".stop path"), "d") == "M8 0L8 0"
}

test "drawing goes on when nothing can be saved" {
  tab = open_page()
  tab.set_storage_full(true)
  draw(tab, [(200, 100), (600, 100)])
  expect tally(tab) == "27 terns on 1 stroke, 573 flying free"
}

fn full_sky() -> Drawing { List.filled_by(150, i => through([(i * 8 - 600, 0)])) }

test "a full sky says so, and takes no more strokes" {
  tab = open_page()
  save(tab, migration_with(full_sky()))
  draw(tab, [(200, 100), (600, 100)])
  expect tab.is_visible("This sky is full, at 150 strokes. Add a stop to go on.")
  expect tally(tab) == "600 terns on 150 strokes, 0 flying free"
}

// Eight stops, of which the last is full. The others have a dot each, except one that may be empty.
fn open_crowded(empty: Place?) -> BrowserTab {
  var crowded = Migration()
  for _ in 0..7 {
    if crowded.stop().place != empty { crowded.draw([through([(0, 0)])]) }
    crowded.add_stop()
  }

  crowded.draw(full_sky())
  tab = open_page()
  save(tab, crowded)
  tab.reload()
  tab
}

test "a full sky suggests an empty stop in place of a ninth, and that works" {
  set_time_limit(120s)
  tab = open_crowded(:iceland)
  draw(tab, [(200, 100), (600, 100)])
  expect tab.is_visible("This sky is full, at 150 strokes. Use an empty stop to go on.")
  tab.click("Iceland")
  draw(tab, [(200, 100), (600, 100)])
  expect tally(tab) == "27 terns on 1 stroke, 573 flying free"
}

test "a full sky suggests erasing if no stop is empty either, and that works" {
  set_time_limit(120s)
  tab = open_crowded(none)
  draw(tab, [(200, 100), (600, 100)])
  expect tab.is_visible("This sky is full, at 150 strokes. Erase some to go on.")
  tab.click("Eraser")
  draw(tab, [(26, 300)])
  expect tally(tab) == "600 terns on 149 strokes, 0 flying free"
  tab.click("Pen")
  draw(tab, [(200, 100), (600, 100)])
  expect tally(tab) == "600 terns on 150 strokes, 0 flying free"
}

test "the pen and the eraser work where they touch on a drawing that's far off and vast" {
  set_time_limit(120s)
  tab = open_page()
  save(tab, migration_with([line(5000, 20_000, 24_000, 20_000)]))
  tab.reload()
  wait(200ms)
  drag_through(tab, [(500, 100), (800, 100)])
  wait(100ms)
  expect painted_along(tab, (520, 100), (780, 100)) == 10
  tab.pointer_up()

  // The guide has faded by now, which leaves the birds.
  wait(8s)
  expect painted_along(tab, (520, 100), (780, 100)) == 10
  tab.click("Eraser")
  draw(tab, [(100, 280), (100, 320)])
  expect tally(tab).contains(" on 1 stroke,")
}

test "a drawing stays in view when the window narrows" {
  set_time_limit(120s)
  tab = open_page()
  draw(tab, [(185, 100), (1095, 100)])
  tab.resize(500, 800)
  wait(5s)

  // With its margins the stroke is 1000 units wide, so it's centered at half of its size. A
  // narrow window has a deeper sea, which leaves 580 pixels of paper.
  expect painted_along(tab, (40, 290), (490, 290)) == 10
}
