import test_tabs { css, role }
import ./visitor { drag_through, draw, open_page, tally }

with test_tabs

test "a stroke can begin on the invitation, which makes way for it" {
  tab = open_page()
  expect tab.is_visible("Write something on the sky")
  drag_through(tab, [(640, 100), (740, 100)])
  expect not tab.is_visible("Write something on the sky")
  tab.pointer_up()
  expect tally(tab) == "9 terns on 1 stroke, 591 flying free"
}

test "a new stop is announced by its place" {
  tab = open_page()
  draw(tab, [(200, 100)])
  tab.click("Add a stop")
  expect tab.texts(css(".invitation h2")) == ["Iceland"]
}

test "the invitation's button opens the dialog, and leaves no dot" {
  tab = open_page()
  tab.click("Type a greeting")
  expect tab.is_visible(role(:dialog)) and tally(tab) == "600 terns flying free"
}

test "the example plays, and leaves the sky empty afterward" {
  tab = open_page()
  tab.click("Watch an example")
  expect tab.texts(css(".stop"))
    == ["Greenland 74°N", "Azores 38°N", "Cape Verde 16°N", "Weddell Sea 73°S"]
  expect tally(tab).contains("on 10 strokes")
  tab.click("Back to drawing")
  expect tally(tab) == "600 terns flying free" and tab.is_disabled("Undo")
}
