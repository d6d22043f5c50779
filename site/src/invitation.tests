import test_tabs { css, open_blank_tab, role }
import ./visitor { drag_through, draw, open_page, paper, tally }

with test_tabs

test "a stroke can begin on the invitation, which makes way for it" {
  tab = open_page()
  expect tab.is_visible("Write something on the sky")
  drag_through(tab, [(640, 100), (740, 100)])
  expect not tab.is_visible("Write something on the sky")
  tab.pointer_up()
  expect tally(tab) == "9 terns on 1 stroke, 591 flying free"
}

test "a new stop is announced by its place" {
  tab = open_page()
  draw(tab, [(200, 100)])
  tab.click("Add a stop")
  expect tab.texts(css(".invitation h2")) == ["Iceland"]
}

test "the invitation's button opens the dialog, and leaves no dot" {
  tab = open_page()
  tab.click("Type a greeting")
  expect tab.is_visible(role(:dialog)) and tally(tab) == "600 terns flying free"
}

test "the example plays, and leaves the sky empty afterward" {
  tab = open_page()
  tab.click("Watch an example")
  expect tab.texts(css(".stop"))
    == ["Greenland 74°N", "Azores 38°N", "Cape Verde 16°N", "Weddell Sea 73°S"]
  expect tally(tab).contains("on 10 strokes")
  tab.click("Back to drawing")
  expect tally(tab) == "600 terns flying free" and tab.is_disabled("Undo")
}

test "the invitation stays on the paper, and so off the controls, in a window of any shape" {
  set_time_limit(120s)
  tab = open_blank_tab()
  if each(false, true) { tab.add_touch_screen() }
  tab.set_frame_rate(2)
  tab.visit("/")
  var spills = List<(Int, Int)>()
  for width in [320, 360, 430, 559, 560, 740, 1280] {
    for height in [340, 400, 479, 480, 520, 560, 600] {
      tab.resize(width, height)
      (invitation, sky) = (tab.bounding_box(css(".invitation")), tab.bounding_box(paper()))
      if invitation.y + invitation.height > sky.y + sky.height { spills.push((width, height)) }
    }
  }

  expect spills == []
}
