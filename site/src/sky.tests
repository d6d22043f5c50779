import test_tabs { css, wait }
import ./pixels { painted_along }
import ./visitor { drag_through, draw, open_page, paper, tally }

with test_tabs

test "birds come to a stroke, just where it was drawn" {
  set_time_limit(120s)
  tab = open_page()
  draw(tab, [(200, 100), (600, 100)])
  expect tally(tab) == "27 terns on 1 stroke, 573 flying free"

  // By now the guide has faded, so only the birds can be showing the line.
  wait(4s)
  expect painted_along(tab, (230, 100), (590, 100)) == 10
  expect painted_along(tab, (680, 100), (1200, 100)) == 0
}

test "birds peel off before the pen has lifted" {
  tab = open_page()
  drag_through(tab, [(200, 100), (300, 100)])
  expect tally(tab) == "9 terns on 1 stroke, 591 flying free"
  tab.point_at(paper(), 400.0, 100.0)
  expect tally(tab) == "15 terns on 1 stroke, 585 flying free"
}

test "a tap gets birds of its own, and hovering gets none" {
  tab = open_page()
  draw(tab, [(200, 100)])
  tab.point_at(paper(), 900.0, 300.0)
  expect tally(tab) == "8 terns on 1 stroke, 592 flying free"
}

test "a stroke that leaves the paper stops at its edge" {
  tab = open_page()
  draw(tab, [(200, 500), (200, 700)])
  expect tally(tab) == "9 terns on 1 stroke, 591 flying free"
}

test "a second finger doesn't disturb the first" {
  tab = open_page()
  tab.finger_down(paper(), 200.0, 100.0)
  tab.finger_down(paper(), 900.0, 400.0, finger: 2)
  tab.finger_move(paper(), 900.0, 200.0, finger: 2)
  tab.finger_up(finger: 2)
  tab.finger_move(paper(), 600.0, 100.0)
  tab.finger_up()
  expect tally(tab) == "27 terns on 1 stroke, 573 flying free"
}

test "an interrupted touch keeps what it drew, and the next one starts afresh" {
  tab = open_page()
  tab.finger_down(paper(), 200.0, 100.0)
  tab.finger_move(paper(), 600.0, 100.0)
  tab.cancel_touch()
  draw(tab, [(200, 300), (300, 300)])
  expect tally(tab) == "36 terns on 2 strokes, 564 flying free"
}

test "the right button doesn't draw" {
  tab = open_page()
  tab.right_click(paper())
  expect tally(tab) == "600 terns flying free"
}

test "a context menu ends a stroke, since it may swallow the release" {
  tab = open_page()
  drag_through(tab, [(200, 100), (300, 100)])
  tab.fire_event(paper(), "contextmenu")
  tab.point_at(paper(), 900.0, 100.0)
  expect tally(tab) == "9 terns on 1 stroke, 591 flying free"
}

test "the line shows under the pen before any bird can reach it" {
  tab = open_page()
  drag_through(tab, [(500, 20), (700, 20)])
  wait(100ms)
  expect painted_along(tab, (500, 20), (700, 20)) == 10
}

test "a stroke is painted with solid birds, and not just their faint wakes" {
  set_time_limit(120s)
  tab = open_page()
  draw(tab, [(200, 100), (600, 100)])
  wait(4s)
  var solid = 0
  for x in 300..360 by 2 {
    if tab.color_at(css("#birds"), F64(x), 160.0).a > 200 { solid += 1 }
  }

  expect solid >= 3
}

test "after a window too short for any sky, the drawing shows once there's room" {
  set_time_limit(120s)
  tab = open_page()
  draw(tab, [(200, 100), (600, 100)])
  tab.resize(300, 150)
  if each(true, false) { tab.reload() }
  wait(10s)
  tab.resize(1280, 800)
  wait(6s)
  expect painted_along(tab, (230, 100), (590, 100)) == 10
}
