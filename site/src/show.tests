import test_tabs { BrowserTab, css, wait }
import ./visitor { draw, open_page, open_window, tally }

with test_tabs

const at_greenland = "27 terns on 1 stroke, 573 flying free"
const at_farne = "9 terns on 1 stroke, 591 flying free"

// Iceland, in the middle, is left empty.
fn playing_three_stops() -> BrowserTab {
  tab = open_page()
  draw(tab, [(200, 100), (600, 100)])
  for _ in 0..2 { tab.click("Add a stop") }
  draw(tab, [(200, 200), (300, 200)])
  tab.click("Play")
  tab
}

// Lets a long time pass, in few frames.
fn linger(tab: BrowserTab, time: Duration) {
  tab.set_frame_rate(2)
  wait(time)
  tab.set_frame_rate(10)
  wait(500ms)
}

test "there's nothing to play until something is drawn" { expect open_page().is_disabled("Play") }

test "playing visits each stop that has a drawing, and starts over" {
  tab = playing_three_stops()
  expect tab.texts(css(".stop")) == ["Greenland 74°N", "Farne Islands 56°N"]
  linger(tab, 7s)
  expect tally(tab) == at_greenland
  linger(tab, 7s)
  expect tally(tab) == at_farne
  linger(tab, 12s)
  expect tally(tab) == at_greenland
}

test "a paused migration stays at the stop that's chosen" {
  tab = playing_three_stops()
  tab.click("Stay at this stop")
  tab.click("Farne Islands")
  linger(tab, 15s)
  expect tally(tab) == at_farne
  tab.click("Fly on")
  linger(tab, 15s)
  expect tally(tab) == at_greenland
}

fn current_stop(tab: BrowserTab) -> Text? {
  tab.attribute(css(".stop[aria-current]"), "aria-label")
}

// Expects the flock to stay at one stop for the first of these times, and to be at the next by the
// second.
fn expect_move(tab: BrowserTab, from: Str, stays: Duration, to: Str, gone_by: Duration) {
  wait(stays)
  expect current_stop(tab) == from
  wait(gone_by - stays)
  expect current_stop(tab) == to
}

test "a stop is played for fifteen seconds with reduced motion, and otherwise for nine" {
  set_time_limit(120s)
  (is_reduced, stays, gone_by) = each((true, 14s, 17s), (false, 8s, 10s))
  tab = open_window(390, 800)
  tab.set_reduced_motion(is_reduced)
  tab.click("Watch an example")
  expect_move(tab, "Greenland", stays, "Azores", gone_by)
}

test "the setting at the start of a stop decides its length" {
  set_time_limit(120s)
  tab = playing_three_stops()
  tab.set_reduced_motion(true)
  expect_move(tab, "Greenland", 8s, "Farne Islands", 10s)
  tab.set_reduced_motion(false)
  expect_move(tab, "Farne Islands", 13s, "Greenland", 17s)
}

test "a stop that's chosen goes by the setting then, and has that whole time after a pause" {
  set_time_limit(120s)
  tab = playing_three_stops()
  tab.set_reduced_motion(true)
  tab.click("Farne Islands")
  wait(4s)
  tab.click("Stay at this stop")
  tab.set_reduced_motion(false)
  tab.click("Fly on")
  expect_move(tab, "Farne Islands", 14s, "Greenland", 17s)
}

test "a migration waits while its tab is hidden" {
  tab = playing_three_stops()
  tab.hide()
  wait(12s)
  tab.show()
  expect tally(tab) == at_greenland
}

test "nothing can be drawn or undone while watching" {
  tab = playing_three_stops()
  draw(tab, [(200, 400), (900, 400)])
  tab.press("ctrl+z")
  tab.click("Back to drawing")
  expect tally(tab) == at_farne
}

test "Escape goes back to drawing" {
  tab = playing_three_stops()
  tab.press("escape")
  expect tab.is_visible("Add a stop")
}
