import test_tabs { BrowserTab, css, open_blank_tab, role, wait }
import ./visitor { drag_through, draw, open_page, painted_along, tally, write }

with test_tabs

test "the page opens on a passing flock" {
  tab = open_page()
  expect tab.is_visible(role(:img, "600 terns flying free"))
}

fn fits(tab: BrowserTab, target: Str, width: Int, height: Int) -> Bool {
  box = tab.bounding_box(target)
  box.x >= 0.0 and box.x + box.width <= F64(width) and box.y + box.height <= F64(height)
}

test "the controls and the current stop fit a phone, upright or on its side" {
  set_time_limit(120s)
  (width, height) = each((320, 600), (390, 800), (740, 340))
  tab = open_blank_tab()
  tab.add_touch_screen()
  tab.set_frame_rate(10)
  tab.resize(width, height)
  tab.visit("/")
  for _ in 0..5 { tab.click("Add a stop") }
  write(tab, "hi")
  for label in ["Pen", "Change this stop", "Send", "Namibia", "Add a stop"] {
    expect fits(tab, label, width, height)
  }

  expect not tab.overflows_horizontally(css("main > header"))
}

test "for someone who wants less motion, the sky changes more slowly" {
  tab = open_page()
  tab.set_reduced_motion(true)
  draw(tab, [(500, 20), (900, 20)])
  expect tally(tab) == "27 terns on 1 stroke, 573 flying free"

  // At the usual pace, birds would have lined the stroke by now.
  wait(2s)
  expect painted_along(tab, (520, 20), (880, 20)) < 5
}

// All that shows and is saved, once a button has been pressed during a stroke or just after it.
fn after_pressing(tab: BrowserTab, button: Str, is_midway: Bool) -> (Text, Text?) {
  tab.store(:local, "migration", none, is_heard: false)
  tab.reload()
  wait(200ms)
  draw(tab, [(200, 100), (600, 100)])
  drag_through(tab, [(200, 200), (300, 200)])
  if not is_midway { tab.pointer_up() }
  tab.press_in(button, "enter")
  if is_midway { tab.pointer_up() }
  wait(300ms)
  (tab.screen(), tab.stored(:local, "migration"))
}

test "every button does the same in the middle of a stroke as just after it" {
  set_time_limit(300s)
  tab = open_page()
  draw(tab, [(200, 100), (600, 100)])
  var buttons = List<Text>()
  for row in ["main > header", ".route", ".tools"] {
    for i in 1..=tab.count(css("{row} > button")) {
      button = css("{row} > button:nth-of-type({i})")
      if tab.is_enabled(button) { buttons.push(button) }
    }
  }

  expect buttons.size >= 10
  for button in buttons {
    expect after_pressing(tab, button, true) == after_pressing(tab, button, false)
  }
}

test "random use never breaks the page" {
  set_time_limit(240s)
  tab = open_page()
  tab.set_frame_rate(2)
  write(tab, "hi")
  tab.run_random_steps(40)
}
