// What a visitor does and sees, for the page tests. In their window the paper is 1280 by 600, so a
// pixel is one sky unit, and a straight stroke earns (length + 36) / 16.2 birds, rounded up.
import json
import random { Rng }
import test_tabs { BrowserTab, becomes_true, css, open_blank_tab, wait }
import ./bitmap { Bitmap }
import ./link
import ./migration { Drawing, Migration, Stop }
import ./shapes { migration_with }

pub const header_height = 60.0

pub fn paper() -> Text { css("#paper") }

pub fn address_of(stops: [Stop]) -> Text {
  "/#{link.encode(Migration.of(stops) else panic("the places differ"))}"
}

pub fn open_page(address: Str = "/", browser: Str = "tab") -> BrowserTab {
  tab = open_blank_tab(browser: browser)
  tab.set_frame_rate(10)
  tab.visit(address)
  wait(200ms)
  tab
}

// In a window of another size, a pixel isn't a sky unit. If `is_gliding`, it has only just been
// resized from a laptop's, and the camera hasn't settled.
pub fn open_window(width: Int, height: Int, is_gliding: Bool = false) -> BrowserTab {
  tab = open_page()
  tab.resize(width, height)
  if not is_gliding { tab.reload() }
  wait(400ms)
  tab
}

// Presses at the first point and drags through the rest, without letting go.
pub fn drag_through(tab: BrowserTab, points: [(Int, Int)]) {
  for i, (x, y) in points {
    tab.point_at(paper(), F64(x), F64(y))
    if i == 0 { tab.pointer_down() }
  }
}

pub fn draw(tab: BrowserTab, points: [(Int, Int)]) {
  drag_through(tab, points)
  tab.pointer_up()
}

pub fn tally(tab: BrowserTab) -> Text {
  wait(300ms)
  tab.texts(css(".tally")).join("")
}

pub fn write(tab: BrowserTab, words: Str) {
  tab.click("Type words")
  tab.type("Your words", words)
  tab.click("Write it")
}

// The page with a drawing that was saved earlier, so there's nothing to undo, and Arrange in hand.
pub fn open_arranging(drawing: Drawing) -> BrowserTab {
  tab = open_page()
  save(tab, migration_with(drawing))
  tab.press("a")
  wait(200ms)
  tab
}

// Saves a migration in the browser. A page that's open hears of it, as it would from another tab.
pub fn save(tab: BrowserTab, migration: Migration) {
  tab.store(:local, "migration", json.encode(migration))
}

// Loads the page again, with any text or none as all that's saved.
pub fn reload_with(tab: BrowserTab, text: Str?) {
  tab.store(:local, "migration", text, is_heard: false)
  tab.reload()
}

pub fn saved_text(tab: BrowserTab) -> Text? { tab.stored(:local, "migration") }

pub fn saved_migration(tab: BrowserTab) -> Migration {
  text = saved_text(tab) else panic("a migration should have been saved")
  json.try_decode<Migration>(text) else panic("what's saved should be a migration")
}

pub fn saved_strokes(tab: BrowserTab) -> Drawing { saved_migration(tab).stop().strokes }

// What the page tells a screen reader about the selection, if Arrange is in hand.
pub fn selection_status(tab: BrowserTab) -> Text {
  tab.texts(css(".selection-tools [role=status]")).join("")
}

// A picture of the frame that's showing.
pub fn take_picture(tab: BrowserTab) -> Bitmap {
  saved = tab.downloads().size
  tab.click("Save a picture")
  expect becomes_true(5s, () => tab.downloads().size > saved)
  Bitmap(tab.downloads()[saved].body)
}

// Draws, visits a stop or presses one of these buttons, at random. Returns the button, if it was
// one.
pub fn wander(tab: BrowserTab, buttons: [Str], edit dice: Rng) -> Text? {
  choice = dice.below(buttons.size + 3)
  if buttons.get(choice) is some(button) {
    if not (tab.is_visible(button) and tab.is_enabled(button)) { return none }
    tab.click(button)
    return Text(button)
  }

  if choice == buttons.size {
    draw(tab, [(100 + dice.below(1000), 500)])
  } else {
    tab.click(css(".route li:nth-of-type({1 + dice.below(tab.count(css(".stop")))}) .stop"))
  }

  none
}
