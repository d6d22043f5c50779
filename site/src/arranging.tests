import test_tabs { BrowserTab, css }
import ./area { Area }
import ./link
import ./migration { Drawing }
import ./shapes { line, through }
import ./visitor {
  draw, open_arranging, open_page, save, saved_migration, saved_strokes, selection_status, tally,
  write,
}

with test_tabs

const buttons = ["Smaller", "Larger", "Duplicate", "Copy to a new stop", "Delete"]

fn with_all_selected(drawing: Drawing) -> BrowserTab {
  tab = open_arranging(drawing)
  tab.press("ctrl+a")
  tab
}

test "with the keys alone, a greeting can make room to be signed" {
  set_time_limit(120s)
  tab = open_page()
  write(tab, "Happy birthday")
  tab.press("a")
  tab.press("ctrl+a")
  expect selection_status(tab) == "23 strokes selected"
  for _ in 0..2 { tab.press("-") }
  for _ in 0..10 { tab.press("up") }
  write(tab, "Love from Sam")
  strokes = saved_strokes(tab)
  expect strokes.size == 38 and selection_status(tab) == "Nothing selected"
  for above in strokes[..23] {
    expect strokes[23..].all(below => Area.of(above).y.high < Area.of(below).y.low)
  }

  tab.click("Send")
  address = tab.value("Link")
  expect link.decode(address.cut('#').1 else "")?.stop().strokes == strokes
}

test "ten of Smaller and ten of Larger leave every point where it began" {
  set_time_limit(120s)
  tab = open_page()
  write(tab, "Happy birthday")
  typed = saved_strokes(tab)
  tab.click("Arrange")
  tab.click("Select all")
  for _ in 0..10 { tab.click("Smaller") }
  expect saved_strokes(tab) != typed and not tally(tab).starts_with("422")
  tab.click("Select all")
  for _ in 0..10 { tab.click("Larger") }
  expect saved_strokes(tab) == typed
  expect tally(tab) == "422 terns on 23 strokes, 178 flying free"
}

test "each key is one step to undo, and is saved" {
  set_time_limit(120s)
  tab = with_all_selected([line(0, 0, 160, 0)])
  steps = [
    ("right", line(10, 0, 170, 0)),
    ("down", line(10, 10, 170, 10)),
    ("left", line(0, 10, 160, 10)),
    ("up", line(0, 0, 160, 0)),
    ("-", line(16, 0, 144, 0)),
    ("=", line(0, 0, 160, 0)),
    ("+", line(-20, 0, 180, 0)),
  ]
  for (key, stroke) in steps {
    tab.press(key)
    expect saved_strokes(tab) == [stroke]
  }

  for (_, stroke) in reverse steps {
    expect saved_strokes(tab) == [stroke]
    tab.click("Undo")
  }

  expect saved_strokes(tab) == [line(0, 0, 160, 0)] and tab.is_disabled("Undo")
}

test "neither selecting nor a key that changes nothing is a step to undo" {
  tab = with_all_selected([line(616, 0, 640, 18)])
  tab.press("right")
  tab.press("-")
  expect selection_status(tab) == "1 stroke selected" and tab.is_disabled("Undo")
}

fn dots(count: Size, offset: Int = 0) -> Drawing {
  List.filled_by(count, i => through([(i * 8 - 300 + offset, offset)]))
}

test "75 dots can be duplicated, and the copies deleted" {
  set_time_limit(120s)
  tab = with_all_selected(dots(75))
  tab.click("Duplicate")
  expect saved_strokes(tab) == dots(75) + dots(75, offset: 20)
  expect selection_status(tab) == "75 strokes selected"
  tab.click("Delete")
  expect saved_strokes(tab) == dots(75) and selection_status(tab) == "Nothing selected"

  // The button that has the focus is disabled by now.
  tab.press("ctrl+a")
  expect selection_status(tab) == "75 strokes selected"
}

test "76 dots can't be duplicated, and stay selected" {
  tab = with_all_selected(dots(76))
  tab.click("Duplicate")
  expect tab.is_visible("A sky holds 150 strokes, and that would make 152.")
  expect saved_strokes(tab) == dots(76) and tab.is_disabled("Undo")
  expect selection_status(tab) == "76 strokes selected"
}

test "deleting a copy leaves its identical original, and deleting that hands back the pen" {
  tab = with_all_selected([line(600, 280, 640, 300)])
  tab.click("Duplicate")
  tab.press("delete")
  expect saved_strokes(tab) == [line(600, 280, 640, 300)]
  tab.press("ctrl+a")
  tab.press("backspace")
  expect saved_strokes(tab) == [] and tab.attribute("Pen", "aria-pressed") == "true"
}

test "a selection can be copied to new stops until there are eight" {
  set_time_limit(120s)
  tab = with_all_selected([line(0, 0, 160, 0)])
  for _ in 0..7 { tab.click("Copy to a new stop") }
  expect tab.is_disabled("Copy to a new stop") and selection_status(tab) == "1 stroke selected"
  expect saved_migration(tab).stops.count(stop => stop.strokes == [line(0, 0, 160, 0)]) == 8
}

test "the new buttons and keys come only with Arrange, which an empty sky doesn't offer" {
  tab = open_page()
  tab.press("a")
  expect tab.is_disabled("Arrange")
  draw(tab, [(200, 100), (600, 100)])
  tab.press("ctrl+a")
  for label in buttons { expect not tab.is_visible(label) }
  expect not tab.is_visible("Select all")
  tab.click("Arrange")
  for label in buttons { expect tab.is_disabled(label) }
  tab.click("Select all")
  for label in buttons { expect tab.is_enabled(label) }
}

test "Escape, undo, redo, playing, another tool or stop, and another tab drop the selection" {
  set_time_limit(120s)

  // Both stops have the same drawing, so going to the other changes no stroke.
  tab = with_all_selected([line(0, 0, 160, 0)])
  tab.click("Copy to a new stop")
  for way in ["escape", "Undo", "Redo", "Play", "Pen", "Eraser", "Greenland", "tab"] {
    tab.press("ctrl+a")
    expect selection_status(tab) == "1 stroke selected"
    match way {
      "escape" => tab.press(way)
      "tab" => {
        var theirs = saved_migration(tab)
        theirs.relocate(:azores)
        save(tab, theirs)
      }
      else => tab.click(way)
    }

    if way == "Play" { tab.click("Back to drawing") }
    tab.press("a")
    expect selection_status(tab) == "Nothing selected"
  }
}

test "keys in a dialog, a menu or the row of stops leave the selection alone" {
  set_time_limit(120s)
  tab = with_all_selected([line(0, 0, 160, 0)])
  tab.click("Copy to a new stop")
  tab.click("Iceland")
  tab.click("Arrange")
  tab.click("Type words")
  for key in ["-", "left", "backspace", "escape"] { tab.press(key) }
  tab.click("Change this stop")
  for key in ["down", "right", "backspace", "escape"] { tab.press(key) }
  expect selection_status(tab) == "1 stroke selected"
  tab.click("Change this stop")
  tab.click("Namibia")
  tab.focus(css(".route li:nth-of-type(2) button:not(.stop)"))
  for key in ["space", "left", "escape", "space", "left", "space"] { tab.press(key) }
  expect saved_migration(tab).stops.map(stop => stop.place) == [:namibia, :greenland]
  expect saved_strokes(tab) == [line(0, 0, 160, 0)]
  expect selection_status(tab) == "1 stroke selected"
}

test "Undo keeps a hundred steps, and each repeat of a held key is one" {
  set_time_limit(120s)
  tab = with_all_selected([line(-600, 0, -500, 0)])
  tab.key_down("right")
  for _ in 1..103 { tab.key_repeat("right") }
  tab.key_up("right")
  expect saved_strokes(tab) == [line(430, 0, 530, 0)]
  for _ in 0..99 { tab.press("ctrl+z") }
  tab.click("Undo")
  expect saved_strokes(tab) == [line(-570, 0, -470, 0)] and tab.is_disabled("Undo")
}
