import test_tabs { BrowserTab, css, role, wait }
import ./migration { Stop }
import ./pixels { painted_along }
import ./shapes { line, migration_with, through }
import ./visitor {
  address_of, drag_through, draw, open_page, save, saved_migration, saved_text, tally, write,
}

with test_tabs

fn from_namibia() -> Text {
  address_of([Stop { place: :namibia, strokes: [line(0, 0, 400, 0)] }])
}

fn copy_link(tab: BrowserTab) -> Text {
  tab.click("Send")
  tab.click("Copy link")
  tab.copied() else panic("nothing was copied")
}

test "there's nothing to send until something is drawn" { expect open_page().is_disabled("Send") }

test "a friend who opens the link sees the same drawing, from its first stop" {
  set_time_limit(120s)
  sender = open_page()
  draw(sender, [(200, 100), (600, 100)])
  for _ in 0..2 { sender.click("Add a stop") }
  draw(sender, [(200, 200), (300, 200)])
  address = copy_link(sender)
  expect sender.value("Link") == address and sender.is_visible("Copied. Paste it into a message.")
  expect sender.has_text(role(:dialog), "fly your 2 stops.")
  sender.close()

  friend = open_page(address: "/#{address.cut('#').1 else ""}", browser: "friend")
  expect friend.texts(css(".stop")) == ["Greenland 74°N", "Farne Islands 56°N"]
  wait(5s)
  expect painted_along(friend, (230, 100), (590, 100)) == 10
}

test "a link has the stroke that was still under the pen when Send was pressed" {
  tab = open_page()
  draw(tab, [(200, 100), (600, 100)])
  drag_through(tab, [(200, 200), (300, 200)])
  tab.press_in("Send", "enter")
  tab.pointer_up()
  sent = link.decode(tab.value("Link").cut('#').1 else "")
  expect sent?.stop().strokes == [line(-440, -200, -40, -200), line(-440, -100, -340, -100)]
}

test "a greeting leaves one's own drawing alone, and Back returns to it" {
  tab = open_page()
  draw(tab, [(200, 200), (300, 200)])
  tab.visit(from_namibia())
  expect tally(tab) == "27 terns on 1 stroke, 573 flying free"
  tab.click("Write one back")
  expect tally(tab) == "9 terns on 1 stroke, 591 flying free"
  tab.back()
  expect tally(tab) == "27 terns on 1 stroke, 573 flying free"
  tab.forward()
  expect tally(tab) == "9 terns on 1 stroke, 591 flying free"
  tab.reload()
  expect tally(tab) == "9 terns on 1 stroke, 591 flying free"
}

test "a greeting that interrupts a stroke saves that stroke, and nothing of its own" {
  tab = open_page()
  drag_through(tab, [(200, 200), (300, 200)])
  tab.visit(from_namibia())
  tab.pointer_up()
  expect tally(tab) == "27 terns on 1 stroke, 573 flying free"
  expect saved_migration(tab).stops
    == [Stop { place: :greenland, strokes: [line(-440, -100, -340, -100)] }]
}

test "a drawing in the far corner of the sky is flown, and the flock is there to write back" {
  set_time_limit(120s)
  cross = [line(24_000, 24_000, 24_400, 24_000), line(24_200, 23_800, 24_200, 24_200)]
  tab = open_page(address: address_of([Stop { place: :namibia, strokes: cross }]))
  wait(5s)
  expect painted_along(tab, (470, 300), (830, 300)) == 10
  tab.click("Write one back")
  expect tally(tab) == "600 terns flying free"
  draw(tab, [(200, 100), (600, 100)])
  wait(5s)
  expect painted_along(tab, (230, 100), (590, 100)) == 10
  expect saved_text(tab) is some(saved) and saved.contains(`{"x":-440,"y":-200}`)
}

test "a link to a scribble of one unit is flown as a dot, and the flock flies on" {
  speck = through(List.filled_by(7, i => (i % 2, i % 2)))
  tab = open_page(address: address_of([Stop { place: :namibia, strokes: [speck] }]))
  expect tally(tab) == "8 terns on 1 stroke, 592 flying free"
  tab.click("Write one back")
  expect tally(tab) == "600 terns flying free"
}

test "a link that was cut short is explained, over a sky to draw on" {
  tab = open_page(address: from_namibia().first_bytes(10))
  expect tab.is_visible("This greeting's link is damaged. Ask for it to be sent again, in full.")
  draw(tab, [(200, 200), (300, 200)])
  expect tally(tab) == "9 terns on 1 stroke, 591 flying free"
}

test "a link with one wrong character is explained too, and isn't played" {
  tab = open_page()
  draw(tab, [(440, 300), (840, 300)])
  sent = "/#{copy_link(tab).cut('#').1 else ""}"
  friend = open_page(address: sent, browser: "friend")
  expect tally(friend) == "27 terns on 1 stroke, 573 flying free"

  // These characters have the line's length.
  friend.visit(sent.replace("CQAw", "CQaw"))
  expect tally(friend) == "600 terns flying free"
  expect friend.is_visible("This greeting's link is damaged. Ask for it to be sent again, in full.")
}

test "a link is called damaged even if its wrong character means something in an address" {
  set_time_limit(120s)
  (tab, whole) = (open_page(), from_namibia())
  for wrong in ["%", "#", "?", "/", "=", " ", "é"] {
    for at in [2, 3, 4, 8, 14, whole.size - 1] {
      tab.visit("{whole[..at]}{wrong}{whole[at + 1..]}")
      expect tab.has_text(css("main"), "damaged")
      tab.visit(whole)
      expect not tab.has_text(css("main"), "damaged")
    }
  }
}

test "a link that was sent before they had checks still opens, unless it's cut short" {
  tab = open_page(address: "/#AQEAAQK4fgCQAwA")
  expect tally(tab) == "27 terns on 1 stroke, 573 flying free"
  tab.visit("/#AQEAAQK4fgCQ")
  expect tally(tab) == "600 terns flying free" and tab.has_text(css("main"), "damaged")
}

test "the notice of a damaged link goes when the whole link is opened" {
  tab = open_page(address: from_namibia().first_bytes(10))
  expect tab.has_text(css("main"), "damaged")
  tab.visit(from_namibia())
  expect tally(tab) == "27 terns on 1 stroke, 573 flying free"
  expect not tab.has_text(css("main"), "damaged")
}

test "the dialog for words doesn't come back after Back has closed it" {
  tab = open_page(address: from_namibia())
  tab.click("Write one back")
  tab.click("Type words")
  expect tab.is_visible(role(:dialog))
  tab.back()
  tab.click("Write one back")
  expect not tab.is_visible(role(:dialog))
}

// All that shows at a greeting, and then on going back to one's own sky.
fn there_and_back(tab: BrowserTab) -> (Text, Text) {
  tab.visit(from_namibia())
  wait(1s)
  there = tab.screen()
  tab.click("Write one back")
  wait(1s)
  (there, tab.screen())
}

test "a greeting, and the sky after it, look the same whatever was open before" {
  set_time_limit(120s)
  tab = open_page()
  draw(tab, [(200, 200), (300, 200)])
  expected = there_and_back(tab)
  for button in ["Type words", "Send", "Change this stop", "Play"] {
    tab.click(button)
    expect there_and_back(tab) == expected
  }

  for size in [5, 10] { tab.visit(from_namibia().first_bytes(size)) }
  expect there_and_back(tab) == expected
}

test "only a long link comes with a warning" {
  tab = open_page()
  draw(tab, [(200, 200), (300, 200)])
  tab.click("Send")
  expect tab.count(css("dialog .warning")) == 0
  tab.click("Close")

  scribble = through(List.filled_by(1000, i => (i % 2 * 300, i % 3 * 100)))
  save(tab, migration_with([scribble]))
  tab.click("Send")
  expect tab.count(css("dialog .warning")) == 1
}

test "a whole link that has no strokes is called damaged, and nothing is saved" {
  tab = open_page(address: "/#AQEAAA")
  expect tab.is_visible("This greeting's link is damaged. Ask for it to be sent again, in full.")
  expect tally(tab) == "600 terns flying free" and saved_text(tab) is none
}

test "the example in README.md runs as it's shown" {
  fragment = "#v29941e83fAQEABAKkf41_ZOYBAjONf2TmAQKWfwCPAQAC-ACNf2TmAQ"
  sender = open_page()
  write(sender, "Hi")
  expect tally(sender) == "63 terns on 4 strokes, 537 flying free"
  expect copy_link(sender).ends_with(fragment)
  friend = open_page(address: "/{fragment}", browser: "friend")
  expect tally(friend) == "63 terns on 4 strokes, 537 flying free"
}
