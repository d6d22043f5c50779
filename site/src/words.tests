import test_tabs { role }
import ./visitor { drag_through, draw, open_page, paper, tally, write }

with test_tabs

test "words can be written with the keys alone, and are undone in one step" {
  tab = open_page()
  tab.press("t")
  tab.type("Your words", "ii")
  tab.press("enter")

  // Each I is a line of 232 units.
  expect tally(tab) == "34 terns on 2 strokes, 566 flying free"
  expect not tab.is_visible(role(:dialog))
  tab.press("ctrl+z")
  expect tally(tab) == "600 terns flying free"
}

test "words that can't be written are explained, and stay to be put right" {
  tab = open_page()
  write(tab, " ")
  expect tab.texts(role(:alert)) == ["Type a word or two first."]
  tab.type("Your words", "hi 鳥")
  expect tab.count(role(:alert)) == 0
  tab.click("Write it")
  expect tab.texts(role(:alert)) == ["The terns can't spell “鳥”, but you can draw it for them."]
  expect tab.value("Your words") == "hi 鳥" and tally(tab) == "600 terns flying free"
}

test "words never go over a drawing" {
  tab = open_page()
  draw(tab, [(20, 20), (1260, 580)])
  write(tab, "hello")
  expect tab.texts(role(:alert)) == ["That won't fit in this sky. Try fewer words, or add a stop."]
}

test "a canceled dialog writes nothing, and starts empty next time" {
  tab = open_page()
  tab.click("Type words")
  tab.type("Your words", "pet")
  tab.press("escape")
  tab.click("Type words")
  expect tab.value("Your words") == "" and tab.is_disabled("Undo")
}

test "opening the dialog in the middle of a stroke ends the stroke" {
  tab = open_page()
  drag_through(tab, [(200, 200), (300, 200)])
  tab.press("t")
  tab.press("escape")
  tab.point_at(paper(), 900.0, 500.0)
  tab.pointer_up()
  expect tally(tab) == "9 terns on 1 stroke, 591 flying free" and tab.is_enabled("Undo")
}
