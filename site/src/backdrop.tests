import test_tabs { css, wait }
import ./visitor { open_page }

with test_tabs

test "the horizon is at the foot of the paper, in a window of any size" {
  tab = open_page()
  expect tab.color_at(css("#scenery"), 720.0, 656.0).r > 220
  expect tab.color_at(css("#scenery"), 720.0, 760.0).r < 40

  tab.resize(1280, 500)
  wait(200ms)
  expect tab.color_at(css("#scenery"), 720.0, 357.0).r > 220
  expect tab.color_at(css("#scenery"), 720.0, 460.0).r < 40
}
