import test_tabs { role }
import ./visitor { open_page }

with test_tabs

test "the page opens on a passing flock" {
  tab = open_page()
  expect tab.is_visible(role(:img, "600 terns flying free"))
}
