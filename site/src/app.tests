import test_tabs { open_tab, role, wait }

with test_tabs

test "the page opens on a passing flock" {
  tab = open_tab("/")
  wait(1s)
  expect tab.is_visible(role(:img, "A flock of terns"))
}
