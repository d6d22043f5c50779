import test_tabs { wait }
import ./visitor { open_page }

with test_tabs

test "a picture is a PNG of the window, named for its stop" {
  tab = open_page()
  tab.resize(400, 500)
  tab.click("Add a stop")
  wait(200ms)
  tab.click("Save a picture")
  wait(1s)
  [file] = tab.downloads() else panic("there should be one download")
  expect file.name == "Terns over Iceland.png"
  expect file.body[1..].starts_with("PNG")
  expect file.body.be32(16) == 400 and file.body.be32(20) == 500
}
