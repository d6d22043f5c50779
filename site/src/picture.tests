import test_tabs { TestColor, css, wait }
import ./shapes { line }
import ./visitor { draw, open_arranging, open_page, take_picture }

with test_tabs

test "a picture is a PNG of the window, named for its stop" {
  tab = open_page()
  tab.resize(400, 500)
  tab.click("Add a stop")
  wait(200ms)
  tab.click("Save a picture")
  wait(1s)
  [file] = tab.downloads() else panic("there should be one download")
  expect file.name == "Terns over Iceland.png"
  expect file.body[1..].starts_with("PNG")
  expect file.body.be32(16) == 400 and file.body.be32(20) == 500
}

fn over(top: TestColor, under: TestColor) -> List<Int> {
  [(top.r, under.r), (top.g, under.g), (top.b, under.b)]
    .map(((above, below)) => (above * top.a + below * (255 - top.a)) / 255)
    .list()
}

test "a picture has the birds over the scenery, just as they're shown, and none of the controls" {
  set_time_limit(120s)
  density = each(1, 2)
  tab = open_page()
  tab.resize(600, 500, pixel_ratio: F64(density))
  tab.click("Add a stop")
  wait(2s)
  draw(tab, [(100, 100), (500, 100)])
  wait(4s)

  // The first places are along the stroke, the next run from the top of the sky to the sea, and the
  // last is under a button.
  button = tab.bounding_box("Send")
  places = List.filled_by(60, i => (270 + i, 160))
    + List.filled_by(10, i => (30 + 60 * i, 5 + 54 * i))
    + [((button.x + 12.0).to_int_clamped(), (button.y + 8.0).to_int_clamped())]
  var layers = List<(TestColor, TestColor)>()
  for (x, y) in places {
    // This is well inside a pixel at either density, where its corner could round to the next.
    (across, down) = (F64(x) + 0.25, F64(y) + 0.25)
    layers.push(
      (tab.color_at(css("#birds"), across, down), tab.color_at(css("#scenery"), across, down))
    )
  }

  expect layers.count(((birds, _)) => birds.a > 200) >= 5
  picture = take_picture(tab)
  expect picture.width == 600 * density and picture.height == 500 * density
  for i, (x, y) in places {
    saved = picture.color_at(x * density, y * density)
    shown = over(layers[i].0, layers[i].1)

    // Blending rounds each channel a little.
    expect saved.a == 255
    for channel, value in [saved.r, saved.g, saved.b] { expect (value - shown[channel]).abs() <= 2 }
  }
}

test "a picture shows no frame or handles, and a selected stroke looks like any other" {
  set_time_limit(120s)
  tab = open_arranging([line(-440, -270, -40, -270)])
  tab.set_reduced_motion(true)
  plain = take_picture(tab)
  tab.press("ctrl+a")
  wait(100ms)
  expect tab.is_visible(css(".frame"))
  selected = take_picture(tab)
  expect selected.color_at(400, 90).r > selected.color_at(400, 80).r + 50

  // This takes in the left end of the frame, which no bird has reached yet.
  for x in 180..220 {
    for y in 55..125 {
      (one, other) = (plain.color_at(x, y), selected.color_at(x, y))
      for gap in [one.r - other.r, one.g - other.g, one.b - other.b] { expect gap.abs() <= 2 }
    }
  }
}
