import test_tabs { wait }
import ./bitmap { Bitmap }
import ./vector { Vector }
import ./visitor { draw, open_page, take_picture }

with test_tabs

fn is_red(picture: Bitmap, pixel: Vector) -> Bool {
  color = picture.color_at(pixel.x.to_int_clamped(), pixel.y.to_int_clamped())
  color.r > 170 and color.r - color.g > 70
}

// The white pixels that are a little way along the stroke from a bill, and out to each side. That
// leaves out the next bird's tail, which is white too.
fn wing_beside(picture: Bitmap, bill: Vector, way: Vector) -> Int {
  var white = 0
  for along in 3..12 {
    for aside in -12..=12 {
      if aside.abs() < 4 { continue }
      pixel = bill + way * F64(along) + way.turned_right() * F64(aside)
      color = picture.color_at(pixel.x.to_int_clamped(), pixel.y.to_int_clamped())
      if min(color.r, color.b) > 190 { white += 1 }
    }
  }

  white
}

// The red pixels along the middle of a stroke that runs between two pixels of a picture.
fn bills_between(picture: Bitmap, from: Vector, to: Vector) -> List<Vector> {
  way = (to - from).direction()
  var bills = List<Vector>()
  for along in 50..from.distance_to(to).to_int_clamped() - 50 {
    for aside in -6..=6 {
      pixel = from + way * F64(along) + way.turned_right() * F64(aside)
      if is_red(picture, pixel) { bills.push(pixel) }
    }
  }

  bills
}

// A bird that's painted backward has its wings ahead of its bill, and one that's painted sideways,
// or with its heading mirrored, has them beside it on some of these strokes.
test "the birds on a stroke face the way that it was drawn" {
  set_time_limit(120s)
  tab = open_page()
  tab.resize(900, 700, pixel_ratio: 2.0)

  // Iceland's sky is dark, and has no red or white in it to speak of.
  tab.click("Add a stop")
  wait(2s)
  strokes = [
    [(60, 40), (260, 40)],
    [(840, 40), (640, 40)],
    [(100, 120), (100, 320)],
    [(800, 320), (800, 120)],
    [(240, 140), (400, 300)],
    [(500, 300), (660, 140)],
  ]
  for stroke in strokes { draw(tab, stroke) }
  wait(6s)
  picture = take_picture(tab)
  for stroke in strokes {
    // The paper starts 60 pixels down the window.
    [from, to] = stroke.map(((x, y)) => Vector { x: F64(x), y: F64(y + 60) } * 2.0)
      else panic("a line has two ends")
    way = (to - from).direction()
    bills = bills_between(picture, from, to)
    expect bills.size >= 8

    // Birds weave, so a neighbor can be in the way of any one of them.
    behind = bills.sum(bill => wing_beside(picture, bill, way * -1.0))
    ahead = bills.sum(bill => wing_beside(picture, bill, way))
    expect behind > 20 * bills.size and behind > 3 * ahead
  }
}
