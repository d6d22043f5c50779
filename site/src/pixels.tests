// Looks for birds on the page's canvas. Every place here is a pixel of the paper.
import test_tabs { BrowserTab, css }
import ./lens { Lens }
import ./stroke { Stroke }
import ./tracing { trace_stroke }
import ./vector { Vector }
import ./visitor { header_height }

// A mark is there if a pixel within `reach` to either side is more opaque than `opacity`, of 255.
//
// - A `wake` is 66 at its full strength, so this finds that, the guide or a bird. Birds weave, so
//   it may be off to one side.
// - A `faint_wake` is one that falls between pixels, where it's only 33.
// - A `bird` is solid, which tells it from the guide's 140 when that's showing along the same line.
pub table Mark | opacity: Int | reach: Int {
  faint_wake   | 30           | 4
  wake         | 50           | 4
  bird         | 230          | 0
}

// A wake can have just one pixel at its full strength, so none within reach is skipped.
pub fn is_painted(
  tab: BrowserTab,
  place: Vector,
  mark: Mark = :wake,
  aside: Vector = Vector { y: 1.0 },
) -> Bool {
  // Reading a pixel is slow, so the likeliest come first.
  for weave in [0, -2, 2, -4, 4, -1, 1, -3, 3] {
    if weave.abs() > mark.reach { continue }
    pixel = place + aside * F64(weave)
    if tab.color_at(css("#birds"), pixel.x, pixel.y + header_height).a > mark.opacity {
      return true
    }
  }

  false
}

// Of some places along a level line, how many are painted.
pub fn painted_along(
  tab: BrowserTab,
  from: (Int, Int),
  to: (Int, Int),
  mark: Mark = :wake,
  places: Int = 10,
) -> Int {
  var painted = 0
  for number in 0..places {
    x = from.0 + (to.0 - from.0) * number / places
    y = from.1 + (to.1 - from.1) * number / places
    if is_painted(tab, Vector { x: F64(x), y: F64(y) }, mark: mark) { painted += 1 }
  }

  painted
}

// The same for a stroke of any shape, which is seen through a lens. Its wakes fall anyhow on the
// pixels, so a faint one counts.
pub fn painted_on(tab: BrowserTab, stroke: Stroke, lens: Lens, places: Int) -> Int {
  along = trace_stroke(stroke).map(waypoint => waypoint.place)
  var painted = 0
  for number in 1..=places {
    at = along.size * number / (places + 1)
    aside = (along[at] - along[at - 1]).direction().turned_right() * lens.scale
    if is_painted(tab, lens.to_pixel(along[at]), mark: :faint_wake, aside: aside) { painted += 1 }
  }

  painted
}
