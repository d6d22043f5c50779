// The frame around a selection, and its handles. All of this is in the paper's pixels, since a
// finger is the same size whatever the scale.
import ./area { Area }
import ./bounds { Bounds }
import ./lens { Lens }
import ./pose { Corner }
import ./vector { Vector }

const padding = 8.0
const handle_radius = 6.0

// A finger has to fit between the handles.
const least_side = 44.0

pub type Frame { pub readonly box: Bounds, paper: Bounds }

// A frame keeps to the paper, where its handles can be reached.
pub fn Frame.new(area: Area, lens: Lens) -> Frame {
  paper = Bounds { low: Vector {}, high: lens.paper }
  tight = Bounds { low: lens.to_pixel(area.bounds().low), high: lens.to_pixel(area.bounds().high) }
  padded = tight.grown(padding)
  shown = Bounds { low: paper.nearest(padded.low), high: paper.nearest(padded.high) }
  half = Vector { x: max(shown.size().x, least_side), y: max(shown.size().y, least_side) } * 0.5
  middle = paper.grown(-least_side / 2.0).nearest(shown.middle())
  Frame { box: Bounds { low: middle - half, high: middle + half }, paper }
}

pub fn Frame.handle(self, corner: Corner) -> Vector {
  x = if corner.is_left { @box.low.x } else { @box.high.x }
  y = if corner.is_top { @box.low.y } else { @box.high.y }
  @paper.grown(-handle_radius).nearest(Vector { x, y })
}
