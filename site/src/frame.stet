// The frame around a selection, and its handles. All of this is in the paper's pixels, since a
// finger is the same size whatever the scale.
import ./area { Area }
import ./bounds { Bounds }
import ./lens { Lens }
import ./pose { Corner }
import ./vector { Vector }

const padding = 8.0
const handle_radius = 6.0

// How far from a handle's middle it can be taken hold of.
const mouse_reach = 12.0
const finger_reach = 22.0

// A finger has to fit between the handles.
const least_side = 44.0

pub type Grip = body | handle(Corner)

// `paper_box` is the whole of the paper.
pub type Frame { pub readonly box: Bounds, paper_box: Bounds }

// A frame keeps to the paper, where its handles can be reached.
pub fn Frame.new(area: Area, lens: Lens) -> Frame {
  paper_box = Bounds { low: Vector {}, high: lens.paper_size }
  padded = lens.to_pixels(area.bounds()).grown(padding)
  shown = Bounds { low: paper_box.nearest(padded.low), high: paper_box.nearest(padded.high) }
  half = Vector { x: max(shown.size().x, least_side), y: max(shown.size().y, least_side) } * 0.5
  middle = paper_box.grown(-least_side / 2.0).nearest(shown.middle())
  Frame { box: Bounds { low: middle - half, high: middle + half }, paper_box }
}

pub fn Frame.handle(self, corner: Corner) -> Vector {
  x = if corner.is_left { @box.low.x } else { @box.high.x }
  y = if corner.is_top { @box.low.y } else { @box.high.y }
  @paper_box.grown(-handle_radius).nearest(Vector { x, y })
}

// What a press takes hold of, if anything. No handle reaches more than halfway to the middle, so a
// small selection can still be moved.
pub fn Frame.grip_at(self, pixel: Vector, is_finger: Bool) -> Grip? {
  reach = min(if is_finger { finger_reach } else { mouse_reach }, pixel.distance_to(@box.middle()))
  nearest = try Corner.all.min_by(corner => pixel.distance_to(@handle(corner)).ordered_bits())
  if pixel.distance_to(@handle(nearest)) < reach { return :handle(nearest) }
  if @box.nearest(pixel) == pixel { :body } else { none }
}
