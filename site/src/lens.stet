// How the sky is fitted to the paper, which is the part of the window that can be drawn on.
import ./area { Area }
import ./bounds { Bounds }
import ./vector { Vector }

// Every window shows about this many square units of sky, so the flock suits a phone or a wall.
const usual_area = 1280.0 * 600.0

// `middle` is the place in the sky that's at the middle of the paper, and `scale` is the pixels to
// a sky unit. The paper's size is in pixels.
pub data Lens { paper_size: Vector, middle: Vector = Vector {}, scale: F64 }

pub fn Lens.new(paper_size: Vector) -> Lens {
  Lens { paper_size, scale: max(paper_size.x * paper_size.y / usual_area, 0.01).sqrt() }
}

// How far the paper reaches from its middle, in sky units.
pub fn Lens.extent(self) -> Vector { @paper_size * (0.5 / @scale) }

// The part of the sky that's on the paper.
pub fn Lens.in_view(self) -> Bounds {
  Bounds { low: @middle - @extent(), high: @middle + @extent() }
}

// The same to the nearest whole units, which is as far as a selection can be moved or resized.
pub fn Lens.limits(self) -> Area { Area.nearest(@in_view()) }

// A pixel is measured from the paper's top left corner.
pub fn Lens.to_pixel(self, place: Vector) -> Vector {
  (place - @middle) * @scale + @paper_size * 0.5
}

pub fn Lens.to_pixels(self, bounds: Bounds) -> Bounds {
  Bounds { low: @to_pixel(bounds.low), high: @to_pixel(bounds.high) }
}

pub fn Lens.to_sky(self, pixel: Vector) -> Vector {
  (pixel - @paper_size * 0.5) * (1.0 / @scale) + @middle
}
