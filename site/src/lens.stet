// How the sky is fitted to the paper, which is the part of the window that can be drawn on.
import ./bounds { Bounds }
import ./vector { Vector }

// Every window shows about this many square units of sky, so the flock suits a phone or a wall.
const usual_area = 1280.0 * 600.0

// `middle` is the place in the sky that's at the middle of the paper, and `scale` is the pixels to
// a sky unit. The paper's size is in pixels.
pub data Lens { paper: Vector, middle: Vector = Vector {}, scale: F64 }

pub fn Lens.new(paper: Vector) -> Lens {
  Lens { paper, scale: max(paper.x * paper.y / usual_area, 0.01).sqrt() }
}

// How far the paper reaches from its middle, in sky units.
pub fn Lens.extent(self) -> Vector { @paper * (0.5 / @scale) }

// The part of the sky that's on the paper.
pub fn Lens.sheet(self) -> Bounds {
  Bounds { low: @middle - @extent(), high: @middle + @extent() }
}

// A pixel is measured from the paper's top left corner.
pub fn Lens.to_pixel(self, place: Vector) -> Vector { (place - @middle) * @scale + @paper * 0.5 }

pub fn Lens.to_pixels(self, bounds: Bounds) -> Bounds {
  Bounds { low: @to_pixel(bounds.low), high: @to_pixel(bounds.high) }
}

pub fn Lens.to_sky(self, pixel: Vector) -> Vector {
  (pixel - @paper * 0.5) * (1.0 / @scale) + @middle
}
