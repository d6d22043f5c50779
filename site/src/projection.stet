// Where the sky falls on the canvases, which all cover the window.
import ./camera { Camera }
import ./placement { Placement }
import ./stroke { Stroke }
import ./vector { Vector }

// `scale` is a canvas's pixels to a sky unit, and `origin` is the pixel at which the flock's zero
// falls. Strokes are painted where they're flown, so they go by the placement too.
pub data Projection { scale: F64, origin: Vector, placement: Placement }

// `corner` is where the paper begins in the window, and `density` is a canvas's pixels to one of
// the window's.
pub fn Projection.new(camera: Camera, corner: Vector, density: F64) -> Projection {
  Projection {
    scale: camera.flock_lens.scale * density,
    origin: (corner + camera.flock_lens.to_pixel(Vector {})) * density,
    placement: camera.placement,
  }
}

pub fn Projection.pixels_of(self, stroke: Stroke) -> List<Vector> {
  @placement.flown([stroke])[0].places().map(place => @origin + place * @scale)
}
