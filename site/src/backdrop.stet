// Keeps the scenery on its canvas, and fades it from one place to the next.
import browser
import ./landscapes { landscape_of }
import ./places { Place }
import ./resets { kept_canvas }
import ./scenery { Frame, paint_scenery }

const fade_time = 1.6

data Painted { place: Place, frame: Frame, width: Int }

// Scenery is slow to paint, so it's kept as a picture, along with what it was painted for.
pub type Backdrop {
  pen: CanvasRenderingContext2D,
  picture: OffscreenCanvas,
  painted: Painted? = none,
  fade_left: F64 = 0.0,
}

pub fn Backdrop.new(pen: CanvasRenderingContext2D) -> Backdrop {
  Backdrop { pen, picture: kept_canvas(1, 1) }
}

pub fn Backdrop.show(edit self, place: Place, frame: Frame, seconds: F64) {
  (width, height) = (@pen.canvas.width, @pen.canvas.height)
  fits = @painted is some(painted) and painted.frame == frame and painted.width == width
  if not fits or @painted?.place != place {
    @picture.width = width
    @picture.height = height
    paint_scenery(@picture, landscape_of(place), frame)
    @painted = Painted { place, frame, width }

    // Resizing wipes a canvas, which leaves nothing to fade from.
    @fade_left = if fits { fade_time } else { seconds }
  }

  if @fade_left > 0.0 {
    // Each coat covers its share of what's left of the old picture, and the last is opaque.
    @pen.global_alpha = min(seconds / @fade_left, 1.0)
    @pen.draw_image(@picture, 0, 0)
    @fade_left -= seconds
  }
}
