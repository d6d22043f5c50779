// Keeps the scenery on its canvas, and fades it from one place to the next.
import browser
import ./landscapes { landscape_of }
import ./layer { Layer }
import ./places { Place }
import ./scenery { Vista, paint_scenery }
import ./vector { Vector }

const fade_time = 1.6

// Scenery is slow to paint, so it's kept as a picture.
pub type Backdrop {
  pen: CanvasRenderingContext2D,
  picture: Layer<Vista, Place>,
  fade_left: F64 = 0.0,
}

pub fn Backdrop.on(canvas: HTMLCanvasElement) -> Backdrop? {
  Backdrop { pen: try canvas.get_context("2d"), picture: try Layer.behind<Vista, Place>(canvas) }
}

// `horizon` is how far down the window the sea begins.
pub fn Backdrop.show(edit self, place: Place, horizon: F64, seconds: F64) {
  size = Vector { x: F64(@pen.canvas.client_width), y: F64(@pen.canvas.client_height) }
  vista = Vista { size, horizon }
  fits = @picture.fits(vista)
  if not @picture.catch_up(vista, [place]).is_empty() {
    paint_scenery(@picture.pen, landscape_of(place), vista)

    // Resizing wipes a canvas, which leaves nothing to fade from.
    @fade_left = if fits { fade_time } else { seconds }
  }

  if @fade_left > 0.0 {
    // Each coat covers its share of what's left of the old picture, and the last is opaque.
    @pen.global_alpha = min(seconds / @fade_left, 1.0)
    @pen.draw_image(@picture.pen.canvas, 0, 0)
    @fade_left -= seconds
  }
}
