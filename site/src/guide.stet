// Paints the strokes themselves, which show while someone is working on them.
import browser
import ./migration { Drawing }
import ./painter { Projection }
import ./placement { Placement }
import ./resets { kept_canvas }
import ./stroke { Stroke }

const color = "rgb(255 214 170)"
const full_opacity = 0.55

// In sky units.
pub const line_width = 3.0

// All that decides which of a canvas's pixels a stroke covers.
pub data View { placement: Placement, projection: Projection, width: Int, height: Int }

// A full sky is slow to paint, so it's kept as a picture, along with what that was painted for.
pub type Guide { picture: OffscreenCanvas, view: View? = none, strokes: List<Stroke> = [] }

pub fn Guide.new() -> Guide { Guide { picture: kept_canvas(1, 1) } }

// The canvas has to be blank, since the last stroke rubs out whatever is under it.
pub fn Guide.paint(
  edit self,
  pen: CanvasRenderingContext2D,
  strokes: Drawing,
  strength: F64,
  placement: Placement,
  projection: Projection,
  is_settled: Bool,
) {
  last = strokes.last() else return
  view = View { placement, projection, width: pen.canvas.width, height: pen.canvas.height }

  // The last stroke is left out of the picture if it may still be growing, unless it's in already.
  is_whole = is_settled or @strokes == strokes
  @keep(if is_whole { strokes[..] } else { strokes[..strokes.size - 1] }, view)
  pen.global_alpha = full_opacity * strength
  pen.draw_image(@picture, 0, 0)
  pen.global_alpha = 1
  if is_whole { return }

  // Without the first coat, it would be brighter where it crosses the others.
  outline = outline_of(last, view)
  pen.stroke_style = color
  pen.line_width = line_width * projection.scale
  pen.global_composite_operation = :destination_out
  pen.stroke(outline)
  pen.global_composite_operation = :source_over
  pen.global_alpha = full_opacity * strength
  pen.stroke(outline)
  pen.global_alpha = 1
}

// Brings the picture up to date, by only adding to it if that will do.
fn Guide.keep(edit self, strokes: [Stroke], view: View) {
  if @view != view or not strokes.starts_with(@strokes) {
    // Setting a canvas's size wipes it.
    @picture.width = view.width
    @picture.height = view.height
    (@view, @strokes) = (view, [])
  }

  pen = @picture.get_context("2d") else return
  pen.stroke_style = color
  pen.line_width = line_width * view.projection.scale
  pen.line_cap = :round
  pen.line_join = :round
  for stroke in strokes[@strokes.size..] {
    pen.stroke(outline_of(stroke, view))
    @strokes.push(stroke)
  }
}

// Gives the strokes on a canvas the look of a guide, whatever they were painted in.
pub fn recolor_as_guide(pen: OffscreenCanvasRenderingContext2D) {
  pen.save()
  pen.global_composite_operation = :source_in
  pen.global_alpha = full_opacity
  pen.fill_style = color
  pen.fill_rect(0, 0, pen.canvas.width, pen.canvas.height)
  pen.restore()
}

// A stroke as a line through the canvas's pixels.
pub fn outline_of(stroke: Stroke, view: View) -> Path2D {
  Projection { scale, origin } = view.projection
  pixels = view.placement.flown([stroke])[0].places().map(place => origin + place * scale)
  outline = Path2D()

  // Starting a hair to one side gives a dot some length to paint.
  outline.move_to(pixels[0].x - 0.1 * scale, pixels[0].y)
  for pixel in pixels { outline.line_to(pixel.x, pixel.y) }
  outline
}
