// Paints the strokes themselves, which show while someone is working on them.
import browser
import ./layer { Layer }
import ./linework { outline_of, paint_lines, set_up_pen }
import ./projection { Projection }
import ./stroke { Stroke }

const color = "rgb(255 214 170)"
const full_opacity = 0.55

// A full sky is slow to paint, so it's kept as a picture.
pub type Guide { pen: CanvasRenderingContext2D, picture: Layer<Projection, Stroke> }

pub fn Guide.on(canvas: HTMLCanvasElement) -> Guide? {
  Guide { pen: try canvas.get_context("2d"), picture: try Layer.behind<Projection, Stroke>(canvas) }
}

// The canvas has to be blank, since the last stroke rubs out whatever is under it.
pub fn Guide.paint(
  edit self,
  strokes: [Stroke],
  last_may_grow: Bool,
  strength: F64,
  projection: Projection,
) {
  last = strokes.last() else return

  // The last stroke is left out of the picture if it may still be growing, unless it's in already.
  is_whole = not last_may_grow or @picture.parts == strokes
  missing =
    @picture.catch_up(projection, if is_whole { strokes } else { strokes[..strokes.size - 1] })
  paint_lines(@picture.pen, missing, color, projection)
  @pen.global_alpha = full_opacity * strength
  @pen.draw_image(@picture.pen.canvas, 0, 0)
  @pen.global_alpha = 1
  if is_whole { return }

  // Without the first coat, it would be brighter where it crosses the others.
  outline = outline_of(last, projection)
  set_up_pen(@pen, color, projection)
  @pen.global_composite_operation = :destination_out
  @pen.stroke(outline)
  @pen.global_composite_operation = :source_over
  @pen.global_alpha = full_opacity * strength
  @pen.stroke(outline)
  @pen.global_alpha = 1
}

// Gives the strokes on a canvas the look of a guide, whatever they were painted in.
pub fn recolor_as_guide(pen: OffscreenCanvasRenderingContext2D) {
  pen.save()
  pen.global_composite_operation = :source_in
  pen.global_alpha = full_opacity
  pen.fill_style = color
  pen.fill_rect(0, 0, pen.canvas.width, pen.canvas.height)
  pen.restore()
}
