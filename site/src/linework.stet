// Paints strokes as plain lines, for the guide and for a selection.
import browser
import ./projection { Projection }
import ./stroke { Stroke }

// In sky units.
const line_width = 3.0

pub fn paint_lines(
  pen: CanvasRenderingContext2D,
  strokes: [Stroke],
  color: Str,
  projection: Projection,
) {
  if strokes.is_empty() { return }
  set_up_pen(pen, color, projection)
  for stroke in strokes { pen.stroke(outline_of(stroke, projection)) }
}

pub fn set_up_pen(pen: CanvasRenderingContext2D, color: Str, projection: Projection) {
  pen.stroke_style = color
  pen.line_width = line_width * projection.scale
  pen.line_cap = :round
  pen.line_join = :round
}

// A stroke as a line through the canvas's pixels.
pub fn outline_of(stroke: Stroke, projection: Projection) -> Path2D {
  pixels = projection.pixels_of(stroke)
  outline = Path2D()

  // Starting a hair to one side gives a dot some length to paint.
  outline.move_to(pixels[0].x - 0.1 * projection.scale, pixels[0].y)
  for pixel in pixels { outline.line_to(pixel.x, pixel.y) }
  outline
}
