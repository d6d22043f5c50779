// Paints the selected strokes, on a canvas of their own, in place of their guide.
import browser
import ./guide { View, line_width, outline_of }
import ./migration { Drawing }
import ./painter { Projection }
import ./placement { Placement }

const color = "rgb(90 240 255)"

// The canvas is only painted again when its strokes or their view change.
pub type Highlight { pen: CanvasRenderingContext2D, view: View? = none, strokes: Drawing = [] }

pub fn Highlight.new(pen: CanvasRenderingContext2D) -> Highlight { Highlight { pen } }

pub fn Highlight.paint(edit self, strokes: Drawing, placement: Placement, projection: Projection) {
  view = View { placement, projection, width: @pen.canvas.width, height: @pen.canvas.height }
  if @view == view and @strokes == strokes { return }
  (@view, @strokes) = (view, strokes)
  @pen.clear_rect(0, 0, view.width, view.height)
  @pen.stroke_style = color
  @pen.line_width = line_width * projection.scale
  @pen.line_cap = :round
  @pen.line_join = :round
  for stroke in strokes { @pen.stroke(outline_of(stroke, view)) }
}
