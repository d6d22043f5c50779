// Paints the selected strokes, on a canvas of their own, in place of their guide.
import browser
import ./area { Area }
import ./bounds { Bounds }
import ./guide { View, line_width, outline_of }
import ./lens { Lens }
import ./migration { Drawing }
import ./painter { Projection }
import ./placement { Placement }
import ./vector { Vector }

const color = "rgb(90 240 255)"

// The canvas is only painted again when its strokes or their view change.
pub type Highlight {
  pen: CanvasRenderingContext2D,
  view: View? = none,
  strokes: Drawing = [],
  painted: Area? = none,
}

pub fn Highlight.new(pen: CanvasRenderingContext2D) -> Highlight { Highlight { pen } }

pub fn Highlight.paint(edit self, strokes: Drawing, placement: Placement, projection: Projection) {
  view = View { placement, projection, width: @pen.canvas.width, height: @pen.canvas.height }
  if @view == view and @strokes == strokes { return }
  (@view, @strokes) = (view, strokes)
  @painted = Bounds.of(strokes).map(bounds => Area.nearest(bounds))
  @pen.clear_rect(0, 0, view.width, view.height)
  @pen.stroke_style = color
  @pen.line_width = line_width * projection.scale
  @pen.line_cap = :round
  @pen.line_join = :round
  for stroke in strokes { @pen.stroke(outline_of(stroke, view)) }
}

// Strokes that wait for the drop still have to follow the pointer, so the whole canvas does that.
// `corner` is where the paper begins in the window.
pub fn Highlight.stretch_over(self, area: Area?, lens: Lens, corner: Vector) {
  (some(from), some(to)) = (@painted, area) else return
  scale = to.growth_from(from)
  shift =
    corner + lens.to_pixel(to.bounds().low) - (corner + lens.to_pixel(from.bounds().low)) * scale
  @pen.canvas.style.transform = "translate({shift.x}px, {shift.y}px) scale({scale})"
}
