// Paints the selected strokes, on a canvas of their own, in place of their guide.
import browser
import ./area { Area }
import ./bounds { Bounds }
import ./layer { Layer }
import ./lens { Lens }
import ./linework { paint_lines }
import ./projection { Projection }
import ./stroke { Stroke }
import ./vector { Vector }

const color = "rgb(90 240 255)"

pub type Highlight { layer: Layer<Projection, Stroke>, painted_area: Area? = none }

pub fn Highlight.on(canvas: HTMLCanvasElement) -> Highlight? {
  Highlight { layer: try Layer.on<Projection, Stroke>(canvas) }
}

pub fn Highlight.paint(edit self, strokes: [Stroke], projection: Projection) {
  missing = @layer.catch_up(projection, strokes)
  if missing.is_empty() { return }
  paint_lines(@layer.pen, missing, color, projection)
  @painted_area = Bounds.of(strokes).map(bounds => Area.nearest(bounds))
}

// Strokes that wait for the drop still have to follow the pointer, so the whole canvas does that.
// `corner` is where the paper begins in the window.
pub fn Highlight.stretch_over(self, area: Area?, lens: Lens, corner: Vector) {
  (some(from), some(to)) = (@painted_area, area) else return
  scale = to.growth_from(from)
  shift =
    corner + lens.to_pixel(to.bounds().low) - (corner + lens.to_pixel(from.bounds().low)) * scale
  @layer.pen.canvas.style.transform = "translate({shift.x}px, {shift.y}px) scale({scale})"
}
