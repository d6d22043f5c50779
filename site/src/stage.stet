// The canvases, and where the paper lies over them.
import browser
import ./area { Area }
import ./backdrop { Backdrop }
import ./guide { Guide }
import ./highlight { Highlight }
import ./painter { Painter }
import ./places { Place }
import ./projection { Projection }
import ./resets
import ./scene { Scene }
import ./stroke { Stroke }
import ./vector { Vector }

// The paper's top left corner in the window, and its size, in pixels.
pub data Paper { corner: Vector, size: Vector }

// The size that a drawing is fitted to. A tiny window leaves no paper at all, and a camera that
// drew back to fit that would never glide in again.
pub fn Paper.usable_size(self) -> Vector { Vector { x: max(@size.x, 60.0), y: max(@size.y, 60.0) } }

pub fn measure_paper() -> Paper {
  box = document.element("div#paper").get_bounding_client_rect()
  Paper { corner: Vector { x: box.x, y: box.y }, size: Vector { x: box.width, y: box.height } }
}

// What's to be painted besides the birds.
pub data Subject {
  place: Place,
  unselected: [Stroke],
  // Whether the last of those could still be under the pen.
  last_may_grow: Bool,
  selected: [Stroke],
  // Where the selection is, which its strokes may not have caught up with.
  selected_area: Area?,
}

pub type Stage {
  canvases: List<HTMLCanvasElement>,
  backdrop: Backdrop,
  highlight: Highlight,
  guide: Guide,
  painter: Painter,
  resets_before: Int,
}

// Returns none if the browser won't draw on a canvas.
pub fn Stage.find() -> Stage? {
  scenery = document.element("canvas#scenery")
  selected = document.element("canvas#selected")
  birds = document.element("canvas#birds")
  Stage {
    canvases: [scenery, selected, birds],
    backdrop: try Backdrop.on(scenery),
    highlight: try Highlight.on(selected),
    guide: try Guide.on(birds),
    painter: try Painter.on(birds),
    resets_before: resets.count,
  }
}

pub fn Stage.listen_for_resets(self) {
  for canvas in @canvases { canvas.on_contextrestored(_ => resets.note()) }
}

// Whether any of its pictures may have been wiped. A new stage paints them all afresh.
pub fn Stage.is_stale(self) -> Bool { @resets_before != resets.count }

pub fn Stage.paint(edit self, scene: Scene, subject: Subject, paper: Paper, seconds: F64) {
  for canvas in @canvases { fit_to_window(canvas) }
  @backdrop.show(subject.place, paper.corner.y + paper.size.y, seconds)

  projection = Projection(scene.camera, paper.corner, density())
  @highlight.paint(subject.selected, projection)
  @highlight.stretch_over(subject.selected_area, scene.camera.lens(), paper.corner)

  // The guide is on the birds' canvas, under them.
  @painter.wipe()
  if scene.guide > 0.0 {
    @guide.paint(subject.unselected, subject.last_may_grow, scene.guide, projection)
  }

  @painter.paint(scene.flock, scene.plumage, projection)
}

// A canvas's pixels to one of the window's. More than two would cost time and barely show.
fn density() -> F64 { min(window.device_pixel_ratio, 2.0) }

fn fit_to_window(canvas: HTMLCanvasElement) {
  width = (F64(canvas.client_width) * density()).round().to_int_clamped(1, 16_000)
  height = (F64(canvas.client_height) * density()).round().to_int_clamped(1, 16_000)
  if canvas.width != width { canvas.width = width }
  if canvas.height != height { canvas.height = height }
}
