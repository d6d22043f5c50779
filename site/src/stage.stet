// The canvases, and where the paper lies over them.
import browser
import ./area { Area }
import ./backdrop { Backdrop }
import ./highlight { Highlight }
import ./migration { Drawing }
import ./painter { Painter, Projection }
import ./places { Place }
import ./resets
import ./scene { Scene }
import ./scenery { Frame }
import ./vector { Vector }

// The paper's top left corner in the window, and its size, in pixels.
pub data Paper { corner: Vector, size: Vector }

// The size that a drawing is fitted to. A tiny window leaves no paper at all, and a camera that
// drew back to fit that would never glide in again.
pub fn Paper.room(self) -> Vector { Vector { x: max(@size.x, 60.0), y: max(@size.y, 60.0) } }

pub fn measure_paper() -> Paper {
  box = document.element("div#paper").get_bounding_client_rect()
  Paper { corner: Vector { x: box.x, y: box.y }, size: Vector { x: box.width, y: box.height } }
}

pub type Stage {
  scenery: HTMLCanvasElement,
  selected: HTMLCanvasElement,
  birds: HTMLCanvasElement,
  backdrop: Backdrop,
  highlight: Highlight,
  painter: Painter,
  resets_before: Int,
}

// Returns none if the browser won't draw on a canvas.
pub fn Stage.find() -> Stage? {
  scenery = document.element("canvas#scenery")
  selected = document.element("canvas#selected")
  birds = document.element("canvas#birds")
  Stage {
    scenery,
    selected,
    birds,
    backdrop: Backdrop(try scenery.get_context("2d")),
    highlight: Highlight(try selected.get_context("2d")),
    painter: Painter(try birds.get_context("2d")),
    resets_before: resets.count,
  }
}

pub fn Stage.listen_for_resets(self) {
  for canvas in [@scenery, @selected, @birds] { canvas.on_contextrestored(_ => resets.note()) }
}

// Whether any of its pictures may have been wiped. A new stage paints them all afresh.
pub fn Stage.is_stale(self) -> Bool { @resets_before != resets.count }

pub fn Stage.paint_scenery(edit self, place: Place, paper: Paper, seconds: F64) {
  fit_to_window(@scenery)
  size = Vector { x: F64(@scenery.client_width), y: F64(@scenery.client_height) }
  @backdrop.show(place, Frame { size, horizon: paper.corner.y + paper.size.y }, seconds)
}

pub fn Stage.paint_birds(
  edit self,
  scene: Scene,
  strokes: Drawing,
  paper: Paper,
  is_settled: Bool = false,
) {
  fit_to_window(@birds)
  projection = Projection(scene.camera.flock_lens, paper.corner, density())
  @painter.paint(scene, strokes, projection, is_settled: is_settled)
}

// `area` is where the selection is, which its strokes may not have caught up with.
pub fn Stage.paint_selected(edit self, scene: Scene, strokes: Drawing, area: Area?, paper: Paper) {
  fit_to_window(@selected)
  projection = Projection(scene.camera.flock_lens, paper.corner, density())
  @highlight.paint(strokes, scene.camera.placement, projection)
  @highlight.stretch_over(area, scene.camera.lens(), paper.corner)
}

// A canvas's pixels to one of the window's. More than two would cost time and barely show.
fn density() -> F64 { min(window.device_pixel_ratio, 2.0) }

fn fit_to_window(canvas: HTMLCanvasElement) {
  width = (F64(canvas.client_width) * density()).round().to_int_clamped(1, 16_000)
  height = (F64(canvas.client_height) * density()).round().to_int_clamped(1, 16_000)
  if canvas.width != width { canvas.width = width }
  if canvas.height != height { canvas.height = height }
}
