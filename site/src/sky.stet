// The sky on the page, and the loop that keeps the flock flying in it.
import browser
import ./backdrop { Backdrop }
import ./camera { Camera }
import ./lens { Lens }
import ./painter { Painter, Projection }
import ./scene { Scene }
import ./scenery { Frame }
import ./sharing { flock_size }
import ./show
import ./studio
import ./vector { Vector }

// A hidden tab gets no frames. When it comes back, the birds go on from where they were.
const longest_frame = 0.1

// The flock changes on every frame, so it stays inside the loop, and only these are shared.
pub var lens = Lens(Vector { x: 1280.0, y: 600.0 })
var free_birds = flock_size
var strokes_flown = 0

live shows_guide = not show.is_on and (studio.is_pressing or studio.tool is :eraser)

live tally = if @strokes_flown == 0 {
  "{@free_birds} terns flying free"
} else {
  "{flock_size - @free_birds} terns on {@strokes_flown.with_noun("stroke", "strokes")}, {@free_birds} flying free"
}

pub view Sky(children: view()) {
  <canvas id="scenery" aria-hidden="true"></canvas>
  <canvas id="birds" role="img" aria-label={@tally} on.mount={await animate()}></canvas>
  <div
    id="paper"
    class.erasing={studio.tool is :eraser}
    class.watching={show.is_on}
    on.pointerdown={
      if event.button == 0 and not show.is_on { studio.press(event.id, place_of(event)) }
    }
    on.pointermove={studio.move(event.id, place_of(event))}
    on.pointerup={studio.release(event.id)}
    on.pointercancel={studio.release(event.id)}
  >
    children()
  </div>
}

pub view Tally() {
  <p class="tally" aria-hidden="true">{@tally}</p>
}

fn place_of(event: PointerEvent) -> Vector { @lens.to_sky(Vector { x: event.x, y: event.y }) }

fn animate() {
  scenery = document.element("canvas#scenery")
  birds = document.element("canvas#birds")
  var backdrop = Backdrop(scenery.get_context("2d") else return)
  painter = Painter(birds.get_context("2d") else return)
  var camera = Camera(measure_paper().1, show.strokes)
  var scene = Scene(camera.lens)
  var last_frame = await Window.next_frame()
  loop {
    now = await Window.next_frame()
    seconds = min((now - last_frame) / 1000.0, longest_frame)
    last_frame = now
    (corner, size) = measure_paper()
    if seconds <= 0.0 or size.x < 1.0 { continue }

    // The sky holds still under a gesture.
    camera.follow(size, show.strokes, if studio.is_pressing { 0.0 } else { seconds })
    @lens = camera.lens
    scene.advance(seconds, show.strokes, @lens, @shows_guide)
    @free_birds = scene.flock.roster.free_birds()
    @strokes_flown = scene.flock.courses.size

    _ = fit_to_window(scenery)
    whole = Vector { x: F64(scenery.client_width), y: F64(scenery.client_height) }
    backdrop.show(show.place, Frame { size: whole, horizon: corner.y + size.y }, seconds)
    painter.paint(scene, show.strokes, Projection(@lens, corner, fit_to_window(birds)))
  }
}

// The paper's top left corner in the window, and its size.
fn measure_paper() -> (Vector, Vector) {
  paper = document.get_element_by_id("paper") else panic("the paper is drawn with the canvas")
  box = paper.get_bounding_client_rect()
  (Vector { x: box.x, y: box.y }, Vector { x: box.width, y: box.height })
}

// Gives a canvas enough pixels to be sharp, and returns how many there are to one of the window's.
fn fit_to_window(canvas: HTMLCanvasElement) -> F64 {
  density = min(window.device_pixel_ratio, 2.0)
  width = (F64(canvas.client_width) * density).round().to_int_clamped(1, 16_000)
  height = (F64(canvas.client_height) * density).round().to_int_clamped(1, 16_000)
  if canvas.width != width { canvas.width = width }
  if canvas.height != height { canvas.height = height }
  density
}
