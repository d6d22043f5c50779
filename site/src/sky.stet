// The sky on the page, and the loop that keeps the flock flying in it.
import browser
import ./bird { Tick }
import ./flock { Flock }
import ./lens { Lens }
import ./painter { Painter, Projection }
import ./plumage { Plumage }
import ./skein { Airspace }
import ./vector { Vector }

// A hidden tab gets no frames. When it comes back, the birds go on from where they were.
const longest_frame = 0.1

pub view Sky() {
  <canvas
    id="birds"
    role="img"
    aria-label="A flock of terns"
    on.mount={await animate(element)}
  ></canvas>
  <div id="paper"></div>
}

fn animate(canvas: HTMLCanvasElement) {
  painter = Painter(canvas.get_context("2d") else return)
  var last_frame = await Window.next_frame()
  var flock = Flock(airspace(Lens(measure_paper().1)))
  var plumage = Plumage(flock)
  loop {
    now = await Window.next_frame()
    seconds = min((now - last_frame) / 1000.0, longest_frame)
    last_frame = now

    (corner, size) = measure_paper()
    lens = Lens(size)
    fly_for(edit flock, seconds, airspace(lens))
    plumage.update(flock, seconds)
    painter.paint(flock, plumage, Projection(lens, corner, fit_to_window(canvas)))
  }
}

// A slow frame is flown as several ticks, so that birds still hold their curves.
fn fly_for(edit flock: Flock, seconds: F64, airspace: Airspace) {
  ticks = (seconds / 0.02).ceil()
  tick = Tick.of(seconds / ticks) else return
  for _ in 0..ticks.to_int_clamped() { flock.fly(tick, airspace) }
}

fn airspace(lens: Lens) -> Airspace { Airspace { middle: lens.middle, extent: lens.extent() } }

// The paper's top left corner in the window, and its size.
fn measure_paper() -> (Vector, Vector) {
  paper = document.get_element_by_id("paper") else panic("the paper is drawn with the canvas")
  box = paper.get_bounding_client_rect()
  (Vector { x: box.x, y: box.y }, Vector { x: box.width, y: box.height })
}

// Gives a canvas enough pixels to be sharp, and returns how many there are to one of the window's.
fn fit_to_window(canvas: HTMLCanvasElement) -> F64 {
  density = min(window.device_pixel_ratio, 2.0)
  width = (F64(canvas.client_width) * density).round().to_int_clamped(1, 16_000)
  height = (F64(canvas.client_height) * density).round().to_int_clamped(1, 16_000)
  if canvas.width != width { canvas.width = width }
  if canvas.height != height { canvas.height = height }
  density
}
