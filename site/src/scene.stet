// All that changes from one frame to the next. It knows nothing about the page.
import ./bird { Tick }
import ./flock { Flock }
import ./lens { Lens }
import ./migration { Drawing }
import ./plumage { Plumage }
import ./skein { Airspace }
import ./vector { Vector }

// Sharing out the flock takes a while, so a stroke that's growing isn't followed on every frame.
const replanning_interval = 0.08

// `guide` is how strongly the strokes themselves show, from 0 to 1.
pub type Scene {
  pub readonly flock: Flock,
  pub readonly plumage: Plumage,
  pub readonly guide: F64 = 0.0,
  since_planning: F64 = replanning_interval,
}

pub fn Scene.new(lens: Lens) -> Scene {
  flock = Flock(airspace(lens, is_drawn_on: false))
  plumage = Plumage(flock)
  Scene { flock, plumage }
}

pub fn Scene.advance(edit self, seconds: F64, drawing: Drawing, lens: Lens, shows_guide: Bool) {
  @since_planning += seconds
  if @since_planning >= replanning_interval and not @flock.is_following(drawing) {
    @flock.follow(drawing)
    @since_planning = 0.0
  }

  fly_for(edit @flock, seconds, airspace(lens, is_drawn_on: not drawing.is_empty()))
  @plumage.update(@flock, seconds)
  @guide = if shows_guide { 1.0 } else { max(@guide - seconds / 2.5, 0.0) }
}

// A slow frame is flown as several ticks, so that birds still hold their curves.
fn fly_for(edit flock: Flock, seconds: F64, free_air: Airspace) {
  ticks = (seconds / 0.02).ceil()
  tick = Tick.of(seconds / ticks) else return
  for _ in 0..ticks.to_int_clamped() { flock.fly(tick, free_air) }
}

// Free birds have the run of an empty sky, below its invitation. Under a drawing, they keep low
// over the sea.
fn airspace(lens: Lens, is_drawn_on: Bool = false) -> Airspace {
  extent = lens.extent()
  (drop, depth) = if is_drawn_on { (0.8, 0.3) } else { (0.2, 0.75) }
  Airspace {
    middle: lens.middle + Vector { y: extent.y * drop },
    extent: Vector { x: extent.x, y: extent.y * depth },
  }
}
