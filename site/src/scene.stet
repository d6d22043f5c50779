// All that changes from one frame to the next. It knows nothing about the page.
import ./bird { Tick, is_flown_in }
import ./camera { Camera, Mode, magnifies }
import ./course { Course }
import ./flock { Flock, crews_go_by_the_strokes }
import ./glide { is_glide }
import ./lens { Lens }
import ./migration { Drawing }
import ./planner { Planner, replanning_interval }
import ./plumage { Plumage }
import ./sharing { flock_size }
import ./skein { Airspace }
import ./tracing { trace_stroke }
import ./vector { Vector }

// `guide` is how strongly the strokes themselves show, from 0 to 1.
pub type Scene {
  pub readonly camera: Camera,
  pub readonly flock: Flock,
  pub readonly plumage: Plumage,
  pub readonly guide: F64 = 0.0,
  planner: Planner = Planner(),
}

pub fn Scene.new(paper_size: Vector, drawing: Drawing = []) -> Scene {
  // Its first frame doesn't have to wait to follow a drawing.
  claim identical(result.planner.since_planning, replanning_interval)

  camera = Camera(paper_size, drawing)
  flock = Flock(airspace(camera.flock_lens, is_drawn_on: false))
  plumage = Plumage(flock)
  Scene { camera, flock, plumage }
}

// Starts with a drawing already written, just where the flock would have gathered on it. This puts
// every bird somewhere else, so it's only for a scene that hasn't been seen yet.
pub fn Scene.skip_gathering(edit self, drawing: Drawing, paper_size: Vector) {
  claim never panics
  claim if drawing.is_empty() { identical(self, old self) }
  claim drawing.is_empty() or identical(@camera, (old @camera).settled(paper_size, drawing))
  claim drawing.is_empty() or @flock.is_following(@camera.placement.flown(drawing))

  if drawing.is_empty() { return }
  @camera = @camera.settled(paper_size, drawing)
  free_air = airspace(@camera.flock_lens, is_drawn_on: true)
  @flock = Flock.formed(@camera.placement.flown(drawing), free_air)
  @plumage = Plumage(@flock)
}

// A drawing that opens written has as many birds on each stroke as one that gathers. This is only
// here for its claim. `own` is the drawing that the page had before it read its link.
pub fn opened_both_ways(
  first_paper_size: Vector,
  own: Drawing,
  paper_size: Vector,
  drawing: Drawing,
  seconds: F64,
) -> (Scene, Scene) {
  proved require not drawing.is_empty() and 0.001 <= seconds <= 0.1
  claim result.0.flock.roster.crews == result.1.flock.roster.crews

  var written = Scene(first_paper_size, own), gathering = Scene(first_paper_size, own)
  written.skip_gathering(drawing, paper_size)
  gathering.advance(seconds, drawing, paper_size)
  proof crews_go_by_the_strokes(
    written.flock,
    gathering.flock,
    written.camera.placement.flown(drawing),
  )
  (written, gathering)
}

// Goes on by a frame. `pace` slows the flock, and `mode` is the camera's. `is_draft` says that the
// drawing is still under a press. A stroke that keeps its tag keeps its birds.
pub fn Scene.advance(
  edit self,
  seconds: F64,
  drawing: Drawing,
  paper_size: Vector,
  pace: F64 = 1.0,
  mode: Mode = :follow,
  is_draft: Bool = false,
  tags: [Int] = [],
) {
  // A shorter frame couldn't hold a tick, and in a longer one birds would seem to jump.
  proved require 0.0 <= seconds <= 0.1 and 0.001 <= seconds * pace <= 0.1

  // A panic would end the page's loop, and leave every bird hanging in midair.
  claim never panics

  // A bird moves on the screen by its own flight and by the camera's glide, and neither is a jump.
  claim flies_through(old @flock, @flock, seconds * pace)
  claim identical(@camera.flock_lens.paper_size, paper_size)
  claim if mode is :hold {
    identical(@camera.flock_lens, Lens { ..old @camera.flock_lens, paper_size })
  } else {
    is_glide(old @camera.flock_lens, @camera.flock_lens, seconds)
  }

  // However far the view has to glide, the drawing is flown where it will be in the end.
  claim if mode is :follow {
    identical(@camera.placement, (old @camera).settled(paper_size, drawing).placement)
  }

  // Nothing grows on the screen while the view is kept or held.
  claim if mode is not :follow { not magnifies(old @camera, @camera) }

  // The flock is given this drawing, unless it was given another in the last 0.08 seconds.
  claim @flock.is_following(@camera.placement.flown(drawing))
    or old @planner.since_planning + seconds * pace < 0.08
  claim (@planner.since_planning == 0.0 and @flock.is_following(@camera.placement.flown(drawing)))
    or identical(@planner.since_planning, old @planner.since_planning + seconds * pace)

  // A stroke that's already being flown is never traced again, nor planned again during a gesture.
  spec known = (old @flock).chart.courses.map(course => course.stroke)
  claim before trace_stroke(stroke) { not known.has(stroke) }
  claim before Course.new(stroke, _, _) { not (is_draft and known.has(stroke)) }

  // A draft doesn't outlast its gesture by more than that wait.
  claim is_draft or not @flock.chart.is_draft or old @planner.since_planning + seconds * pace < 0.08

  placement = copy @camera.placement
  @camera.advance(mode, paper_size, drawing, seconds)

  // A drawing that's now flown elsewhere may be far from its birds, so it's shared out afresh.
  if @camera.placement != placement { @planner.forget_tags() }
  flight = seconds * pace
  @planner.advance(edit @flock, flight, @camera.placement.flown(drawing), tags, is_draft)
  fly_for(edit @flock, flight, airspace(@camera.flock_lens, is_drawn_on: not drawing.is_empty()))
  @plumage.update(@flock, flight)
}

// The guide shows at once, and fades over some seconds of flight when it's no longer wanted.
pub fn Scene.fade_guide(edit self, flight: F64, is_wanted: Bool) {
  claim never panics

  @guide = if is_wanted { 1.0 } else { max(@guide - flight / 2.5, 0.0) }
}

// Whether no bird jumps or stops in a frame. It's cut into equal ticks, which take the whole of its
// time, and every bird flies in each.
pub spec fn flies_through(before: Flock, after: Flock, seconds: F64) -> Bool {
  any ticks in 1..=5 {
    Tick.of(seconds / F64(ticks)) is some(tick) and every i in 0..flock_size {
      is_flown_in(before.birds[i].position, after.birds[i].position, ticks, tick)
    }
  }
}

// A slow frame is flown as several ticks, so that birds still hold their curves.
fn fly_for(edit flock: Flock, seconds: F64, free_air: Airspace) {
  proved require 0.001 <= seconds <= 0.1
  claim flies_through(old flock, flock, seconds)
  claim identical(flock.chart, old flock.chart)

  ticks = (seconds / 0.02).ceil().to_int_clamped(1, 5)
  tick = Tick.of(seconds / F64(ticks)) else panic("a frame can be cut into ticks")
  for done in 0..ticks {
    invariant every i in 0..flock_size {
      is_flown_in((old flock).birds[i].position, flock.birds[i].position, done, tick)
    }

    flock.fly(tick, free_air)
  }
}

// Free birds have the run of an empty sky, below its invitation. Under a drawing, they keep low
// over the sea.
fn airspace(lens: Lens, is_drawn_on: Bool = false) -> Airspace {
  extent = lens.extent()
  (drop, depth) = if is_drawn_on { (0.8, 0.3) } else { (0.2, 0.75) }
  Airspace {
    middle: lens.middle + Vector { y: extent.y * drop },
    extent: Vector { x: extent.x, y: extent.y * depth },
  }
}
