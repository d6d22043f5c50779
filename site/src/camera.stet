// Keeps a drawing in view, even one that was made in a window of another shape.
import ./bounds { Bounds }
import ./glide { glided, is_glide }
import ./lens { Lens }
import ./placement { Placement }
import ./stroke { Stroke }
import ./vector { Vector }

// The sky units that are left around a drawing that has to be fitted.
const margin = 45.0

// A view is given up if it shows a drawing at less than this part of the size that would fit.
const least_size = 0.8

// The flock's lens glides toward the aim, since a cut would make every bird seem to jump. The aim
// is a view of the drawing, which the placement turns into a view of the flock. `is_drawing_back`
// says that the aim was set by `stay`, to show something that was out of view.
pub type Camera {
  pub readonly flock_lens: Lens,
  pub readonly placement: Placement,
  aim: Lens,
  is_drawing_back: Bool = false,
}

pub fn Camera.new(paper_size: Vector, strokes: [Stroke]) -> Camera {
  Camera.at(aim_at(Bounds.of(strokes), paper_size, Lens(paper_size)))
}

// The camera as it would end up if it followed a drawing.
pub fn Camera.settled(self, paper_size: Vector, strokes: [Stroke]) -> Camera {
  Camera.at(aim_at(Bounds.of(strokes), paper_size, @aim))
}

fn Camera.at(aim: Lens) -> Camera {
  placement = Placement.of(aim)
  Camera { flock_lens: placement.flock_lens(aim), placement, aim }
}

// Where the drawing is on the paper, which is what the pen goes by.
pub fn Camera.lens(self) -> Lens { @placement.drawing_lens(@flock_lens) }

pub type Mode = follow | stay | hold

// Goes on by a frame.
pub fn Camera.advance(edit self, mode: Mode, paper_size: Vector, strokes: [Stroke], seconds: F64) {
  match mode {
    :follow => @follow(paper_size, strokes, seconds)
    :stay => @stay(paper_size, strokes, seconds)
    :hold => @hold(paper_size)
  }
}

fn Camera.follow(edit self, paper_size: Vector, strokes: [Stroke], seconds: F64) {
  // With any other paper, every frame would pass for a resize, which a glide says nothing of.
  claim identical(@flock_lens.paper_size, paper_size)
  claim is_glide(old @flock_lens, @flock_lens, seconds)
  claim identical(@placement, (old self).settled(paper_size, strokes).placement)

  @aim = aim_at(Bounds.of(strokes), paper_size, @aim)
  @is_drawing_back = false
  @placement = Placement.of(@aim)
  @flock_lens = glided(Lens { ..@flock_lens, paper_size }, @placement.flock_lens(@aim), seconds)
}

// Stays just where it is, even if it was gliding, and only draws back to show what's out of view.
fn Camera.stay(edit self, paper_size: Vector, strokes: [Stroke], seconds: F64) {
  claim identical(@flock_lens.paper_size, paper_size)
  claim is_glide(old @flock_lens, @flock_lens, seconds)
  claim if 0.0 <= seconds <= 0.1 { not magnifies(old self, self) }

  @hold(paper_size)
  if not @is_drawing_back or @aim.paper_size != paper_size {
    (@aim, @is_drawing_back) = (@lens(), false)
  }

  if Bounds.of(strokes) is some(bounds) and not shows(@aim, bounds) {
    (@aim, @is_drawing_back) = (fitted(bounds, @lens()), true)
    placement = Placement.of(@aim)
    @placement = Placement { ..placement, shrink: min(placement.shrink, @placement.shrink) }
  }

  if @is_drawing_back {
    @flock_lens = glided(@flock_lens, @placement.flock_lens(@aim), seconds, may_zoom_in: false)
  }
}

// Whether a drawing could have grown on the screen, by a zoom or by being flown larger.
pub spec fn magnifies(before: Camera, after: Camera) -> Bool {
  0.0 < before.flock_lens.scale < after.flock_lens.scale
    or before.placement.shrink < after.placement.shrink
}

// The view holds still under a gesture, or the sky would slide away from the pen.
fn Camera.hold(edit self, paper_size: Vector) {
  claim identical(self, Camera { ..old self, flock_lens: Lens { ..old @flock_lens, paper_size } })

  @flock_lens.paper_size = paper_size
}

// A view that still shows everything is kept, or it would creep out after each stroke near its
// edge. But one that was fitted to a much larger drawing isn't.
fn aim_at(drawing: Bounds?, paper_size: Vector, current: Lens) -> Lens {
  usual = Lens(paper_size)
  bounds = drawing else return usual
  if shows(usual, bounds) { return usual }
  best = fitted(bounds, usual)
  if current.paper_size == paper_size
      and shows(current, bounds)
      and current.scale >= least_size * best.scale {
    return current
  }

  best
}

// Centers a lens on a drawing, and draws it back as far as that needs.
fn fitted(bounds: Bounds, lens: Lens) -> Lens {
  size = bounds.grown(margin).size()
  scale = min(lens.scale, min(lens.paper_size.x / size.x, lens.paper_size.y / size.y))
  Lens { ..lens, middle: bounds.middle(), scale }
}

// A point at the very edge may have been rounded to just beyond it.
fn shows(lens: Lens, bounds: Bounds) -> Bool { lens.in_view().grown(1.0).holds(bounds) }
