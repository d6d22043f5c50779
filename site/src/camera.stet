// Keeps a drawing in view, even one that was made in a window of another shape.
import ./bounds { Bounds }
import ./glide { glided, is_glide }
import ./lens { Lens }
import ./stroke { Stroke }
import ./vector { Vector }

// The sky units that are left around a drawing that has to be fitted.
const margin = 45.0

// The lens glides toward the aim, since a cut would make every bird seem to jump.
pub type Camera { pub readonly lens: Lens, aim: Lens }

pub fn Camera.new(paper: Vector, strokes: [Stroke]) -> Camera {
  aim = aim_at(Bounds.of(strokes), paper, Lens(paper))
  Camera { lens: aim, aim }
}

pub fn Camera.follow(edit self, paper: Vector, strokes: [Stroke], seconds: F64) {
  claim is_glide(old @lens, @lens, seconds)

  @aim = aim_at(Bounds.of(strokes), paper, @aim)
  @lens = glided(Lens { ..@lens, paper }, @aim, seconds)
}

// The view holds still under a gesture, or the sky would slide away from the pen.
pub fn Camera.hold(edit self, paper: Vector) {
  claim identical(@lens, Lens { ..old @lens, paper })

  @lens.paper = paper
}

// A view that still shows everything is kept, or it would creep out after each stroke near its
// edge.
fn aim_at(drawing: Bounds?, paper: Vector, current: Lens) -> Lens {
  usual = Lens(paper)
  bounds = drawing else return usual
  if shows(usual, bounds) { return usual }
  if current.paper == paper and shows(current, bounds) { return current }
  size = bounds.grown(margin).size()
  Lens {
    paper,
    middle: bounds.middle(),
    scale: min(usual.scale, min(paper.x / size.x, paper.y / size.y)),
  }
}

// A point at the very edge may have been rounded to just beyond it.
fn shows(lens: Lens, bounds: Bounds) -> Bool { lens.sheet().grown(1.0).holds(bounds) }
