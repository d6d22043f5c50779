// Where in the flock's air a drawing is flown. Birds can't jump, and would take minutes to cross
// the whole sky, so a drawing that's far off or vast is brought to them. The camera would have
// centered and fitted it anyway, so it's in the same place on the screen.
import ./lens { Lens }
import ./migration { Drawing }
import ./stroke { Point, Stroke }
import ./vector { Vector }

// The flock's view reaches no further than this beyond an empty sky's, which is some six seconds of
// free flight. Its middle strays half as far, since the next stop's may stray the other way.
const leash = 1600.0

// The place in the drawing that's flown at the middle of the air, and how much smaller it's flown.
pub data Placement { origin: Vector = Vector {}, shrink: F64 = 1.0 }

// For a drawing that's to be seen through this lens. An ordinary one is flown just where it is.
pub fn Placement.of(aim: Lens) -> Placement {
  home = Lens(aim.paper_size).in_view().grown(leash)
  if home.holds(aim.in_view()) and aim.middle.length() <= leash / 2.0 { return Placement {} }
  Placement {
    origin: Point.nearest(aim.middle).place(),
    shrink: min(min(home.high.x / aim.extent().x, home.high.y / aim.extent().y), 1.0),
  }
}

pub fn Placement.flown(self, drawing: Drawing) -> Drawing {
  claim result.size == drawing.size
  claim if self == (Placement {}) { result == drawing }

  if self == (Placement {}) { return drawing }
  drawing.map(stroke => {
    Stroke { points: stroke.points.map(point => Point.nearest(@in_air(point.place()))) }
  })
}

fn Placement.in_air(self, place: Vector) -> Vector { (place - @origin) * @shrink }

// The lens that shows the flown drawing just where this one shows the drawing itself.
pub fn Placement.flock_lens(self, lens: Lens) -> Lens {
  Lens { ..lens, middle: @in_air(lens.middle), scale: lens.scale / @shrink }
}

// The other way round.
pub fn Placement.drawing_lens(self, lens: Lens) -> Lens {
  Lens { ..lens, middle: lens.middle * (1.0 / @shrink) + @origin, scale: lens.scale * @shrink }
}
