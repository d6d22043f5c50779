// What a press of the pen or the eraser does.
import ./bounds { Bounds }
import ./eraser { Sweep }
import ./migration { Drawing, Migration }
import ./pen { Pen }
import ./sharing { max_strokes }
import ./stroke { Stroke }
import ./vector { Vector }

// In sky units.
const eraser_radius = 16.0

type Tip = drawing(Pen) | erasing(at: Vector)

// A gesture keeps only what it has done, and no copy of the drawing, which another tab may change
// before it ends.
pub type Gesture { tip: Tip, finished: List<Stroke> = [], erased: List<Stroke> = [] }

pub fn Gesture.of_pen(place: Vector) -> Gesture { Gesture { tip: :drawing(Pen(place)) } }
pub fn Gesture.of_eraser(place: Vector) -> Gesture { Gesture { tip: :erasing(place) } }

// The pen stops at the edge of the paper. The eraser doesn't, or it would take the strokes there.
pub fn Gesture.move_to(edit self, place: Vector, in_view: Bounds, drawing: Drawing) {
  if edit @tip is :drawing(pen) {
    pen.move_to(in_view.nearest(place))

    // A very long scribble goes on as a second stroke.
    if pen.is_full() {
      @finished.push(pen.stroke())
      pen = Pen(pen.tip())
    }
  }

  if @tip is :erasing(from) {
    sweep = Sweep { from, to: place, radius: eraser_radius }
    @erased += drawing.filter(stroke => not @erased.has(stroke) and sweep.touches(stroke))
    @tip = :erasing(place)
  }
}

// A drawing as it stands under this gesture, with the stroke that's still under the pen.
pub fn Gesture.strokes(self, drawing: Drawing) -> Drawing {
  kept = drawing.filter(stroke => not @erased.has(stroke))
  kept + @drawn(max_strokes - kept.size)
}

pub fn Gesture.outcome(self, migration: Migration) -> Migration {
  // What's kept is just what was showing as the pointer lifted.
  claim result.stop().strokes == @strokes(migration.stop().strokes)

  var outcome = copy migration
  outcome.rub_out(stroke => @erased.has(stroke))
  outcome.draw(@drawn(outcome.room()))
  outcome
}

// The pen's strokes, or as many of them as there's room for.
fn Gesture.drawn(self, room: Size) -> List<Stroke> {
  :drawing(pen) = @tip else return []
  strokes = @finished + [pen.stroke()]
  strokes[..min(room, strokes.size)]
}
