// One press of the pen or the eraser, from touching the sky to lifting off.
import ./eraser { Sweep }
import ./migration { Drawing, Migration }
import ./pen { Pen }
import ./vector { Vector }

pub type Tool = pen | eraser

// In sky units.
const eraser_radius = 16.0

type Work = drawing(Pen) | erasing(at: Vector)

// A gesture belongs to the pointer that began it, so a second finger or a palm is ignored. It works
// on a draft, which replaces the migration as one step when the gesture ends.
pub type Gesture { pub readonly pointer: Int, pub draft: Migration, work: Work }

pub fn Gesture.new(pointer: Int, tool: Tool, place: Vector, take draft: Migration) -> Gesture {
  work: Work = if tool is :pen { :drawing(Pen(place)) } else { :erasing(place) }
  var gesture = Gesture { pointer, draft, work }
  gesture.move_to(place)
  gesture
}

pub fn Gesture.move_to(edit self, place: Vector) {
  if edit @work is :drawing(pen) {
    pen.move_to(place)

    // A very long scribble goes on as a second stroke.
    if pen.is_full() {
      @draft.draw([pen.stroke()])
      pen = Pen(place)
    }
  }

  if @work is :erasing(from) {
    sweep = Sweep { from, to: place, radius: eraser_radius }
    @draft.rub_out(stroke => sweep.touches(stroke))
    @work = :erasing(place)
  }
}

// The stop's strokes as they stand, with the one that's under the pen.
pub fn Gesture.strokes(self) -> Drawing {
  drawn = @draft.stop().strokes
  if @work is :drawing(pen) and @draft.room() > 0 { drawn + [pen.stroke()] } else { drawn }
}

pub fn Gesture.outcome(self) -> Migration {
  var outcome = copy @draft
  if @work is :drawing(pen) { outcome.draw([pen.stroke()]) }
  outcome
}
