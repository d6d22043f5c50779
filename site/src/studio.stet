// The migration that this person is drawing, and the gesture that they're in the middle of.
import widgets/toasts
import ./migration { Drawing, Migration }
import ./pen { Pen }
import ./sharing { max_strokes }
import ./vector { Vector }

// A gesture belongs to the pointer that began it, so a second finger or a palm is ignored.
type Gesture = idle | drawing(pointer: Int, pen: Pen)

pub var migration = Migration()
var gesture = Gesture.idle

pub live is_pressing = @gesture is not :idle

// What the flock should fly, which includes the stroke that's still under the pen.
pub live strokes = with_pen_stroke(@migration, @gesture)

fn with_pen_stroke(drawn: Migration, doing: Gesture) -> Drawing {
  var preview = copy drawn
  if doing is :drawing(_, pen) { preview.draw([pen.stroke()]) }
  preview.stop().strokes
}

pub fn press(pointer: Int, place: Vector) {
  if @is_pressing { return }
  if @migration.room() == 0 {
    toasts.show("This sky is full, at {max_strokes} strokes.")
    return
  }

  @gesture = :drawing(pointer, Pen(place))
}

pub fn move(pointer: Int, place: Vector) {
  if edit @gesture is :drawing(owner, pen) and owner == pointer {
    pen.move_to(place)
    if not pen.is_full() { return }

    // A very long scribble goes on as a second stroke.
    finish_gesture()
    press(pointer, place)
  }
}

pub fn release(pointer: Int) {
  if @gesture is :drawing(owner, _) and owner == pointer { finish_gesture() }
}

// A gesture that's interrupted keeps what it has done so far.
fn finish_gesture() {
  if @gesture is :drawing(_, pen) { @migration.draw([pen.stroke()]) }
  @gesture = :idle
}

// A button that's let go in another window is never reported.
task finish_when_window_is_left {
  loop {
    await Window.wait_for(["blur"])
    finish_gesture()
  }
}
