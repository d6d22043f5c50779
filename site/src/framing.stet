// Decides whether the camera follows the drawing, stays or holds still. All that starts or ends a
// kept view is here, and other files only say what has happened.
import ./camera { Camera, Mode }
import ./hand
import ./migration { Migration }
import ./vector { Vector }

var is_kept = false

// Whoever moves or resizes strokes is laying out what's in view, so from then on the view stays
// put.
pub fn note_arrangement() { @is_kept = true }

// That's over once they've left the stop or emptied its sky.
pub fn note_turn(before: Migration, after: Migration) {
  if after.stop().strokes.is_empty() or not after.is_at_same_stop(before) { @is_kept = false }
}

pub fn note_playing() { @is_kept = false }

// The mode for a camera's next frame. A kept view was laid out on the paper that the camera last
// had, so it ends if the window has been resized since.
pub fn next_mode(camera: Camera, paper_size: Vector) -> Mode {
  if paper_size != camera.flock_lens.paper_size { @is_kept = false }
  if hand.is_pressing { :hold } else if @is_kept { :stay } else { :follow }
}
