// A stroke that's been moved or resized can't be found again by its points, so each has a number
// that stays with it. These are only for the flock, and aren't saved.
import ./migration { Stop }

// There's a number for each stroke of a stop, in order.
pub type Tags { pub readonly numbers: List<Int>, next: Int }

pub fn Tags.new(stop: Stop) -> Tags {
  Tags { numbers: List.filled_by(stop.strokes.size, i => i), next: stop.strokes.size }
}

// Goes from the stop that was showing to the one that is now.
pub fn Tags.carry_over(edit self, before: Stop, after: Stop) {
  require @numbers.size == before.strokes.size
  claim @numbers.size == after.strokes.size

  // Only a move or a resize, or the undoing of one, leaves a stop with as many strokes as it had.
  if after.place == before.place and after.strokes.size == before.strokes.size { return }

  var unmatched = List.filled_by(before.strokes.size, was => was), numbers = List<Int>()
  for stroke in after.strokes {
    if unmatched.find_where(was => before.strokes[was] == stroke) is some(at) {
      numbers.push(@numbers[unmatched.remove(at)])
    } else {
      numbers.push(@next)
      @next += 1
    }
  }

  @numbers = numbers
}
