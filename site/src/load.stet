// Whether birds can be sent after a selection at each move of a drag, or have to wait for the drop.
import ./lens { Lens }
import ./migration { Drawing }
import ./placement { Placement }
import ./selection { Selection }
import ./sharing { effort_per_bird, flock_size }
import ./tracing { cruising_speed, detail_bonus, length_of }

// A drawing that takes longer than this to fly has the whole flock on it.
const busy_seconds = F64(flock_size * effort_per_bird) / 1000.0

// The pen can't leave more points than this without making the sky busy, but shrinking can.
const most_points = 5000

// The seconds to fly the selected strokes' lengths, and all else. That leaves out the bends, which
// would need tracing, so it never takes a sky for busier than it is.
pub type Load { points: Int, selected_seconds: F64, other_seconds: F64 }

pub fn Load.new(selection: Selection, drawing: Drawing, lens: Lens) -> Load {
  selected = selection.numbers().map(number => drawing[number])
  shrink = Placement.of(lens).shrink
  Load {
    points: selected.sum(stroke => stroke.points.size),
    selected_seconds: seconds_along(selected) * shrink,
    other_seconds: seconds_along(selection.others()) * shrink + F64(drawing.size) * detail_bonus,
  }
}

fn seconds_along(strokes: Drawing) -> F64 {
  var length = 0.0
  for stroke in strokes { length += length_of(stroke.places()) }
  length / cruising_speed
}

// `growth` is how many times as large the selection has become.
pub fn Load.is_light(self, growth: F64) -> Bool {
  @points <= most_points and @selected_seconds * growth + @other_seconds <= busy_seconds
}
