// The rules for which birds change strokes when the drawing does. None of this is ever run.
//
// `before` and `after` are the two drawings, and `earlier` and `roster` are the rosters for them.
import ./bird { Bird }
import ./course { Course }
import ./heirs { lives_on }
import ./roster { Duty, Roster }
import ./sharing { flock_size }
import ./stroke { Stroke }
import ./vector { Vector }

// A bird stays with a stroke that's still there, unless that has its whole share of the birds that
// were on it.
pub spec fn birds_stay(earlier: Roster, roster: Roster, before: [Stroke], after: [Stroke]) -> Bool {
  every bird in 0..flock_size {
    every now in 0..after.size {
      if was_on(earlier.duties[bird], before, after, now) {
        any heir in 0..after.size {
          was_on(earlier.duties[bird], before, after, heir)
            and (roster.duties[bird] == :follows(heir)
              or has_no_recruits(heir, roster.duties, earlier.duties, before, after))
        }
      }
    }
  }
}

// Whether the strokes are the same ones in the same order, and have only been moved or resized.
pub spec fn is_rearranged(before: [Stroke], moves: [Size?], after: [Stroke]) -> Bool {
  before.size == after.size
    and every stroke in 0..after.size { moves.get(stroke) is some(some(now)) and now == stroke }
}

// A bird leaves a stroke only if its crew has shrunk, and joins one only if its crew has grown.
// This goes by the strokes' numbers, so it tells identical strokes apart.
pub spec fn changes_are_called_for(earlier: Roster, roster: Roster) -> Bool {
  require earlier.crews.size == roster.crews.size

  every bird in 0..flock_size {
    if roster.duties[bird] != earlier.duties[bird] { is_called_for(bird, earlier, roster) }
  }
}

// A bird on a stroke that it wasn't on is a recruit, and none that's left free is nearer to its
// place.
pub spec fn free_birds_are_further(
  earlier: Roster,
  roster: Roster,
  before: [Stroke],
  after: [Stroke],
  courses: [Course],
  phases: [F64],
  birds: [Bird],
) -> Bool {
  require courses.size == roster.crews.size, phases.size == flock_size, birds.size == flock_size

  every bird in 0..flock_size {
    if roster.duties[bird] is :follows(now) and courses[now].place_at(phases[bird]) returns place {
      was_on(earlier.duties[bird], before, after, now)
        or is_nearest(bird, place, :free, roster.duties, birds)
    }
  }
}

// A stroke that gives up a recruit keeps no bird that's nearer to the recruit's place.
pub spec fn kept_birds_are_further(
  earlier: Roster,
  roster: Roster,
  before: [Stroke],
  after: [Stroke],
  courses: [Course],
  phases: [F64],
  birds: [Bird],
) -> Bool {
  require courses.size == roster.crews.size, phases.size == flock_size, birds.size == flock_size

  every bird in 0..flock_size {
    every giver in 0..after.size {
      if was_on(earlier.duties[bird], before, after, giver)
          and roster.duties[bird] is :follows(now)
          and courses[now].place_at(phases[bird]) returns place {
        any heir in 0..after.size {
          was_on(earlier.duties[bird], before, after, heir)
            and (heir == now or is_nearest(bird, place, :follows(heir), roster.duties, birds))
        }
      }
    }
  }
}

// Whether a duty in one drawing was to the stroke that has the number `now` in the next.
pub spec fn was_on(duty: Duty, before: [Stroke], after: [Stroke], now: Int) -> Bool {
  duty is :follows(was) and lives_on(before, was, after, now)
}

// Whether a bird's old stroke, if it had one, now has fewer birds, and its new one has more.
spec fn is_called_for(bird: Int, earlier: Roster, roster: Roster) -> Bool {
  require 0 <= bird < flock_size, earlier.crews.size == roster.crews.size

  (if earlier.duties[bird] is :follows(was) { roster.crews[was] < earlier.crews[was] })
    and (if roster.duties[bird] is :follows(now) { roster.crews[now] > earlier.crews[now] })
}

// Whether every bird on a stroke was on it in the drawing before, too.
pub spec fn has_no_recruits(
  stroke: Int,
  duties: [Duty],
  earlier: [Duty],
  before: [Stroke],
  after: [Stroke],
) -> Bool {
  require duties.size == flock_size, earlier.size == flock_size

  every bird in 0..flock_size {
    if duties[bird] is :follows(now) and now == stroke { was_on(earlier[bird], before, after, now) }
  }
}

// Whether no bird that has some duty is nearer to a place than this bird is.
pub spec fn is_nearest(
  bird: Int,
  place: Vector,
  duty: Duty,
  duties: [Duty],
  birds: [Bird],
) -> Bool {
  require 0 <= bird < flock_size, duties.size == flock_size, birds.size == flock_size

  every other in 0..flock_size {
    if duties[other] == duty {
      not (place.distance_to(birds[other].position) < place.distance_to(birds[bird].position))
    }
  }
}

// Whether the only change to a roster is that spare birds have joined strokes that were short. No
// crew has gone past its share, up or down. No bird is nearer to a recruit's place than the recruit
// is, if it can still be spared or it's still on the stroke that the recruit left.
pub spec fn only_recruits(
  earlier: Roster,
  roster: Roster,
  phases: [F64],
  courses: [Course],
  shares: [Int],
  birds: [Bird],
) -> Bool {
  require phases.size == flock_size, birds.size == flock_size
  require earlier.crews.size == shares.size,
    roster.crews.size == shares.size,
    courses.size == shares.size

  every stroke in 0..shares.size {
    earlier.crews[stroke] <= roster.crews[stroke] <= shares[stroke]
      or shares[stroke] <= roster.crews[stroke] <= earlier.crews[stroke]
  }
    and every bird in 0..flock_size {
      roster.duties[bird] == earlier.duties[bird]
        or (earlier.can_spare(bird, shares)
          and roster.duties[bird] is :follows(stroke)
          and earlier.crews[stroke] < shares[stroke]
          and if courses[stroke].place_at(phases[bird]) returns place {
            every other in 0..flock_size {
              if roster.can_spare(other, shares) or roster.duties[other] == earlier.duties[bird] {
                not (place.distance_to(birds[other].position)
                  < place.distance_to(birds[bird].position))
              }
            }
          })
    }
}
