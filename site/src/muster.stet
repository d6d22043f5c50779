// Gives each stroke of a changed drawing its crew, and spreads that round the stroke's lap.
import ./bird { Bird }
import ./course { Course }
import ./crew_rules { changes_are_called_for, is_nearest, only_recruits, was_on }
import ./heirs { heir_of }
import ./roster { Roster }
import ./sharing { flock_size }
import ./spacing { evened, openings }
import ./stroke { Stroke }

// The roster for the next drawing before any recruiting. Each stroke that's still there has all of
// its birds, and the rest are free.
pub fn handed_on(roster: Roster, before: [Stroke], after: [Stroke]) -> Roster {
  proved require before.size == roster.crews.size
  claim result.crews.size == after.size
  claim every bird in 0..flock_size {
    if result.duties[bird] is :follows(now) {
      was_on(roster.duties[bird], before, after, now)
    } else {
      every now in 0..after.size { not was_on(roster.duties[bird], before, after, now) }
    }
  }

  // Identical strokes each keep their own birds, if none has changed its number.
  claim if before == after {
    identical(result.duties, roster.duties) and result.crews == roster.crews
  }

  heirs = List.filled_by(before.size, was => heir_of(before, was, after))
  roster.carried_over(heirs, after.size)
}

// Crews are spread in two passes, on either side of recruiting. One that's short has to be spread
// before, since its recruits are the birds that are nearest to its empty seats. Any other has to be
// spread after, since only then is it known which birds it has given up.
pub fn muster(
  edit roster: Roster,
  edit phases: List<F64>,
  courses: [Course],
  shares: [Int],
  birds: [Bird],
) {
  proved require courses.size == shares.size and shares.sum() <= flock_size
  proved require every share in shares { share >= 0 }
  proved require roster.crews.size == shares.size
    and phases.size == flock_size
    and birds.size == flock_size
  claim roster.crews == shares and phases.size == flock_size
  claim changes_are_called_for(old roster, roster)

  // Each recruit is the nearest of the birds that are free, and of those that its old stroke keeps.
  claim every bird in 0..flock_size {
    if roster.duties[bird] is :follows(now)
        and roster.duties[bird] != (old roster).duties[bird]
        and courses[now].place_at(phases[bird]) returns place {
      is_nearest(bird, place, :free, roster.duties, birds)
        and is_nearest(bird, place, (old roster).duties[bird], roster.duties, birds)
    }
  }

  was_short = List.filled_by(shares.size, stroke => roster.crews[stroke] < shares[stroke])

  // Strokes keep their extra birds until the recruits are chosen, so that it's the nearest that go.
  fill_short_crews(edit roster, edit phases, courses, shares, birds)
  roster.release_extras(shares)
  spread_other_crews(roster, edit phases, courses, was_short)
}

// Spreads each crew that's short of its share round its lap with seats to spare, and recruits the
// nearest bird for each of those.
fn fill_short_crews(
  edit roster: Roster,
  edit phases: List<F64>,
  courses: [Course],
  shares: [Int],
  birds: [Bird],
) {
  proved require courses.size == shares.size and shares.sum() <= flock_size
  proved require every share in shares { share >= 0 }
  proved require roster.crews.size == shares.size
    and phases.size == flock_size
    and birds.size == flock_size
  claim roster.crews.size == shares.size and phases.size == flock_size
  claim every stroke in 0..shares.size { roster.crews[stroke] >= shares[stroke] }
  claim only_recruits(old roster, roster, phases, courses, shares, birds)

  positions = birds.map(bird => bird.position)
  for stroke, course in courses {
    invariant only_recruits(old roster, roster, phases, courses, shares, birds)
    invariant every bird in 0..flock_size {
      if roster.duties[bird] is :follows(later) and later >= stroke {
        roster.duties[bird] == (old roster).duties[bird]
      }
    }

    missing = shares[stroke] - roster.crews[stroke]
    if missing <= 0 { continue }
    crew = roster.crew_of(stroke)
    seats = seats_for(crew, missing, phases, course)
    seat(crew, seats, edit phases)
    for i, phase in seats[crew.size..] {
      invariant roster.crews[stroke] == shares[stroke] - missing + i
      invariant only_recruits(old roster, roster, phases, courses, shares, birds)
      invariant every bird in 0..flock_size {
        if roster.duties[bird] is :follows(later) and later > stroke {
          roster.duties[bird] == (old roster).duties[bird]
        }
      }

      phases[roster.recruit(stroke, course.place_at(phase), positions, shares)] = phase
    }
  }
}

// A crew that took no recruits may still have lost birds, or its lap may have changed.
fn spread_other_crews(
  roster: Roster,
  edit phases: List<F64>,
  courses: [Course],
  was_short: [Bool],
) {
  proved require roster.crews.size == courses.size and was_short.size == courses.size
  proved require phases.size == flock_size
  claim phases.size == flock_size
  claim every bird in 0..flock_size {
    if roster.duties[bird] is :follows(stroke) and was_short[stroke] {
      identical(phases[bird], (old phases)[bird])
    }
  }

  for stroke, course in courses {
    if was_short[stroke] { continue }
    crew = roster.crew_of(stroke)
    seat(crew, seats_for(crew, 0, phases, course), edit phases)
  }
}

// Phases that are spread round a lap: one for each bird of a crew, and then one for each that's
// missing.
fn seats_for(crew: [Int], missing: Size, phases: [F64], course: Course) -> List<F64> {
  proved require every bird in crew { 0 <= bird < phases.size }
  claim result.size == crew.size + missing

  taken = crew.map(bird => course.wrapped(phases[bird]))
  evened(taken + openings(taken, course.lap_time, missing), course.lap_time)
}

// Gives a crew the first of the seats.
fn seat(crew: [Int], seats: [F64], edit phases: List<F64>) {
  proved require crew.size <= seats.size and phases.size == flock_size
  proved require every bird in crew { 0 <= bird < flock_size }
  claim phases.size == flock_size
  claim every bird in 0..flock_size {
    crew.has(bird) or identical(phases[bird], (old phases)[bird])
  }

  for i, bird in crew { phases[bird] = seats[i] }
}
