// The whole flock, and the drawing that it's flying.
import ./bird { Bird, Tick, is_flown }
import ./chart { Chart }
import ./course { Course }
import ./heirs { as_moved, heir_of, lives_on }
import ./roster { Duty, Roster, followers }
import ./sharing { flock_size, max_strokes, share_out }
import ./skein { Airspace, place_in_skein, trait_of }
import ./spacing { evened, openings, paces }
import ./steering { arrival_distance, foresight, slowed_to_turn, wish_on_duty, wish_when_free }
import ./stroke { Stroke }
import ./vector { Vector }

// A bird counts as tracing from this many seconds before it's back at the start of its stroke.
const run_in = 0.08

// `phases` has each bird's place on its course, which means nothing while it's free.
pub type Flock {
  pub readonly birds: List<Bird>,
  pub readonly roster: Roster,
  pub readonly chart: Chart,
  phases: List<F64>,
  clock: F64,
}
  // The number of birds never changes.
  claim @birds.size == flock_size and @phases.size == flock_size
  // Each stroke has just its share of them, and so has at least one.
  claim @chart.courses.size <= max_strokes
  claim @roster.crews == share_out(@chart.courses.map(course => course.effort))
  claim @roster.crews.size == @chart.courses.size
  claim every stroke in 0..@chart.courses.size { followers(@roster.duties, stroke) >= 1 }

pub fn Flock.new(airspace: Airspace) -> Flock {
  Flock {
    birds: List.filled_by(flock_size, bird => Bird(place_in_skein(bird, 0.0, airspace))),
    roster: Roster(),
    chart: Chart(),
    phases: List.filled(flock_size, 0.0),
    clock: 0.0,
  }
}

// A flock that has no gathering to do, since each bird starts out where it belongs.
pub fn Flock.formed(strokes: [Stroke], airspace: Airspace) -> Flock {
  proved require strokes.size <= max_strokes
  claim result.is_following(strokes) and not result.chart.is_draft

  // They're recruited from one spot. Taking the nearest would leave only those out of sight free.
  var flock = Flock(Airspace { extent: Vector {} })
  flock.follow(strokes)
  flock.birds = List.filled_by(flock_size, bird => {
    (now, soon) = flock.places_of(bird, 1.0, airspace)
    Bird(now, velocity: (soon - now) * (1.0 / foresight))
  })

  flock
}

pub fn Flock.is_following(self, strokes: [Stroke]) -> Bool { @chart.shows(strokes) }

// It makes no difference to the crews how a flock came to its drawing.
pub proof fn crews_go_by_the_strokes(one: Flock, other: Flock, strokes: [Stroke]) {
  require one.is_following(strokes) and other.is_following(strokes)
  claim one.roster.crews == other.roster.crews
}

// Shares the flock out over a new drawing. That changes where birds are going, and never where they
// are. A draft is for a drawing that's still under a gesture. `moves` has the new number of each
// old stroke that's known to be there still, though it may have been moved or resized.
pub fn Flock.follow(edit self, strokes: [Stroke], is_draft: Bool = false, moves: [Size?] = []) {
  proved require strokes.size <= max_strokes
  claim @is_following(strokes) and @chart.is_draft == is_draft
  claim identical(@birds, old @birds)

  // A bird stays with a stroke that's still there, unless that has its whole share of the birds
  // that were on it.
  spec before = as_moved((old @chart).courses.map(course => course.stroke), moves, strokes)
  claim every bird in 0..flock_size {
    every now in 0..strokes.size {
      if was_on((old @roster).duties[bird], before, strokes, now) {
        any heir in 0..strokes.size {
          was_on((old @roster).duties[bird], before, strokes, heir)
            and (@roster.duties[bird] == :follows(heir)
              or has_no_recruits(heir, @roster.duties, (old @roster).duties, before, strokes))
        }
      }
    }
  }

  // When strokes are only moved or resized, a bird leaves one only if its share has shrunk, and
  // joins one only if its share has grown. That holds for identical strokes too.
  spec is_rearranged = before.size == strokes.size
    and every stroke in 0..strokes.size { moves.get(stroke) is some(some(now)) and now == stroke }
  claim every bird in 0..flock_size {
    if is_rearranged and @roster.duties[bird] != (old @roster).duties[bird] {
      is_called_for(bird, old @roster, @roster)
    }
  }

  // Any other bird on a stroke is a recruit, and none that's left free is nearer to its place.
  claim every bird in 0..flock_size {
    if @roster.duties[bird] is :follows(now)
        and @chart.courses[now].place_at(@phases[bird]) returns place {
      was_on((old @roster).duties[bird], before, strokes, now)
        or is_nearest(bird, place, :free, @roster.duties, @birds)
    }
  }

  // A stroke that gives up a recruit keeps no bird that's nearer to the recruit's place.
  claim every bird in 0..flock_size {
    every giver in 0..strokes.size {
      if was_on((old @roster).duties[bird], before, strokes, giver)
          and @roster.duties[bird] is :follows(now)
          and @chart.courses[now].place_at(@phases[bird]) returns place {
        any heir in 0..strokes.size {
          was_on((old @roster).duties[bird], before, strokes, heir)
            and (heir == now or is_nearest(bird, place, :follows(heir), @roster.duties, @birds))
        }
      }
    }
  }

  flown = as_moved(@chart.courses.map(course => course.stroke), moves, strokes)
  heirs = List.filled_by(flown.size, was => heir_of(flown, was, strokes))
  if is_draft { @chart.draft(strokes) } else { @chart.plan(strokes) }
  courses = @chart.courses
  shares = share_out(courses.map(course => course.effort))
  var roster = @roster.carried_over(heirs, strokes.size)
  spec kept = roster
  kept_crews = copy roster.crews
  prove every bird in 0..flock_size {
    if kept.duties[bird] is :follows(now) {
      was_on(@roster.duties[bird], before, strokes, now)
    } else {
      every now in 0..strokes.size { not was_on(@roster.duties[bird], before, strokes, now) }
    }
  }

  prove if is_rearranged {
    every was in 0..strokes.size { heirs[was] is some(now) and now == was }
  }

  prove if is_rearranged {
    every bird in 0..flock_size { kept.duties[bird] == @roster.duties[bird] }
  }

  prove if is_rearranged { identical(kept.duties, @roster.duties) }
  prove if is_rearranged {
    every stroke in 0..strokes.size { kept.crews[stroke] == @roster.crews[stroke] }
  }

  // Strokes keep their extra birds until the recruits are chosen, so that it's the nearest that go.
  fill_crews(edit roster, edit @phases, courses, shares, @birds)
  roster.release_extras(shares)
  spread_the_rest(roster, edit @phases, courses, kept_crews)
  prove every bird in 0..flock_size {
    if kept.duties[bird] is :follows(heir) and roster.duties[bird] != :follows(heir) {
      kept.crews[heir] > shares[heir]
    }
  }

  prove every bird in 0..flock_size {
    if roster.duties[bird] != kept.duties[bird] { is_called_for(bird, kept, roster) }
  }

  prove every heir in 0..strokes.size {
    if kept.crews[heir] > shares[heir] {
      has_no_recruits(heir, roster.duties, @roster.duties, before, strokes)
    }
  }

  prove every bird in 0..flock_size {
    if roster.duties[bird] is :follows(now)
        and roster.duties[bird] != kept.duties[bird]
        and courses[now].place_at(@phases[bird]) returns place {
      is_nearest(bird, place, :free, roster.duties, @birds)
        and is_nearest(bird, place, kept.duties[bird], roster.duties, @birds)
    }
  }

  @roster = roster
}

// Whether a duty in one drawing was to the stroke that has the number `now` in the next.
spec fn was_on(duty: Duty, before: [Stroke], after: [Stroke], now: Int) -> Bool {
  duty is :follows(was) and lives_on(before, was, after, now)
}

// Whether a bird's old stroke, if it had one, now has fewer birds, and its new one has more.
spec fn is_called_for(bird: Int, before: Roster, after: Roster) -> Bool {
  require 0 <= bird < flock_size, before.crews.size == after.crews.size

  (if before.duties[bird] is :follows(was) { after.crews[was] < before.crews[was] })
    and (if after.duties[bird] is :follows(now) { after.crews[now] > before.crews[now] })
}

// Whether every bird on a stroke was on it in the drawing before, too.
spec fn has_no_recruits(
  stroke: Int,
  duties: [Duty],
  earlier: [Duty],
  before: [Stroke],
  after: [Stroke],
) -> Bool {
  require duties.size == flock_size, earlier.size == flock_size

  every bird in 0..flock_size {
    if duties[bird] is :follows(now) and now == stroke { was_on(earlier[bird], before, after, now) }
  }
}

// Whether no bird that has some duty is nearer to a place than this bird is.
spec fn is_nearest(bird: Int, place: Vector, duty: Duty, duties: [Duty], birds: [Bird]) -> Bool {
  require 0 <= bird < flock_size, duties.size == flock_size, birds.size == flock_size

  every other in 0..flock_size {
    if duties[other] == duty {
      not (place.distance_to(birds[other].position) < place.distance_to(birds[bird].position))
    }
  }
}

// Brings every stroke up to its share, by recruiting a bird for each of the widest gaps in its lap.
fn fill_crews(
  edit roster: Roster,
  edit phases: List<F64>,
  courses: [Course],
  shares: [Int],
  birds: [Bird],
) {
  proved require courses.size == shares.size and shares.sum() <= flock_size
  proved require every share in shares { share >= 0 }
  proved require roster.crews.size == shares.size
    and phases.size == flock_size
    and birds.size == flock_size
  claim roster.crews.size == shares.size and phases.size == flock_size
  claim every stroke in 0..shares.size { roster.crews[stroke] >= shares[stroke] }
  claim only_recruits(old roster, roster, phases, courses, shares, birds)

  positions = birds.map(bird => bird.position)
  for stroke, course in courses {
    invariant only_recruits(old roster, roster, phases, courses, shares, birds)
    invariant every bird in 0..flock_size {
      if roster.duties[bird] is :follows(later) and later >= stroke {
        roster.duties[bird] == (old roster).duties[bird]
      }
    }

    missing = shares[stroke] - roster.crews[stroke]
    if missing <= 0 { continue }
    for i, phase in spread_crew(stroke, course, roster, edit phases, missing) {
      invariant roster.crews[stroke] == shares[stroke] - missing + i
      invariant only_recruits(old roster, roster, phases, courses, shares, birds)
      invariant every bird in 0..flock_size {
        if roster.duties[bird] is :follows(later) and later > stroke {
          roster.duties[bird] == (old roster).duties[bird]
        }
      }

      phases[roster.recruit(stroke, course.place_at(phase), positions, shares)] = phase
    }
  }
}

// Whether the only change to a roster is that spare birds have joined strokes that were short. No
// crew has gone past its share, up or down. No bird is nearer to a recruit's place than the recruit
// is, if it can still be spared or it's still on the stroke that the recruit left.
spec fn only_recruits(
  before: Roster,
  after: Roster,
  phases: [F64],
  courses: [Course],
  shares: [Int],
  birds: [Bird],
) -> Bool {
  require phases.size == flock_size, birds.size == flock_size
  require before.crews.size == shares.size,
    after.crews.size == shares.size,
    courses.size == shares.size

  every stroke in 0..shares.size {
    before.crews[stroke] <= after.crews[stroke] <= shares[stroke]
      or shares[stroke] <= after.crews[stroke] <= before.crews[stroke]
  }
    and every bird in 0..flock_size {
      after.duties[bird] == before.duties[bird]
        or (before.can_spare(bird, shares)
          and after.duties[bird] is :follows(stroke)
          and before.crews[stroke] < shares[stroke]
          and if courses[stroke].place_at(phases[bird]) returns place {
            every other in 0..flock_size {
              if after.can_spare(other, shares) or after.duties[other] == before.duties[bird] {
                not (place.distance_to(birds[other].position)
                  < place.distance_to(birds[bird].position))
              }
            }
          })
    }
}

// A stroke that took no recruits may still have lost birds, or changed its length.
fn spread_the_rest(roster: Roster, edit phases: List<F64>, courses: [Course], kept_crews: [Int]) {
  proved require roster.crews.size == courses.size and kept_crews.size == courses.size
  proved require phases.size == flock_size
  claim phases.size == flock_size
  claim every bird in 0..flock_size {
    if roster.duties[bird] is :follows(stroke) and roster.crews[stroke] > kept_crews[stroke] {
      identical(phases[bird], (old phases)[bird])
    }
  }

  for stroke, course in courses {
    if roster.crews[stroke] <= kept_crews[stroke] {
      _ = spread_crew(stroke, course, roster, edit phases, 0)
    }
  }
}

// Spreads a stroke's birds round its lap, leaving room for some that are missing. Returns the
// phases at which those should join.
fn spread_crew(
  stroke: Size,
  course: Course,
  roster: Roster,
  edit phases: List<F64>,
  missing: Size,
) -> List<F64> {
  proved require phases.size == flock_size
  claim result.size == missing and phases.size == flock_size
  claim every bird in 0..flock_size {
    roster.duties[bird] == :follows(stroke) or identical(phases[bird], (old phases)[bird])
  }

  crew = roster.crew_of(stroke)
  taken = crew.map(bird => course.wrapped(phases[bird]))
  spread = evened(taken + openings(taken, course.lap_time, missing), course.lap_time)
  for i, bird in crew { phases[bird] = spread[i] }
  spread[crew.size..]
}

// Moves every bird on by a tick.
pub fn Flock.fly(edit self, seconds: Tick, airspace: Airspace) {
  claim every i in 0..flock_size {
    is_flown((old @birds)[i].position, @birds[i].position, seconds)
  }

  claim identical(@roster, old @roster) and identical(@chart, old @chart)

  pace = @paces()
  wishes = List.filled_by(flock_size, bird => @wish_of(bird, pace[bird], airspace))
  @birds = List.filled_by(flock_size, bird => @birds[bird].flown(wishes[bird], seconds))
  @phases = List.filled_by(flock_size, bird => @next_phase(bird, pace[bird] * seconds))
  @clock += seconds
}

// How fast each bird should go round its course, to keep its crew evenly spread.
fn Flock.paces(self) -> List<F64> {
  var crews = List.filled(@chart.courses.size, List<Int>())
  for bird, duty in @roster.duties {
    invariant every crew in crews { crew.all(member => 0 <= member < flock_size) }

    if duty is :follows(stroke) { crews[stroke].push(bird) }
  }

  var pace = List.filled(flock_size, 1.0)
  for stroke, crew in crews {
    in_order = crew.sorted_by(bird => @phases[bird])
    crew_paces = paces(in_order.map(bird => @phases[bird]), @chart.courses[stroke].lap_time)
    for i, bird in in_order { pace[bird] = crew_paces[i] }
  }

  pace
}

fn Flock.next_phase(self, bird: Size, progress: F64) -> F64 {
  proved require bird < flock_size

  :follows(stroke) = @roster.duties[bird] else return 0.0
  @chart.courses[stroke].wrapped(@phases[bird] + progress)
}

fn Flock.wish_of(self, bird: Size, pace: F64, airspace: Airspace) -> Vector {
  proved require bird < flock_size

  position = @birds[bird].position
  (now, soon) = @places_of(bird, pace, airspace)
  :follows(stroke) = @roster.duties[bird] else return wish_when_free(position, now, soon)
  weave = (F64(bird) * 2.4 + @clock * (0.6 + trait_of(bird, 8))).sin()
  course = @chart.courses[stroke]
  wish = wish_on_duty(position, now, soon, weave * course.boldness)
  is_in_line = course.is_on_stroke(@phases[bird]) and position.distance_to(now) <= arrival_distance
  if is_in_line { slowed_to_turn(wish, @birds[bird].heading) } else { wish }
}

// Where a bird belongs now, and where it will belong soon.
fn Flock.places_of(self, bird: Size, pace: F64, airspace: Airspace) -> (Vector, Vector) {
  proved require bird < flock_size

  if @roster.duties[bird] is :follows(stroke) {
    course = @chart.courses[stroke]
    (course.place_at(@phases[bird]), course.place_at(@phases[bird] + foresight * pace))
  } else {
    (place_in_skein(bird, @clock, airspace), place_in_skein(bird, @clock + foresight, airspace))
  }
}

pub fn Flock.boldness_of(self, bird: Size) -> F64 {
  if @roster.duties[bird] is :follows(stroke) { @chart.courses[stroke].boldness } else { 1.0 }
}

pub type Activity = passing | arriving | tracing | returning

pub fn Flock.activity_of(self, bird: Size) -> Activity {
  :follows(stroke) = @roster.duties[bird] else return :passing
  (course, phase) = (@chart.courses[stroke], @phases[bird])
  if @birds[bird].position.distance_to(course.place_at(phase)) > arrival_distance {
    return :arriving
  }

  if course.is_on_stroke(phase) or course.is_on_stroke(phase + run_in) {
    :tracing
  } else {
    :returning
  }
}
