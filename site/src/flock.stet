// The whole flock, and the drawing that it's flying.
import ./bird { Bird, Tick, is_flown }
import ./chart { Chart }
import ./crew_rules {
  birds_stay, changes_are_called_for, free_birds_are_further, is_rearranged, kept_birds_are_further,
}
import ./heirs { as_moved }
import ./muster { handed_on, muster }
import ./roster { Roster, followers }
import ./sharing { flock_size, max_strokes, share_out }
import ./skein { Airspace, place_in_skein, trait_of }
import ./spacing { paces }
import ./steering { arrival_distance, foresight, slowed_to_turn, wish_on_duty, wish_when_free }
import ./stroke { Stroke }
import ./vector { Vector }

// A bird counts as tracing from this many seconds before it's back at the start of its stroke.
const run_in = 0.08

// `phases` has each bird's place on its course, which means nothing while it's free.
pub type Flock {
  pub readonly birds: List<Bird>,
  pub readonly roster: Roster,
  pub readonly chart: Chart,
  phases: List<F64>,
  clock: F64,
}
  // The number of birds never changes.
  claim @birds.size == flock_size and @phases.size == flock_size
  // Each stroke has just its share of them, and so has at least one.
  claim @chart.courses.size <= max_strokes
  claim @roster.crews == share_out(@chart.courses.map(course => course.effort))
  claim @roster.crews.size == @chart.courses.size
  claim every stroke in 0..@chart.courses.size { followers(@roster.duties, stroke) >= 1 }

pub fn Flock.new(airspace: Airspace) -> Flock {
  Flock {
    birds: List.filled_by(flock_size, bird => Bird(place_in_skein(bird, 0.0, airspace))),
    roster: Roster(),
    chart: Chart(),
    phases: List.filled(flock_size, 0.0),
    clock: 0.0,
  }
}

// A flock that has no gathering to do, since each bird starts out where it belongs.
pub fn Flock.formed(strokes: [Stroke], airspace: Airspace) -> Flock {
  proved require strokes.size <= max_strokes
  claim result.is_following(strokes) and not result.chart.is_draft

  // They're recruited from one spot. Taking the nearest would leave only those out of sight free.
  var flock = Flock(Airspace { extent: Vector {} })
  flock.follow(strokes)
  flock.birds = List.filled_by(flock_size, bird => {
    (now, soon) = flock.places_of(bird, 1.0, airspace)
    Bird(now, velocity: (soon - now) * (1.0 / foresight))
  })

  flock
}

pub fn Flock.is_following(self, strokes: [Stroke]) -> Bool { @chart.shows(strokes) }

// It makes no difference to the crews how a flock came to its drawing.
pub proof fn crews_go_by_the_strokes(one: Flock, other: Flock, strokes: [Stroke]) {
  require one.is_following(strokes) and other.is_following(strokes)
  claim one.roster.crews == other.roster.crews
}

// Shares the flock out over a new drawing. That changes where birds are going, and never where they
// are. A draft is for a drawing that's still under a gesture. `moves` has the new number of each
// old stroke that's known to be there still, though it may have been moved or resized.
pub fn Flock.follow(edit self, strokes: [Stroke], is_draft: Bool = false, moves: [Size?] = []) {
  proved require strokes.size <= max_strokes
  claim @is_following(strokes) and @chart.is_draft == is_draft
  claim identical(@birds, old @birds)

  // Birds stay where they can, and recruits come from nearby.
  spec before = as_moved((old @chart).courses.map(course => course.stroke), moves, strokes)
  spec earlier = old @roster
  claim birds_stay(earlier, @roster, before, strokes)
  claim free_birds_are_further(earlier, @roster, before, strokes, @chart.courses, @phases, @birds)
  claim kept_birds_are_further(earlier, @roster, before, strokes, @chart.courses, @phases, @birds)
  claim if is_rearranged(before, moves, strokes) { changes_are_called_for(earlier, @roster) }

  flown = as_moved(@chart.courses.map(course => course.stroke), moves, strokes)
  var roster = handed_on(@roster, flown, strokes)
  if is_draft { @chart.draft(strokes) } else { @chart.plan(strokes) }
  shares = share_out(@chart.courses.map(course => course.effort))
  muster(edit roster, edit @phases, @chart.courses, shares, @birds)
  @roster = roster
}

// Moves every bird on by a tick.
pub fn Flock.fly(edit self, seconds: Tick, airspace: Airspace) {
  claim every i in 0..flock_size {
    is_flown((old @birds)[i].position, @birds[i].position, seconds)
  }

  claim identical(@roster, old @roster) and identical(@chart, old @chart)

  pace = @paces()
  wishes = List.filled_by(flock_size, bird => @wish_of(bird, pace[bird], airspace))
  @birds = List.filled_by(flock_size, bird => @birds[bird].flown(wishes[bird], seconds))
  @phases = List.filled_by(flock_size, bird => @next_phase(bird, pace[bird] * seconds))
  @clock += seconds
}

// How fast each bird should go round its course, to keep its crew evenly spread.
fn Flock.paces(self) -> List<F64> {
  var crews = List.filled(@chart.courses.size, List<Int>())
  for bird, duty in @roster.duties {
    invariant every crew in crews { crew.all(member => 0 <= member < flock_size) }

    if duty is :follows(stroke) { crews[stroke].push(bird) }
  }

  var pace = List.filled(flock_size, 1.0)
  for stroke, crew in crews {
    in_order = crew.sorted_by(bird => @phases[bird])
    crew_paces = paces(in_order.map(bird => @phases[bird]), @chart.courses[stroke].lap_time)
    for i, bird in in_order { pace[bird] = crew_paces[i] }
  }

  pace
}

fn Flock.next_phase(self, bird: Size, progress: F64) -> F64 {
  proved require bird < flock_size

  :follows(stroke) = @roster.duties[bird] else return 0.0
  @chart.courses[stroke].wrapped(@phases[bird] + progress)
}

fn Flock.wish_of(self, bird: Size, pace: F64, airspace: Airspace) -> Vector {
  proved require bird < flock_size

  position = @birds[bird].position
  (now, soon) = @places_of(bird, pace, airspace)
  :follows(stroke) = @roster.duties[bird] else return wish_when_free(position, now, soon)
  weave = (F64(bird) * 2.4 + @clock * (0.6 + trait_of(bird, 8))).sin()
  course = @chart.courses[stroke]
  wish = wish_on_duty(position, now, soon, weave * course.boldness)
  is_in_line = course.is_on_stroke(@phases[bird]) and position.distance_to(now) <= arrival_distance
  if is_in_line { slowed_to_turn(wish, @birds[bird].heading) } else { wish }
}

// Where a bird belongs now, and where it will belong soon.
fn Flock.places_of(self, bird: Size, pace: F64, airspace: Airspace) -> (Vector, Vector) {
  proved require bird < flock_size

  if @roster.duties[bird] is :follows(stroke) {
    course = @chart.courses[stroke]
    (course.place_at(@phases[bird]), course.place_at(@phases[bird] + foresight * pace))
  } else {
    (place_in_skein(bird, @clock, airspace), place_in_skein(bird, @clock + foresight, airspace))
  }
}

pub fn Flock.boldness_of(self, bird: Size) -> F64 {
  if @roster.duties[bird] is :follows(stroke) { @chart.courses[stroke].boldness } else { 1.0 }
}

pub type Activity = passing | arriving | tracing | returning

pub fn Flock.activity_of(self, bird: Size) -> Activity {
  :follows(stroke) = @roster.duties[bird] else return :passing
  (course, phase) = (@chart.courses[stroke], @phases[bird])
  if @birds[bird].position.distance_to(course.place_at(phase)) > arrival_distance {
    return :arriving
  }

  if course.is_on_stroke(phase) or course.is_on_stroke(phase + run_in) {
    :tracing
  } else {
    :returning
  }
}
