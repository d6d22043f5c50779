// The whole flock, and the drawing that it's flying.
import ./bird { Bird, Tick, is_flown }
import ./course { Course, plan_courses }
import ./roster { Roster, followers }
import ./sharing { flock_size, max_strokes, share_out }
import ./skein { Airspace, place_in_skein, trait_of }
import ./spacing { openings, paces }
import ./steering { arrival_distance, foresight, wish_on_duty, wish_when_free }
import ./stroke { Stroke }
import ./vector { Vector }

// A bird counts as tracing from this many seconds before it's back at the start of its stroke.
const run_in = 0.08

// `phases` has each bird's place on its course, which means nothing while it's free.
pub type Flock {
  pub readonly birds: List<Bird>,
  pub readonly roster: Roster,
  pub readonly courses: List<Course>,
  phases: List<F64>,
  clock: F64,
}
  // The number of birds never changes.
  claim @birds.size == flock_size and @phases.size == flock_size
  // Each stroke has just its share of them, and so has at least one.
  claim @courses.size <= max_strokes
  claim @roster.crews == share_out(@courses.map(course => course.effort))
  claim @roster.crews.size == @courses.size
  claim every stroke in 0..@courses.size { followers(@roster.duties, stroke) >= 1 }

pub fn Flock.new(airspace: Airspace) -> Flock {
  Flock {
    birds: List.filled_by(flock_size, bird => Bird(place_in_skein(bird, 0.0, airspace))),
    roster: Roster(),
    courses: [],
    phases: List.filled(flock_size, 0.0),
    clock: 0.0,
  }
}

pub fn Flock.is_following(self, strokes: [Stroke]) -> Bool {
  @courses.size == strokes.size and every i in 0..strokes.size { @courses[i].stroke == strokes[i] }
}

// Shares the flock out over a new drawing. That changes where birds are going, and never where they
// are.
pub fn Flock.follow(edit self, strokes: [Stroke]) {
  proved require strokes.size <= max_strokes
  claim @is_following(strokes)
  claim identical(@birds, old @birds)

  courses = plan_courses(strokes)
  shares = share_out(courses.map(course => course.effort))
  heirs = List.filled_by(@courses.size, i => heir_of(@courses[i].stroke, i, strokes))
  positions = @birds.map(bird => bird.position)
  var roster = @roster.carried_over(heirs, shares)
  for stroke, course in courses {
    invariant every done in 0..stroke { roster.crews[done] == shares[done] }

    fill_crew(edit roster, edit @phases, stroke, course, shares, positions)
  }

  (@roster, @courses) = (roster, courses)
}

// The number that a stroke has in a new drawing, where it may have moved up the list or grown.
fn heir_of(stroke: Stroke, was_at: Size, strokes: [Stroke]) -> Size? {
  if strokes.get(was_at) == stroke { return was_at }
  if strokes.find(stroke) is some(at) { return at }
  if (try strokes.get(was_at)).points[0] == stroke.points[0] { was_at } else { none }
}

// Brings one stroke up to its share, by recruiting a bird for each of the widest gaps in its lap.
fn fill_crew(
  edit roster: Roster,
  edit phases: List<F64>,
  stroke: Size,
  course: Course,
  shares: [Int],
  positions: [Vector],
) {
  proved require stroke < shares.size and shares.sum() <= flock_size and fits(roster.crews, shares)
  proved require phases.size == flock_size and positions.size == flock_size
  claim roster.crews == (old roster.crews).with_item_at(stroke, shares[stroke])
  claim phases.size == flock_size

  missing = shares[stroke] - roster.crews[stroke]
  if missing == 0 { return }
  var taken = List<F64>()
  for bird, duty in roster.duties {
    if duty == :follows(stroke) { taken.push(course.wrapped(phases[bird])) }
  }

  for i, phase in openings(taken, course.lap_time, missing) {
    invariant roster.crews == (old roster.crews).with_item_at(stroke, shares[stroke] - missing + i)

    proof a_bird_is_left(roster.crews, shares, stroke)
    phases[roster.recruit(stroke, course.place_at(phase), positions)] = phase
  }
}

spec fn fits(crews: [Int], shares: [Int]) -> Bool {
  crews.size == shares.size and every i in 0..shares.size { crews[i] <= shares[i] }
}

// While any stroke is short of its share, fewer birds are on duty than were shared out.
proof fn a_bird_is_left(crews: [Int], shares: [Int], short: Int) {
  require fits(crews, shares)
  claim crews.sum() <= shares.sum()
  claim if 0 <= short < shares.size and crews[short] < shares[short] { crews.sum() < shares.sum() }

  if shares.size > 0 {
    a_bird_is_left(crews[..shares.size - 1], shares[..shares.size - 1], short)
  }
}

// Moves every bird on by a tick.
pub fn Flock.fly(edit self, seconds: Tick, airspace: Airspace) {
  claim every i in 0..flock_size {
    is_flown((old @birds)[i].position, @birds[i].position, seconds)
  }

  claim identical(@roster, old @roster)

  pace = @paces()
  wishes = List.filled_by(flock_size, bird => @wish_of(bird, pace[bird], airspace))
  @birds = List.filled_by(flock_size, bird => @birds[bird].flown(wishes[bird], seconds))
  @phases = List.filled_by(flock_size, bird => @next_phase(bird, pace[bird] * seconds))
  @clock += seconds
}

// How fast each bird should go round its course, to keep its crew evenly spread.
fn Flock.paces(self) -> List<F64> {
  var crews = List.filled(@courses.size, List<Int>())
  for bird, duty in @roster.duties {
    if duty is :follows(stroke) { crews[stroke].push(bird) }
  }

  var pace = List.filled(flock_size, 1.0)
  for stroke, crew in crews {
    in_order = crew.sorted_by(bird => @phases[bird])
    crew_paces = paces(in_order.map(bird => @phases[bird]), @courses[stroke].lap_time)
    for i, bird in in_order { pace[bird] = crew_paces[i] }
  }

  pace
}

fn Flock.next_phase(self, bird: Size, progress: F64) -> F64 {
  :follows(stroke) = @roster.duties[bird] else return 0.0
  @courses[stroke].wrapped(@phases[bird] + progress)
}

fn Flock.wish_of(self, bird: Size, pace: F64, airspace: Airspace) -> Vector {
  position = @birds[bird].position
  match @roster.duties[bird] {
    :follows(stroke) => {
      now = @courses[stroke].place_at(@phases[bird])
      soon = @courses[stroke].place_at(@phases[bird] + foresight * pace)
      weave = (F64(bird) * 2.4 + @clock * (0.6 + trait_of(bird, 8))).sin()
      wish_on_duty(position, now, soon, weave * @courses[stroke].boldness)
    }
    :free => {
      now = place_in_skein(bird, @clock, airspace)
      soon = place_in_skein(bird, @clock + foresight, airspace)
      wish_when_free(position, now, soon)
    }
  }
}

pub fn Flock.boldness_of(self, bird: Size) -> F64 {
  if @roster.duties[bird] is :follows(stroke) { @courses[stroke].boldness } else { 1.0 }
}

pub type Activity = passing | arriving | tracing | returning

pub fn Flock.activity_of(self, bird: Size) -> Activity {
  :follows(stroke) = @roster.duties[bird] else return :passing
  (course, phase) = (@courses[stroke], @phases[bird])
  if @birds[bird].position.distance_to(course.place_at(phase)) > arrival_distance {
    return :arriving
  }

  if course.is_on_stroke(phase) or course.is_on_stroke(phase + run_in) {
    :tracing
  } else {
    :returning
  }
}
