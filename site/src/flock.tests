import ./bird { min_speed }
import ./shapes { circle, line, through }

fn fly_for(edit flock: Flock, seconds: Int) {
  for _ in 0..seconds * 40 { flock.fly(0.025, Airspace {}) }
}

fn settled_on(strokes: [Stroke]) -> Flock {
  require strokes.size <= max_strokes

  var flock = Flock(Airspace {})
  flock.follow(strokes)
  fly_for(edit flock, 6)
  flock
}

fn tracing(flock: Flock) -> List<Bird> {
  var found = List<Bird>()
  for i, bird in flock.birds {
    if flock.activity_of(i) is :tracing { found.push(bird) }
  }

  found
}

test "birds cover a stroke evenly, flying the way that it was drawn" {
  flock = settled_on([line(225, 50, -225, 50)])
  expect flock.roster.crews == [30] and flock.roster.free_birds() == 570

  birds = tracing(flock).filter(bird => bird.position.x.abs() < 200.0)
  expect birds.all(bird => (bird.position.y - 50.0).abs() < 4.0 and bird.heading.x < -0.95)
  places = birds.map(bird => bird.position.x).sorted()
  expect places.size >= 19
  for i in 1..places.size { expect 18.0 < places[i] - places[i - 1] < 23.0 }
}

test "a formed flock starts out evenly spread over a stroke and its way back" {
  flock = Flock.formed([line(225, 50, -225, 50)], Airspace {})
  expect flock.roster.crews == [30]

  // A lap takes seven seconds, of which five are on the stroke.
  birds = tracing(flock).sorted_by(bird => -bird.position.x)
  expect birds.size == 22 and birds[0].position == Vector { x: 225.0, y: 50.0 }
  expect birds.all(bird => bird.velocity().distance_to(Vector { x: -90.0 }) < 0.01)
  for i in 1..birds.size {
    expect 20.5 < birds[i - 1].position.x - birds[i].position.x < 21.5
  }

  activities = List.filled_by(flock_size, bird => flock.activity_of(bird))
  expect activities.count(activity => activity is :returning) == 8
}

test "every bird of a formed flock is already flying as it wishes to" {
  formed = Flock.formed([line(225, 50, -225, 50), circle(100.0)], Airspace {})
  for i, bird in formed.birds {
    // Where the passing flock turns, a bird can wish to go slower than it may.
    wish = formed.wish_of(i, 1.0, Airspace {})
    possible = wish.direction() * max(wish.length(), min_speed)

    // The rest of its wish is to weave.
    expect possible.distance_to(bird.velocity()) < 0.2 * bird.speed
  }
}

test "birds hold a tight curve" {
  flock = settled_on([circle(15.0)])
  expect tracing(flock).size == flock.roster.crews[0]
  expect tracing(flock).all(bird => bird.position.length().is_near(15.0, 2.5))
}

test "a stroke is manned from the nearer part of the flock" {
  var flock = Flock(Airspace {})
  flock.follow([line(300, 0, 400, 0)])
  for i, duty in flock.roster.duties {
    if duty is not :free {
      expect flock.birds[i].position.distance_to(Vector { x: 350.0 }) < 160.0
    }
  }
}

test "birds stay with their stroke while it grows, and when an earlier one is rubbed out" {
  (first, short, long) = (circle(50.0), line(0, 99, 90, 99), through([(0, 99), (90, 99), (300, 0)]))
  var flock = settled_on([first, short])
  before = copy flock.roster.duties
  flock.follow([first, long])
  flock.follow([long])
  for i, duty in before {
    if duty == :follows(1) { expect flock.roster.duties[i] == :follows(0) }
  }
}

test "a cleared sky sends every bird back to the passing flock" {
  var flock = settled_on([circle(200.0)])
  flock.follow([])
  fly_for(edit flock, 10)
  for i, bird in flock.birds {
    expect bird.position.distance_to(place_in_skein(i, flock.clock, Airspace {})) < 40.0
  }
}

test "the fullest sky takes the whole flock, and leaves no stroke out" {
  var flock = Flock(Airspace {})
  flock.follow(List.filled_by(max_strokes, i => line(0, i, i * 13, i)))
  fly_for(edit flock, 1)
  expect flock.roster.free_birds() == 0 and flock.roster.crews.all(crew => crew >= 1)
}

test "the flock takes a few seconds to reshape itself, and no bird jumps or stops meanwhile" {
  var flock = settled_on([line(-600, -250, -100, -250)])
  flock.follow([circle(250.0), through([(0, 0)])])
  for tick in 0..200 {
    before = copy flock.birds
    flock.fly(0.025, Airspace {})
    for i, bird in flock.birds {
      expect 0.44 < bird.position.distance_to(before[i].position) < 12.1
    }

    if tick == 20 { expect tracing(flock).size < flock.roster.crews.sum() / 2 }
  }

  expect tracing(flock).size == flock.roster.crews.sum()
}

test "a stroke keeps its own birds when one that began at the same point is rubbed out" {
  (rubbed, kept) = (line(0, 0, -400, 0), line(0, 0, 400, 0))
  var flock = Flock(Airspace {})
  flock.follow([rubbed, kept])
  before = copy flock.roster.duties
  flock.follow([kept])
  for i, duty in before {
    expect (duty == :follows(1)) == (flock.roster.duties[i] == :follows(0))
  }
}

test "recruits fill the gap that opens when a stroke grows" {
  var flock = settled_on([line(0, 0, 200, 0)])
  before = copy flock.roster.duties
  old_lap = flock.chart.courses[0].lap_time
  flock.follow([line(0, 0, 500, 0)])
  recruits = List
    .filled_by(flock_size, bird => bird)
    .filter(bird => flock.roster.duties[bird] != before[bird])
    .map(bird => flock.phases[bird])
    .sorted()

  // The crew goes from 15 to 34, and the first 15 are spread over the old lap.
  expect recruits.size == 19
  expect recruits.count(phase => phase > old_lap) >= 18
  for i in 1..recruits.size { expect recruits[i] - recruits[i - 1] > 0.15 }
}

fn level_lines(count: Int) -> List<Stroke> {
  List.filled_by(count, i => line(-500, 50 * i - 240, 500, 50 * i - 240))
}

// The birds that had a stroke, and now have another or none.
fn leavers(before: Flock, after: Flock) -> List<Int> {
  List.filled_by(flock_size, bird => bird).filter(bird => {
    before.roster.duties[bird] is not :free
      and after.roster.duties[bird] != before.roster.duties[bird]
  })
}

test "on a busy sky, a new stroke's birds come from the near ends of the others" {
  set_time_limit(120s)
  (x, is_whole) = (each(-560, 560), each(true, false))
  var flock = settled_on(level_lines(10))
  expect flock.roster.free_birds() == 0

  // The pen begins with a dot.
  for length in (if is_whole { 200 } else { 0 })..=200 by 10 {
    before = copy flock
    flock.follow(level_lines(10) + [line(x, -100, x, length - 100)])
    for bird in leavers(before, flock) {
      if flock.roster.duties[bird] != :follows(10) { continue }
      position = flock.birds[bird].position
      expect position.distance_to(Vector { x: F64(x), y: position.y.clamp(-100.0, 100.0) }) <= 300.0
    }

    if is_whole { expect leavers(before, flock).size == 14 }
    for _ in 0..4 { flock.fly(0.025, Airspace {}) }
  }

  expect flock.roster.crews[10] == 14
}

test "while there are enough free birds, none leaves its stroke for a new one" {
  before = settled_on(level_lines(9))
  var flock = copy before
  flock.follow(level_lines(9) + [line(-560, -100, -560, 100)])
  expect before.roster.free_birds() == 24 and flock.roster.free_birds() == 9
  expect flock.roster.crews[9] == 15 and leavers(before, flock) == []
}

type Spot = Int where -600 <= it <= 600
data Line { x1: Spot, y1: Spot, x2: Spot, y2: Spot }
type FewLines = List<Line> where it.size <= 4

test "a stroke gives up just the birds that it must, and keeps none nearer to where they go" (
  added: FewLines,
  first: Line,
  is_full: Bool,
) {
  set_time_limit(120s)
  var strokes = level_lines(if is_full { 10 } else { 9 })
  var flock = Flock(Airspace {})
  flock.follow(strokes)
  for Line { x1, y1, x2, y2 } in [first] + added {
    fly_for(edit flock, 1)
    before = copy flock
    strokes.push(line(x1, y1, x2, y2))
    flock.follow(strokes)
    gone = leavers(before, flock)
    for stroke, crew in before.roster.crews {
      expect gone.count(bird => before.roster.duties[bird] == :follows(stroke))
        == max(crew - flock.roster.crews[stroke], 0)
    }

    for bird in gone {
      :follows(now) = flock.roster.duties[bird] else continue
      place = flock.chart.courses[now].place_at(flock.phases[bird])
      for other, duty in flock.roster.duties {
        if duty != before.roster.duties[bird] { continue }
        expect place.distance_to(flock.birds[other].position)
          >= place.distance_to(flock.birds[bird].position)
      }
    }
  }
}

// The furthest that a bird on a stroke gets from its place, in a second with reduced motion.
fn widest_swing(take start: Flock) -> F64 {
  var flock = start, widest = 0.0
  for _ in 0..20 {
    flock.fly(0.02, Airspace {})
    for i, duty in flock.roster.duties {
      :follows(stroke) = duty else continue
      place = flock.chart.courses[stroke].place_at(flock.phases[i])
      widest = max(widest, place.distance_to(flock.birds[i].position))
    }
  }

  widest
}

test "in its first second, no bird of a formed flock is out of place" (lines: FewLines) {
  strokes = lines.map(drawn => line(drawn.x1, drawn.y1, drawn.x2, drawn.y2))
  dashes = [line(0, 0, 8, 2), line(0, 0, 0, 10), line(0, 24, 0, 12), line(3, 1, 2, 9)]
  for drawing in [strokes] + dashes.map(dash => List.filled(1, dash)) {
    expect widest_swing(Flock.formed(drawing, Airspace {})) < arrival_distance
  }
}
