// Whether birds really fly along all of a stroke. These go only by where the birds are.
import math { tau }
import ./bird { Bird }
import ./lens { Lens }
import ./lettering { lettering }
import ./migration { Drawing }
import ./pen { Pen }
import ./scene { Scene }
import ./selection { Selection }
import ./shapes { as_on_a_laptop, line, rows, through }
import ./stroke { Point, Stroke }
import ./tracing { cruising_speed, trace_stroke }
import ./vector { Vector }
import ./watcher { watch }
import ./windows { laptop, phone }

// Places all along a stroke, which are this far apart at most.
fn places_along(stroke: Stroke, apart: F64) -> List<Vector> {
  corners = stroke.places()
  var places = corners[..1].list()
  for i in 1..corners.size {
    steps = (corners[i - 1].distance_to(corners[i]) / apart).ceil().to_int_clamped()
    for step in 1..=steps {
      places.push(corners[i - 1].toward(corners[i], F64(step) / F64(steps)))
    }
  }

  places
}

// The part of a stroke that has no bird within 24 units.
fn bare_part(scene: Scene, stroke: Stroke) -> F64 {
  places = places_along(stroke, 10.0)
  bare = places.count(place => {
    scene.flock.birds.all(bird => bird.position.distance_to(place) > 24.0)
  })

  F64(bare) / F64(places.size)
}

fn wide_rows(count: Size) -> Stroke { rows(count, -550, -275, 1100, 50) }

test "a long stroke is lined soon after the pen lifts, and stays so" {
  set_time_limit(120s)
  (pace, waits) = each((1.0, [5, 5, 20].list()), (0.4, [15, 15].list()))
  path = places_along(wide_rows(12), 69.0)
  var scene = Scene(laptop), pen = Pen(path[0])

  // That's 200 frames, which take 20 seconds.
  for place in path {
    pen.move_to(place)
    scene.advance(0.1, [pen.stroke()], laptop, pace: pace, mode: :hold, is_draft: true)
  }

  expect scene.flock.roster.crews == [600]
  for seconds in waits {
    watch(edit scene, seconds, [pen.stroke()], pace: pace)
    expect bare_part(scene, pen.stroke()) <= 0.02
  }
}

test "a long stroke is lined five seconds after it's made larger" {
  set_time_limit(120s)
  half = rows(12, -275, -137, 550, 25)
  var scene = Scene(laptop), selection = Selection.all([half]) else panic("there's a stroke")
  watch(edit scene, 6, [half])
  for _ in 0..3 {
    selection = selection.adjusted(:larger, Lens(laptop).limits())
    scene.advance(0.1, selection.drawing(), laptop, tags: [0])
  }

  watch(edit scene, 5, selection.drawing())
  expect bare_part(scene, selection.drawing()[0]) <= 0.02
}

test "a long stroke is lined five seconds after words beside it take some of its birds" {
  set_time_limit(120s)
  var scene = Scene(laptop), drawing: Drawing = [wide_rows(8)]
  watch(edit scene, 6, drawing)
  drawing += lettering("Love, Sam", Lens(laptop).in_view(), drawing)
  watch(edit scene, 5, drawing)
  expect scene.flock.roster.crews.size == 11 and scene.flock.roster.free_birds() == 0
  expect bare_part(scene, drawing[0]) <= 0.02
}

test "birds cross a phone's view in five seconds, even once it has drawn back for a long word" {
  set_time_limit(120s)
  var scene = Scene(phone)
  var drawing = as_on_a_laptop("Congratulations")
  watch(edit scene, each(6, 7, 12), drawing)
  drawing.push(line(-499, -594, 499, -594))
  watch(edit scene, 5, drawing)
  for bird in 0..scene.flock.birds.size { expect scene.flock.activity_of(bird) is not :arriving }
}

type Rows = Int where 1 <= it <= 12
type RowLength = Int where 100 <= it <= 1100
type Which = Int where 0 <= it <= 3

// Strokes are rows, which are long enough to take the whole flock.
type Change = add(Rows, RowLength) | lengthen(Rows) | widen(Which, RowLength) | erase(Which)
type FewChanges = List<Change> where it.size <= 3

fn changed(sizes: [(Rows, RowLength)], change: Change) -> List<(Rows, RowLength)> {
  var next = sizes.list()
  match change {
    :add(count, width) => next.push((count, width))
    :lengthen(count) => if edit next.last() is some(last) { last.0 = max(last.0, count) }
    :widen(which, width) => if edit next.get(which) is some(size) { size.1 = width }
    :erase(which) => if which < next.size { _ = next.remove(which) }
  }

  next
}

fn birds_on(scene: Scene, stroke: Size) -> List<Bird> {
  scene.flock.roster.crew_of(stroke).map(bird => scene.flock.birds[bird])
}

// How far a part of a stroke can be from all of the birds that follow it.
fn widest_hole(scene: Scene, stroke: Size) -> F64 {
  crew = birds_on(scene, stroke)
  var widest = 0.0
  for place in places_along(scene.flock.chart.courses[stroke].stroke, 10.0) {
    var nearest = F64.infinity()
    for bird in crew { nearest = min(nearest, bird.position.distance_to(place)) }
    widest = max(widest, nearest)
  }

  widest
}

test "five seconds after any change, no stroke has a hole that an even spread wouldn't" (
  first: Change,
  changes: FewChanges,
) {
  set_time_limit(120s)
  var scene = Scene(laptop), sizes = List<(Rows, RowLength)>()
  for change in [Change.add(9, 1000), first] + changes {
    sizes = changed(sizes, change)
    drawing: Drawing =
      List.filled_by(sizes.size, i => rows(sizes[i].0, -550, 7 * i - 290, sizes[i].1, 50))
    watch(edit scene, 5, drawing)
    for stroke, course in scene.flock.chart.courses {
      apart = cruising_speed * course.lap_time / F64(scene.flock.roster.crews[stroke])
      expect widest_hole(scene, stroke) <= max(apart, 24.0)
    }
  }
}

// What's seen of a stroke in a while, once its birds have had eight seconds to gather. `visited` is
// the part of the frames with a bird within 5 units of it. `missed` has the places on it that no
// bird passes so near, going the way that it was drawn.
data Sighting { visited: F64, missed: List<Vector> }

fn sightings(drawing: Drawing, seconds: Int, frame_rate: Int, pace: F64 = 1.0) -> List<Sighting> {
  var scene = Scene(laptop), visits = List.filled(drawing.size, 0)
  var unseen = drawing.map(stroke => steps_of(stroke))
  watch(edit scene, 8, drawing)
  for _ in 0..seconds * frame_rate {
    scene.advance(1.0 / F64(frame_rate), drawing, laptop, pace: pace)
    for i, stroke in drawing {
      crew = birds_on(scene, i)
      if crew.any(bird => stroke.distance_to(bird.position) <= 5.0) { visits[i] += 1 }
      unseen[i].retain(((from, to)) => not crew.any(bird => is_flying(bird, from, to)))
    }
  }

  List.filled_by(drawing.size, i => {
    Sighting {
      visited: F64(visits[i]) / F64(seconds * frame_rate),
      missed: unseen[i].map(step => step.0),
    }
  })
}

// Each short step of a stroke, from one end to the other.
fn steps_of(stroke: Stroke) -> List<(Vector, Vector)> {
  along = trace_stroke(stroke).map(waypoint => waypoint.place)
  List.filled_by(along.size - 1, i => (along[i], along[i + 1])).filter(((from, to)) => from != to)
}

fn is_flying(bird: Bird, from: Vector, to: Vector) -> Bool {
  max(bird.position.distance_to(from), bird.position.distance_to(to)) <= 5.0
    and bird.heading.dot((to - from).direction()) > 0.7
}

test "birds fly along a dash of 20 units, from end to end" {
  seen = sightings([line(-340, -110, -320, -110)], 20, each(10, 60))[0]
  expect seen.visited >= 0.75 and seen.missed == []
}

test "birds fly along a dash of any length from 12 to 40, at any slant" {
  set_time_limit(120s)
  (frame_rate, pace) = each((30, 1.0), (60, 0.4))
  for slant in 0..24 {
    way = Vector.at_angle(tau * F64(slant) / 24.0)
    dashes: Drawing = List.filled_by(29, i => {
      from = Point { x: i % 8 * 143 - 530 + slant, y: i / 8 * 131 - 220 + slant }
      Stroke { points: [from, Point.nearest(from.place() + way * F64(12 + i))] }
    })

    for seen in sightings(dashes, 4, frame_rate, pace: pace) {
      expect seen.visited >= 0.75 and seen.missed == []
    }
  }
}

test "birds fly the whole of a stroke that ends where it began, or very near" {
  for corners in [
    [(0, 0), (0, 25), (0, 0)].list(),
    [(0, 0), (11, 19), (0, 0)].list(),
    [(0, 0), (9, -39), (0, 2)].list(),
    [(0, 0), (50, 0), (25, 40), (0, 0)].list(),
  ] {
    expect sightings([through(corners)], 3, 40)[0].missed == []
  }
}

type Step = Int where -20 <= it <= 20
type Steps = List<(Step, Step)> where it.size <= 3
type Zoom = Int where 1 <= it <= 7

test "birds fly the whole of any stroke, the way that it was drawn" (
  first: (Step, Step),
  rest: Steps,
  zoom: Zoom,
  is_closed: Bool,
) {
  set_time_limit(120s)
  var corners = [(0, 0)].list()
  for (x, y) in [first] + rest { corners.push((x * zoom, y * zoom)) }
  if is_closed { corners.push((0, 0)) }
  expect sightings([through(corners)], 3, 40)[0].missed == []
}
