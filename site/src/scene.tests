import ./bounds { Bounds }
import ./shapes { circle, happy_birthday, line, through }
import ./stroke { Stroke }
import ./watcher { watch }
import ./windows { Height, Width, laptop, phone, size_of, tall_phone }

test "every bird moves on every frame, and never far, whatever the frame rate" {
  seconds = each(0.0012, 0.007, 0.0167, 0.021, 0.1)
  var scene = Scene(laptop)
  for frame in 0..30 {
    before = copy scene.flock.birds
    scene.advance(seconds, if frame < 15 { [circle(200.0)] } else { [] }, laptop)
    for i, bird in scene.flock.birds {
      expect 14.0 * seconds < bird.position.distance_to(before[i].position) <= 485.0 * seconds
    }
  }
}

test "birds on a stroke stand out from those that are passing" {
  var scene = Scene(laptop)
  for _ in 0..50 { scene.advance(0.1, [circle(200.0)], laptop) }
  for i, duty in scene.flock.roster.duties {
    opacity = scene.plumage.looks[i].opacity
    expect if duty is :free { opacity < 0.5 } else { opacity > 0.95 }
  }
}

test "the guide fades once the pen has lifted" {
  var scene = Scene(laptop)
  scene.fade_guide(0.1, true)
  expect scene.guide == 1.0
  for _ in 0..26 { scene.fade_guide(0.1, false) }
  expect scene.guide == 0.0
}

test "a stroke's way back makes room for a new stroke once the pen has lifted" {
  first = line(-150, 0, 150, 0)
  var scene = Scene(laptop)
  scene.advance(0.1, [first], laptop)
  alone = copy scene.flock.chart.courses[0]

  // The pen goes just where the first stroke's birds fly back.
  across = alone.place_at((alone.stroke_time + alone.lap_time) / 2.0).y.round().to_int_clamped()
  drawing = [first, line(-150, across, 150, across)]
  var fresh = Scene(laptop)
  fresh.advance(0.1, drawing, laptop)
  expect fresh.flock.chart.courses[0] != alone

  scene.advance(0.1, drawing, laptop, mode: :hold, is_draft: true)
  expect scene.flock.chart.courses[0] == alone
  expect scene.flock.roster.crews == fresh.flock.roster.crews
  duties = copy scene.flock.roster.duties
  scene.advance(0.1, drawing, laptop)
  expect scene.flock.chart == fresh.flock.chart and scene.flock.roster.duties == duties
}

test "a stroke that's moved keeps its birds, which fly after it, and recruits as it's enlarged" {
  second = line(-100, 100, 100, 100)
  var scene = Scene(laptop)
  for _ in 0..30 {
    scene.advance(0.1, [line(-200, 0, 200, 0), second], laptop, tags: [0, 1])
  }

  crews = (scene.flock.roster.crew_of(0), scene.flock.roster.crew_of(1))
  expect crews.0.size == 27 and crews.1.size == 15

  (mode, is_draft) = each((Mode.hold, true), (Mode.follow, false))
  for _ in 0..50 {
    scene.advance(
      0.1,
      [line(240, -50, 640, -50), second],
      laptop,
      mode: mode,
      is_draft: is_draft,
      tags: [0, 1],
    )
  }

  expect (scene.flock.roster.crew_of(0), scene.flock.roster.crew_of(1)) == crews
  expect crews.0.all(bird => scene.flock.activity_of(bird) is not :arriving)
  scene.advance(0.1, [line(140, -50, 640, -50), second], laptop, tags: [0, 1])
  expect scene.flock.roster.crew_of(0).size == 34
    and crews.0.all(bird => scene.flock.roster.crew_of(0).has(bird))
  expect scene.flock.roster.crew_of(1) == crews.1
}

test "a stroke that's shrunk only lets birds go" {
  var scene = Scene(laptop)
  scene.advance(0.1, [line(-160, -120, 160, 120)], laptop, tags: [0])
  for (x, y, birds) in [(160, 120, 27), (0, 0, 15), (-136, -102, 5)] {
    crew = scene.flock.roster.crew_of(0)
    scene.advance(0.1, [line(-160, -120, x, y)], laptop, tags: [0])
    expect scene.flock.roster.crew_of(0).size == birds
      and scene.flock.roster.crew_of(0).all(bird => crew.has(bird))
  }
}

test "a stroke that's moved over its twin comes away with its own birds" {
  var scene = Scene(laptop)
  scene.advance(0.1, [line(0, 0, 200, 0), line(0, 10, 200, 10)], laptop, tags: [0, 1])
  duties = copy scene.flock.roster.duties
  for y in [10, 200] {
    scene.advance(0.1, [line(0, y, 200, y), line(0, 10, 200, 10)], laptop, tags: [0, 1])
    expect scene.flock.roster.duties == duties
  }
}

test "a moved stroke keeps its birds though an earlier one goes in the same frame" {
  var scene = Scene(laptop)
  scene.advance(0.1, [circle(50.0), line(-500, 0, -300, 0)], laptop, tags: [0, 1])
  crew = scene.flock.roster.crew_of(1)
  scene.advance(0.1, [line(300, 0, 500, 0)], laptop, tags: [1])
  expect scene.flock.roster.crew_of(0) == crew
}

test "a drawing that comes back from being played keeps its birds when it's moved" {
  var scene = Scene(laptop)
  scene.advance(0.1, [line(-500, 0, -300, 0)], laptop)
  scene.advance(0.1, [line(-500, 0, -300, 0)], laptop, tags: [0])
  crew = scene.flock.roster.crew_of(0)
  scene.advance(0.1, [line(300, 0, 500, 0)], laptop, tags: [0])
  expect scene.flock.roster.crew_of(0) == crew
}

fn birds_in_view(scene: Scene) -> Int {
  in_view = scene.camera.flock_lens.in_view()
  scene.flock.birds.count(bird => in_view.holds(Bounds { low: bird.position, high: bird.position }))
}

fn cross_at(x: Int, y: Int) -> Drawing {
  [line(x - 100, y, x + 100, y), line(x, y - 100, x, y + 100)]
}

fn far_drawings() -> List<Drawing> {
  [
    cross_at(24_200, 24_000),
    cross_at(-560, 560),
    [line(-25_000, -25_000, 25_000, 25_000)],
    [line(-25_000, -25_000, 25_000, -25_000), line(-25_000, 25_000, 25_000, 25_000)],
    // These take the whole flock to the very ends of the view.
    List.filled_by(
      150,
      i => through(List.filled_by(30, n => (i % 2 * 48_000 - 24_000, n % 2 * 900))),
    ),
    List.filled_by(
      150,
      i => through(List.filled_by(30, n => (n % 2 * 900, i % 2 * 48_000 - 24_000))),
    ),
  ]
}

// Part of the passing flock is always turning out of sight, so half of it is what's asked.
test "the flock lines a far drawing in eight seconds, and is back in view eight after it's gone" {
  set_time_limit(120s)
  paper_size = each(laptop, phone, tall_phone)
  for drawing in far_drawings() {
    var scene = Scene(paper_size)
    watch(edit scene, 8, drawing)
    for bird in 0..flock_size { expect scene.flock.activity_of(bird) is not :arriving }
    watch(edit scene, 12, drawing)
    watch(edit scene, 8, [])
    expect birds_in_view(scene) >= 300
  }
}

type FewStrokes = List<Stroke> where it.size <= 3

test "the flock is back in eight seconds from any drawing, in any window" (
  drawing: FewStrokes,
  width: Width,
  height: Height,
) {
  set_time_limit(120s)
  var scene = Scene(size_of(width, height), drawing)
  watch(edit scene, 6, drawing)
  watch(edit scene, 8, [])
  expect birds_in_view(scene) >= 300
}

test "no bird jumps or stops on the screen as far drawings come and go" {
  set_time_limit(120s)
  (paper_size, frame) = (each(laptop, phone), 1.0 / 60.0)
  var scene = Scene(paper_size)
  for drawing in far_drawings()[..3] + [[]] {
    for _ in 0..120 {
      before = scene.flock.birds.map(bird => scene.camera.flock_lens.to_pixel(bird.position))
      scene.advance(frame, drawing, paper_size)
      for i, bird in scene.flock.birds {
        if not (0.0 <= before[i].x <= paper_size.x and 0.0 <= before[i].y <= paper_size.y) {
          continue
        }

        step = scene.camera.flock_lens.to_pixel(bird.position).distance_to(before[i])
        expect 0.0 < step < 0.035 * paper_size.length()
      }
    }
  }
}

fn birds_arriving(scene: Scene) -> Int {
  List.filled_by(flock_size, bird => scene.flock.activity_of(bird)).count(it => it is :arriving)
}

// Opens a drawing on a page that was made for one's own, and watches it for a second with reduced
// motion. Returns how often a bird was out of place after the start.
fn watch_opening(drawing: Drawing, paper_size: Vector, own: Drawing, frames: Int = 10) -> Int {
  var gathering = Scene(paper_size, own), scene = Scene(paper_size, own), strays = 0
  gathering.advance(0.1, drawing, paper_size)
  scene.skip_gathering(drawing, paper_size)
  expect birds_arriving(scene) == 0
  lens = copy scene.camera.flock_lens
  for _ in 0..frames {
    scene.advance(1.0 / F64(frames), drawing, paper_size, pace: 0.4)
    expect scene.flock.roster.crews == gathering.flock.roster.crews
    expect scene.camera.flock_lens == lens
    strays += birds_arriving(scene)
  }

  expect Bounds.of(drawing) is some(bounds)
    and scene.camera.lens().in_view().grown(1.0).holds(bounds)
  for i, look in scene.plumage.looks {
    // The free birds are faint, and in the lowest quarter of the view.
    if scene.flock.roster.duties[i] is :free {
      expect lens.to_pixel(scene.flock.birds[i].position).y > 0.75 * paper_size.y
        and look.opacity < 0.5
    }
  }

  strays
}

test "a drawing that opens written has no bird on its way, and the crews that would have gathered" {
  set_time_limit(120s)
  paper_size = each(laptop, phone, tall_phone)
  for drawing in [happy_birthday(), [through([(0, 0)]), circle(15.0)]] + far_drawings() {
    expect watch_opening(drawing, paper_size, cross_at(-9000, 0), frames: 60) == 0
  }
}

// A link with no strokes is refused as damaged.
test "any drawing opens written, in any window, whatever is saved" (
  first: Stroke,
  rest: FewStrokes,
  own: FewStrokes,
  width: Width,
  height: Height,
) {
  set_time_limit(120s)

  // Birds can swing wide at the corners of a vast way back, so flock.tests has the limit on
  // straying.
  _ = watch_opening([first] + rest, size_of(width, height), own)
}

// The camera keeps the view of the larger one, which decides how much smaller the other is flown.
test "a vast greeting that opens written has the crews that it would gather after a vaster drawing" {
  expect watch_opening([line(-18_000, 0, 18_000, 0)], laptop, [line(-20_000, 0, 20_000, 0)]) == 0
}

test "the free birds of a greeting that opens written are passing all along the sea" {
  var scene = Scene(laptop)
  scene.skip_gathering(happy_birthday(), laptop)
  var quarters = [0; 4]
  for i, bird in scene.flock.birds {
    x = scene.camera.flock_lens.to_pixel(bird.position).x
    if scene.flock.roster.duties[i] is :free and 0.0 <= x < laptop.x {
      quarters[(x / 320.0).floor().to_int_clamped()] += 1
    }
  }

  expect quarters.all(birds => birds >= 10)
}

test "birds that open on a way back are small from the start, and all of them fade in" {
  var scene = Scene(laptop)
  scene.skip_gathering([line(-200, 0, 200, 0)], laptop)
  returning =
    scene.flock.roster.crew_of(0).filter(bird => scene.flock.activity_of(bird) is :returning)
  expect returning.size >= 5 and returning.all(bird => scene.plumage.looks[bird].wingspan == 11.0)
  expect scene.plumage.looks.all(look => look.opacity == 0.0)
}

test "an empty sky has no gathering to skip" {
  var scene = Scene(laptop)
  scene.skip_gathering([], laptop)
  expect scene == Scene(laptop)
}
