import ./pose { Corner }
import ./shapes { happy_birthday, line, through, two_lines }
import ./stroke { Point }

fn limits() -> Area { Area.of(line(-640, -300, 640, 300)) }

fn all_of(drawing: Drawing) -> Selection {
  Selection.all(drawing) else panic("there should be strokes to select")
}

fn selected(selection: Selection?) -> List<Stroke> { selection?.alone().drawing() else [] }

fn tapped(drawing: Drawing, x: Int, y: Int) -> List<Stroke> {
  selected(Selection.at(drawing, Point { x, y }.place()))
}

test "a tap takes the nearest stroke within 16 units" {
  drawing: Drawing = [line(-200, 0, 200, 0), line(-100, 20, 100, 20), through([(300, 0)])]
  expect tapped(drawing, 0, 9) == [drawing[0]] and tapped(drawing, 0, 11) == [drawing[1]]
  expect tapped(drawing, 0, -16) == [drawing[0]] and tapped(drawing, 0, -17) == []
  expect tapped(drawing, 316, 0) == [drawing[2]] and tapped(drawing, 312, 12) == []
}

test "on a tie, a tap takes the later stroke" {
  (one, other) = (line(-211, -211, 197, 197), line(103, 103, -150, -150))
  for x in -90..90 {
    expect tapped([one, other], x, x + 7) == [other] and tapped([other, one], x, x + 7) == [one]
  }
}

test "a box takes the strokes that are wholly inside it" {
  expect selected(Selection.inside(two_lines(), Area.of(line(150, 150, -150, -50))))
    == [two_lines()[1]]
  expect selected(Selection.inside(two_lines(), Area.of(line(-200, 0, 200, 100)))) == two_lines()
  expect Selection.inside(two_lines(), Area.of(line(-99, -50, 150, 150))) is none
}

test "words that are made smaller ten times, and then larger, are just as they were" {
  words = happy_birthday()
  var selection = all_of(words)
  for _ in 0..10 { selection = selection.adjusted(:smaller, limits()) }
  expect selection.area().longer_side() < 130
  for _ in 0..10 { selection = selection.adjusted(:larger, limits()) }
  expect selection.drawing() == words
}

test "a copy goes 20 right and 20 down, or as far as the paper allows" {
  (original, duplicate) = each(
    (line(0, 0, 99, 9), line(20, 20, 119, 29)),
    (line(0, 0, 635, 9), line(5, 20, 640, 29)),
    (line(0, 0, 640, 300), line(0, 0, 640, 300)),
  )
  doubled = all_of([original]).duplicated(limits()) else panic("there's room for a copy")
  expect doubled.drawing() == [original, duplicate]
  expect selected(doubled) == [duplicate] and doubled.others() == [original]
}

test "a copy can fill the sky, but not overfill it" {
  expect all_of(List.filled(75, through([(0, 0)]))).duplicated(limits())?.drawing().size == 150
  expect all_of(List.filled(76, through([(0, 0)]))).duplicated(limits()) is none
}

type Across = Int where -640 <= it <= 640
type Down = Int where -300 <= it <= 300
type Corners = List<(Across, Down)> where 1 <= it.size <= 4
type Step = shift(i16, i16) | smaller | larger | pull(Corner, i16, i16)

fn Step.adjustment(self) -> Adjustment {
  match self {
    :shift(right, down) => :shift(right, down)
    :smaller => :smaller
    :larger => :larger
    :pull(corner, right, down) => :pull(corner, right, down)
  }
}

test "whatever is done to a stroke, it keeps its shape, stays on the paper and is alone in changing" (
  corners: Corners,
  steps: List<Step>,
) {
  stroke = Stroke { points: corners.map(((x, y)) => Point { x, y }) }
  source = Area.of(stroke)
  var selection = Selection.of([stroke, stroke, stroke], i => i == 1) else panic("one is picked")
  for step in steps {
    selection = selection.adjusted(step.adjustment(), limits())
    [first, changed, last] = selection.drawing() else panic("there should be three strokes")
    expect first == stroke and last == stroke and limits().holds(changed)
    area = Area.of(changed)
    expect selection.area() == area and area.longer_side() >= min(source.longer_side(), 24)

    // The scale is read from rounded bounds, which is why a point can seem two units out each way.
    scale = F64(area.longer_side()) / F64(max(source.longer_side(), 1))
    for i, place in stroke.places() {
      error = area.bounds().low + (place - source.bounds().low) * scale - changed.points[i].place()
      expect error.x.abs() < 2.0 and error.y.abs() < 2.0
    }
  }
}
