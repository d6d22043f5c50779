import ./migration { Drawing }
import ./shapes { line }

fn at_greenland(heights: [Int]) -> Stop {
  strokes: Drawing = heights.map(y => line(0, y, 100, y))
  Stop { place: :greenland, strokes }
}

fn tags_after(stops: [Stop]) -> List<Int> {
  var tags = Tags(stops[0])
  for i in 1..stops.size { tags.carry_over(stops[i - 1], stops[i]) }
  tags.numbers
}

test "strokes keep their tags when they move, even to where another was" {
  expect tags_after([at_greenland([0, 10, 50]), at_greenland([10, 20, 50])]) == [0, 1, 2]
}

test "strokes keep their tags as others come and go, and a twin gets its own" {
  expect tags_after([at_greenland([0, 10]), at_greenland([10]), at_greenland([0, 10, 10])])
    == [2, 1, 3]
}

test "another stop's strokes aren't this one's, moved" {
  iceland = Stop { ..at_greenland([10, 20]), place: :iceland }
  expect tags_after([at_greenland([0, 10]), iceland]) == [1, 2]
}
