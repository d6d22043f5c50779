// Some of a drawing's strokes, and what can be done to them together.
import ./area { Area }
import ./migration { Drawing }
import ./pose { Adjustment, Pose }
import ./sharing { max_strokes }
import ./stroke { Stroke }
import ./vector { Vector }

// In sky units.
const tap_reach = 16.0
const copy_offset = 20

data Piece { stroke: Stroke, is_selected: Bool }

// The pieces are the whole drawing as it was when they were selected, and the pose is what's been
// done since. So a selection has to be dropped if the drawing changes in any other way.
pub type Selection { pieces: List<Piece>, pose: Pose }
  claim @pieces.size <= max_strokes

// The strokes whose numbers the test picks, or none if there aren't any.
fn Selection.of(drawing: Drawing, is_picked: pure fn(Size) -> Bool) -> Selection? {
  pieces =
    List.filled_by(drawing.size, i => Piece { stroke: drawing[i], is_selected: is_picked(i) })
  Selection { pieces, pose: Pose(try area_of(pieces)) }
}

fn area_of(pieces: [Piece]) -> Area? {
  var area = Area.of((try pieces.first_where(piece => piece.is_selected)).stroke)
  for piece in pieces {
    if piece.is_selected { area = area.joined(Area.of(piece.stroke)) }
  }

  area
}

pub fn Selection.all(drawing: Drawing) -> Selection? { Selection.of(drawing, _ => true) }

pub fn Selection.inside(drawing: Drawing, box: Area) -> Selection? {
  Selection.of(drawing, i => box.holds(drawing[i]))
}

// The nearest stroke that's within reach of a tap. On a tie, the later one is on top.
pub fn Selection.at(drawing: Drawing, tap: Vector) -> Selection? {
  var nearest: Size? = none, least = tap_reach
  for i, stroke in drawing {
    distance = stroke.distance_to(tap)

    // Equal distances can come out a hair apart in floats.
    if distance <= least + 1e-9 { (nearest, least) = (i, distance) }
  }

  Selection.of(drawing, i => nearest == i)
}

pub fn Selection.count(self) -> Size { @pieces.count(piece => piece.is_selected) }

// The places of the selected strokes in the drawing's order.
pub fn Selection.numbers(self) -> List<Int> {
  List.filled_by(@pieces.size, i => i).filter(i => @pieces[i].is_selected)
}

pub fn Selection.area(self) -> Area { @pose.area() }

// The whole drawing, as it now stands.
pub fn Selection.drawing(self) -> Drawing {
  @pieces.map(piece => if piece.is_selected { @placed(piece.stroke) } else { piece.stroke })
}

fn Selection.placed(self, stroke: Stroke) -> Stroke {
  Stroke { points: stroke.points.map(point => @pose.placed(point)) }
}

// The strokes that aren't selected.
pub fn Selection.others(self) -> Drawing {
  @pieces.filter(piece => not piece.is_selected).map(piece => piece.stroke)
}

pub fn Selection.adjusted(self, adjustment: Adjustment, paper: Area) -> Selection {
  Selection { ..self, pose: @pose.adjusted(adjustment, paper) }
}

// A copy that's added to the drawing and selected, or none if the sky can't hold it.
pub fn Selection.duplicated(self, paper: Area) -> Selection? {
  if @pieces.size + @count() > max_strokes { return none }
  settled = @drawing().map(stroke => Piece { stroke, is_selected: false })
  Selection {
    pieces: settled + @alone().pieces,
    pose: @pose.adjusted(:shift(copy_offset, copy_offset), paper),
  }
}

// The same strokes, in a drawing of their own.
pub fn Selection.alone(self) -> Selection {
  Selection { ..self, pieces: @pieces.filter(piece => piece.is_selected) }
}
