// Some of a drawing's strokes, and what can be done to them together.
import ./area { Area }
import ./migration { Drawing }
import ./pose { Adjustment, Pose }
import ./sharing { max_strokes }
import ./stroke { Stroke }
import ./vector { Vector }

// In sky units.
const tap_reach = 16.0
const copy_offset = 20

data Piece { stroke: Stroke, is_selected: Bool }

// The pieces are the whole drawing as it was when they were selected, and the pose is what's been
// done since. So a selection has to be dropped if the drawing changes in any other way.
pub type Selection { pieces: List<Piece>, pose: Pose }
  claim @pieces.size <= max_strokes
  claim every piece in @pieces {
    if piece.is_selected { piece.stroke.points.all(point => @pose.covers(point)) }
  }

// The strokes whose numbers the test picks, or none if there aren't any.
fn Selection.of(drawing: Drawing, is_picked: pure fn(Size) -> Bool) -> Selection? {
  // Selecting changes nothing.
  claim if result is some(selection) { selection.drawing() == drawing }

  // A selection starts on the paper if its drawing is there.
  claim every limits: Area {
    if result is some(selection) and drawing.all(stroke => limits.holds(stroke)) {
      limits.encloses(selection.area())
    }
  }

  pieces =
    List.filled_by(drawing.size, i => Piece { stroke: drawing[i], is_selected: is_picked(i) })
  area = try area_of(pieces)

  // No area that holds these strokes is smaller, so it's inside any limits that they keep to.
  prove every limits: Area {
    if drawing.all(stroke => limits.holds(stroke)) { limits.encloses(area) }
  }

  Selection { pieces, pose: Pose(area) }
}

fn area_of(pieces: [Piece]) -> Area? {
  claim if result is some(found) {
    pieces.all(piece => not piece.is_selected or found.holds(piece.stroke))
  }

  claim every limits: Area {
    if result is some(found) and pieces.all(piece => limits.holds(piece.stroke)) {
      limits.encloses(found)
    }
  }

  var area = Area.of((try pieces.first_where(piece => piece.is_selected)).stroke)
  for piece in pieces {
    if piece.is_selected { area = area.joined(Area.of(piece.stroke)) }
  }

  area
}

pub fn Selection.all(drawing: Drawing) -> Selection? { Selection.of(drawing, _ => true) }

pub fn Selection.inside(drawing: Drawing, box: Area) -> Selection? {
  Selection.of(drawing, i => box.holds(drawing[i]))
}

// The nearest stroke that's within reach of a tap. On a tie, the later one is on top.
pub fn Selection.at(drawing: Drawing, tap: Vector) -> Selection? {
  var nearest: Size? = none, least = tap_reach
  for i, stroke in drawing {
    distance = stroke.distance_to(tap)

    // Equal distances can come out a hair apart in floats.
    if distance <= least + 1e-9 { (nearest, least) = (i, distance) }
  }

  Selection.of(drawing, i => nearest == i)
}

pub fn Selection.count(self) -> Size { @pieces.count(piece => piece.is_selected) }

// The places of the selected strokes in the drawing's order.
pub fn Selection.numbers(self) -> List<Int> {
  List.filled_by(@pieces.size, i => i).filter(i => @pieces[i].is_selected)
}

pub fn Selection.area(self) -> Area { @pose.area() }

// The whole drawing, as it now stands.
pub fn Selection.drawing(self) -> Drawing {
  // Whatever has been done, each stroke is in its place in the order, and only the selected have
  // changed. Those have their first shape and direction, point for point.
  claim result.size == @pieces.size
  claim every i in 0..@pieces.size {
    if @pieces[i].is_selected {
      @is_true_to(@pieces[i].stroke, result[i]) and @area().holds(result[i])
    } else {
      result[i] == @pieces[i].stroke
    }
  }

  claim every i in 0..@pieces.size {
    if @pieces[i].is_selected { result[i] == @placed(@pieces[i].stroke) }
  }

  @pieces.map(piece => if piece.is_selected { @placed(piece.stroke) } else { piece.stroke })
}

spec fn Selection.is_true_to(self, original: Stroke, stroke: Stroke) -> Bool {
  stroke.points.size == original.points.size
    and every i in 0..stroke.points.size { @pose.is_true_to(original.points[i], stroke.points[i]) }
}

fn Selection.placed(self, stroke: Stroke) -> Stroke {
  proved require stroke.points.all(point => @pose.covers(point))
  claim @is_true_to(stroke, result) and @area().holds(result)
  claim if stroke.points.all(point => @pose.placed(point) == point) { result == stroke }

  Stroke { points: stroke.points.map(point => @pose.placed(point)) }
}

// The strokes that aren't selected.
pub fn Selection.others(self) -> Drawing {
  @pieces.filter(piece => not piece.is_selected).map(piece => piece.stroke)
}

pub fn Selection.adjusted(self, adjustment: Adjustment, limits: Area) -> Selection {
  claim identical(result.pieces, @pieces)
  claim if limits.encloses(@area()) { limits.encloses(result.area()) }

  Selection { ..self, pose: @pose.adjusted(adjustment, limits) }
}

// A copy that's added to the drawing and selected, or none if the sky can't hold it.
pub fn Selection.duplicated(self, limits: Area) -> Selection? {
  claim (result is none) == (@pieces.size + @count() > 150)
  claim if result is some(doubled) {
    doubled.pieces.size == @pieces.size + @count()
      and every i in 0..@pieces.size { doubled.drawing()[i] == @drawing()[i] }
  }

  claim if result is some(doubled) and limits.encloses(@area()) { limits.encloses(doubled.area()) }

  if @pieces.size + @count() > max_strokes { return none }
  settled = @drawing().map(stroke => Piece { stroke, is_selected: false })
  Selection {
    pieces: settled + @alone().pieces,
    pose: @pose.adjusted(:shift(copy_offset, copy_offset), limits),
  }
}

// The same strokes, in a drawing of their own.
pub fn Selection.alone(self) -> Selection {
  Selection { ..self, pieces: @pieces.filter(piece => piece.is_selected) }
}
