// One press of the Arrange tool, from touching the sky to lifting off.
import ./area { Area }
import ./frame { Frame, Grip }
import ./lens { Lens }
import ./migration { Drawing }
import ./selection { Selection }
import ./stroke { Point }
import ./vector { Vector }

// Where on the paper a pointer came down.
pub data Press { pointer: Int, pixel: Vector, is_finger: Bool }

// The pixels that a press can stray by, and still be a tap.
fn Press.slack(self) -> F64 {
  if @is_finger { 8.0 } else { 3.0 }
}

// What a press took hold of, as it was then. Each move starts again from that, so a selection that
// has met an edge or a limit comes back under the pointer.
data Hold { selection: Selection, grip: Grip }

// A drag that has no hold is making a box. Its places and its slack are in sky units.
pub type Drag {
  pub readonly pointer: Int,
  pub readonly from: Vector,
  pub readonly is_tap: Bool = true,
  to: Vector,
  slack: F64,
  hold: Hold?,
}

pub fn Drag.new(press: Press, lens: Lens, drawing: Drawing, selection: Selection?) -> Drag {
  from = lens.to_sky(press.pixel)
  Drag {
    pointer: press.pointer,
    from,
    to: from,
    slack: press.slack() / lens.scale,
    hold: hold_on_frame(press, lens, selection) else hold_on_stroke(drawing, from),
  }
}

fn hold_on_frame(press: Press, lens: Lens, selected: Selection?) -> Hold? {
  selection = try selected
  Hold { selection, grip: try Frame(selection.area(), lens).grip_at(press.pixel, press.is_finger) }
}

fn hold_on_stroke(drawing: Drawing, place: Vector) -> Hold? {
  Hold { selection: try Selection.at(drawing, place), grip: :body }
}

pub fn Drag.move_to(edit self, place: Vector) {
  @to = place
  if @from.distance_to(place) >= @slack { @is_tap = false }
}

// What it holds, as that now stands.
pub fn Drag.selection(self, paper: Area) -> Selection? {
  hold = try @hold
  if @is_tap { return hold.selection }
  way = @to - @from
  (right, down) = (way.x.round().to_int_clamped(), way.y.round().to_int_clamped())
  match hold.grip {
    :body => hold.selection.adjusted(:shift(right, down), paper)
    :handle(corner) => hold.selection.adjusted(:pull(corner, right, down), paper)
  }
}

pub fn Drag.box(self) -> Area? {
  if @is_tap or @hold is not none { return none }
  Area.between(Point.nearest(@from), Point.nearest(@to))
}
