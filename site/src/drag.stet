// One press of the Arrange tool, from touching the sky to lifting off.
import ./area { Area }
import ./frame { Frame, Grip }
import ./lens { Lens }
import ./load { Load }
import ./migration { Drawing }
import ./selection { Selection }
import ./stroke { Point }
import ./vector { Vector }

// Where on the paper a pointer came down.
pub data Press { pointer: Int, pixel: Vector, is_finger: Bool }

// The pixels that a press can stray by, and still be a tap.
fn Press.slack(self) -> F64 {
  if @is_finger { 8.0 } else { 3.0 }
}

// What a press took hold of, as it was then. Each move starts again from that, so a selection that
// has met an edge or a limit comes back under the pointer.
data Hold { selection: Selection, grip: Grip, load: Load }

// A drag that has no hold is making a box. Its places and its slack are in sky units.
pub type Drag {
  pub readonly pointer: Int,
  pub readonly from: Vector,
  pub readonly is_tap: Bool = true,
  to: Vector,
  slack: F64,
  hold: Hold?,
}

pub fn Drag.new(press: Press, lens: Lens, drawing: Drawing, selection: Selection?) -> Drag {
  from = lens.to_sky(press.pixel)
  Drag {
    pointer: press.pointer,
    from,
    to: from,
    slack: press.slack() / lens.scale,
    hold: hold_at(press, lens, drawing, selection),
  }
}

fn hold_at(press: Press, lens: Lens, drawing: Drawing, selected: Selection?) -> Hold? {
  if selected is some(selection)
      and Frame(selection.area(), lens).grip_at(press.pixel, press.is_finger) is some(grip) {
    return Hold { selection, grip, load: Load(selection, drawing, lens) }
  }

  touched = try Selection.at(drawing, lens.to_sky(press.pixel))
  Hold { selection: touched, grip: :body, load: Load(touched, drawing, lens) }
}

pub fn Drag.move_to(edit self, place: Vector) {
  @to = place
  if @from.distance_to(place) >= @slack { @is_tap = false }
}

// What it holds, as that now stands.
pub fn Drag.selection(self, paper: Area) -> Selection? {
  hold = try @hold
  if @is_tap { return hold.selection }
  way = @to - @from
  (right, down) = (way.x.round().to_int_clamped(), way.y.round().to_int_clamped())
  match hold.grip {
    :body => hold.selection.adjusted(:shift(right, down), paper)
    :handle(corner) => hold.selection.adjusted(:pull(corner, right, down), paper)
  }
}

// Whether what it holds is little enough to work out and plan for at each move, when it covers this
// area. If not, its birds wait for the drop.
pub fn Drag.is_light(self, area: Area) -> Bool {
  hold = @hold else return false
  hold.load.is_light(area.growth_from(hold.selection.area()))
}

pub fn Drag.box(self) -> Area? {
  if @is_tap or @hold is not none { return none }
  Area.between(Point.nearest(@from), Point.nearest(@to))
}
