// What a press of the Arrange tool does.
import ./area { Area }
import ./frame { Frame, Grip }
import ./lens { Lens }
import ./load { Load }
import ./migration { Drawing }
import ./selection { Selection }
import ./stroke { Point }
import ./vector { Vector }

// Where on the paper a pointer came down.
pub data Contact { pointer: Int, pixel: Vector, is_finger: Bool }

// The pixels that a press can stray by, and still be a tap.
fn Contact.slack(self) -> F64 {
  if @is_finger { 8.0 } else { 3.0 }
}

// What a press took hold of, as it was then. Each move starts again from that, so a selection that
// has met an edge or a limit comes back under the pointer.
data Hold { selection: Selection, grip: Grip, load: Load }

// A drag that has no hold is making a box. Its places and its slack are in sky units.
pub type Drag {
  // What it holds, as that now stands.
  pub readonly selection: Selection?,
  // The drawing as it has changed it, as far as the flock can keep up.
  pub readonly flown: Drawing? = none,
  pub readonly from: Vector,
  pub readonly is_tap: Bool = true,
  to: Vector,
  slack: F64,
  hold: Hold?,
}

pub fn Drag.new(contact: Contact, lens: Lens, drawing: Drawing, selection: Selection?) -> Drag {
  from = lens.to_sky(contact.pixel)
  hold = hold_at(contact, lens, drawing, selection)
  Drag { selection: hold?.selection, from, to: from, slack: contact.slack() / lens.scale, hold }
}

fn hold_at(contact: Contact, lens: Lens, drawing: Drawing, selected: Selection?) -> Hold? {
  if selected is some(selection)
      and Frame(selection.area(), lens).grip_at(contact.pixel, contact.is_finger) is some(grip) {
    return Hold { selection, grip, load: Load(selection, drawing, lens) }
  }

  touched = try Selection.at(drawing, lens.to_sky(contact.pixel))
  Hold { selection: touched, grip: :body, load: Load(touched, drawing, lens) }
}

pub fn Drag.move_to(edit self, place: Vector, limits: Area) {
  @to = place
  if @from.distance_to(place) >= @slack { @is_tap = false }
  hold = @hold else return
  moved = if @is_tap { hold.selection } else { hold.dragged(@to - @from, limits) }

  // If it's too much to work out and plan for at each move, its birds wait for the drop.
  if hold.load.is_light(moved.area().growth_from(hold.selection.area())) {
    @flown = moved.drawing()
  }

  @selection = moved
}

fn Hold.dragged(self, way: Vector, limits: Area) -> Selection {
  (right, down) = (way.x.round().to_int_clamped(), way.y.round().to_int_clamped())
  match @grip {
    :body => @selection.adjusted(:shift(right, down), limits)
    :handle(corner) => @selection.adjusted(:pull(corner, right, down), limits)
  }
}

pub fn Drag.box(self) -> Area? {
  if @is_tap or @hold is not none { return none }
  Area.between(Point.nearest(@from), Point.nearest(@to))
}
