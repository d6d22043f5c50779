// One press of a tool, from touching the sky to lifting off.
import ./area { Area }
import ./drag { Contact, Drag }
import ./gesture { Gesture }
import ./lens { Lens }
import ./migration { Drawing }
import ./selection { Selection }
import ./vector { Vector }

pub type Tool = pen | eraser | arrange

pub type Work = gesture(Gesture) | drag(Drag)

// A press belongs to the pointer that began it, so a second finger or a palm is ignored.
pub type Press { pub readonly pointer: Int, pub readonly work: Work }

pub fn Press.new(
  tool: Tool,
  contact: Contact,
  lens: Lens,
  drawing: Drawing,
  selection: Selection?,
) -> Press {
  place = lens.to_sky(contact.pixel)
  work: Work = match tool {
    :pen => :gesture(Gesture.of_pen(place))
    :eraser => :gesture(Gesture.of_eraser(place))
    :arrange => :drag(Drag(contact, lens, drawing, selection))
  }

  // A gesture acts where it lands, but a drag has to go somewhere first.
  var press = Press { pointer: contact.pointer, work }
  if edit press.work is :gesture(gesture) { gesture.move_to(place, lens.in_view(), drawing) }
  press
}

pub fn Press.move_to(edit self, pixel: Vector, lens: Lens, drawing: Drawing) {
  place = lens.to_sky(pixel)
  match edit @work {
    :gesture(gesture) => gesture.move_to(place, lens.in_view(), drawing)
    :drag(drag) => drag.move_to(place, lens.limits())
  }
}

// A drawing as the flock should fly it under this press. The drawing itself doesn't change until
// the press ends.
pub fn Press.strokes(self, drawing: Drawing) -> Drawing {
  match @work {
    :gesture(gesture) => gesture.strokes(drawing)
    :drag(drag) => drag.flown else drawing
  }
}

// Nothing is selected under the pen or the eraser.
pub fn Press.selection(self) -> Selection? {
  if @work is :drag(drag) { drag.selection } else { none }
}

pub fn Press.box(self) -> Area? {
  if @work is :drag(drag) { drag.box() } else { none }
}
