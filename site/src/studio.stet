// Joins the hand to the logbook. A press changes the migration when it ends, and a command that
// comes in the middle of one ends it first. So other files only read the logbook, and their
// commands call `change`, or `put_down` if they move or resize a selection.
import widgets/toasts
import ./drag { Contact, Drag }
import ./framing
import ./hand
import ./lens { Lens }
import ./logbook { Direction }
import ./migration { Drawing, Migration }
import ./places { Place }
import ./press { Tool }
import ./selection { Selection }
import ./sharing { max_strokes }
import ./vector { Vector }

// What the flock should fly, which includes the stroke that's still under the pen.
pub live strokes: Drawing = if hand.press is some(press) {
  press.strokes(logbook.drawing)
} else {
  logbook.drawing
}

// The tags of those strokes. Under a gesture they wouldn't line up, and no stroke is being moved.
pub live stroke_tags: List<Int> = if hand.press?.work is some(:gesture(_)) {
  []
} else {
  logbook.tags.numbers
}

pub fn choose(chosen: Tool) {
  if (hand.tool is :arrange) != (chosen is :arrange) { deselect() }
  hand.take_up(chosen)
}

// The other tools are no use on an empty sky.
task hand_back_the_pen {
  run while hand.tool is not :pen and @strokes.is_empty()

  hand.take_up(:pen)
}

pub fn press(contact: Contact, lens: Lens) {
  if hand.is_pressing { return }
  if hand.tool is :pen and logbook.migration.room() == 0 {
    remedy = match logbook.migration.remedy() {
      :add_a_stop => "Add a stop"
      :use_an_empty_stop => "Use an empty stop"
      :give_up_strokes => "Erase some"
    }

    toasts.show("This sky is full, at {max_strokes} strokes. {remedy} to go on.")
    return
  }

  hand.begin(contact, lens, logbook.drawing)
}

pub fn move(pointer: Int, pixel: Vector, lens: Lens) {
  hand.move(pointer, pixel, lens, logbook.drawing)
}

// Only a tap that's let go selects, and not one that's interrupted.
pub fn release(pointer: Int) {
  if hand.press?.pointer != pointer { return }
  if hand.press?.work is some(:drag(drag)) and drag.is_tap {
    hand.select(Selection.at(logbook.drawing, drag.from))
  }

  finish_press()
}

pub fn interrupt(pointer: Int) {
  if hand.press?.pointer == pointer { finish_press() }
}

// Ends any press. One that's interrupted keeps what it has done so far.
pub fn finish_press() {
  // So opening a greeting can only save what its owner was in the middle of doing.
  claim if old hand.press is none { logbook.commit never called }

  ended = hand.let_go() else return
  match ended.work {
    :gesture(gesture) => logbook.commit(gesture.outcome(logbook.migration))
    :drag(drag) => finish_drag(drag)
  }
}

fn finish_drag(drag: Drag) {
  if drag.is_tap { return }
  if drag.box() is some(area) {
    hand.select(Selection.inside(logbook.drawing, area))
  } else if drag.selection is some(dropped) {
    put_down(dropped)
  }
}

// The migration to play, send or change, with whatever was still under the pointer.
pub fn finished_migration() -> Migration {
  finish_press()
  logbook.migration
}

pub fn finished_selection() -> Selection? {
  finish_press()
  hand.selection
}

// A button that's let go in another window is never reported.
task finish_when_window_is_left {
  loop {
    await Window.wait_for(["blur"])
    finish_press()
  }
}

// Makes a change as one step that can be undone, with `selecting` as all that's then selected.
pub fn change(make_change: pure fn(edit Migration), take selecting: Selection? = none) {
  var next = finished_migration()
  make_change(edit next)
  logbook.commit(next, selecting: selecting)
}

// The same, for a selection that may have been moved or resized. If it has, the view is kept.
pub fn put_down(take moved: Selection) {
  var next = copy logbook.migration
  next.redraw(moved.drawing())
  if logbook.commit(next, selecting: moved) { framing.note_arrangement() }
}

pub fn go_to(place: Place) {
  finish_press()
  logbook.go_to(place)
}

pub fn step(direction: Direction) {
  deselect()
  logbook.step(direction)
}

pub fn deselect() {
  finish_press()
  hand.hold(none)
}
