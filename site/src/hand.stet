// What this person has in hand: a tool, any press that's under way, and any selection. Nothing here
// changes the migration.
import ./drag { Contact }
import ./lens { Lens }
import ./migration { Drawing }
import ./press { Press, Tool }
import ./selection { Selection }
import ./vector { Vector }

pub var tool = Tool.pen
pub var press: Press? = none
pub var selection: Selection? = none

pub live is_pressing = @press is not none
pub live box = @press?.box()

pub fn take_up(chosen: Tool) { @tool = chosen }

pub fn hold(take selected: Selection?) { @selection = selected }

// Selecting the same strokes afresh would forget the detail of any that have been shrunk.
pub fn select(take next: Selection?) {
  if next?.numbers() != @selection?.numbers() { @selection = next }
}

pub fn begin(contact: Contact, lens: Lens, drawing: Drawing) {
  begun = Press(@tool, contact, lens, drawing, @selection)
  @selection = begun.selection()
  @press = begun
}

pub fn move(pointer: Int, pixel: Vector, lens: Lens, drawing: Drawing) {
  if @press?.pointer != pointer { return }
  if edit @press is some(press) {
    press.move_to(pixel, lens, drawing)
    @selection = press.selection()
  }
}

// Ends any press, and returns it for the caller to keep what it has done.
pub fn let_go() -> Press? { @press.take() }

// Drops the selection, and puts back whatever is being dragged. A gesture goes on.
pub fn abandon_selection() {
  if @press?.work is some(:drag(_)) { @press = none }
  @selection = none
}
