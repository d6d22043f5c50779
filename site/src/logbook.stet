// The migration that this person is drawing, which is saved at each change and can be undone.
import storage
import extra/undo
import ./framing
import ./hand
import ./migration { Drawing, Migration }
import ./places { Place }
import ./selection { Selection }
import ./tags { Tags }

live saved = storage.slot("migration", Migration(), on.outside_change: adopt_saved())

pub var migration = @saved.value
pub var tags = Tags(@migration.stop())
var history = undo.History<Migration>.new(max_steps: 100)

pub live drawing: Drawing = @migration.stop().strokes
pub live can_undo = @history.can_undo()
pub live can_redo = @history.can_redo()

// Saves the next migration as one step that can be undone, with `selecting` as all that's then
// selected. Returns false if that's no change, and so no step.
pub fn commit(take next: Migration, take selecting: Selection? = none) -> ignorable Bool {
  if next == @migration {
    hand.hold(selecting)
    return false
  }

  @history.record(turn_to(next, selecting: selecting))
  @saved.set(@migration)
  true
}

// Looking at another stop isn't a step to undo.
pub fn go_to(place: Place) {
  if place == @migration.stop().place { return }
  var next = copy @migration
  next.go_to(place)
  turn_to(next)
}

pub type Direction = back | forward

// Undoes or redoes a step, if there's one that way.
pub fn step(direction: Direction) {
  var next = copy @migration
  has_stepped = match direction {
    :back => @history.undo(edit next)
    :forward => @history.redo(edit next)
  }

  if not has_stepped { return }

  // A version in the history is at whichever stop was being looked at, which may not be the one
  // that the step changes.
  next.go_to_change(@migration)
  turn_to(next)
  @saved.set(@migration)
}

// Another tab has changed the migration. Undo is forgotten, since it would erase that tab's work.
fn adopt_saved() {
  hand.abandon_selection()
  var next = copy @saved.value
  next.go_to(@migration.stop().place)
  turn_to(next)
  @history.clear()
}

// Every change to the migration comes through here, so no selection outlasts its drawing. Returns
// the migration as it was.
fn turn_to(take next: Migration, take selecting: Selection? = none) -> ignorable Migration {
  hand.hold(selecting)
  @tags.carry_over(@migration.stop(), next.stop())
  framing.note_turn(@migration, next)
  replace(edit @migration, next)
}
