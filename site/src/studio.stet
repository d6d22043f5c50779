// The migration that this person is drawing, and the gesture that they're in the middle of.
import storage
import extra/sortable
import extra/undo
import widgets/toasts
import ./bounds { Bounds }
import ./gesture { Gesture, Tool }
import ./migration { Drawing, Migration }
import ./places { Place }
import ./sharing { max_strokes }
import ./stroke { Stroke }
import ./tags { Tags }
import ./vector { Vector }

live saved = storage.slot("migration", Migration(), on.outside_change: adopt_saved())

pub var migration = @saved.value
pub var tool = Tool.pen
var history = undo.History<Migration>.new(max_steps: 100)
var gesture: Gesture? = none
var stop_tags = Tags(@migration.stop())

pub live is_pressing = @gesture is not none
pub live can_undo = @history.can_undo()
pub live can_redo = @history.can_redo()

// What the flock should fly, which includes the stroke that's still under the pen.
pub live strokes: Drawing = if @gesture is some(gesture) {
  gesture.strokes(@migration.stop().strokes)
} else {
  @migration.stop().strokes
}

// The tags of those strokes. Under a gesture they wouldn't line up, and no stroke is being moved.
pub live stroke_tags: List<Int> = if @gesture is none { @stop_tags.numbers } else { [] }

pub fn choose(chosen: Tool) { @tool = chosen }

// An eraser is no use on an empty sky.
task hand_back_the_pen {
  run while @tool is :eraser and @strokes.is_empty()

  @tool = :pen
}

pub fn press(pointer: Int, place: Vector, sheet: Bounds) {
  if @is_pressing { return }
  if @tool is :pen and @migration.room() == 0 {
    remedy = match @migration.remedy() {
      :add_a_stop => "Add a stop"
      :use_an_empty_stop => "Use an empty stop"
      :give_up_strokes => "Erase some"
    }

    toasts.show("This sky is full, at {max_strokes} strokes. {remedy} to go on.")
    return
  }

  @gesture = Gesture(pointer, @tool, place)
  move(pointer, place, sheet)
}

pub fn move(pointer: Int, place: Vector, sheet: Bounds) {
  if @gesture?.pointer != pointer { return }
  if edit @gesture is some(gesture) { gesture.move_to(place, sheet, @migration.stop().strokes) }
}

pub fn release(pointer: Int) {
  if @gesture?.pointer == pointer { finish_gesture() }
}

// A gesture that's interrupted keeps what it has done so far.
pub fn finish_gesture() {
  ended = @gesture.take() else return
  commit(ended.outcome(@migration))
}

// The migration to play or send, with whatever was still under the pointer.
pub fn finished_migration() -> Migration {
  finish_gesture()
  @migration
}

// A button that's let go in another window is never reported.
task finish_when_window_is_left {
  loop {
    await Window.wait_for(["blur"])
    finish_gesture()
  }
}

// Makes a change as one step that can be undone.
fn change(make_change: pure fn(edit Migration)) {
  finish_gesture()
  var next = copy @migration
  make_change(edit next)
  commit(next)
}

fn commit(take next: Migration) {
  if next == @migration { return }
  @history.record(turn_to(next))
  @saved.set(@migration)
}

// Every change to the migration comes through here. Returns the one that it was.
fn turn_to(take next: Migration) -> ignorable Migration {
  @stop_tags.carry_over(@migration.stop(), next.stop())
  replace(edit @migration, next)
}

// Another tab has changed the migration. Undo is forgotten, since it would erase that tab's work.
fn adopt_saved() {
  var next = copy @saved.value
  next.go_to(@migration.stop().place)
  turn_to(next)
  @history.clear()
}

pub fn add_strokes(added: [Stroke]) { change((edit next) => next.draw(added)) }
pub fn clear() { change((edit next) => next.rub_out(_ => true)) }
pub fn add_stop() { change((edit next) => next.add_stop()) }
pub fn remove_stop() { change((edit next) => next.remove_stop()) }
pub fn relocate(place: Place) { change((edit next) => next.relocate(place)) }

pub fn reorder(moved: sortable.Move<Place>) {
  change((edit next) => {
    here = next.stop().place
    var stops = copy next.stops
    moved.apply(edit stops, stop => stop.place)
    next = Migration.of(stops) else panic("a move neither drops nor repeats a stop")
    next.go_to(here)
  })
}

// Looking at another stop isn't a step to undo.
pub fn go_to(place: Place) {
  finish_gesture()
  var next = copy @migration
  next.go_to(place)
  turn_to(next)
}

pub fn step_back() {
  finish_gesture()
  var next = copy @migration
  if @history.undo(edit next) { show_and_save(next) }
}

pub fn step_forward() {
  finish_gesture()
  var next = copy @migration
  if @history.redo(edit next) { show_and_save(next) }
}

// A version in the history is at whichever stop was being looked at, which may not be the one that
// the step changes.
fn show_and_save(take next: Migration) {
  next.go_to_change(@migration)
  turn_to(next)
  @saved.set(@migration)
}
