// The migration that this person is drawing, what they've selected, and the gesture that they're in
// the middle of.
import storage
import extra/sortable
import extra/undo
import widgets/toasts
import ./area { Area }
import ./bounds { Bounds }
import ./drag { Drag, Press }
import ./gesture { Gesture, Tool }
import ./lens { Lens }
import ./migration { Drawing, Migration }
import ./places { Place }
import ./pose { Adjustment }
import ./selection { Selection }
import ./sharing { max_strokes }
import ./stroke { Stroke }
import ./tags { Tags }
import ./vector { Vector }

live saved = storage.slot("migration", Migration(), on.outside_change: adopt_saved())

pub var migration = @saved.value
pub var tool = Tool.pen
pub var selection: Selection? = none
var history = undo.History<Migration>.new(max_steps: 100)
var gesture: Gesture? = none
var drag: Drag? = none
var stop_tags = Tags(@migration.stop())

// The drawing as a drag has changed it, as far as the flock can keep up. The migration doesn't
// change until the drop.
var dragged: Drawing? = none

// Whoever moves or resizes strokes is laying out what's in view, so from then on the view stays
// put.
pub var keeps_view = false

pub live is_pressing = @gesture is not none or @drag is not none
pub live box = @drag?.box()
pub live can_undo = @history.can_undo()
pub live can_redo = @history.can_redo()

// What the flock should fly, which includes the stroke that's still under the pen.
pub live strokes: Drawing = if @gesture is some(gesture) {
  gesture.strokes(@migration.stop().strokes)
} else {
  @dragged else @migration.stop().strokes
}

// The tags of those strokes. Under a gesture they wouldn't line up, and no stroke is being moved.
pub live stroke_tags: List<Int> = if @gesture is none { @stop_tags.numbers } else { [] }

pub fn choose(chosen: Tool) {
  if (@tool is :arrange) != (chosen is :arrange) { deselect() }
  @tool = chosen
}

// The other tools are no use on an empty sky.
task hand_back_the_pen {
  run while @tool is not :pen and @strokes.is_empty()

  @tool = :pen
}

pub fn press(pointer: Int, place: Vector, sheet: Bounds) {
  if @is_pressing { return }
  if @tool is :pen and @migration.room() == 0 {
    remedy = match @migration.remedy() {
      :add_a_stop => "Add a stop"
      :use_an_empty_stop => "Use an empty stop"
      :give_up_strokes => "Erase some"
    }

    toasts.show("This sky is full, at {max_strokes} strokes. {remedy} to go on.")
    return
  }

  @gesture = Gesture(pointer, @tool, place)
  move(pointer, place, sheet)
}

// A press with Arrange in hand.
pub fn grab(pressed: Press, lens: Lens) {
  if @is_pressing { return }
  begun = Drag(pressed, lens, @migration.stop().strokes, @selection)
  @selection = begun.selection(Area.nearest(lens.sheet()))
  @drag = begun
}

pub fn move(pointer: Int, place: Vector, sheet: Bounds) {
  if @drag?.pointer == pointer { drag_to(place, sheet) }
  if @gesture?.pointer != pointer { return }
  if edit @gesture is some(gesture) { gesture.move_to(place, sheet, @migration.stop().strokes) }
}

fn drag_to(place: Vector, sheet: Bounds) {
  if edit @drag is some(drag) {
    drag.move_to(place)
    @selection = drag.selection(Area.nearest(sheet))
    if @selection is some(held) and drag.is_light(held.area()) { @dragged = held.drawing() }
  }
}

pub fn release(pointer: Int) {
  if @drag is some(drag) and drag.pointer == pointer and drag.is_tap {
    select(Selection.at(@migration.stop().strokes, drag.from))
  }

  interrupt(pointer)
}

pub fn interrupt(pointer: Int) {
  if @gesture?.pointer == pointer or @drag?.pointer == pointer { finish_gesture() }
}

// A gesture that's interrupted keeps what it has done so far.
pub fn finish_gesture() {
  // So opening a greeting can only save what its owner was in the middle of doing.
  claim if old @gesture is none and old @drag is none { commit never called }

  if @gesture.take() is some(ended) { commit(ended.outcome(@migration)) }
  if end_drag() is some(ended) and not ended.is_tap {
    if ended.box() is some(area) {
      select(Selection.inside(@migration.stop().strokes, area))
    } else if @selection.take() is some(dropped) {
      commit_arrangement(dropped)
    }
  }
}

// Ends any drag, without keeping what it has done.
fn end_drag() -> ignorable Drag? {
  @dragged = none
  @drag.take()
}

// The migration to play or send, with whatever was still under the pointer.
pub fn finished_migration() -> Migration {
  finish_gesture()
  @migration
}

// A button that's let go in another window is never reported.
task finish_when_window_is_left {
  loop {
    await Window.wait_for(["blur"])
    finish_gesture()
  }
}

// Makes a change as one step that can be undone.
fn change(make_change: pure fn(edit Migration)) {
  finish_gesture()
  var next = copy @migration
  make_change(edit next)
  commit(next)
}

// A change that leaves this stop's drawing alone leaves its strokes selected, too.
fn change_route(make_change: pure fn(edit Migration)) {
  finish_gesture()
  kept = @selection.take()
  change(make_change)
  @selection = kept
}

fn commit(take next: Migration) {
  if next == @migration { return }
  @history.record(turn_to(next))
  @saved.set(@migration)
}

// Every change to the migration comes through here, so no selection outlasts its drawing. Returns
// the migration as it was.
fn turn_to(take next: Migration) -> ignorable Migration {
  @selection = none
  @stop_tags.carry_over(@migration.stop(), next.stop())
  if next.stop().strokes.is_empty() or not next.is_at_same_stop(@migration) { free_the_view() }
  replace(edit @migration, next)
}

// Another tab has changed the migration. Undo is forgotten, since it would erase that tab's work.
fn adopt_saved() {
  abandon_selection()
  var next = copy @saved.value
  next.go_to(@migration.stop().place)
  turn_to(next)
  @history.clear()
}

pub fn add_strokes(added: [Stroke]) { change((edit next) => next.draw(added)) }
pub fn clear() { change((edit next) => next.rub_out(_ => true)) }
pub fn add_stop() { change((edit next) => next.add_stop()) }
pub fn remove_stop() { change((edit next) => next.remove_stop()) }
pub fn relocate(place: Place) { change_route((edit next) => next.relocate(place)) }

pub fn reorder(moved: sortable.Move<Place>) {
  change_route((edit next) => {
    here = next.stop().place
    var stops = copy next.stops
    moved.apply(edit stops, stop => stop.place)
    next = Migration.of(stops) else panic("a move neither drops nor repeats a stop")
    next.go_to(here)
  })
}

// Looking at another stop isn't a step to undo.
pub fn go_to(place: Place) {
  finish_gesture()
  if place == @migration.stop().place { return }
  var next = copy @migration
  next.go_to(place)
  turn_to(next)
}

// Selecting the same strokes afresh would forget the detail of any that have been shrunk.
fn select(take next: Selection?) {
  if next?.numbers() != @selection?.numbers() { @selection = next }
}

pub fn select_all() {
  finish_gesture()
  select(Selection.all(@migration.stop().strokes))
}

// Drops the selection, and puts back whatever is being dragged.
pub fn abandon_selection() {
  end_drag()
  @selection = none
}

pub fn deselect() {
  finish_gesture()
  @selection = none
}

// Takes a selection's drawing for this stop's, as one step that can be undone.
fn commit_selection(take next: Selection) {
  change((edit changed) => changed.redraw(next.drawing()))
  @selection = next
}

// The same, for a selection that may have been moved or resized.
fn commit_arrangement(take next: Selection) {
  before = copy @migration.stop().strokes
  commit_selection(next)
  if @migration.stop().strokes != before { @keeps_view = true }
}

pub fn free_the_view() { @keeps_view = false }

pub fn adjust(adjustment: Adjustment, sheet: Bounds) {
  finish_gesture()
  selected = @selection else return
  commit_arrangement(selected.adjusted(adjustment, Area.nearest(sheet)))
}

pub fn duplicate(sheet: Bounds) {
  finish_gesture()
  selected = @selection else return
  if selected.duplicated(Area.nearest(sheet)) is some(doubled) {
    commit_selection(doubled)
  } else {
    total = @migration.stop().strokes.size + selected.count()
    toasts.show("A sky holds {max_strokes} strokes, and that would make {total}.")
  }
}

pub fn copy_to_new_stop() {
  finish_gesture()
  if not @migration.can_add_stop() { return }
  alone = @selection?.alone() else return
  change((edit next) => {
    next.add_stop()
    next.redraw(alone.drawing())
  })

  @selection = alone
}

pub fn delete_selection() {
  finish_gesture()
  others = @selection?.others() else return
  change((edit next) => next.redraw(others))
}

pub fn step_back() {
  deselect()
  var next = copy @migration
  if @history.undo(edit next) { show_and_save(next) }
}

pub fn step_forward() {
  deselect()
  var next = copy @migration
  if @history.redo(edit next) { show_and_save(next) }
}

// A version in the history is at whichever stop was being looked at, which may not be the one that
// the step changes.
fn show_and_save(take next: Migration) {
  next.go_to_change(@migration)
  turn_to(next)
  @saved.set(@migration)
}
