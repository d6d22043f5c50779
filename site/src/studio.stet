// The migration that this person is drawing, and what their presses and commands do to it.
import storage
import extra/sortable
import extra/undo
import widgets/toasts
import ./area { Area }
import ./bounds { Bounds }
import ./drag { Contact, Drag }
import ./hand
import ./lens { Lens }
import ./migration { Drawing, Migration }
import ./places { Place }
import ./pose { Adjustment }
import ./press { Tool }
import ./selection { Selection }
import ./sharing { max_strokes }
import ./stroke { Stroke }
import ./tags { Tags }
import ./vector { Vector }

live saved = storage.slot("migration", Migration(), on.outside_change: adopt_saved())

pub var migration = @saved.value
var history = undo.History<Migration>.new(max_steps: 100)
var stop_tags = Tags(@migration.stop())

// Whoever moves or resizes strokes is laying out what's in view, so from then on the view stays
// put.
pub var keeps_view = false

pub live can_undo = @history.can_undo()
pub live can_redo = @history.can_redo()

// What the flock should fly, which includes the stroke that's still under the pen.
pub live strokes: Drawing = if hand.press is some(press) {
  press.strokes(@migration.stop().strokes)
} else {
  @migration.stop().strokes
}

// The tags of those strokes. Under a gesture they wouldn't line up, and no stroke is being moved.
pub live stroke_tags: List<Int> = if hand.press?.work is some(:gesture(_)) {
  []
} else {
  @stop_tags.numbers
}

pub fn choose(chosen: Tool) {
  if (hand.tool is :arrange) != (chosen is :arrange) { deselect() }
  hand.take_up(chosen)
}

// The other tools are no use on an empty sky.
task hand_back_the_pen {
  run while hand.tool is not :pen and @strokes.is_empty()

  hand.take_up(:pen)
}

pub fn press(contact: Contact, lens: Lens) {
  if hand.is_pressing { return }
  if hand.tool is :pen and @migration.room() == 0 {
    remedy = match @migration.remedy() {
      :add_a_stop => "Add a stop"
      :use_an_empty_stop => "Use an empty stop"
      :give_up_strokes => "Erase some"
    }

    toasts.show("This sky is full, at {max_strokes} strokes. {remedy} to go on.")
    return
  }

  hand.begin(contact, lens, @migration.stop().strokes)
}

pub fn move(pointer: Int, pixel: Vector, lens: Lens) {
  hand.move(pointer, pixel, lens, @migration.stop().strokes)
}

// Only a tap that's let go selects, and not one that's interrupted.
pub fn release(pointer: Int) {
  if hand.press?.pointer != pointer { return }
  if hand.press?.work is some(:drag(drag)) and drag.is_tap {
    hand.select(Selection.at(@migration.stop().strokes, drag.from))
  }

  finish_press()
}

pub fn interrupt(pointer: Int) {
  if hand.press?.pointer == pointer { finish_press() }
}

// Ends any press. One that's interrupted keeps what it has done so far.
pub fn finish_press() {
  // So opening a greeting can only save what its owner was in the middle of doing.
  claim if old hand.press is none { commit never called }

  ended = hand.let_go() else return
  match ended.work {
    :gesture(gesture) => commit(gesture.outcome(@migration))
    :drag(drag) => finish_drag(drag)
  }
}

fn finish_drag(drag: Drag) {
  if drag.is_tap { return }
  if drag.box() is some(area) {
    hand.select(Selection.inside(@migration.stop().strokes, area))
  }

  if drag.selection is some(dropped) { commit_arrangement(dropped) }
}

// The migration to play or send, with whatever was still under the pointer.
pub fn finished_migration() -> Migration {
  finish_press()
  @migration
}

// A button that's let go in another window is never reported.
task finish_when_window_is_left {
  loop {
    await Window.wait_for(["blur"])
    finish_press()
  }
}

// Makes a change as one step that can be undone.
fn change(make_change: pure fn(edit Migration)) {
  finish_press()
  var next = copy @migration
  make_change(edit next)
  commit(next)
}

// A change that leaves this stop's drawing alone leaves its strokes selected, too.
fn change_route(make_change: pure fn(edit Migration)) {
  finish_press()
  kept = copy hand.selection
  change(make_change)
  hand.hold(kept)
}

fn commit(take next: Migration) {
  if next == @migration { return }
  @history.record(turn_to(next))
  @saved.set(@migration)
}

// Every change to the migration comes through here, so no selection outlasts its drawing. Returns
// the migration as it was.
fn turn_to(take next: Migration) -> ignorable Migration {
  hand.hold(none)
  @stop_tags.carry_over(@migration.stop(), next.stop())
  if next.stop().strokes.is_empty() or not next.is_at_same_stop(@migration) { free_the_view() }
  replace(edit @migration, next)
}

// Another tab has changed the migration. Undo is forgotten, since it would erase that tab's work.
fn adopt_saved() {
  hand.abandon_selection()
  var next = copy @saved.value
  next.go_to(@migration.stop().place)
  turn_to(next)
  @history.clear()
}

pub fn add_strokes(added: [Stroke]) { change((edit next) => next.draw(added)) }
pub fn clear() { change((edit next) => next.rub_out(_ => true)) }
pub fn add_stop() { change((edit next) => next.add_stop()) }
pub fn remove_stop() { change((edit next) => next.remove_stop()) }
pub fn relocate(place: Place) { change_route((edit next) => next.relocate(place)) }

pub fn reorder(moved: sortable.Move<Place>) {
  change_route((edit next) => {
    here = next.stop().place
    var stops = copy next.stops
    moved.apply(edit stops, stop => stop.place)
    next = Migration.of(stops) else panic("a move neither drops nor repeats a stop")
    next.go_to(here)
  })
}

// Looking at another stop isn't a step to undo.
pub fn go_to(place: Place) {
  finish_press()
  if place == @migration.stop().place { return }
  var next = copy @migration
  next.go_to(place)
  turn_to(next)
}

pub fn select_all() {
  finish_press()
  hand.select(Selection.all(@migration.stop().strokes))
}

pub fn deselect() {
  finish_press()
  hand.hold(none)
}

// Takes a selection's drawing for this stop's, as one step that can be undone.
fn commit_selection(take next: Selection) {
  change((edit changed) => changed.redraw(next.drawing()))
  hand.hold(next)
}

// The same, for a selection that may have been moved or resized.
fn commit_arrangement(take next: Selection) {
  before = copy @migration.stop().strokes
  commit_selection(next)
  if @migration.stop().strokes != before { @keeps_view = true }
}

pub fn free_the_view() { @keeps_view = false }

pub fn adjust(adjustment: Adjustment, sheet: Bounds) {
  finish_press()
  selected = hand.selection else return
  commit_arrangement(selected.adjusted(adjustment, Area.nearest(sheet)))
}

pub fn duplicate(sheet: Bounds) {
  finish_press()
  selected = hand.selection else return
  if selected.duplicated(Area.nearest(sheet)) is some(doubled) {
    commit_selection(doubled)
  } else {
    total = @migration.stop().strokes.size + selected.count()
    toasts.show("A sky holds {max_strokes} strokes, and that would make {total}.")
  }
}

pub fn copy_to_new_stop() {
  finish_press()
  if not @migration.can_add_stop() { return }
  alone = hand.selection?.alone() else return
  change((edit next) => {
    next.add_stop()
    next.redraw(alone.drawing())
  })

  hand.hold(alone)
}

pub fn delete_selection() {
  finish_press()
  others = hand.selection?.others() else return
  change((edit next) => next.redraw(others))
}

pub fn step_back() {
  deselect()
  var next = copy @migration
  if @history.undo(edit next) { show_and_save(next) }
}

pub fn step_forward() {
  deselect()
  var next = copy @migration
  if @history.redo(edit next) { show_and_save(next) }
}

// A version in the history is at whichever stop was being looked at, which may not be the one that
// the step changes.
fn show_and_save(take next: Migration) {
  next.go_to_change(@migration)
  turn_to(next)
  @saved.set(@migration)
}
