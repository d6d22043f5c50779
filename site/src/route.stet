// The row of stops on the sea, and what can be done to them.
import icons { Icon }
import extra/sortable { Move, Sortable }
import widgets/menus
import ./bounds { Bounds }
import ./landscapes { landscape_of }
import ./logbook
import ./migration { Migration, Stop }
import ./places { Place }
import ./show
import ./stroke { Stroke }
import ./studio

// A long route scrolls, so the stop that the flock is at has to be brought into view.
task reveal_current_stop {
  restart on show.place, show.is_on

  await next_draw()
  Window.scroll_into_view("stop-{show.place.name}")
}

fn add_stop() { studio.change((edit next) => next.add_stop()) }
fn remove_stop() { studio.change((edit next) => next.remove_stop()) }

// This and reordering leave this stop's drawing alone, so they leave its strokes selected, too.
fn relocate(place: Place) {
  studio.change((edit next) => next.relocate(place), selecting: studio.finished_selection())
}

fn reorder(moved: Move<Place>) {
  studio.change(
    (edit next) => next = reordered(next, moved),
    selecting: studio.finished_selection(),
  )
}

fn reordered(migration: Migration, moved: Move<Place>) -> Migration {
  var stops = copy migration.stops
  moved.apply(edit stops, stop => stop.place)
  var next = Migration.of(stops) else panic("a move neither drops nor repeats a stop")
  next.go_to(migration.stop().place)
  next
}

pub view Route() {
  <nav class="route" aria-label="Migration">
    <Sortable
      items={logbook.migration.stops}
      id={stop => stop.place}
      name={stop => stop.place.title}
      label="Stops"
      flow={:across}
      on.move={reorder(value)}
    >
      view row(stop) {
        <StopButton
          stop={stop}
          is_current={stop.place == logbook.migration.stop().place}
          on.click={studio.go_to(stop.place)}
        />
      }
    </Sortable>
    if logbook.migration.can_add_stop() {
      <button class="ghost" on.click={add_stop()}>
        <Icon name={icons.plus}/>
        "Add a stop"
      </button>
    }
  </nav>
}

pub view StopButton(stop: Stop, is_current: Bool, on.click) {
  <button
    id="stop-{stop.place.name}"
    class="plain stop"
    aria-label={stop.place.title}
    aria-current={if is_current { "step" } else { none }}
    on.click={on.click()}
  >
    <Thumbnail stop={stop}/>
    <span>{stop.place.title} <small>{stop.place.latitude}</small></span>
  </button>
}

view Thumbnail(stop: Stop) {
  live sky = landscape_of(stop.place).sky

  <svg
    class="thumbnail"
    aria-hidden="true"
    viewBox={view_box(stop.strokes)}
    style.--zenith="{@sky[1]}"
    style.--horizon="{@sky[2]}"
  >
    <path d={outline(stop.strokes)}/>
  </svg>
}

fn view_box(strokes: [Stroke]) -> Text {
  bounds = Bounds.of(strokes) else return "0 0 1 1"
  box = bounds.grown(20.0 + 0.12 * max(bounds.size().x, bounds.size().y))
  "{box.low.x} {box.low.y} {box.size().x} {box.size().y}"
}

// Each stroke starts with a line of no length, so that a dot shows too.
fn outline(strokes: [Stroke]) -> Text {
  var path = ""
  for stroke in strokes {
    path += "M{stroke.points[0].x} {stroke.points[0].y}"
    for point in stroke.points { path += "L{point.x} {point.y}" }
  }

  path
}

pub view StopMenu() {
  live here = logbook.migration.stop().place

  <menus.Menu
    class="ghost icon"
    aria-label="Change this stop"
    data-tip="Change this stop"
    data-tip-side="top"
  >
    view label() { <Icon name={icons.map_pin}/> }
    <p class="menu-caption" aria-hidden="true">"This stop is at"</p>
    for place in Place.all {
      <menus.RadioItem
        checked={place == @here}
        disabled={place != @here and logbook.migration.visits(place)}
        on.click={relocate(place)}
      >
        {place.title}
      </menus.RadioItem>
    }
    <hr/>
    <menus.MenuItem disabled={logbook.migration.stops.size == 1} on.click={remove_stop()}>
      "Remove this stop"
    </menus.MenuItem>
  </menus.Menu>
}
