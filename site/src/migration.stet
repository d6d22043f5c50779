// A greeting, which is a drawing at each of several stops, and the stop that the flock is at.
import json { Json }
import ./places { Place }
import ./sharing { max_strokes }
import ./stroke { Stroke }

pub type Drawing = List<Stroke> where it.size <= max_strokes

pub data Stop { key place: Place, strokes: Drawing = [] }
Stop is Json

// No place is visited twice, so a stop is known by its place.
pub type Migration { pub readonly stops: List<Stop>, pub readonly at: Size }
  claim @at < @stops.size
  claim are_distinct(@stops)

pub Migration is Json

fn are_distinct(stops: [Stop]) -> Bool {
  every later in 0..stops.size {
    every earlier in 0..later { stops[earlier].place != stops[later].place }
  }
}

// There's at most a stop for each place, and with fewer, some place is left.
pub proof fn fits_the_places(migration: Migration) {
  claim migration.stops.size <= Place.all.size
  claim (migration.stops.size == Place.all.size) == every place: Place { migration.visits(place) }

  pigeonhole_in_range(migration.stops, stop => Int(stop.place), 0, Place.all.size)
  if every place: Place { migration.visits(place) } {
    visited = migration.stops.map(stop => stop.place)
    prove every place: Place { visited.has(place) }
    pigeonhole(Place.all, place => place, visited)
  }
}

pub fn Migration.new() -> Migration { Migration { stops: [Stop { place: :greenland }], at: 0 } }

// Returns none if there are no stops, or a place comes twice.
pub fn Migration.of(take stops: List<Stop>) -> Migration? {
  claim (result is none) == (stops.is_empty() or not are_distinct(stops))
  claim if result is some(migration) { migration.stops == stops and migration.at == 0 }

  if stops.is_empty() or not are_distinct(stops) { return none }
  Migration { stops, at: 0 }
}

pub fn Migration.stop(self) -> read Stop { @stops[@at] }

pub fn Migration.is_blank(self) -> Bool { @stops.all(stop => stop.strokes.is_empty()) }

// How many more strokes this stop can hold.
pub fn Migration.room(self) -> Int { max_strokes - @stop().strokes.size }

// Adds all of the strokes to this stop, or none of them if they don't fit.
pub fn Migration.draw(edit self, strokes: [Stroke]) -> ignorable Bool {
  claim result == (old @stops[@at].strokes.size + strokes.size <= max_strokes)
  claim if result { @stops[@at].strokes == old @stops[@at].strokes + strokes }
  claim if not result { identical(self, old self) }
  claim changes_only_this_stop(old self, self) and @stops[@at].place == old @stops[@at].place

  if strokes.size > @room() { return false }
  @stops[@at].strokes += strokes
  true
}

// Removes the strokes of this stop that the test picks.
pub fn Migration.rub_out(edit self, is_picked: pure fn(Stroke) -> Bool) {
  claim @stops[@at].strokes == (old @stops[@at].strokes).filter(stroke => not is_picked(stroke))
  claim changes_only_this_stop(old self, self) and @stops[@at].place == old @stops[@at].place

  @stops[@at].strokes = @stops[@at].strokes.filter(stroke => not is_picked(stroke))
}

// Gives this stop another drawing in place of its own.
pub fn Migration.redraw(edit self, take drawing: Drawing) {
  claim @stops[@at].strokes == drawing
  claim changes_only_this_stop(old self, self) and @stops[@at].place == old @stops[@at].place

  @stops[@at].strokes = drawing
}

spec fn changes_only_this_stop(before: Migration, after: Migration) -> Bool {
  after.at == before.at
    and after.stops.size == before.stops.size
    and every i in 0..after.stops.size { i == after.at or after.stops[i] == before.stops[i] }
}

pub fn Migration.visits(self, place: Place) -> Bool { @stops.any(stop => stop.place == place) }

pub fn Migration.go_to(edit self, place: Place) {
  claim @stops == old @stops
  claim if @visits(place) { @stops[@at].place == place } else { @at == old @at }

  if @stops.find_where(stop => stop.place == place) is some(at) { @at = at }
}

// Goes to a stop that's new or has changed since an earlier version, if there is one.
pub fn Migration.go_to_change(edit self, earlier: Migration) {
  claim @stops == old @stops
  claim if @stops.all(stop => earlier.stops.has(stop)) {
    @at == old @at
  } else {
    not earlier.stops.has(@stops[@at])
  }

  if @stops.find_where(stop => not earlier.stops.has(stop)) is some(at) { @at = at }
}

// Whether it's at the stop that an earlier version was, though that may have changed its place.
pub fn Migration.is_at_same_stop(self, earlier: Migration) -> Bool {
  if @visits(earlier.stop().place) { return @stop().place == earlier.stop().place }
  @at == earlier.at and @stops.size == earlier.stops.size
}

// The first place after the last stop that isn't visited yet, or else the first one before it.
pub fn Migration.next_place(self) -> Place? {
  claim if result is some(place) { not @visits(place) }

  last = @stops[@stops.size - 1].place
  Place.all.first_where(place => Int(place) > Int(last) and not @visits(place))
    else Place.all.first_where(place => not @visits(place))
}

pub fn Migration.can_add_stop(self) -> Bool {
  claim result == (@stops.size < Place.all.size)

  proof fits_the_places(self)
  @next_place() is not none
}

// How to get room for more, when this stop has none.
pub type Remedy = add_a_stop | use_an_empty_stop | give_up_strokes

pub fn Migration.remedy(self) -> Remedy {
  claim (result is :add_a_stop) == (@stops.size < Place.all.size)

  // Nobody is sent to an empty stop that isn't there, or told to destroy a drawing needlessly.
  claim if result is :use_an_empty_stop {
    any stop in @stops { stop.strokes.size == 0 }
  }

  claim if result is :give_up_strokes {
    every stop in @stops { stop.strokes.size > 0 }
  }

  if @can_add_stop() { return :add_a_stop }
  if @stops.any(stop => stop.strokes.is_empty()) { :use_an_empty_stop } else { :give_up_strokes }
}

// Adds an empty stop at the end, and goes there. It does nothing if every place is visited.
pub fn Migration.add_stop(edit self) {
  claim (old @stops).is_prefix_of(@stops)
  claim if (old self).can_add_stop() {
    @stops.size == old @stops.size + 1 and @at == old @stops.size and @stops[@at].strokes.is_empty()
  } else {
    identical(self, old self)
  }

  place = @next_place() else return
  @stops.push(Stop { place })
  @at = @stops.size - 1
}

// Removes this stop, unless it's the only one.
pub fn Migration.remove_stop(edit self) {
  claim @stops == if old @stops.size == 1 { old @stops } else { (old @stops).without(old @at) }

  if @stops.size == 1 { return }
  _ = @stops.remove(@at)
  @at = min(@at, @stops.size - 1)
}

// Moves this stop's drawing to another place, unless that has a stop already.
pub fn Migration.relocate(edit self, place: Place) {
  claim @stops[@at].strokes == old @stops[@at].strokes
  claim @stops[@at].place == if (old self).visits(place) { old @stops[@at].place } else { place }
  claim changes_only_this_stop(old self, self)

  if not @visits(place) { @stops[@at].place = place }
}

// Goes to the next stop. After the last, the flock starts over.
pub fn Migration.go_on(edit self) { @at = (@at + 1) % @stops.size }

// The stops that are worth showing, from the first. Returns none if there aren't any.
pub fn Migration.without_blanks(self) -> Migration? {
  claim (result is none) == @is_blank()
  claim if result is some(shown) {
    shown.stops == @stops.filter(stop => stop.strokes.size > 0) and shown.at == 0
  }

  Migration.of(@stops.filter(stop => not stop.strokes.is_empty()))
}
