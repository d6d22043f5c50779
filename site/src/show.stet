// A migration that's being watched, and so what the sky should show.
import ./framing
import ./logbook
import ./migration { Drawing, Migration }
import ./places { Place }
import ./studio

const usual_stay = 9

// With reduced motion the flock is slower to form a drawing, so it stays for more seconds.
const slow_stay = 15

pub var playing: Migration? = none
pub var is_paused = false
var seconds_at_this_stop = usual_stay

// Whether it came from someone else, in a link.
pub var is_received = false

pub live is_on = @playing is not none

pub live place = if @playing is some(playing) {
  playing.stop().place
} else {
  logbook.migration.stop().place
}

pub live strokes: Drawing = if @playing is some(playing) {
  playing.stop().strokes
} else {
  studio.strokes
}

pub live stroke_tags: List<Int> = if @is_on { [] } else { studio.stroke_tags }

pub fn is_motion_reduced() -> Bool { Window.matches_media("(prefers-reduced-motion: reduce)") }

// Starts from the first stop, and passes over any that are empty.
pub fn play(migration: Migration, received: Bool = false) {
  studio.deselect()
  framing.note_playing()
  @playing = migration.without_blanks()
  @is_paused = false
  @is_received = received
}

pub fn stop() {
  @playing = none
  @is_received = false
}

pub fn toggle_pause() { @is_paused = not @is_paused }

pub fn go_to(chosen: Place) {
  if edit @playing is some(playing) { playing.go_to(chosen) }
}

// The setting as a stop starts decides its length, even if it changes during a pause there.
task time_the_stop {
  restart on @playing

  @seconds_at_this_stop = if is_motion_reduced() { slow_stay } else { usual_stay }
}

task migrate {
  run while @is_on and not @is_paused
  restart on @playing, @seconds_at_this_stop

  // A hidden tab gets no frames, so a greeting waits until someone is looking at it.
  for _ in 0..@seconds_at_this_stop {
    _ = await Window.next_frame()
    await sleep(1s)
  }

  if edit @playing is some(playing) { playing.go_on() }
}
