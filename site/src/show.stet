// A migration that's being watched, and so what the sky should show.
import ./migration { Drawing, Migration }
import ./places { Place }
import ./studio

const seconds_at_each_stop = 9

pub var playing: Migration? = none
pub var is_paused = false

// Whether it came from someone else, in a link.
pub var is_received = false

pub live is_on = @playing is not none

pub live place = if @playing is some(playing) {
  playing.stop().place
} else {
  studio.migration.stop().place
}

pub live strokes: Drawing = if @playing is some(playing) {
  playing.stop().strokes
} else {
  studio.strokes
}

// Starts from the first stop, and passes over any that are empty.
pub fn play(migration: Migration, received: Bool = false) {
  studio.finish_gesture()
  @playing = migration.without_blanks()
  @is_paused = false
  @is_received = received
}

pub fn stop() {
  @playing = none
  @is_received = false
}

pub fn toggle_pause() { @is_paused = not @is_paused }

pub fn go_to(chosen: Place) {
  if edit @playing is some(playing) { playing.go_to(chosen) }
}

task migrate {
  run while @is_on and not @is_paused
  restart on @playing

  // A hidden tab gets no frames, so a greeting waits until someone is looking at it.
  for _ in 0..seconds_at_each_stop {
    _ = await Window.next_frame()
    await sleep(1s)
  }

  if edit @playing is some(playing) { playing.go_on() }
}
