// What an empty sky says.
import ./example { example }
import ./logbook
import ./show
import ./sky
import ./studio
import ./words

pub view Invitation() {
  <div class="invitation">
    if logbook.migration.is_blank() {
      <h2>"Write something on the sky"</h2>
      <p>"Draw anywhere, and the terns will peel off to fly along it."</p>

      // A press on one of these isn't the start of a stroke.
      <div class="row" on.pointerdown={event.stop_propagation()}>
        <button on.click={words.open()}>"Type a greeting"</button>
        <button on.click={show.play(example(sky.lens.in_view()))}>"Watch an example"</button>
      </div>
    } else {
      <h2>{logbook.migration.stop().place.title}</h2>
      <p>"Draw what the flock should become here."</p>
    }
  </div>
}
