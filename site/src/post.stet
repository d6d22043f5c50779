// Sending a greeting as a link, and opening one that has been sent.
import browser
import icons { Icon }
import router
import widgets/dialog
import widgets/toasts
import ./link
import ./logbook
import ./migration { Migration }
import ./show
import ./studio

// Some chat apps cut off a message that's longer than this.
const long_link = 4000

// A greeting is only watched, so it never replaces what this person has been drawing.
task open_greeting {
  restart on router.url

  // All that it can save is a stroke or a drag that it interrupts.
  claim never uses Storage.set except [studio.finish_press]

  code = router.fragment()
  if code.is_empty() {
    if show.is_received { show.stop() }
  } else if link.decode(code) is some(greeting) and not greeting.is_blank() {
    show.play(greeting, received: true)
  } else {
    show.stop()

    // A toast that's waited for goes when this task restarts, so it's never over another greeting.
    _ = await toasts.show_with_button(
      "This greeting's link is damaged. Ask for it to be sent again, in full.",
      "OK",
      kind: :error,
      duration: 0s,
    )
  }
}

// The browser's Back button returns to a greeting that was sent.
pub fn stop_watching() {
  if show.is_received { router.push("#") }
  show.stop()
}

data Letter { address: Text, stops: Int }

pub view SendButton() {
  var letter: Letter? = none

  <button
    class="primary"
    disabled={logbook.migration.is_blank()}
    on.click={@letter = letter_for(studio.finished_migration())}
  >
    <Icon name={icons.send}/>
    "Send"
  </button>
  if @letter is some(letter) { <SendDialog letter={letter} on.close={@letter = none}/> }
}

fn letter_for(migration: Migration) -> Letter? {
  greeting = try migration.without_blanks()
  Letter {
    address: "{window.location.origin}{window.location.pathname}#{link.encode(greeting)}",
    stops: greeting.stops.size,
  }
}

view SendDialog(letter: Letter, on.close) {
  var notice = ""
  live contents = if letter.stops == 1 { "drawing" } else { "{letter.stops} stops" }

  action copy_link() {
    skip if running

    is_copied = await Clipboard.write(letter.address)
    @notice = if is_copied {
      "Copied. Paste it into a message."
    } else {
      "Select the link and copy it yourself."
    }
  }

  <dialog.Dialog aria-label="Send this greeting" on.close={on.close()}>
    <div class="stack">
      <h2>"Send your greeting"</h2>
      <p class="muted">
        "Whoever opens this link sees the flock fly your {@contents}. "
        "It's all inside the link, so nothing is uploaded."
      </p>
      <input readonly aria-label="Link" value={letter.address}/>
      if letter.address.size > long_link {
        <p class="warning">
          "This link is long enough that some chat apps will cut it. Email is safer."
        </p>
      }
      <p role="status">{@notice}</p>
      <div class="row">
        <button class="end" on.click={on.close()}>"Close"</button>
        <button class="primary" autofocus on.click={copy_link()}>"Copy link"</button>
      </div>
    </div>
  </dialog.Dialog>
}
