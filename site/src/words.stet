// The dialog for typing words, which is also how to use the page without a pointer.
import widgets/dialog
import ./logbook
import ./migration { Remedy }
import ./show
import ./sky
import ./studio
import ./typing { Refusal, typed }

var is_open = false

pub fn open() {
  studio.finish_press()
  @is_open = true
}

// Back or a link can start a greeting while the dialog is open.
task close_for_a_greeting {
  run while show.is_on

  @is_open = false
}

pub view WordsDialog() {
  if @is_open {
    <dialog.Dialog aria-label="Type words" on.close={@is_open = false}><WordsForm/></dialog.Dialog>
  }
}

view WordsForm() {
  var text = ""
  var problem: Text? = none

  fn write() {
    strokes = typed(@text, sky.lens, logbook.migration) catch refusal {
      @problem = explain(refusal)
      return
    }

    studio.change((edit next) => next.draw(strokes))
    @is_open = false
  }

  <form on.submit={write()}>
    <h2>"What should the terns spell?"</h2>
    <label>
      "Your words"
      <input
        autofocus
        autocomplete="off"
        maxlength="40"
        placeholder="Happy birthday"
        value={edit @text}
        on.input={@problem = none}
      />
    </label>
    if @problem is some(problem) {
      <p class="danger" role="alert">{problem}</p>
    } else {
      <p class="muted">"A few words read best. Type <3 for a heart."</p>
    }
    <footer>
      <button type="button" on.click={@is_open = false}>"Cancel"</button>
      <button class="primary">"Write it"</button>
    </footer>
  </form>
}

fn explain(refusal: Refusal) -> Text {
  match refusal {
    :unspellable(:no_words) => "Type a word or two first."
    :unspellable(:unknown(character)) =>
      "The terns can't spell “{character}”, but you can draw it for them."
    :too_long => "That's too long for the sky. Try fewer or shorter words."
    :needs_own_sky(remedy) => "That won't fit in this sky. Try fewer words, or {advice(remedy)}."
  }
}

table advice(remedy: Remedy) -> Str {
  :add_a_stop        => "add a stop"
  :use_an_empty_stop => "use an empty stop"
  :give_up_strokes   => "clear it first"
}
