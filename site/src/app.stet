import icons { Icon }
import widgets/toasts
import widgets/tooltips
import ./arranging { SelectionTools }
import ./hand
import ./invitation { Invitation }
import ./logbook
import ./picture { PictureButton }
import ./player { Player }
import ./post { SendButton, stop_watching }
import ./route { Route }
import ./show
import ./sky { Sky, Tally }
import ./studio
import ./tools { Tools, press_key }
import ./words { WordsDialog }

view Page() {
  <main
    class="dark"
    on.keydown={
      if not show.is_on { press_key(event) } else if event.key == "Escape" { stop_watching() }
    }
  >
    <header>
      <h1>"Written in Terns"</h1>
      <PictureButton/>
      if show.is_on { <WatchingActions/> } else { <DrawingActions/> }
    </header>
    <Sky>
      if not show.is_on and studio.strokes.is_empty() { <Invitation/> }
    </Sky>
    <footer>
      if show.playing is some(migration) {
        <Player migration={migration}/>
      } else {
        <Route/>
        <Tools/>
        if hand.tool is :arrange { <SelectionTools/> }
        <WordsDialog/>
      }
      <Tally/>
    </footer>
    <toasts.ToastList/>
    <tooltips.Tooltips/>
  </main>
}

view DrawingActions() {
  <button
    class="ghost"
    disabled={logbook.migration.is_blank()}
    on.click={show.play(studio.finished_migration())}
  >
    <Icon name={icons.play}/>
    "Play"
  </button>
  <SendButton/>
}

view WatchingActions() {
  <button class="primary" on.click={stop_watching()}>
    <Icon name={icons.pen_line}/>
    if show.is_received { "Write one back" } else { "Back to drawing" }
  </button>
}
