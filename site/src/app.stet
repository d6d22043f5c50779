import widgets/toasts
import widgets/tooltips
import ./route { Route }
import ./sky { Sky, Tally }
import ./tools { Tools, press_key }
import ./words { WordsDialog }

view Page() {
  <main class="dark" on.keydown={press_key(event)}>
    <header><h1>"Written in Terns"</h1></header>
    <Sky/>
    <footer>
      <Route/>
      <Tools/>
      <Tally/>
    </footer>
    <WordsDialog/>
    <toasts.ToastList/>
    <tooltips.Tooltips/>
  </main>
}
