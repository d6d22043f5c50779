import widgets/toasts
import ./sky { Sky, Tally }

view Page() {
  <main class="dark">
    <header><h1>"Written in Terns"</h1></header>
    <Sky/>
    <footer><Tally/></footer>
    <toasts.ToastList/>
  </main>
}
