import ./sky { Sky }

view Page() {
  <main class="dark">
    <header><h1>"Written in Terns"</h1></header>
    <Sky/>
    <footer></footer>
  </main>
}
