import ./stage { Stage }

view Page() {
  <main class="game light">
    <header><h1>"Whatever They Saw First"</h1></header>
    <div class="stage"><Stage/></div>
  </main>
}
