import ./board { Board }

view Page() {
  <main class="game light">
    <header>
      <h1>"The " <em>"Untouched"</em> " Fruitcake"</h1>
    </header>
    <Board/>
  </main>
}
