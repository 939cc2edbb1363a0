import ./views/stage { Stage }

view Page() {
  <main class="game dark">
    <header class="top-bar"><h1>"Stepping Stones of Bone"</h1></header>
    <Stage/>
  </main>
}
