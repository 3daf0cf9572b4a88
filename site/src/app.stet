import ./stage { Stage }

view Page() {
  <main class="app light">
    <header><h1>"Ledges for Seabirds"</h1></header>
    <Stage/>
  </main>
}
