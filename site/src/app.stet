import ./game
import ./stage { Stage }

view Page() {
  <main class="app light">
    <header><h1>"Ledges for Seabirds"</h1></header>
    <Stage/>
    <div class="dock">
      <p class="year">"Year {game.colony.year}"</p>
      <button class="primary" on.click={game.next_spring()}>"Next spring"</button>
    </div>
  </main>
}
