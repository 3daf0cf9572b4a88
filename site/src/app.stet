import ./dock { Dock }
import ./game
import ./pointer
import ./stage { Stage }

view Page() {
  <main class="app light" on.keydown.escape={pointer.cancel()}>
    <header><h1>"Ledges for Seabirds"</h1><p class="year">"Year {game.colony.year}"</p></header>
    <Stage/>
    <Dock/>
  </main>
}
