import ./dock { Dock }
import ./journal/journal { Journal }
import ./pointer
import ./stage { Stage }

view Page() {
  <main class="app light" on.keydown.escape={pointer.cancel()}>
    <header><h1>"Ledges for Seabirds"</h1></header>
    <Stage/>
    <Dock/>
    <Journal/>
  </main>
}
