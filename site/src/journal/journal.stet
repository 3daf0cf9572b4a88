// The birdwatcher's journal, beside the stage.
import ../game
import ../words
import ./counts { Counts }
import ./diary { Diary }

pub view Journal() {
  <aside class="journal" aria-label="Journal">
    <header>
      <h2>
        if game.colony.year == 0 { "Before the birds" } else { "Year {game.colony.year}" }
      </h2>
      <p class="total">"{words.pairs(game.residents.size)} nesting"</p>
    </header>
    <Counts/>
    <Diary/>
  </aside>
}
