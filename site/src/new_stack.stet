// The dialog for starting again.
import widgets/dialog { Dialog }
import ./game
import ./rules/cliff { Tile, columns, every_place, rows }
import ./rules/stacks { Stack }

pub view NewStack(on.close) {
  <Dialog class="new-stack" aria-label="Start a new stack" on.close={on.close()}>
    <h2>"Start a new stack"</h2>
    <p>"This replaces your cliff, your colony and its history. It can't be undone."</p>
    <div class="choices">
      for stack in Stack.all {
        <button
          class="plain choice"
          aria-label={stack.title}
          on.click={
            game.start_over(stack)
            on.close()
          }
        >
          <Thumbnail stack={stack}/>
          <b>{stack.title}</b>
          <small>{stack.blurb}</small>
        </button>
      }
    </div>
    <footer><button autofocus on.click={on.close()}>"Keep my stack"</button></footer>
  </Dialog>
}

view Thumbnail(stack: Stack) {
  <svg viewBox="0 0 {columns} {rows + 2}" aria-hidden="true">
    <rect class="water" y={rows - 3} width={columns} height="5"/>
    for tile in [Tile.rock, Tile.ledge, Tile.crack, Tile.turf] {
      <path class="tile-{tile.name}" d={squares(stack, tile)}/>
    }
  </svg>
}

fn squares(stack: Stack, tile: Tile) -> Text {
  cliff = stack.cliff()
  places = every_place().filter(place => cliff.at(place) == tile)
  places.map(place => "M{place.column} {rows - place.row}h1v-1h-1z").join("")
}
