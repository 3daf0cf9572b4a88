// The pair that's being followed, with its life and its family tree.
import icons { Icon }
import ../game
import ../rules/names { family_name, pair_name }
import ../rules/pairs { Pair }
import ../watching
import ./family_tree { FamilyTree }
import ./portrait { Portrait }
import ./story

const card_id: HtmlName = "pair-card"
const heading_id: HtmlName = "pair-heading"

pub view PairCard(pair: Pair) {
  live resident = game.residents.first_where(it => it.id == pair.id)

  <article id={card_id} class="pair">
    <Heading pair={pair}>
      <small class="line">"{family_name(pair.family)} family, generation {pair.generation}"</small>
    </Heading>
    <p class="situation">{story.status(game.colony, pair, @resident?.years)}</p>
    if @resident is some(resident)
        and story.heritage(game.colony.book, pair, resident.nest) is some(text) {
      <p class="heritage">{text}</p>
    }
    if game.neighborhoods.first_where(it => it.has(pair.id)) is some(theirs) {
      <p class="neighborhood">{story.neighborhood(theirs)}</p>
    }
    <p class="brood">{story.brood(pair)}</p>
    <p class="origin">
      if pair.parent is some(id) {
        "One of them hatched here, to "
        <button class="link" on.click={watching.follow(id)}>{pair_name(id)}</button>
        "."
      } else {
        "They came from {family_name(pair.family)} as strangers, and founded the family."
      }
    </p>
    <ol class="diary">
      for event in story.life_story(game.colony.book, pair, game.colony.year) key event.year {
        <li><b>"Year {event.year}"</b><p>{event.text}</p></li>
      }
    </ol>
    <h4>"Family tree"</h4>
    <FamilyTree pair={pair}/>
  </article>
}

// Even the pair's family may be yet to come, so this says nothing of it.
pub view AwaitedCard(pair: Pair) {
  <article class="pair">
    <Heading pair={pair}/>
    <p class="situation">"Not here yet."</p>
  </article>
}

view Heading(pair: Pair, children: view()) {
  <header id={heading_id}>
    <Portrait species={pair.species}/>
    <div>
      <h3>{pair_name(pair.id)}</h3>
      children()
    </div>
    <button
      class="ghost icon"
      aria-label="Back to all families"
      on.click={watching.stop_following()}
    >
      <Icon name={icons.x}/>
    </button>
  </header>
}

// The card's tree scrolls the page to its own row as it's drawn, so this comes after that. A card
// may be taller than the window, and its name matters most.
pub action bring_into_view() {
  restart if running

  await next_draw()
  Window.scroll_into_view(card_id)
  Window.scroll_into_view(heading_id)
}
