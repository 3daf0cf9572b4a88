// The pair that's being followed, with its life and its family tree.
import icons { Icon }
import extra/tree_view
import extra/viewers/trees
import ../game
import ../rules/families { close_kin }
import ../rules/names { family_name, pair_name }
import ../rules/pairs { Pair }
import ../watching
import ./portrait { Portrait }
import ./story

pub view PairCard(pair: Pair) {
  live years_at_site = game.residents.first_where(it => it.id == pair.id)?.years

  <article class="pair">
    <header>
      <Portrait species={pair.species}/>
      <div>
        <h3>{pair_name(pair.id)}</h3>
        <small class="line">
          "{family_name(pair.family)} family, generation {pair.generation}"
        </small>
      </div>
      <button
        class="ghost icon"
        aria-label="Back to all families"
        on.click={watching.stop_following()}
      >
        <Icon name={icons.x}/>
      </button>
    </header>
    <p class="situation">{story.status(game.colony, pair, @years_at_site)}</p>
    if game.neighborhoods.first_where(it => it.has(pair.id)) is some(theirs) {
      <p class="neighborhood">{story.neighborhood(theirs)}</p>
    }
    <p class="brood">{story.brood(pair)}</p>
    <p class="origin">
      if pair.parent is some(id) {
        "One of them hatched here, to "
        <button class="link" on.click={watching.follow(id)}>{pair_name(id)}</button>
        "."
      } else {
        "They came from {family_name(pair.family)} as strangers, and founded the family."
      }
    </p>
    <ol class="diary">
      for event in story.life_story(pair, game.colony.year) key event.year {
        <li><b>"Year {event.year}"</b><p>{event.text}</p></li>
      }
    </ol>
    <h4>"Family tree"</h4>
    <FamilyTree pair={pair}/>
  </article>
}

view FamilyTree(pair: Pair) {
  live outline = trees.from_records(
    close_kin(game.colony.book, pair),
    kin => trees.Item {
      id: "{kin.id}",
      label: pair_name(kin.id),
      detail: story.years(kin, game.colony.year),
      starts_open: kin.generation <= pair.generation,
    },
    kin => kin.parent.map(id => "{id}"),
  )
  live tree = tree_view.tree(
    @outline,
    selected: "{pair.id}",
    selects_branches: true,
    on.select: follow(value),
  )

  <tree_view.Rows class="family-tree" tree={@tree} label="Family tree"/>
}

fn follow(id: Str) {
  watching.follow(id.to_int() else panic("a row's id is a pair's"))
}
